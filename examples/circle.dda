# A circle of radius 800 steps. Integrator 01 holds -y and emits dx, and 02 holds x and emits dy.
# With 10-bit registers, a sweep turns it by 1/1024 of a radian, so a turn takes 2π × 1024 sweeps.
curve rim x=01 y=02 at=800,0 sweeps=6434 closed
01 0A 7F 82 00 000000
02 0A 7F 01 00 000320
