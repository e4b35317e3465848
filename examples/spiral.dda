# A logarithmic spiral, which winds inward for eight turns. It's a circle whose two registers each
# lose a sixteenth of their own pulses.
curve spiral x=01 y=02 at=900,0 sweeps=51472
01 0A 7F 82 83 800038  # the pen's speed in x
02 0A 7F 01 84 000384  # the pen's speed in y
03 04 01 00 00 000001  # a sixteenth of 01
04 04 02 00 00 000001  # a sixteenth of 02
