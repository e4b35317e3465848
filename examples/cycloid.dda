# A cycloid: the path of a point on a wheel of radius 200 steps, which rolls for three turns.
# The x motor follows two sources, the steady roll and the turning wheel.
curve cycloid x=03+81 y=82 sweeps=19302
01 0A 7F 02 00 0000C8  # the wheel's cosine
02 0A 7F 81 00 000000  # its sine, negated
03 0A 7F 00 00 0000C8  # the roll, one radius for each radian
