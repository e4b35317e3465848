# A hypotrochoid: the pen's speed is the sum of two wheels, which turn in the ratio 3 to -8.
curve rosette x=07 y=08 sweeps=823550 closed
01 03 7F 00 00 000003  # the slow wheel's pace, three eighths of the clock
02 0E 01 83 00 001518  # the slow wheel
03 0E 01 02 00 000000
04 0E FF 85 00 002328  # the fast wheel, which turns the other way
05 0E FF 04 00 000000
06 05 7F 00 00 000001  # the pen's pace
07 0E 06 83 85 003840
08 0E 06 02 04 000000
