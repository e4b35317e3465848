# spiral.dda with its two losses wired as gains. It winds outward until a register overflows.
curve spiral x=01 y=02 at=200,0 sweeps=51472
01 0A 7F 82 03 00000C
02 0A 7F 01 04 0000C8
03 04 01 00 00 000001
04 04 02 00 00 000001
