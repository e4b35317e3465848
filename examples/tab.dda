outline tab closed
line to=40,0
arc to=40,24 around=40,12 ccw
line to=0,24
line to=0,0
