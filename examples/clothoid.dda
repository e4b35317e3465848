# A clothoid, the easement curve of roads and railways, whose curvature changes at a steady rate.
# The pen unwinds from one eye, runs straight for a moment, and winds into the other.
curve easement x=05 y=06 sweeps=120000
01 10 7F 7F 00 80EA60  # the curvature, which runs from -60000 to 60000, and emits the turning
02 01 01 00 00 000001  # half of the turning
03 0A 02 84 00 000320  # the cosine of the heading
04 0A 02 03 00 000000  # its sine
07 04 7F 00 00 000001  # the pen's pace, a sixteenth of the clock
05 0A 07 84 00 000320  # the cosine again, integrated along the path
06 0A 07 03 00 000000  # the sine again
