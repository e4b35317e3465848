# A plate with round ends and a hole, given by its dimensions. Compare link.dda, which is hand-wired.
outline plate at=-400,400 closed
line to=400,400
arc to=400,-400 around=400,0 cw
line to=-400,-400
arc to=-400,400 around=-400,0 cw

# An arc that ends where it starts is a full turn.
outline hole at=620,0
arc to=620,0 around=400,0 ccw
