# A link plate, 160 mm by 80 mm, drawn as two arcs, two straight edges and two holes.
curve top x=7F y=00 at=-400,400 sweeps=800
curve bottom x=FF y=00 at=400,-400 sweeps=800

# Half a turn takes π × 2048 sweeps. Registers that are longer than the radius needs drift less.
curve left-end x=01 y=02 at=-400,400 sweeps=6434
01 0B 7F 82 00 800190
02 0B 7F 01 00 000000

curve right-end x=01 y=02 at=400,-400 sweeps=6434
01 0B 7F 82 00 000190
02 0B 7F 01 00 000000

# The same hole twice. The one with shorter registers takes a quarter of the sweeps,
# and misses closing by more.
curve left-hole x=01 y=02 at=-180,0 sweeps=6434 closed
01 0A 7F 82 00 000000
02 0A 7F 01 00 0000DC

curve right-hole x=01 y=02 at=620,0 sweeps=1608 closed
01 08 7F 82 00 000000
02 08 7F 01 00 0000DC
