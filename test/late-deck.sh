#!/bin/sh
# A deck that's saved under -o's name while the curves are running isn't replaced either.
set -eu

# The misses fill the pipe, so the run can't finish before the deck has been saved.
yes 'curve dot x=00 y=00 sweeps=0 closed' | head -n 30000 > dots
cp "$(dirname "$0")"/../examples/circle.dda original
{ "$PROGRAM" draw dots -o late || echo "exit code $?"; } 2>&1 | {
  read -r _
  cp original late
  tail -n 2 > log
}

cmp original late
diff - log <<'END'
dda: the drawing would replace a deck
exit code 2
END
