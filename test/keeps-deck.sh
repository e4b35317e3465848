#!/bin/sh
# However a deck reaches the program, and whatever -o calls its file, the drawing never replaces it.
# Nor does it replace any other deck.
set -eu

cp "$(dirname "$0")"/../examples/circle.dda original
"$PROGRAM" draw original > drawing 2> /dev/null
cp original deck
ln -s deck soft-link
ln deck hard-link
tr 4 5 < original > edited
cat original original > longer
{ yes '# a long preamble' | head -n 20000; cat original; } > late-card
ln -s longer other-link

by_name() { "$PROGRAM" draw deck -o "$1"; }
by_link() { "$PROGRAM" draw soft-link -o "$1"; }
by_redirection() { "$PROGRAM" draw - -o "$1" < deck; }
by_pipe() { cat deck | "$PROGRAM" draw - -o "$1"; }
by_named_pipe() { cat deck | "$PROGRAM" draw /dev/stdin -o "$1"; }

complain() {
  echo "$route -o $out: $1"
  exit 1
}

for route in by_name by_link by_redirection by_pipe by_named_pipe; do
  for out in deck "$PWD/deck" soft-link hard-link edited longer late-card other-link; do
    cp "$out" before
    code=0
    $route "$out" 2> log || code=$?
    cmp -s before "$out" || complain 'the deck was lost'
    test $code = 2 || complain "it exited with $code"
    test "$(cat log)" = 'dda: the drawing would replace a deck' || complain "$(cat log)"
  done

  # Any other file is replaced, even one of the deck's size, or a deck until its last line.
  tr 8 9 < original > same-size
  { cat late-card; echo oops; } > mistaken
  head -n 3 original > shorter
  : > empty
  rm -f new
  for out in same-size mistaken shorter empty new; do
    $route $out 2> log || complain "$(cat log)"
    cmp -s drawing $out || complain "the drawing wasn't written"
  done

  # A pipe is written to, and never read.
  out=/dev/stdout
  $route $out 2> /dev/null | cmp -s drawing - || complain "the drawing wasn't written"

  # A stream that's redirected to an ordinary file is written to as well.
  $route $out 2> log > redirected || complain "$(cat log)"
  cmp -s drawing redirected || complain "the drawing wasn't written"
done
