#!/bin/sh
# However a deck reaches the program, and whatever -o calls its file, the drawing never replaces it.
set -eu

cp "$(dirname "$0")"/../examples/circle.dda original
"$PROGRAM" draw original > drawing 2> /dev/null
cp original deck
ln -s deck soft-link
ln deck hard-link

by_name() { "$PROGRAM" draw deck -o "$1"; }
by_link() { "$PROGRAM" draw soft-link -o "$1"; }
by_redirection() { "$PROGRAM" draw - -o "$1" < deck; }
by_pipe() { cat deck | "$PROGRAM" draw - -o "$1"; }
by_named_pipe() { cat deck | "$PROGRAM" draw /dev/stdin -o "$1"; }

complain() {
  echo "$route -o $out: $1"
  exit 1
}

for route in by_name by_link by_redirection by_pipe by_named_pipe; do
  for out in deck "$PWD/deck" soft-link hard-link; do
    code=0
    $route "$out" 2> log || code=$?
    cmp -s original "$out" || complain 'the deck was lost'
    test $code = 2 || complain "it exited with $code"
    test "$(cat log)" = 'dda: the drawing would replace the deck' || complain "$(cat log)"
  done

  # Any other file is replaced, even one of the deck's size, or one that begins as it does.
  tr 8 9 < original > same-size
  cat original original > longer
  head -n 3 original > shorter
  : > empty
  rm -f new
  for out in same-size longer shorter empty new; do
    $route $out 2> log || complain "$(cat log)"
    cmp -s drawing $out || complain "the drawing wasn't written"
  done

  # A pipe is written to, and never read.
  out=/dev/stdout
  $route $out 2> /dev/null | cmp -s drawing - || complain "the drawing wasn't written"
done
