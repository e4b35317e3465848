#!/bin/sh
# Each command that README.md shows after a $ prints just what's shown below it.
set -eu

project=$(dirname "$0")/..
cp -r "$project"/examples .
mkdir tmp
ln -s "$PROGRAM" tmp/dda

# A session runs from a command to the next empty line.
sed -n '/^    \$ /,/^$/s/^    //p' "$project"/README.md > shown
test -s shown

sed -n 's/^\$ //p' shown | while read -r command; do
  printf '$ %s\n' "$command"
  sh -c "$command" < /dev/null 2>&1
done | diff shown -
