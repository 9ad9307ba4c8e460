#!/bin/sh
# Runs the example in README.md, and expects what it shows.
set -eu

project=$(dirname "$0")/..
sed -n '/^    \$ tmp\/main /,/^      Result: /s/^\(    \)\{0,1\}//p' "$project/README.md" > example
arguments=$(sed -n '1s/^\$ tmp\/main //p' example)
[ -n "$arguments" ] || { echo 'README.md has no example'; exit 1; }

(cd "$project" && "$PROGRAM" $arguments) > out || [ $? = 1 ]
tail -n +2 example | diff - out
