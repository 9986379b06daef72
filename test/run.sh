#!/bin/sh
# Runs the built program, $PROGRAM, on the example.
set -eu
here=$(dirname "$0")

"$PROGRAM" "$here/../examples/winter.json" --calm > out
diff "$here/winter-calm.out" out

"$PROGRAM" "$here/../examples/winter.json" --seed 7 > first
"$PROGRAM" "$here/../examples/winter.json" --seed 7 > second
cmp first second

# Output that can't be written is reported.
if [ -w /dev/full ]; then
  code=0
  "$PROGRAM" "$here/../examples/winter.json" > /dev/full 2> error || code=$?
  [ "$code" -eq 3 ]
  grep -q '^retrofit: the output is incomplete' error
fi
