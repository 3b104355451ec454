#!/bin/sh
# Runs the built program, $PROGRAM, in an empty folder.
set -eu

# The same seed and moment give the same sheet, saved or printed, and others give another.
"$PROGRAM" 2 --cut 40 -o saved.ppm
"$PROGRAM" 2 > printed.ppm
cmp saved.ppm printed.ppm
for other in '3' '2 --cut 41' '2 --bare' '9223372036854775807' '-9223372036854775808'; do
  "$PROGRAM" $other > other.ppm
  if cmp -s saved.ppm other.ppm; then echo "$other gave the same sheet"; exit 1; fi
done

# The file is as long as its header says.
set -- $(head -n 3 saved.ppm)
test "$1 $4" = "P6 255"
test "$(wc -c < saved.ppm)" -eq $(($(head -n 3 saved.ppm | wc -c) + $2 * $3 * 3))

# A sheet that can't be saved is an error.
code=0
"$PROGRAM" 2 -o saved.ppm/inside.ppm 2> err || code=$?
test "$code" = 1
grep -q inside.ppm err
