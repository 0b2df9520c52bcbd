#!/bin/sh
# Runs the built program, $PROGRAM, in an empty folder.
set -eu

echo 'B1 A2 . A1' | "$PROGRAM" solve > out
diff - out <<END
B1 1 -> 3
A1 4 -> 1
Sorted in 2 moves (par 2), through 0 strikes. Pieces that read back whole: 3 of 3.
END

code=0
echo 'A1 A1 .' | "$PROGRAM" solve 2> err || code=$?
test "$code" = 1
grep -q 'A1 is in two blocks' err
