#!/bin/sh
# Runs the built program, $PROGRAM, in an empty folder.
set -eu

echo 'B1 A2 . A1' | "$PROGRAM" solve > out
diff - out <<END
B1 1 -> 3
A1 4 -> 1
Sorted in 2 moves (par 2), through 0 strikes. Pieces that read back whole: 3 of 3.
END

code=0
echo 'A1 A1 .' | "$PROGRAM" solve 2> err || code=$?
test "$code" = 1
grep -q 'A1 is in two blocks' err

# A real disk's image, given by mistake, is refused at once. This one is all hole, and takes no room.
truncate -s 1T image
code=0
timeout 10 "$PROGRAM" solve image 2> err || code=$?
rm image
test "$code" = 1
grep -q 'block 1 should be a piece' err
