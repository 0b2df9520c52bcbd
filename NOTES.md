# Notes

## Open questions about the spec
- **Does a move count if lightning strikes just after its relink?** It does here. The relink happened wholly, so the move was finished and not interrupted. If it were free, luck could beat par.
- **Is the free block ever "misplaced", and is a block at home a "cycle"?** Neither is here. That's the only reading in which par matches an exhaustive search.
- **What layout should a disk reach?** Here it's always the files in alphabetical order, each with its pieces in order, and the free block last.
- **Must `solve` simulate one whole disk?** Here it holds the contents a window at a time, and adds up "Pieces that read back whole" from those. Holding them all would let it read every piece back at the end, but would take more time and memory.
- **Should a restart forget that a hint was used?** It does here, so a player can learn the moves from hints, restart, and earn three stars.
- **Should a disk's text be allowed to begin with a byte-order mark,** as some editors save it? Here it's refused, as a bad word in block 1.

## Rules that must always hold
1. Wherever the power fails, every file reads back whole after recovery.
2. No two pieces ever claim the same block, and none claims the free one.
3. Par is the fewest moves that can sort the disk.
4. An interrupted move isn't counted against me: if I play perfectly, I finish at par in any storm.
5. The solver sorts any disk at par, and a million blocks take it a second or two at most, in linear time.
6. The same seed gives me the same levels and the same storms, on any number of cores.
7. A move that I'm told of is the one that was made: that piece, from that block, to that block.
8. The disk that's solved is the one that my text describes, and a text that repeats a piece is refused.

## Other rules
- A level earns three stars at par with no hint, two at up to two moves over par, and otherwise one.
- A restart brings back the same disk and the same storm, and forgets any hint.
- After the last level comes the first level of the next seed. Nothing is saved, so quitting prints the command that returns to the level.
- Choosing the free block, or a number that isn't on the disk, costs no move. A sorted disk takes no more moves.
- The cursor follows a number as it's typed, for as long as it names a block, and stays there if the number is canceled or refused. Digits after the third, not counting leading zeros, are ignored.
- Keys work while a move is being played back, and the next move cuts the playback short.
- A terminal that's too small for the level shows the size it needs, and takes no moves.
- A storm's percentage is the chance that each attempt is struck. Of those strikes, 8 in 10 land in the copy, 1 just before the relink and 1 just after it, so even a storm of 100% can be played through.
- A disk has at most 26 files, one for each letter, and 4,294,967,295 blocks, since a link is 32 bits wide. It may skip letters, but not a file's piece numbers.
- A piece's number may have leading zeros, so A01 is A1.
- `solve` stops reading at the first word that can't be a piece, without waiting for the input to end. A letter followed only by digits is read to its end, however long it is.
- `deal` and `solve` use seed 1 unless they're given another.
