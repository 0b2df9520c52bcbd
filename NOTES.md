# Notes

## Open questions about the spec
- **Does a move count if lightning strikes just after its relink?** It does here. The relink happened wholly, so the move was finished and not interrupted. If it were free, luck could beat par.
- **Is the free block ever "misplaced", and is a block at home a "cycle"?** Neither is here. That's the only reading in which par matches an exhaustive search.
- **What layout should a disk reach?** Here it's always the files in alphabetical order, each with its pieces in order, and the free block last.

## Rules that must always hold
1. Wherever the power fails, every file reads back whole after recovery.
2. No two pieces ever claim the same block, and none claims the free one.
3. Par is the fewest moves that can sort the disk.
4. An interrupted move isn't counted against me: if I play perfectly, I finish at par in any storm.
5. The solver sorts any disk at par, and a million blocks take it a second or two at most, in linear time.
6. The same seed gives me the same levels and the same storms.
