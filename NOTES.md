# Notes

## Open questions about the spec
None.

## Rules that must always hold
1. Wherever the power fails, every file reads back whole after recovery.
2. No two pieces ever claim the same block, and none claims the free one.
3. Par is the fewest moves that can sort the disk. With `--any-order`, no sequence of moves packs it in fewer.
4. An interrupted move isn't counted against me: if I play perfectly, I finish at par in any storm.
5. The solver sorts any disk at par, and a million blocks take it a second or two at most, in linear time.
6. The same seed gives me the same levels and the same storms, on any number of cores.
7. A move that I'm told of is the one that was made: that piece, from that block, to that block.
8. The disk that's solved is the one that my text describes, and a text that repeats a piece is refused.
9. With `--any-order`, the solver, or a player who follows every hint, packs the disk at par in any storm.
10. Changing my plan never moves a piece, costs a move, or changes par or the storm.
11. After an undo, every piece is where it was before that move. Par is unchanged, and I still can't finish under it.
12. An undo never changes the storm: my next attempt meets the weather that it would have met anyway.
13. A key does the same thing, once, whichever of the ways below my terminal sends it.
14. Once my number is refused, Enter moves nothing until I've canceled it or typed another.
15. What a refusal says is true of my text, and the same text always gets the same message, however it arrives and on any number of cores.

## Other rules
- A move counts if lightning strikes just after its relink, since it was finished.
- The free block is never misplaced, and a piece that's home isn't a cycle.
- Without `--any-order`, a disk is sorted when its files are in alphabetical order, each with its pieces in order, and the free block is last.
- A level earns three stars at par with no help, two at up to two moves over par, and otherwise one. A hint is help, and so is taking back a second move.
- A restart brings back the same disk and the same storm, and forgets any hint or undo, so three stars can still be earned.
- After the last level comes the first level of the next seed. Nothing is saved, so quitting prints the command that returns to the level.
- Choosing the free block, or a number that isn't on the disk, costs no move. A sorted disk takes no more moves.
- The cursor follows a number as it's typed, for as long as it names a block, and stays there if the number is canceled or refused. Digits after the third, not counting leading zeros, are ignored.
- A number that isn't on the disk stays typed once it's refused, so Enter or Space refuses it again. A digit then starts a new number. Whatever cancels or leaves a half-typed number does the same to a refused one.
- Backspace may be sent as byte 127 or byte 8, and Enter as byte 13, byte 10 or both together. A byte 10 is part of the same press if it's the next key after a byte 13, and comes within a tenth of a second.
- Keys work while a move is being played back, and the next move or undo cuts the playback short.
- A terminal that's too small for the level shows the size it needs, and takes no moves.
- A storm's percentage is the chance that each attempt is struck. Of those strikes, 8 in 10 land in the copy, 1 just before the relink and 1 just after it, so even a storm of 100% can be played through.
- A disk has at most 26 files, one for each letter, and 4,294,967,295 blocks, since a link is 32 bits wide. It may skip letters, but not a file's piece numbers. `deal --blocks` goes up to the same limit.
- A piece's number may have leading zeros, so A01 is A1.
- A text whose very first bytes are the byte-order mark of UTF-8, or either of UTF-16's, is refused with a message that says so. A mark anywhere else is a bad word. After just the first two bytes of UTF-8's mark, `solve` waits for the third.
- `solve` needn't hold one whole disk. It may hold the contents a window at a time, and add up "Pieces that read back whole" from those.
- `yes .` and `yes A1` are refused within a second and 100 MB, with or without `--any-order`.
- Of a text's bad words, its second dot and the repeats that are caught early, the first is the one that's named. Any other fault is named only if there's none of those.
- `deal` and `solve` use seed 1 unless they're given another.

### Taking back a move
- `u` takes back the last move that counted, even if interrupted attempts have followed it. It's instant, and lightning can't strike it.
- It links the piece back to its old copy, in the free block. When lightning has destroyed that copy, `u` first copies the piece back, still at once and safe from lightning.
- Moves falls by one, and "on par" or "2 over" is as it was before that move. Strikes and the plan stay.
- The cursor goes to the piece, a half-typed number is canceled, and the screen says where the piece went.
- It goes back one move only. Before a level's first move, or after an undo until the next move counts, `u` only says "There's no move to take back." A half-typed number stays, a strike's playback goes on, and it isn't help.
- Once the level is won, `u` does nothing, even while the winning move is being played back.
- Each level's first undo is free, and is free again after `r`.

### With `--any-order`
- Any packed disk is sorted: each file's pieces lie side by side in order from 1, and the free block is first, last or between two files.
- The nearest order is the one that takes the fewest moves. Ties go to the first in dictionary order, with the dot after Z.
- `solve` prints the nearest order first, unless it's quiet. Each move brings home the piece that belongs in the free block, or if none does, moves the misplaced piece whose goal block is lowest. A seed strikes the same attempts as without the option.
- `solve` takes at most 8 files and 100 blocks, within two seconds. Skipped letters aren't files, and the free block is a block. A larger disk gets only an error with both limits, and exit code 2, but one that makes no sense gets 1 at any size.
- `play` has the same disks and storms as without the option. Every level fits 80 by 24, and answers each key within a fifth of a second.
- The goal row and the ticks follow the player's plan, which starts alphabetical with the dot last, as it does after `r`.
- `[` and `]` swap the file or free block that the plan has at the cursor with its neighbour. The cursor stays on its goal piece, a half-typed number is canceled, and a hint's advice gives way to the instructions. A move's playback goes on.
- With no neighbour on that side, nothing happens, so even a half-typed number stays. Without the option, those keys never do anything.
- The level is won as soon as the disk is packed. The plan becomes the order reached, and can't be changed.
- "on par" and "2 over" assume perfect play to the order that's nearest now, whatever the plan.
- `h` keeps the plan if no order takes fewer moves. Otherwise it changes the plan to the nearest, and says so. It then chooses the move that `solve` would make towards the plan.
- `r`, `n` and the command that's printed on quitting keep the option.
