# Notes

## Open questions about the spec
None.

## Rules that must always hold
1. Wherever the power fails, every file reads back whole after recovery.
2. No two pieces ever claim the same block, and none claims the free one.
3. Par is the fewest moves that can sort the disk, or with `--any-order` pack it. I can't finish under it, even with an undo.
4. An interrupted move isn't counted against me. So the solver, or a player who plays perfectly or follows every hint, finishes any disk at par in any storm.
5. A million blocks take the solver a second or two at most, in linear time.
6. The same seed gives me the same levels and the same storms, on any number of cores, with or without `--any-order`.
7. A move that I'm told of is the one that was made: that piece, from that block, to that block.
8. The disk that's solved is the one that my text describes, and a text that repeats a piece is refused.
9. What a refusal says is true of my text, and the same text always gets the same message, however it arrives and on any number of cores.
10. Changing my plan never moves a piece or costs a move. After an undo, every piece is where it was before that move. Neither changes par, or the weather that my next attempt meets.
11. A key does the same thing, once, whichever of the ways below my terminal sends it.
12. Once my number is refused, it stays typed, and Enter moves nothing until I've canceled it or typed another.

## Other rules

### Moves and storms
- The free block is never misplaced, and a piece that's home isn't a cycle.
- Of the strikes, 8 in 10 land in the copy, 1 just before the relink and 1 just after it. That last kind leaves the move finished, so it counts, and even a storm of 100% can be played through.
- Choosing the free block, or a number that isn't on the disk, costs no move. A sorted disk takes no more moves.

### Levels
- A restart brings back the same disk, the same storm and the alphabetical plan. It forgets any hint or undo, so the first undo is free again, and three stars can still be earned.
- After the last level comes the first level of the next seed. Nothing is saved, so quitting prints the command that returns to the level. That command, `r` and `n` keep `--any-order`.
- A terminal that's too small for the level shows the size it needs, and takes no moves.

### Keys
- The cursor follows a number as it's typed, for as long as it names a block, and stays there if the number is canceled or refused. Digits after the third, not counting leading zeros, are ignored.
- Enter or Space refuses a refused number again, and a digit starts a new one. Any other key treats it as it does a half-typed number.
- Backspace may be sent as byte 127 or byte 8, and Enter as byte 13, byte 10 or both together. A byte 10 is part of the same press if it's the next key after a byte 13, and comes within a tenth of a second.
- Keys work while a move is being played back. Enter, Space, a hint, an undo and starting a level cut the playback short. It goes on after any other key, and after a `u` with no move to take back. Once the level is won, only `r`, `n` and `q` do anything.

### Taking back a move
- `u` takes back the last move that counted, even if interrupted attempts have followed it. "on par" or "2 over" is then as it was before that move.
- It links the piece back to its old copy, in the free block. When lightning has destroyed that copy, it first copies the piece back.
- The cursor goes to the piece, a half-typed number is canceled, and the screen says where the piece went.
- Before a level's first move, or after an undo until the next move counts, `u` only says "There's no move to take back." A half-typed number stays, and it isn't help.

### Reading a disk
- A disk may skip letters. A piece's number may have leading zeros, so A01 is A1.
- A text whose very first bytes are the byte-order mark of UTF-8, or either of UTF-16's, is refused with a message that says so. A mark anywhere else is a bad word. After just the first two bytes of UTF-8's mark, `solve` waits for the third.
- A word that starts badly is refused before it ends.
- A repeat is looked for early at blocks 4,096, 8,192, 16,384 and so on, by comparing that block's piece with the sixteenth of the text just before it. So any text whose words go round and round is refused in the end.
- `yes .` and `yes A1` are refused within a second and 100 MB, with or without `--any-order`.
- Of a text's bad words, its second dot and the repeats that are caught early, the first is the one that's named. Any other fault is named only if there's none of those.

### With `--any-order`
- `solve` prints the nearest order first, unless it's quiet. Each move brings home the piece that belongs in the free block, or if none does, moves the misplaced piece whose goal block is lowest.
- `solve` answers within two seconds, and `play` answers each key within a fifth of a second.
- For the limits, skipped letters aren't files, and the free block is a block. A larger disk is read to its end, and gets only an error with both limits. A text that isn't a disk gets exit code 1 at any size.
- The ticks follow the plan. Once the level is won, the plan becomes the order reached, and can't be changed.
- After `[` or `]`, the cursor stays on its goal piece, a half-typed number is canceled, and a hint's advice gives way to the instructions. With no neighbour on that side, nothing happens, so even a half-typed number stays.
- When `h` changes the plan, it takes the nearest order, and says so. Either way, it chooses the move that `solve` would make towards the plan.
