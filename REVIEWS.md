# Reviews

## 2027-01-07, at 474cb0b

**No bug found.**

### What I tried
All of it was on the built program, and the models were written for this review.

- **`solve`:** about 1,000 disks of 1 to 400,000 blocks against a plain model, line by line. They were shuffled, reversed, rotated, nearly sorted or full of short cycles, with odd spacing and leading zeros, in storms of 0 to 100%. Each was solved again quietly, on fewer cores, and with one word repeated. On 250,000 blocks, the strikes were those of the game's own storm.
- **`solve --any-order`:** about 34,000 disks of up to 5 files and 100 blocks, against trying every order, with ties. A short search for slow disks of 8 files found none over 0.02 s.
- **The largest disks:** I replayed every move at 99,999,999 to 100,000,001 blocks, and for one file of 140 million. A billion blocks were dealt and quietly solved in 22 s. `deal --blocks 4294967295` names every piece once, and takes 60 s and 17 GB. I didn't solve a disk that large.
- **Input and output:** empty, doubled and cut-off texts, huge numbers, links, named and slow pipes, a folder, a full or closed output, and `solve` piped into itself.
- **`play`:** 150 games on a pseudo-terminal, on all ten levels and in both modes. Some 15,000 keys mixed moves, undos, hints, plan changes and restarts, and the screen was compared with a model after each. I also tried bursts of keys, an undo in a blackout, small and resized terminals, `n` after the largest seed, Ctrl-C and a hangup.

### For the owner to decide
None of these breaks a rule in SPEC.md, README.md or NOTES.md, but each could trouble a user.

1. **An undo after a strike copies the piece back,** where the ticket says that an undo copies nothing. This is the open question in NOTES.md. On seed 2, level 1, I tried move 3, `u`, move 3, move 1 (struck) and `u`. The disk was as dealt, with Moves 0 and Strikes 1.
2. **Enter after a refused number moves a block that the player didn't mean.** On level 1, type 12 and Enter: "There's no block 12." The cursor followed the 1, so a second Enter moves block 1. Pressing Enter again is also how a struck move is retried.
3. **Endless input that's made of good words fills memory.** `yes . | defrag solve` held 5.7 GB when I stopped it after 5 s, though its second dot already rules it out. `yes A1` held 8.9 GB.
4. **A byte-order mark gets a puzzling message.** A file that holds one and then `A1 .` gets "block 1 should be a piece such as B3, or a dot if it's free", though an editor shows a good piece there.
5. **Backspace doesn't cancel a number on a terminal that sends it as Ctrl-H** (byte 8). The usual byte, 127, works.

## 2027-01-07, second review, at 0aaf638

**No bug found.** I looked where the review above didn't. Its five points are still open.

### What I tried
All of it was on the built program, and the models were written for this review.

- **Disks aimed at the search for cycles:** 75 of up to 1.6 million blocks, against a plain model, line by line. They were interleaved, bit-reversed, shifted by 256 or 2,048, jumbled only on or only off the search's landmarks, or made of cycles of 127 to 257 blocks. I also tried 273 copies with up to 3,000 words changed to repeat a piece, and each was refused with the first repeat's name. None took over 0.3 s.
- **Rare random draws:** I searched for seeds that make the fast code fall back on the plain code. For five such storms, at 1, 30 and 100%, the count of strikes matched a model's. One such shuffle, of a billion blocks, gave a disk that `solve` accepted and sorted.
- **Past 2³¹ blocks:** quiet solves of one long cycle of 2.2, 3.4 and 3.6 billion blocks gave the right par. The first was in a storm, and its 904,045,434 strikes matched the model's. A solve at the limit itself is still untried: see point 2.
- **Input and output:** non-blocking pipes, a socket, input that starts partway through a file, output appended to the input file, a reader that stalls for 35 s, stopping and continuing, odd file names, a disk typed by hand, and a level's text cut at every byte. Also some 30 odd command lines, and limits on memory, stack and file size.
- **`play` in tmux:** Ctrl-Z, `bg` and `fg` with a resize or a half-typed number, the keypad, pasting, unused keys, redirected input and output, `NO_COLOR` and other values of `TERM`. On a pseudo-terminal, memory stayed under 4 MB through an idle minute, a 40 s stall and 20,000 random keys.
- **Levels:** all ten, on 1,500 seeds each. Each level's par was the same for every seed, and none was dealt already packed.

### For the owner to decide
1. **The keypad's Enter can do nothing under tmux, though its digits work.** tmux 3.3a passes that key on as Ctrl-J (byte 10), which the game ignores. On seed 7, level 1, I sent tmux an xterm's keypad codes for 5 and Enter. The screen stayed at "Block 5_   Enter move", with Moves 0. The main Enter then made the move.
2. **The largest disks need more memory than README.md's figures suggest.** Those come to about 4.5 bytes a block, or 19 GB at the limit, and 3.4 billion blocks did take 14.7 GB. But 3.6 billion took 18.9 GB, and I stopped a solve of 4,294,967,295 when it passed 21.5 GB, on a machine of 24.
3. **A few seeds make a huge `deal` much slower, and double its memory.** Piped into `solve`, `deal --blocks 1000000000` took 21 s and 3.9 GB with seed 17, but 76 s and 7.8 GB with seed 18. By my arithmetic, that's about 1 seed in 70 at this size, and 1 in 5 at the limit.
4. **With `--any-order`, level 1 can be won in one move.** Its par was 1 for 24 of the 1,500 seeds, such as seed 37. Without the option it's always 4.
