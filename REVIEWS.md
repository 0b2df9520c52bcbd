# Reviews

## 2027-01-07, at 474cb0b

**No bug found.**

### What I tried
All of it was on the built program, and the models were written for this review.

- **`solve`:** about 1,000 disks of 1 to 400,000 blocks against a plain model, line by line. They were shuffled, reversed, rotated, nearly sorted or full of short cycles, with odd spacing and leading zeros, in storms of 0 to 100%. Each was solved again quietly, on fewer cores, and with one word repeated. On 250,000 blocks, the strikes were those of the game's own storm.
- **`solve --any-order`:** about 34,000 disks of up to 5 files and 100 blocks, against trying every order, with ties. A short search for slow disks of 8 files found none over 0.02 s.
- **The largest disks:** I replayed every move at 99,999,999 to 100,000,001 blocks, and for one file of 140 million. A billion blocks were dealt and quietly solved in 22 s. `deal --blocks 4294967295` names every piece once, and takes 60 s and 17 GB. I didn't solve a disk that large.
- **Input and output:** empty, doubled and cut-off texts, huge numbers, links, named and slow pipes, a folder, a full or closed output, and `solve` piped into itself.
- **`play`:** 150 games on a pseudo-terminal, on all ten levels and in both modes. Some 15,000 keys mixed moves, undos, hints, plan changes and restarts, and the screen was compared with a model after each. I also tried bursts of keys, an undo in a blackout, small and resized terminals, `n` after the largest seed, Ctrl-C and a hangup.

### For the owner to decide
None of these breaks a rule in SPEC.md, README.md or NOTES.md, but each could trouble a user.

1. **An undo after a strike copies the piece back,** where the ticket says that an undo copies nothing. This is the open question in NOTES.md. On seed 2, level 1, I tried move 3, `u`, move 3, move 1 (struck) and `u`. The disk was as dealt, with Moves 0 and Strikes 1.
2. **Enter after a refused number moves a block that the player didn't mean.** On level 1, type 12 and Enter: "There's no block 12." The cursor followed the 1, so a second Enter moves block 1. Pressing Enter again is also how a struck move is retried.
3. **Endless input that's made of good words fills memory.** `yes . | defrag solve` held 5.7 GB when I stopped it after 5 s, though its second dot already rules it out. `yes A1` held 8.9 GB.
4. **A byte-order mark gets a puzzling message.** A file that holds one and then `A1 .` gets "block 1 should be a piece such as B3, or a dot if it's free", though an editor shows a good piece there.
5. **Backspace doesn't cancel a number on a terminal that sends it as Ctrl-H** (byte 8). The usual byte, 127, works.
