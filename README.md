# defrag

`defrag` is a puzzle for the terminal. You sort the coloured files on a simulated disk that has one free block, in as few moves as you can, while lightning cuts the power. It can also deal disks of millions of blocks, and solve them by itself.

Build it with Stet, from this folder:

    stet build -o tmp/defrag

## Play a level

`tmp/defrag` starts at the first of ten levels, with a random seed. They all fit a terminal of 80 by 24. A seed always gives the same levels, so you can pass one to a friend, or try this one:

    tmp/defrag play --seed 7 --level 1

     block ┏ 1  ┓  2     3     4     5     6
     holds ┗ A2 ┛  B3   free   B2    B1    A1
     goal    A1    A2    B1    B2 ✓  B3   free

Get each piece above its goal. A2 is the second piece of file A. A move copies one piece into the free block and relinks its file, which frees the old place. Type 5, 2, 1 and 6, each followed by Enter, and this level is sorted in four moves.

If lightning cuts the power before the relink, the disk recovers, the move isn't counted, and Enter tries it again.

*Par* is the fewest moves that sort the disk. It's one for each misplaced piece, plus one for each cycle of misplaced pieces that doesn't include the free block. You earn three stars for par with no help, two for up to two moves over par, and otherwise one.

| Key | What it does |
|-|-|
| Arrows, or a block's number | Chooses a block |
| Backspace | Cancels the number |
| Enter or Space | Moves the chosen piece into the free block |
| u | Takes back your last move |
| h | Chooses a best move for you, which counts as help |
| [, ] | Changes your plan, with `--any-order` |
| r, n, q | Restarts the level, goes on to the next once it's sorted, or quits |

`u` goes back one move only, and not once the level is won. It's instant, and lightning can't strike it. Moves falls by one, while Strikes and your plan stay as they are. The first undo in a level is free, and a second counts as help.

## Solve a disk

A disk is written as a word for each block. The free block is a dot, and a piece is a capital letter and a number. Each file's numbers run from 1, with no gap or repeat.

`deal` prints a disk, and `solve` sorts one from a file or standard input. It prints each move as the piece, the block that it leaves and the block that it goes to.

    $ tmp/defrag deal --seed 7 --level 1
    A2 B3 . B2 B1 A1

    $ echo 'A2 A1 .' | tmp/defrag solve --storm 50 --seed 2
    ! lightning spoiled the copy of A1
    A1 2 -> 3
    ! lightning spoiled the copy of A2
    A2 1 -> 2
    A1 3 -> 1
    Sorted in 3 moves (par 3), through 2 strikes. Pieces that read back whole: 2 of 2.

    $ tmp/defrag deal --blocks 1000000 | tmp/defrag solve --storm 30 --quiet
    Sorted in 1,000,013 moves (par 1,000,013), through 410,550 strikes. Pieces that read back whole: 999,999 of 999,999.

`--storm` is the percentage of attempts that lightning strikes, and `--quiet` prints only the summary. Both commands use seed 1 unless you give another.

The exit code is 1 for a text that isn't a disk. It's 2 for a wrong option, a disk that's too large for `--any-order`, or a file or terminal that can't be used, and 102 if memory runs out.

## Let the files end up in any order

Usually the files have to end up in alphabetical order, each with its pieces in order, and the free block last. With `--any-order`, any *packed* disk counts as sorted: each file's pieces lie side by side in order from 1, and the free block is first, last or between two files.

An *order*, such as `B . A`, names a packed disk. The *nearest* order is the one that takes the fewest moves, and that number is par. A tie goes to the first in dictionary order, with the dot after Z.

    $ echo 'A2 B2 . A1 B1 C1' | tmp/defrag solve --any-order
    Goal: B A . C
    A1 4 -> 3
    A2 1 -> 4
    B1 5 -> 1
    Sorted in 3 moves (par 3), through 0 strikes. Pieces that read back whole: 5 of 5.

In `play --any-order`, the goal row shows your *plan*, which starts alphabetical. `[` and `]` swap the file or free block that the plan has at the cursor with its neighbour, at no cost. You win as soon as the disk is packed, and "on par" counts to the order that's nearest now, whatever your plan. `h` changes your plan only if another order takes fewer moves.

## Limits

- A disk has at most 26 files and 4,294,967,295 blocks, and `deal --blocks` goes that far. No disk of the largest size has been solved.
- On four cores, a million blocks are solved in about 0.02 s. A hundred million are dealt and quietly solved in about 2 s and 450 MB.
- A disk of many tiny cycles needs up to four times the memory. One that's built to slow the solver takes about 0.1 s for a million blocks, and 3 s for ten million.
- A file of more than about 134 million pieces costs more memory. A disk of 520 million blocks took 4.4 bytes a block in four files, and 6.8 in three.
- A few seeds slow a huge `deal`. A billion blocks took 5 s and 3.8 GB with seed 17, but 42 s and 7.6 GB with seed 18.
- `solve --any-order` takes at most 8 files and 100 blocks. The slowest such disk that we've found takes about 0.1 s.
- With `--any-order`, level 1 has a par of 1 on about 2% of seeds, such as 37.
- `solve` stops reading at a byte-order mark, a bad word or a second dot, and catches some repeats early. It reads any other text to its end, so an endless one can fill memory. Endless different pieces do that, and so does a letter with endless digits.

## What's proved

The compiler proves these for every disk, storm and text.

- **Your files are safe.** Wherever the power fails, every piece reads back whole, before recovery and after. No two pieces ever claim the same block, and none claims the free one.
- **Par is right.** No moves sort a disk in fewer, and best moves take just that many. It never changes during a level. Without `--any-order`, it's the formula above.
- **Moves are counted fairly.** The piece that's tried is the one under the cursor. Only lightning interrupts a move, which then moves nothing and isn't counted. A finished move counts once, and moves only its piece. While a number that isn't on the disk is typed, nothing moves.
- **A hint** chooses a move that brings the end one move nearer.
- **An undo** puts the pieces and the count of moves back as they were before the last move that counted. It leaves par, the storm, the strikes and the plan alone, and you still can't finish under par.
- **With `--any-order`,** you win just when the disk is packed, and no order takes fewer moves than the one that's called nearest. Changing the plan never moves a piece, costs a move, or changes par or the storm.
- **A text is accepted just when it's a disk,** and is read as the disk that it describes. The fault that a refusal reports is really in the text.
- **`solve` sorts the disk at par** in any storm. Each move takes its piece from the block that has it, into the block that's free.

The proofs stop here:

- They don't reach the keyboard, the screen, the calls that fetch the input, or the printed text.
- They say that an answer is right, but not that one always comes, or that the program never crashes.
- They take it as given that a relink happens wholly or not at all. With `--any-order`, they also take as given which piece begins each file.
- Without `--any-order`, `solve` simulates the contents of only a part of the disk at a time, and reads each part back. A piece that never moves is counted as whole without being read, and a spoiled copy always has the same bits wrong.
- Its fast search for cycles isn't proved, so that answer is checked on every run. If the check fails, a slower search that is proved takes over.

## What's only tested

- The keys, the screen, the stars and the "on par" or "2 over" are tested by playing, with chosen and random keys.
- How a seed becomes a level, a dealt disk or a storm is tested, and so is which attempts `solve` shows as struck.
- What `solve` prints is compared with a slow, plain version, on every disk of up to 6 blocks and on larger ones of many shapes.
- Which of a text's faults is named, and that it's the same one however the text arrives, are compared with a plain reader. The words of each message are tested, and so is the early refusal of an endless repeat.
- With `--any-order`, where the files begin, how ties are broken, the order's name and what a swap does to the plan are tested against a slow model.
- Scripts check that a million blocks take under two seconds, and that the output is the same on 1, 3 and 4 cores.
- As a check on the proofs' own definitions, par matches an exhaustive search on every disk of up to 8 blocks, or up to 6 with `--any-order`.

## Change the program

[SPEC.md](SPEC.md) is the brief, and [NOTES.md](NOTES.md) has the rules that a change has to keep. Check a change with `stet prove --thorough` and `stet test --thorough --scripts`, and time it against the old build with `bench/load.py`.

Each module in `src` begins by saying what it's for. These are the places to start:

| To change | Start with | Which uses |
|-|-|-|
| The game | `app`, `view` | `game`, `disk`, `storm`, `board`, `keys` |
| Levels and `deal` | `levels` | `shuffle`, `draws`, `puzzle` |
| How a disk is read | `reader` | `chunks`, `words`, `early_faults`, `numbering`, `parse_error` |
| How `solve` finds all its moves at once | `route` | `survey`, `census`, `outline`, `ring` |
| How the cores play and print those moves | `transcript` | `forecast`, `legs`, `window`, `lines` |
| `solve --any-order` | `any_order` | `game`, `solver`, `nearest`, `packing` |

The claims are written in the terms of `par`, `solution` and `wording`. The tests' slow models are `plain.tests`, `orders.tests` and `search.tests`. Keep all of those apart from the code that they check.
