# defrag

A terminal puzzle. Sort the coloured files on a disk that has one free block, while lightning cuts the power.

    stet build -o tmp/defrag
    tmp/defrag                             # play from level 1, with a random seed
    tmp/defrag play --seed 7 --level 4     # play a level that a friend sent you

## Playing

     block ┏ 1  ┓  2     3     4     5     6
     holds ┗ A2 ┛  B2    A3   free   B1    A1
     goal    A1    A2    A3 ✓  B1    B2   free

Get each piece above its goal. A2 is the second piece of file A. A move copies one piece into the free block and relinks its file, which frees the old place. If lightning cuts the power before the relink, the disk recovers, the move isn't counted, and Enter tries it again.

Par is the fewest moves that sort the disk: one for each misplaced piece, plus one for each cycle that doesn't include the free block. There are ten levels, which fit a terminal of 80 by 24.

| Key | What it does |
|-|-|
| Arrows, or a block's number | Chooses a block |
| Enter or Space | Moves its piece into the free block |
| h | Chooses a best move for you |
| r, n, q | Restarts the level, goes on to the next once it's sorted, or quits |

## Solving

`deal` prints a disk, and `solve` sorts one from a file or standard input. A disk is a word for each block: a piece, named by a capital letter and a number from 1, or a dot for the free block.

    $ echo 'A2 A1 .' | tmp/defrag solve --storm 50 --seed 2
    ! lightning spoiled the copy of A1
    A1 2 -> 3
    ! lightning spoiled the copy of A2
    A2 1 -> 2
    A1 3 -> 1
    Sorted in 3 moves (par 3), through 2 strikes. Pieces that read back whole: 2 of 2.

    $ tmp/defrag deal --seed 7 --level 4
    A1 C2 C3 C1 C4 A3 C5 . A2 B2 B1 B3

    $ tmp/defrag deal --blocks 1000000 | tmp/defrag solve --storm 30 --quiet
    Sorted in 1,000,013 moves (par 1,000,013), through 410,550 strikes. Pieces that read back whole: 999,999 of 999,999.

On four cores, a million blocks take about 0.01 s to deal and 0.02 s to solve, with every move printed. Ten million take 0.06 s and 0.12 s, in under 60 MB, and a hundred million are dealt and quietly solved in 1.5 s and 430 MB. Those times leave out the cost of a pipe or a file for the moves. The work is linear, and a disk of many tiny cycles needs up to four times the memory. `bench/load.py` times any builds side by side.

It exits with 1 for a disk that makes no sense, and with 2 for a wrong option, or a file or terminal that it can't use.

## How a large disk is solved

`solve` doesn't go through the game a move at a time. It reads the words as they arrive (`reader`, `words`), and plans the whole route of the free block by following all the cycles at once (`survey`, `census`, `route`). It forecasts the storm from its seed (`draws`, `forecast`). Then the cores each play a stretch of the route, read its pieces back and write its lines (`transcript`, `lines`). There a piece's contents are just its number, and a strike leaves the free block erased, as recovery does.

## What's proved

These are proved of the game's disk, which `play` uses:

- Wherever the power fails in a move, and whatever it leaves in the copy, every piece of every file reads back whole, both before recovery and after. The simulation takes it as given that a relink happens wholly or not at all.
- No two pieces ever claim the same block, and none claims the free one.
- A move that's interrupted changes neither the score nor the layout. One that's finished counts once and moves only its piece, and only lightning interrupts a move.
- If the plain solver finishes, the disk is sorted. The hints choose their moves as it does.

## What's only tested

- The `solve` command has its own, faster code, and none of that is proved. It prints just what the plain solver does on the game's disk, on every disk of up to 6 blocks and on larger ones of many shapes, in any storm.
- Par matches an exhaustive search on every disk of up to 8 blocks, and the par that `solve` prints does on those of up to 7.
- The solver and the hints take the fewest moves on every disk of up to 7 blocks. On larger ones, the solver finishes at par in any storm.
- A million blocks are solved in under two seconds, and a script replays the moves that are printed.
- Dealing, reading and writing disks give the same answers as the plain versions in `src/plain.tests`. A script checks the output for up to ten million blocks against that of the first version.
- Levels and storms from a seed, stars, the keys and the screen.
