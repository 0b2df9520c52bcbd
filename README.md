# defrag

A terminal puzzle. Sort the coloured files on a disk that has one free block, while lightning cuts the power.

    stet build -o tmp/defrag
    tmp/defrag                             # play from level 1, with a random seed
    tmp/defrag play --seed 7 --level 4     # play a level that a friend sent you
    tmp/defrag play --any-order            # choose the layout yourself

## Playing

     block ┏ 1  ┓  2     3     4     5     6
     holds ┗ A2 ┛  B2    A3   free   B1    A1
     goal    A1    A2    A3 ✓  B1    B2   free

Get each piece above its goal. A2 is the second piece of file A. A move copies one piece into the free block and relinks its file, which frees the old place. If lightning cuts the power before the relink, the disk recovers, the move isn't counted, and Enter tries it again.

Par is the fewest moves that sort the disk: one for each misplaced piece, plus one for each cycle that doesn't include the free block. There are ten levels, which fit a terminal of 80 by 24.

| Key | What it does |
|-|-|
| Arrows, or a block's number | Chooses a block |
| Backspace | Cancels the number, so that you can type another |
| Enter or Space | Moves its piece into the free block |
| u | Takes back your last move |
| [, ] | With `--any-order`, changes your plan |
| h | Chooses a best move for you |
| r, n, q | Restarts the level, goes on to the next once it's sorted, or quits |

A number that isn't on the disk is refused, and stays typed, so Enter moves nothing until you cancel it or type another.

`u` goes back one move only, and not once the level is won. It's instant, and lightning can't strike it. Moves falls by one, and Strikes and your plan stay as they are. The first undo in a level is free, and a second counts as help, as a hint does, so it costs the third star.

A move leaves the piece's old copy in the block that it freed, so an undo just links the file back to that. If lightning has struck since, the old copy is gone, and the undo writes it again first.

## Solving

`deal` prints a disk, and `solve` sorts one from a file or standard input. A disk is a word for each block: a piece, named by a capital letter and a number from 1, or a dot for the free block.

    $ echo 'A2 A1 .' | tmp/defrag solve --storm 50 --seed 2
    ! lightning spoiled the copy of A1
    A1 2 -> 3
    ! lightning spoiled the copy of A2
    A2 1 -> 2
    A1 3 -> 1
    Sorted in 3 moves (par 3), through 2 strikes. Pieces that read back whole: 2 of 2.

    $ tmp/defrag deal --seed 7 --level 4
    A1 C2 C3 C1 C4 A3 C5 . A2 B2 B1 B3

    $ tmp/defrag deal --blocks 1000000 | tmp/defrag solve --storm 30 --quiet
    Sorted in 1,000,013 moves (par 1,000,013), through 410,550 strikes. Pieces that read back whole: 999,999 of 999,999.

On four cores, a million blocks take about 0.01 s to deal and 0.02 s to solve, with every move printed. Ten million take 0.1 s and 0.15 s, in about 60 MB, and a hundred million are dealt and quietly solved in about 2 s and 450 MB. Those times leave out the cost of a pipe or a file for the moves. The work is linear, but a disk of many tiny cycles needs up to four times the memory, and one that's built to defeat the search for cycles takes about 0.1 s for a million blocks and 3 s for ten million. `bench/load.py` times any builds side by side.

It exits with 1 for a disk that makes no sense, with 2 for a wrong option, a disk that's too large for `--any-order`, or a file or terminal that it can't use, and with 102 if it can't get the memory for a disk.

### Texts that aren't disks

`solve` stops reading at a byte-order mark that begins the text, at the first word that can't be a piece, or at a second dot, without waiting for the input to end. It also looks for a repeat at blocks 4,096, 8,192, 16,384 and so on, by comparing that block's piece with the sixteenth of the text just before it. So `yes A1` is refused at once, and any text whose words go round and round is refused in the end, the later the longer its round.

Every other bad text is read to its end, so one that has no end can still fill memory:

- one with no dot, a missing piece or too many blocks
- one that repeats a piece only where that search doesn't look
- a letter followed only by digits, which is read to the end of the word, however long it is

With `--any-order`, a disk that's too large is read to its end too.

## Any order

With `--any-order`, any *packed* disk counts as sorted: each file's pieces lie side by side in order from 1, and the free block is first, last or between two files. An *order* names such a layout, as in `B . A`. Par is the fewest moves that reach any of them, and the *nearest* order is the one that takes that many. Ties go to the first in dictionary order, with the dot after Z.

    $ echo 'A2 B2 . A1 B1 C1' | tmp/defrag solve --any-order
    Goal: B A . C
    A1 4 -> 3
    A2 1 -> 4
    B1 5 -> 1
    Sorted in 3 moves (par 3), through 0 strikes. Pieces that read back whole: 5 of 5.

`solve --any-order` takes at most 8 files and 100 blocks. Such a disk usually takes under 0.01 s, and the slowest that we've found takes about 0.1 s.

In `play --any-order`, the goal row shows your *plan*, which starts alphabetical. `[` and `]` swap the file or free block that the plan has at the cursor with its neighbour, at no cost. You win as soon as the disk is packed, and "on par" counts to the order that's nearest now, whatever your plan. `h` changes your plan only if another order takes fewer moves.

## How a large disk is solved

Without `--any-order`, `solve` doesn't go through the game a move at a time. It reads the words as they arrive (`reader`, `words`), and plans the whole route of the free block by following all the cycles at once (`survey`, `census`, `outline`, `ring`, `route`). It forecasts the storm from its seed (`draws`, `forecast`). Then the cores each take a stretch of the route, play it and write its lines (`transcript`, `legs`, `lines`).

A stretch is played on a `window`, which holds the contents of just the blocks that it uses. Each move copies what its block holds, lightning spoils the copy, and the pieces are read back at the end. So "Pieces that read back whole" would fall if a move copied from the wrong block, or a spoiled copy were linked.

## What's proved

**Par** (`par` has its definition, and `fewest` the argument):

- Without `--any-order`, the par of a game, and the one that `solve` reports, is the spec's formula for the starting disk.
- No sequence of moves sorts a disk in fewer than par, and best moves sort it in just that many.
- A game's par never changes, and no player can finish under it.

**The game,** which `play` and `solve --any-order` use:

- Wherever the power fails in a move, and whatever it leaves in the copy, every piece of every file reads back whole, both before recovery and after.
- No two pieces ever claim the same block, and none claims the free one.
- Only lightning interrupts a move. An interrupted move isn't counted and moves no piece. A finished one counts once and moves only its piece.
- The piece that a move tries is the one under the cursor. The move's report has that piece, the block that it was in, the block that was free, and whether it moved.
- While a number that isn't on the disk is typed, trying to move changes nothing in the game, and leaves that number typed.
- A hint puts the cursor on a piece whose move brings the end one move nearer.
- When the game's own solver ends, the disk is sorted at par, in any storm. It tries no move past par.

**Taking back a move:**

- An undo takes back the last move that counted, even if interrupted ones followed it. Every piece is then where it was before that move, and reads back whole. The count of moves, and the fewest that are left to make, are as they were too.
- It changes neither par, the storm, the strikes nor the plan, and you still can't finish under par.
- A move that isn't struck leaves its old copy behind, and while that's there, an undo changes no block's contents.
- It puts the cursor on the piece and cancels a half-typed number.
- It goes back one move only. With no move to take back, it changes only the message. Once the level is won, it changes nothing.

**Any order** (`packing` says what's packed, and `nearest` is the search). These proofs take it as given which piece begins each file. Working that out is only tested.

- No sequence of moves packs a disk in fewer than the game's par. The game is won just when the disk is packed.
- After any moves, no order takes fewer moves than the one that the game holds to be nearest.
- When the solver ends, it has reached that order at par, in any storm, and every piece reads back whole.
- The plan is always packed. A hint changes it when another order takes fewer moves, and only then.
- Changing the plan never moves a piece, costs a move, or changes par or the storm. A hint that changes it still counts as help.

**Reading a disk** (`wording` says what a text means), however the text is cut into chunks:

- A text is accepted if it's a disk, and refused otherwise. A disk has one dot, every other word is a piece, each file's numbers run from 1 with no gap or repeat, and there are at most 4,294,967,295 blocks.
- The reader gives up early only on a text that no ending could make into a disk. It does give up at the chunk in which a bad word or a second dot ends.
- The fault that a refusal reports is in the text, with that block or that piece, and stays so whatever follows an early refusal. For a missing piece, that means that the file has fewer pieces than a number that it uses.
- A byte-order mark is reported as soon as the text so far begins with one, and only then.
- Each block of the disk that's read has the piece that its word names.

**The code that `solve` runs without `--any-order`** (`solution` says what it is to solve a disk):

- Each move takes its piece from the block that has it by then, into the block that's free by then. Those are the piece and the blocks that its line is written from.
- After every move, no two pieces share a block. The disk ends sorted, at par.
- Whichever attempts lightning strikes, every piece in a window reads back whole, before recovery and after, and an interrupted move isn't counted. A window takes the strikes that it's given in order, until its moves are made.
- Each move is made once, in order, and the summary comes only after the last. The summary's moves equal its par, and it counts every piece as whole.
- The fast code that turns numbers of up to eight digits into text gives the right digits.

### Where the proofs stop

- They stop short of the keyboard, the screen and the printed text. In the game, they go from the cursor to the state that's drawn. In `solve`, they go from the input's chunks to the numbers that each line is written from.
- They take it as given that a relink happens wholly or not at all.
- Without `--any-order`, `solve` never holds the contents of the whole disk. Where each piece lies is proved for the whole disk, but its contents are read back one window at a time. A piece that never moves is counted as whole without being read, and a spoiled copy always has the same bits wrong.
- They say that an answer is right, but not that one always comes. It isn't proved that `solve` or the search for the nearest order ends, or that the program never crashes. Indexes and sums that the compiler can't prove safe are checked as it runs.
- The fast search for cycles (`census`, `outline`) isn't proved right. Its answer is checked on every run. If the check fails on a good disk, a slower search takes over, which is proved to find the moves.

## What's only tested

- Passing the input's chunks to the reader, naming pieces, putting lines together, and printing every page in order. `solve` prints just what the game's own solver does, on every disk of up to 6 blocks and on larger ones of many shapes, in any storm.
- That the forecast is what the storm would do, and so which strikes `solve` shows, counts and gives to its windows.
- That a word that starts badly is refused before it ends, and that a text that goes round and round is refused. A script pipes endless dots and `A1`s into the built program.
- Which of a text's faults is named, that it's the same one however the text is cut, and the words of each message. The fault is compared with that of the plain reader in `src/plain.tests`.
- A million blocks are solved in under two seconds. A script replays the moves that are printed, and works out par for itself.
- Dealing and writing disks give the same answers as the plain versions. A script checks the output for up to ten million blocks against that of the first version, and for up to a million on 1, 3 and 4 cores.
- With `--any-order`: that the option reaches the game, how ties are broken, the order's name, the lines that are printed, and what a swap does to the plan and the cursor. Most are compared with the slow model in `src/orders.tests`. A script times the search on awkward disks of 36 and 100 blocks.
- That an undo cuts a playback short, that just the first in a level is free, and that `r` and `n` forget them. Undos among random moves, in any storm, are also compared with going back to a saved game.
- Levels and storms from a seed, stars, the "on par" or "2 over" that's shown, which key does what and in which ways a terminal may send it, which block a typed number chooses, what cancels or replaces a refused one, and the screen.

As a check on the definitions that the proofs rest on, par also matches an exhaustive search on every disk of up to 8 blocks, and the solver, the hints and `solve`'s route do on those of up to 7. So does the distance to the nearest order, on every disk of 2 to 6 blocks.
