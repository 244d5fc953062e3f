# Reviews

## 2027-01-08, at 2baea59
No bug found.

### For the owner to decide
1. **Should `undo` let a hint reveal a bounce again?** This is the open question in NOTES.md. The ticket
   takes a move back "as though I had never made it", but the bounce stays found, as SPEC.md asks. That can
   leave a player with no help. On easy pond 3, type `mark p10:3`, `undo`, and then `hint` again and again.
   Five bounces are revealed. From then on, with 28 cells unexplained, every hint says "look again at the
   cells where you erased a ring", and names no cell. The player has to recall p10:3, scroll back or solve it.
2. **If it stays so, should that hint mention `undo`?** On the same pond, six rounds of `hint` and `undo`
   bring back the opening picture. The next `hint` speaks of "the cells where you erased a ring" to a
   player who never typed `erase`. NOTES.md counts an undone ring as erased, but the game doesn't say so.

### What I tried on the built program
- 1,500 random games on all levels, some 114,000 lines, against a separately written model. They mixed
  every move with `undo`, hints, `follow`, `centers` and refused lines, and 150 were won. Every accepted
  line's answer matched exactly, and the same lines were refused. The 23 given cases match too.
- 4,500 random ponds. Their hidden throws are legal and win, and the slowest pond took 21 ms to make. In
  450 more, at least 47% of every ring shows.
- Whether a hint could fault a ring that wins another way. No one or two rings make the same picture as
  another one or two. I didn't search larger sets.
- The limit that `follow` looks for just one more bounce. It listed something for every part of a hidden
  stone with two or more bounces, in 450 ponds.
- Odd text: capitals, tabs, CR LF, a byte-order mark, leading zeros, signs, huge numbers, NUL, escapes,
  bytes that aren't UTF-8, and no final newline. Also odd options, closed input, a full disk, the game
  piped into itself, and a terminal with and without color.
- Size: a 20 MB `mark` and its undo take 0.6 s. A thousand throws and their undos take 5.5 s.

## 2027-01-08, at be0b0a7
A second review, of what the one above left out. No bug found, and no new question. Its two still stand.

### What I tried on the built program
- Every pond that can come up at random: 1 to 99,999 of each level. All 299,997 hide legal throws with no
  shared cell, and the slowest run took 28 ms. Four pairs of easy numbers hide the same bounces, such as
  26568 and 31366, which no rule forbids.
- Whether a hint could fault a ring that wins another way, now for whole ponds. A numerical check of each
  of those ponds shows that any other set of rings that makes its picture, with radii up to 9, has more
  bounces than the opening gives. I didn't rule out such larger sets.
- Wins that aren't the hidden throws. In 2,021 of those ponds the same bounces can be grouped another way,
  2,380 ways in all. Each way wins, both when it's typed outright and when it's reached by `hint`, `split`,
  `undo`, `throw` and `add`. Medium pond 265 hides three stones, and is rightly won by four throws too.
- A game driven by another program: each answer arrives before the next line is sent. Also input that comes
  a byte at a time, non-blocking pipes, a slow reader, and stopping and resuming the game.
- At a terminal: Ctrl-D at the start and in the middle of a line, Ctrl-C, an arrow key, a pasted game and a
  hang-up.
- Text that resembles a move, such as the game's own `Throw 1: …`, `a4:5-6` and `#1`, and commas between
  bounces. All are refused.
- Width: every one of those ponds opens within 80 columns. A height of two digits, or `#10` in `centers`,
  widens the grid to 102, and the columns still line up.
- Memory: with all 384 cells marked, 2,000 moves and their undos take 2 s and 18 MB.
- README.md's build command in a fresh clone, and `stet release`, whose program answered 200 games alike.
