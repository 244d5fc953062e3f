# Reviews

## 2027-01-08, at 2baea59
No bug found.

### For the owner to decide
1. **Should `undo` let a hint reveal a bounce again?** This is the open question in NOTES.md. The ticket
   takes a move back "as though I had never made it", but the bounce stays found, as SPEC.md asks. That can
   leave a player with no help. On easy pond 3, type `mark p10:3`, `undo`, and then `hint` again and again.
   Five bounces are revealed. From then on, with 28 cells unexplained, every hint says "look again at the
   cells where you erased a ring", and names no cell. The player has to recall p10:3, scroll back or solve it.
2. **If it stays so, should that hint mention `undo`?** On the same pond, six rounds of `hint` and `undo`
   bring back the opening picture. The next `hint` speaks of "the cells where you erased a ring" to a
   player who never typed `erase`. NOTES.md counts an undone ring as erased, but the game doesn't say so.

### What I tried on the built program
- 1,500 random games on all levels, some 114,000 lines, against a separately written model. They mixed
  every move with `undo`, hints, `follow`, `centers` and refused lines, and 150 were won. Every accepted
  line's answer matched exactly, and the same lines were refused. The 23 given cases match too.
- 4,500 random ponds. Their hidden throws are legal and win, and the slowest pond took 21 ms to make. In
  450 more, at least 47% of every ring shows.
- Whether a hint could fault a ring that wins another way. No one or two rings make the same picture as
  another one or two. I didn't search larger sets.
- The limit that `follow` looks for just one more bounce. It listed something for every part of a hidden
  stone with two or more bounces, in 450 ponds.
- Odd text: capitals, tabs, CR LF, a byte-order mark, leading zeros, signs, huge numbers, NUL, escapes,
  bytes that aren't UTF-8, and no final newline. Also odd options, closed input, a full disk, the game
  piped into itself, and a terminal with and without color.
- Size: a 20 MB `mark` and its undo take 0.6 s. A thousand throws and their undos take 5.5 s.
