# Notes

## Open questions about the spec
None.

## Rules that must always hold
1. Every height that I'm shown is the exact sum of the rings that pass through that cell.
2. Every stone, hidden or mine, travels straight, with each hop shorter and each ring narrower than
   the one before, however I add and split. No throw that does so is refused, if it has three or more
   bounces, all on the pond and with a radius from 1 to 9.
3. I win exactly when my throws reproduce the picture, whether or not they're the hidden ones.
4. Every pond can be won, and none is won before I start.
5. A hint never reveals a bounce that I've already found, by `add` or otherwise, and never lies, whether
   about a ring or about how many are missing. A found bounce stays found, even after `undo`, so the hint
   that counts the missing ones names no cell and no radius.
6. A line that's refused changes nothing.
7. A level and a number give the same pond in every release, so that I can pass them on.
8. However many wrong rings I've tried and erased, hints can still reveal every bounce that I haven't
   found.
9. `follow` lists a bounce exactly when it's within the level's radius and `throw` would accept it with
   the ones that I gave. The list never depends on the hidden throws.
10. After `undo`, my throws, their numbers and my marks are exactly as they were before that move,
    however many moves I take back.
11. Undoing every move leaves the pond looking as it did at the start.
12. Any mark, typed after `erase` just as the list of marks shows it, is erased, and no other ring is.

## Other rules that a player would notice
- The pond is 24 cells by 16. Every bounce is on it, and a radius is from 1 to 9.
- A cell is on a ring's crest if its distance from the bounce rounds to the radius, and in the trough
  if it rounds to one less. The bank cuts rings off, and reflects nothing.
- A throw needs three bounces at least.
- Rings are compared only along one stone's path, and never between stones.
- A throw may follow a line of any slope. The player may make any number of throws, and they may share
  cells.
- Easy ponds hide 2 stones, medium ones 3 and hard ones 4. Only hard ones have stones that leave the
  rows, columns and diagonals, by knight's moves.
- No two hidden bounces share a cell, each stone's ripples meet another's, and about half or more of
  each ring shows in the picture.
- The opening gives the number of stones and bounces, and the level's largest radius.
- A cell holds one mark, which gives way to a bounce that's marked, thrown, added or split on that cell.
  Erasing the throw doesn't bring it back. Marks never win, and any that are left over are cleared by
  the win, even those that a winning `split` has just made.
- `add` leaves a mark on a cell that the throw already had. Of equally wide rings it puts the
  throw's own first, and then the others as typed, which decides the cell that a refusal names.
- The game suggests `add` and `split` whenever throws and marks together explain every ripple, whether
  or not they're needed, so that it gives nothing away.
- The bounces given to `follow` needn't be legal by themselves, or within the level's radius. Equally
  wide ones stay as typed. Bounces that fit in different gaps share the one `Between` line.
- When colored, `*` is bold green and `?` is bold magenta. In `centers`, dots are dim and the rest bold.
- `follow`, `add` and `split` report the first of these: a line of the wrong shape, a bad cell or radius,
  no such throw, a missing radius, an illegal `add`. The shape is wrong if a word is missing or extra, or
  if a throw's number isn't plain digits below 2^63. Two or more words after `follow` are all read as
  bounces, so `follow 1 c3` says that "1" isn't a cell.
- `erase` with a cell and a radius reports the first of these: an extra word, a bad cell, a bad radius, no
  mark on that cell (even if a throw has that bounce), a mark of another radius.
- A bounce is found once an accepted `mark`, `throw` or `add`, or a hint, has named both its cell and
  its radius. It stays found if that move is undone, or if that ring is erased or replaced, even on the
  same line, as in `mark p10:3 p10:4`. A ring of another radius finds nothing, and undoes nothing that
  was found. Naming a ring in `erase` finds nothing.
- A refused line finds nothing, so a hint may reveal a bounce that only a refused throw named.
- A hint marks the widest bounce that isn't found and has none of the player's rings on its cell, so it
  never replaces a mark. Of equally wide ones, it takes the first that `giveup` would list.
- When there's no such bounce, a hint points out a ring that's misplaced or of the wrong size, then one
  that's on the pond more than once, as a throw or a mark. Failing those, every bounce has been found,
  and it says so. If any hidden bounces are neither marked nor thrown, it adds how many, as in `but 1 is no
  longer on the pond`, in the same words however they went. None of these hints draws the pond. Hints
  are free.
- A move is one accepted line of `mark`, `throw`, `add`, `split` or `erase`, even one that left the pond
  as it was, or a `hint` that marks a bounce. `undo` takes back the latest move that still stands, and
  passes over every other line. There's no redo.
- `undo` draws the leftover pond, names the move's command in full, as in `Took back your last erase.`,
  and then gives the lines of `look`. With no move left it says only `There's nothing to undo.` With
  anything after it, it's refused with `Write it like this: undo`, whether or not a move is left.
- A run plays one pond, and saves nothing. A win, `giveup`, `quit` and the end of the input all exit
  with 0, unreadable input with 1, a wrong option with 2, lost output with 101 and a closed pipe with 141.
- The game needn't stop at once when its output can't be written. Its exit code reports the loss.
