# Notes

## Open questions about the spec
None.

## Rules that must always hold
README.md says what a legal throw, a move and a found bounce are.

1. Every height that I'm shown is the exact sum of the rings that pass through that cell.
2. Every stone, hidden or mine, makes a legal throw, however I add and split. No legal throw is refused, if
   its bounces are all on the pond and have a radius from 1 to 9.
3. I win exactly when my throws reproduce the picture, whether or not they're the hidden ones.
4. Every pond can be won, and none is won before I start.
5. A hint never reveals a bounce that I've found, even after `undo`, so the hint that counts the missing
   ones names no cell and no radius. Nor does a hint ever lie, about a ring or about how many are missing.
6. A line that's refused changes nothing.
7. A level and a number give the same pond in every release, so that I can pass them on.
8. However many wrong rings I've tried and erased, hints can still reveal every bounce that I haven't
   found.
9. `follow` lists a bounce exactly when it's within the level's radius and `throw` would accept it with
   the ones that I gave. The list never depends on the hidden throws.
10. After `undo`, my throws, their numbers and my marks are exactly as they were before that move, however
    many moves I take back. Undoing them all leaves the pond looking as it did at the start.
11. Any mark, typed after `erase` just as the list of marks shows it, is erased, and no other ring is.

## Other rules that a player would notice

### Rings and throws
- A cell is on a ring's crest if its distance from the bounce rounds to the radius, and in the trough
  if it rounds to one less. The bank cuts rings off, and reflects nothing.
- Rings are compared only along one stone's path, and never between stones.
- Hidden stones keep to the rows, columns and diagonals, except that on a hard pond they may also go by
  knight's moves. The player's throws may follow a line of any slope, may share cells and have no limit on
  their number.
- `add` puts the throw's own ring before others that are equally wide, and those as they were typed, which
  decides the cell that a refusal names.
- The bounces given to `follow` needn't be legal by themselves, or within the level's radius. Equally
  wide ones stay as typed.

### Marks
- If one line marks a cell twice, as in `mark p10:3 p10:4`, the later ring stands, and both count as named.
- Erasing a throw doesn't bring back the marks that gave way to it.
- `add` leaves a mark on a cell that the throw already had.
- The win clears even the marks that a winning `split` has just made.

### Hints
- Of equally wide bounces, a hint takes the first that `giveup` would list.
- A ring that's misplaced or of the wrong size is pointed out before one that's on the pond more than once,
  as a throw or a mark.
- Missing bounces are counted in the same words however they went, as in `but 1 is no longer on the pond`.
- A hint that marks no bounce draws nothing. Hints are free.

### What's printed
- The game suggests `add` and `split` whenever throws and marks together explain every ripple, whether
  or not they're needed, so that it gives nothing away.
- In `follow`'s list, bounces that fit in different gaps share the one `Between` line.
- `undo` names the move's command in full, as in `Took back your last erase.`, between the leftover pond and
  the lines of `look`. With no move left it says only `There's nothing to undo.`
- When colored, `*` is bold green and `?` is bold magenta. In `centers`, dots are dim and the rest bold.

### Refusals
- `follow`, `add` and `split` report the first of these: a line of the wrong shape, a bad cell or radius,
  no such throw, a missing radius, an illegal `add`. The shape is wrong if a word is missing or extra, or
  if a throw's number isn't plain digits below 2^63. Two or more words after `follow` are all read as
  bounces, so `follow 1 c3` says that "1" isn't a cell.
- `erase` with a cell and a radius reports the first of these: an extra word, a bad cell, a bad radius, no
  mark on that cell (even if a throw has that bounce), a mark of another radius.
- `undo` with anything after it is refused with `Write it like this: undo`, whether or not a move is left.

### A run
- A run plays one pond, and saves nothing. A win, `giveup`, `quit` and the end of the input all exit
  with 0, unreadable input with 1, a wrong option with 2, lost output with 101 and a closed pipe with 141.
- The game needn't stop at once when its output can't be written. Its exit code reports the loss.
