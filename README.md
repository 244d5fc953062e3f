# Read the Ripples

A terminal puzzle. Some skipped stones have sunk, and all that's left is one frozen picture of their
rings. Work out where they bounced.

    stet build -o ripples
    ./ripples                          # a random easy pond
    ./ripples --level hard --pond 42   # easy, medium or hard; a number always gives the same pond

## How to play
Each bounce made a ring: a crest (`+`, height 1) at its radius, and a trough (`-`, height -1) just
inside. Where rings meet, they add up or cancel. A stone bounces at least three times along a
straight line, and each hop is shorter and each ring narrower than the last. Here is the middle of
`./ripples --pond 3`:

        g  h  i  j  k  l  m  n  o  p  q  r  s
     7  .  .  .  .  .  .  .  .  +  +  +  +  -
     8  .  .  +  +  +  .  .  +  -  -  - +2  -
     9  + +2  .  -  -  +  +  -  .  .  .  - +2
    10  +  .  .  .  -  +  +  -  .  .  .  -  +
    11  + +2  .  -  -  +  +  -  .  .  .  -  +
    12  .  .  +  +  +  .  .  +  -  -  -  +  +
    13  .  .  .  .  .  .  .  .  +  +  +  .  +

The ring around p10 has a radius of 3, so that bounce is written `p10:3`. Whatever you put on the pond
is taken away from the picture, and you win when your throws leave it flat. These lines win that pond:

    mark p10:3
    mark j10:2 h10:1
    throw p10 j10 h10
    hint
    throw u7 u13:2 u16:1

A `mark` pencils in a ring, to see what it explains. A `throw` lists one stone's bounces, earliest
first. `erase p10` takes back a mark, and `erase 1` a throw. `erase p10:3` takes back that mark too, but is
refused if your mark there has another radius. `help` lists the other commands. The pond is colored on a
terminal, unless NO_COLOR is set.

`undo`, or `u`, takes back your last move: a `mark`, `throw`, `add`, `split` or `erase` that was accepted,
or a `hint` that marked a bounce. Your throws, their numbers and your marks are then as they were before
it. Another `undo` takes back the move before that, and so on to the start. There's no redo.

**No hint will give back a bounce that you found and then erased, replaced or undid,** even if it was a hint
that found it. It stays found. Once you've found them all and have no wrong ring, a hint tells you how many
are no longer on the pond, but not where they were.

## Working on one stone
Each of these commands is also known by its first letter.

`follow p10 j10:2` takes two or more bounces in any order, and `follow 1` takes those of throw 1. It lists
every bounce that would make a legal throw with them, up to the largest radius that the opening gives.
On a hard pond, `follow j4:4 p4:2` says:

    One more bounce could join j4:4 p4:2.
    Before: a4:5-6 b4:5-6 c4:5-6
    Between: n4:3 o4:3
    After: q4:1 r4:1 s4:1 t4:1 u4:1

Above that it draws the leftover pond, with `*` at your cells and `?` at the listed ones. It goes by the
rules alone, so it gives nothing away. It looks for just one more bounce: when nothing fits, your bounces
may still belong to a stone that needs two or more others.

`add 1 s7 s15:1` puts one or more bounces into throw 1, each where its radius belongs. The whole has to
be a legal throw. As in `throw`, a marked cell needs no radius.

`split 1` takes back throw 1 and marks its bounces, so that you can regroup them.

`centers` draws the grid without heights, so that rings in line are easy to see. A marked cell shows the
mark's radius, as `3`, and any other cell with a thrown bounce shows its lowest throw number, as `#1`.

## What's proved
The proofs cover what a command does to the game, and which picture, hint or `follow` list it works out.
Reading your line, printing the answer and carrying the game on to the next line are only tested.

The leftover pond is the picture with your rings taken away. Your rings are those of your throws and marks.

- Each height of the picture is the exact sum of the hidden rings. Each height of the leftover pond is
  that, less your rings.
- The opening and `picture` show the picture. A move, `undo` and `look` show the leftover pond. `ring`
  shows one ring of the radius that you gave.
- Every line is played on the pond that the game opened with.
- A throw is accepted exactly when it's legal. An illegal one is refused for a rule that it really breaks.
- No stone, hidden or yours, curves or doubles back, and each of its rings is wider than all later ones.
- An `add` is accepted exactly when its bounces and the throw's are legal together, in some order. That
  throw keeps its number, and no other changes. However you add and split, your throws stay legal.
- A throw, an `add` or a mark puts down just the rings that it names, in place of any marks on their
  cells. An erasure takes back just the throw or mark that it names. A `split` takes back its throw, and
  marks its bounces as `mark` would. Apart from that, only a hint that marks its bounce, an `undo` and a
  win that clears the marks change your rings.
- An `erase` with a cell and a radius is accepted exactly when you have that very mark, and then changes the
  game as erasing by its cell does. It takes away no other ring, and finds no bounce.
- `undo` takes back the latest move that hasn't been undone, and passes over every line that isn't a
  move. Your throws, their numbers and your marks are then exactly as they were before that move, however
  moves and undos were mixed.
- Once every move is undone, you have no throws or marks, and the leftover pond is the opening picture.
- `follow` lists a bounce exactly when it's within the level's radius and makes a legal throw with the
  ones that you gave, so the hidden throws have no part in which are listed. It shows the leftover pond
  just when something fits.
- `centers` gives each cell its mark's radius, or else its lowest throw number, or else nothing. Neither
  it nor `follow` changes anything in the game.
- A command is refused only for an illegal throw, a missing radius, a throw or mark that isn't there, or
  an `undo` with no move left. A line that's refused changes nothing in the game.
- You win exactly when your throws reproduce the picture, whether or not they're the hidden ones.
- A pond's hidden throws win it, and no pond is won without a throw.
- A bounce counts as found exactly when an accepted `mark`, `throw` or `add`, or a hint, has named both its
  cell and its radius, even if that ring was then erased, replaced or undone.
- A hint never reveals a bounce that's found, or one whose cell has a ring of yours on it now. It reveals
  the widest of the other hidden bounces, whatever wrong rings you've tried and erased.
- With no bounce to reveal, a hint points out a ring of yours that isn't a hidden one, or a second copy of
  one that is, if you have either. What it says of that ring is true.
- A hint says that you've found every bounce only when you have. If it counts some as no longer on the
  pond, that's exactly how many hidden bounces are neither among your marks nor in your throws, and it's
  never 0. Otherwise the leftover pond is flat.
- A pond has its level's number of stones, and keeps to its level's bounces, radii and directions. No two
  hidden bounces share a cell, since the search checks that of every pond and tries again.
- The program never panics, whatever you type. That doesn't cover running out of memory, or output that
  can't be written.

## What's only tested
Generated games are played through the whole program, and all that it prints is compared with a plain
model's output (src/model.tests). That and other tests cover these:

- The drawing and its colors, the wording of every message, and the counts in the opening.
- The lines under the pond: your throws and marks as they're listed, and how much is unexplained.
- That `giveup` lists the hidden throws, and that no other answer prints them.
- That every line is answered, that the game stops when it's over, the options and the exit codes.
- Which of two equally wide bounces a hint reveals, and which of several wrong rings it points out.
- The order and grouping of `follow`'s list, its ranges of radii, and where `*` and `?` are drawn.
- Which of a line's several faults is reported, which rings a refused `erase` names, and which command
  `undo` names for each kind of move.
- That the advice on how to finish can be followed.
- That a number always gives the same pond. Ponds 0 to 500 and 4294967295 of each level are held to their
  throws.
- That the search for a pond ends, that each stone's ripples meet another's, and that about half of each
  ring shows. Five ponds of each level are solved from the picture alone.
