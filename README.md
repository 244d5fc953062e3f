# Read the Ripples

Read the Ripples is a puzzle for the terminal. Someone skipped stones across a pond, the stones sank, and
all that's left is one frozen picture of their rings. You work out from that picture where each stone bounced.

    stet build -o ripples
    ./ripples                          # a random easy pond
    ./ripples --level hard --pond 42   # a pond of your choice

An easy pond hides 2 stones, a medium one 3 and a hard one 4. A level and a number always give the same
pond, so you can pass one on to a friend. The pond is colored on a terminal, unless NO_COLOR is set.

## Reading the picture
The pond's cells run from a1 to x16. Each bounce made a ring with a radius from 1 to 9. A ring has a crest
(`+`, height 1) at its radius, and a trough (`-`, height -1) just inside. Where rings meet, they add up or
cancel. Here is the middle of `./ripples --pond 3`:

        g  h  i  j  k  l  m  n  o  p  q  r  s
     7  .  .  .  .  .  .  .  .  +  +  +  +  -
     8  .  .  +  +  +  .  .  +  -  -  - +2  -
     9  + +2  .  -  -  +  +  -  .  .  .  - +2
    10  +  .  .  .  -  +  +  -  .  .  .  -  +
    11  + +2  .  -  -  +  +  -  .  .  .  -  +
    12  .  .  +  +  +  .  .  +  -  -  -  +  +
    13  .  .  .  .  .  .  .  .  +  +  +  .  +

The ring around p10 has a radius of 3, so that bounce is written `p10:3`.

A throw lists one stone's bounces, earliest first. It's legal if the stone bounces at least three times
along a straight line, with each hop shorter and each ring narrower than the one before.

## Playing a pond
The game opens with the number of stones and bounces, the level's largest radius and the picture. You then
put your own rings on the pond, as marks or as throws. The game takes them away from the picture and draws
what remains, which is called the leftover pond. You win when your throws alone leave it flat.

Start `./ripples --pond 3`, and type these lines to win it:

    mark p10:3
    mark j10:2 h10:1
    throw p10 j10 h10
    hint
    throw u7 u13:2 u16:1

1. The first `mark` pencils in the ring around p10. That ring vanishes, which suggests that it's right.
2. The second pencils in two smaller rings in the same row.
3. The `throw` joins those three marks into one stone's path. A marked cell needs no radius.
4. The `hint` marks a bounce that you haven't found. Here it says `Hint: a stone bounced at u7:3.`
5. The last `throw` gives the second stone's path, starting from that mark. The game says
   `The pond is flat. You've read the ripples!`

## The commands
The first letter is enough for any command but `help` and `giveup`.

| Command | What it does |
|-|-|
| `mark c3:5` | It pencils in one or more rings. A cell's mark gives way to any new ring of yours there. |
| `throw c3 h3:3 k3:2` | It proposes one stone's path. Your throws are numbered from 1. |
| `hint` | It marks a bounce that you haven't found, or tells you what's wrong. |
| `erase c3`, `erase 1` | It takes back the mark on a cell, or the throw with that number. |
| `undo` | It takes back your last move. |
| `follow c3 h3:3`, `follow 1` | It lists where one more bounce would fit with those, or with throw 1. |
| `add 1 s7 s15:1` | It puts bounces into throw 1, each where its radius belongs, if the whole is legal. |
| `split 1` | It takes back throw 1 and marks its bounces, so that you can regroup them. |
| `look` | It shows the leftover pond again. |
| `centers` | It shows where your rings are centered, so that those in line are easy to see. |
| `picture` | It shows the picture as it was at the start. |
| `ring 4` | It shows what one ring of that radius looks like. |
| `help` | It shows the rules and the commands. |
| `giveup` | It lists the hidden throws, and ends the game. |
| `quit` | It ends the game. |

### Hints
A bounce is *found* once an accepted `mark`, `throw` or `add` has named both its cell and its radius, or a
hint has marked it. Nothing else finds one, so a wrong radius, a refused line and an `erase` find nothing.

A hint marks the widest bounce that isn't found and has none of your rings on its cell. If there's no such
bounce, it points out a ring of yours that's misplaced, of the wrong size or on the pond more than once.

**No hint will give back a bounce that you found and then erased, replaced or undid,** even if it was a hint
that found it. It stays found. Once you've found them all and have no wrong ring, a hint says so. It also
tells you how many are no longer on the pond, but not where they were.

### Working on one stone
`follow` takes two or more bounces in any order, or a throw's number. It lists every bounce that would make
a legal throw with them, up to the level's largest radius. On a hard pond, `follow j4:4 p4:2` says:

    One more bounce could join j4:4 p4:2.
    Before: a4:5-6 b4:5-6 c4:5-6
    Between: n4:3 o4:3
    After: q4:1 r4:1 s4:1 t4:1 u4:1

Above that it draws the leftover pond, with `*` at your cells and `?` at the listed ones. It goes by the
rules alone, so it gives nothing away. It looks for just one more bounce, so when nothing fits, your bounces
may still belong to a stone that needs two or more others. In `follow` and `add`, as in `throw`, a marked
cell needs no radius.

`centers` draws the grid without heights. A marked cell shows the mark's radius, as `3`, and any other cell
with a thrown bounce shows its lowest throw number, as `#1`.

### Taking things back
You can erase a mark just as the game writes it. `erase p10:3` does what `erase p10` does, but is refused if
your mark there has another radius.

A *move* is an accepted `mark`, `throw`, `add`, `split` or `erase`, even one that changed nothing, or a
`hint` that marked a bounce. `undo` takes back your last move, and another `undo` takes back the one before
that, and so on to the start. There's no redo.

## What's proved
The compiler proves these statements for every pond and every game. The proofs cover what a command does to
the game, and which heights, hint or `follow` list it works out. Reading your line, printing the answer and
carrying the game on to the next line are only tested.

### The pond and what you're shown
- A pond has its level's number of stones, and keeps to its level's bounces, radii and directions. No two
  hidden bounces share a cell, since the search checks that of every pond and tries again.
- Each height of the picture is the exact sum of the hidden rings. Each height of the leftover pond is
  that, less the rings of your throws and marks.
- The opening and `picture` show the picture. A move, `undo` and `look` show the leftover pond. `ring`
  shows one ring of the radius that you gave.
- `follow` lists a bounce exactly when it's within the level's radius and makes a legal throw with the
  ones that you gave, so the hidden throws have no part in which are listed. It shows the leftover pond
  just when something fits.
- `centers` gives each cell its mark's radius, or else its lowest throw number, or else nothing. Neither
  it nor `follow` changes anything in the game.

### Throws and winning
- A throw is accepted exactly when it's legal. An illegal one is refused for a rule that it really breaks.
- An `add` is accepted exactly when its bounces and the throw's are legal together, in some order. That
  throw keeps its number, and no other changes. However you add and split, your throws stay legal.
- No stone, hidden or yours, curves or doubles back, and each of its rings is wider than all later ones.
- You win exactly when your throws reproduce the picture, whether or not they're the hidden ones.
- A pond's hidden throws win it, and no pond is won without a throw.

### Your rings, and undo
- A throw, an `add` or a mark puts down just the rings that it names, in place of any marks on their
  cells. An erasure takes back just the throw or mark that it names. A `split` takes back its throw, and
  marks its bounces as `mark` would. Apart from that, only a hint that marks its bounce, an `undo` and a
  win that clears the marks change your rings.
- An `erase` with a cell and a radius is accepted exactly when you have that very mark, and then changes the
  game as erasing by its cell does.
- `undo` takes back the latest move that hasn't been undone, and passes over every other line. Your throws,
  their numbers and your marks are then exactly as they were before that move, however moves and undos
  were mixed.
- Once every move is undone, you have no throws or marks, and the leftover pond is the picture.

### What a hint says
- A hint never reveals a bounce that's found, or one whose cell has a ring of yours on it now. It reveals
  the widest of the other hidden bounces, whatever wrong rings you've tried and erased. Here "found" means
  exactly what it does under [Hints](#hints), over the whole game.
- With no bounce to reveal, a hint points out a ring of yours that isn't a hidden one, or a second copy of
  one that is, if you have either. What it says of that ring is true.
- A hint says that you've found every bounce only when you have. If it counts some as no longer on the
  pond, that's exactly how many hidden bounces are neither among your marks nor in your throws, and it's
  never 0. Otherwise the leftover pond is flat.

### Any line
- Every line is played on the pond that the game opened with.
- A command that has been read is refused only for an illegal throw, a missing radius, a throw or mark that
  isn't there, or an `undo` with no move left. A line that's refused changes nothing in the game.
- The program never panics, whatever you type. That doesn't cover running out of memory, or output that
  can't be written.

## What's only tested
Generated games are played through the whole program, and all that it prints is compared with a plain
model's output. That and other tests cover the rest.

- **What's printed.** Tests check the drawing and its colors, the wording of every message, the counts in
  the opening, and the lines under the pond that list your rings and say how much is unexplained. They check
  the order, groups and ranges of `follow`'s list, and where its `*` and `?` go. They also check that
  `giveup` lists the hidden throws, and that no other answer prints them.
- **Which answer is chosen.** Tests check which of two equally wide bounces a hint reveals, which of several
  wrong rings it points out, which of a line's several faults is reported, which rings a refused `erase`
  names, and which command `undo` names for each kind of move.
- **A whole run.** Tests check that every line is answered, that the advice on how to finish can be followed
  and that the game stops when it's over. They also check the options and the exit codes.
- **Making a pond.** Tests check each level's numbers, that the search for a pond ends, that each stone's
  ripples meet another's, and that about half or more of each ring shows. Five ponds of each level are
  solved from the picture alone. Ponds 0 to 500 and 4294967295 of each level are held to their throws, so
  that a number always gives the same pond.

## Changing the program
Start at src/session.stet, which follows a line to its reply. What's promised of that reply is in
src/session/promises.stet, and the tests beside it play each subject's commands. src/games.stet makes the
moves, and src/histories.stet proves what holds over a whole game. The plain model is src/model.tests.
NOTES.md has the rules that must always hold, and the finer ones that this page leaves out.

A change has to pass `stet prove --thorough`, and then `stet test --thorough --scripts`.
