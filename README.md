# Read the Ripples

A terminal puzzle. Some skipped stones have sunk, and all that's left is one frozen picture of their
rings. Work out where they bounced.

    stet build -o ripples
    ./ripples                          # a random easy pond
    ./ripples --level hard --pond 42   # easy, medium or hard; a number always gives the same pond

## How to play
Each bounce made a ring: a crest (`+`, height 1) at its radius, and a trough (`-`, height -1) just
inside. Where rings meet, they add up or cancel. A stone bounces at least three times along a
straight line, and each hop is shorter and each ring narrower than the last. Here is the middle of
`./ripples --pond 3`:

        g  h  i  j  k  l  m  n  o  p  q  r  s
     7  .  .  .  .  .  .  .  .  +  +  +  +  -
     8  .  .  +  +  +  .  .  +  -  -  - +2  -
     9  + +2  .  -  -  +  +  -  .  .  .  - +2
    10  +  .  .  .  -  +  +  -  .  .  .  -  +
    11  + +2  .  -  -  +  +  -  .  .  .  -  +
    12  .  .  +  +  +  .  .  +  -  -  -  +  +
    13  .  .  .  .  .  .  .  .  +  +  +  .  +

The ring around p10 has a radius of 3, so that bounce is written `p10:3`. Whatever you put on the pond
is taken away from the picture, and you win when your throws leave it flat. These lines win that pond:

    mark p10:3
    mark j10:2 h10:1
    throw p10 j10 h10
    hint
    throw u7 u13:2 u16:1

A `mark` pencils in a ring, to see what it explains. A `throw` lists one stone's bounces, earliest
first. `erase p10` takes back a mark, and `erase 1` a throw. `help` lists the other commands. The pond
is colored on a terminal, unless NO_COLOR is set.

## What's proved
- Each height of the picture is the exact sum of the hidden rings. Each height of the leftover pond is
  that, less the rings of your throws and marks.
- A list of bounces is accepted as a throw exactly when it's legal. No stone, hidden or yours, curves or
  doubles back, and each of its rings is wider than all of its later ones.
- You win exactly when your throws reproduce the picture, whether or not they're the hidden ones.
- A pond's hidden throws win it, and no pond is won without a throw.
- A hint never reveals a bounce on a cell where you've had a ring, or one that was hinted before. It
  reveals a real bounce if any other is left, and what it finds wrong with your rings is true.
- A line that's refused changes nothing in the game.

## What's only tested
- Reading your lines, drawing the heights, wording the hints and the other messages, and showing the
  right picture for each command.
- That a mark or an erasure changes just the rings that it names.
- That the search for a pond ends, and that the pond suits its level. Five ponds of each level are
  solved from the picture alone.
- That no line crashes the game. Indexes and arithmetic that aren't proved safe are checked at run time.
