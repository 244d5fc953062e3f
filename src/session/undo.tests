// Taking moves back.
import ../helpers { answers }

test "undo is refused with anything after it, or with no move left" {
  lines = "undo;undo 1;mark p10:3 j10:2;undo mark;U;undo"
  expect answers(:easy, 3, lines) == """
    There's nothing to undo.
    Write it like this: undo
    Marks: p10:3 j10:2
    Unexplained: 60 cells.
    Write it like this: undo
    Took back your last mark.
    Unexplained: 96 cells.
    There's nothing to undo.
    """
}

test "an undo brings back replaced and erased marks, and counts a mark that changed nothing" {
  lines = "mark c3:2;mark c3:4 e5:1;mark e5:1;undo;undo;erase c3;undo"
  expect answers(:easy, 3, lines) == """
    Marks: c3:2
    Unexplained: 116 cells.
    Marks: c3:4 e5:1
    Unexplained: 122 cells.
    Marks: c3:4 e5:1
    Unexplained: 122 cells.
    Took back your last mark.
    Marks: c3:4 e5:1
    Unexplained: 122 cells.
    Took back your last mark.
    Marks: c3:2
    Unexplained: 116 cells.
    Unexplained: 96 cells.
    Took back your last erase.
    Marks: c3:2
    Unexplained: 116 cells.
    """
}

test "an erased throw comes back with its old number" {
  lines = "throw p10:3 j10:2 h10:1;mark c3:2;erase 1;undo;throw h5:5 m5:4 p5:3;erase 1;undo;erase 2"
  expect answers(:easy, 3, lines) == """
    Throw 1: p10:3 j10:2 h10:1
    Unexplained: 51 cells.
    Throw 1: p10:3 j10:2 h10:1
    Marks: c3:2
    Unexplained: 71 cells.
    Marks: c3:2
    Unexplained: 116 cells.
    Took back your last erase.
    Throw 1: p10:3 j10:2 h10:1
    Marks: c3:2
    Unexplained: 71 cells.
    Throw 1: p10:3 j10:2 h10:1
    Throw 2: h5:5 m5:4 p5:3
    Marks: c3:2
    Unexplained: 150 cells.
    Throw 1: h5:5 m5:4 p5:3
    Marks: c3:2
    Unexplained: 178 cells.
    Took back your last erase.
    Throw 1: p10:3 j10:2 h10:1
    Throw 2: h5:5 m5:4 p5:3
    Marks: c3:2
    Unexplained: 150 cells.
    Throw 1: p10:3 j10:2 h10:1
    Marks: c3:2
    Unexplained: 71 cells.
    """
}

test "undoing an add or a throw brings back the marks that gave way to it" {
  lines = "mark s11:3 s14:5 s7:6;throw s11 s14:2 s15:1;add 1 s7;undo;undo"
  expect answers(:hard, 42, lines) == """
    Marks: s7:6 s14:5 s11:3
    Unexplained: 185 cells.
    Throw 1: s11:3 s14:2 s15:1
    Marks: s7:6
    Unexplained: 130 cells.
    Throw 1: s7:6 s11:3 s14:2 s15:1
    Unexplained: 130 cells.
    Took back your last add.
    Throw 1: s11:3 s14:2 s15:1
    Marks: s7:6
    Unexplained: 130 cells.
    Took back your last throw.
    Marks: s7:6 s14:5 s11:3
    Unexplained: 185 cells.
    """
}

test "undoing a split brings back the throw, and the mark that gave way" {
  lines = "throw p10:3 j10:2 h10:1;throw u7:4 u13:2 u16:1;mark j10:4;split 1;u;centers"
  expect answers(:easy, 3, lines) == """
    Throw 1: p10:3 j10:2 h10:1
    Unexplained: 51 cells.
    Throw 1: p10:3 j10:2 h10:1
    Throw 2: u7:4 u13:2 u16:1
    Unexplained: 55 cells.
    Throw 1: p10:3 j10:2 h10:1
    Throw 2: u7:4 u13:2 u16:1
    Marks: j10:4
    Unexplained: 103 cells.
    Throw 1: u7:4 u13:2 u16:1
    Marks: p10:3 j10:2 h10:1
    Unexplained: 55 cells.
    Took back your last split.
    Throw 1: p10:3 j10:2 h10:1
    Throw 2: u7:4 u13:2 u16:1
    Marks: j10:4
    Unexplained: 103 cells.
    Throw 1: p10:3 j10:2 h10:1
    Throw 2: u7:4 u13:2 u16:1
    Marks: j10:4
    Unexplained: 103 cells.
    """
}

test "an undo takes back a hint's mark, and passes over lines that aren't moves" {
  lines = "hint;mark j10:2;throw p10 j10 a1:1;follow p10 j10;look;erase 3;undo;undo;undo"
  expect answers(:easy, 3, lines) == """
    Hint: a stone bounced at p10:3. It's marked for you.
    Marks: p10:3
    Unexplained: 70 cells.
    Marks: p10:3 j10:2
    Unexplained: 60 cells.
    A stone travels straight, but this one turns at j10.
    One more bounce could join p10:3 j10:2.
    Before: x10:4 w10:4
    After: i10:1 h10:1 g10:1 f10:1 e10:1
    Marks: p10:3 j10:2
    Unexplained: 60 cells.
    You have no throw 3.
    Took back your last mark.
    Marks: p10:3
    Unexplained: 70 cells.
    Took back your last hint.
    Unexplained: 96 cells.
    There's nothing to undo.
    """
}

test "an undo passes over a hint that only gives advice" {
  lines = "mark p10:3 j10:2 h10:1 u7:3 u13:2 u16:1;mark u7:4;hint;undo;throw p10 j10 h10;"
    + "throw u7 u13 u16"
  expect answers(:easy, 3, lines) == """
    Marks: p10:3 u7:3 j10:2 u13:2 h10:1 u16:1
    Every ripple is explained. To finish, join your marks into throws.
    Marks: u7:4 p10:3 j10:2 u13:2 h10:1 u16:1
    Unexplained: 55 cells.
    Hint: your ring u7:4 is too wide.
    Took back your last mark.
    Marks: p10:3 u7:3 j10:2 u13:2 h10:1 u16:1
    Every ripple is explained. To finish, join your marks into throws.
    Throw 1: p10:3 j10:2 h10:1
    Marks: u7:3 u13:2 u16:1
    Every ripple is explained. To finish, join your marks into throws.
    If a mark belongs in one of your throws, use add. To regroup a throw, use split.
    Throw 1: p10:3 j10:2 h10:1
    Throw 2: u7:3 u13:2 u16:1
    The pond is flat. You've read the ripples!
    """
}

test "a move that was undone isn't brought back by later undos" {
  lines = "mark a1:1;mark b2:2;undo;mark c3:3;undo;undo;undo"
  expect answers(:easy, 3, lines) == """
    Marks: a1:1
    Unexplained: 100 cells.
    Marks: b2:2 a1:1
    Unexplained: 109 cells.
    Took back your last mark.
    Marks: a1:1
    Unexplained: 100 cells.
    Marks: c3:3 a1:1
    Unexplained: 116 cells.
    Took back your last mark.
    Marks: a1:1
    Unexplained: 100 cells.
    Took back your last mark.
    Unexplained: 96 cells.
    There's nothing to undo.
    """
}

test "an undo passes over picture and ring" {
  lines = "mark e11:5;picture;ring 1;r 9;ring 10;ring;undo;giveup"
  expect answers(:medium, 42, lines) == """
    Marks: e11:5
    Unexplained: 137 cells.
    The picture as it was at the start.
    The ring l8:1 alone.
    The ring l8:9 alone.
    "10" isn't a radius. It can be 1 to 9.
    Write it like this: ring 4
    Took back your last mark.
    Unexplained: 141 cells.
    These throws made the picture.
    Throw 1: e11:5 i7:4 l4:1
    Throw 2: g13:5 c9:3 b8:1
    Throw 3: n14:5 k11:4 i9:2
    """
}
