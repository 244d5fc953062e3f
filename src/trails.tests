import ./helpers { parse_bounces }
import ./notation

fn fitting(line: Str, max_radius: Radius) -> Text {
  notation.bounce_names(follow(parse_bounces(line), max_radius).fitting)
}

test "bounces are listed in the order of travel, however the given ones were typed" {
  expect fitting(each("j10:2 p10:3", "p10:3 j10:2"), 4)
    == "x10:4 w10:4 i10:1 h10:1 g10:1 f10:1 e10:1"
  expect fitting("c9:3 c5:2", 3) == "c4:1 c3:1 c2:1"
  expect fitting("n6:4 j8:3", 6) == "x1:5 x1:6 v2:5 v2:6 t3:5 t3:6 h9:1 h9:2"
}

test "a line of any slope is followed" { expect fitting("a1:3 g5:2", 4) == "j7:1" }

test "the given bounces needn't be legal by themselves" {
  expect fitting("s7:6 s11:3 s15:1", 6) == "s14:2"
}

test "only the listed bounces keep to the largest radius" {
  expect fitting("a1:9 c1:8", 3) == "d1:1 d1:2 d1:3"
}

test "nothing fits equal rings, a bend, a stone that stands still or a lone bounce" {
  expect fitting(each("p10:3 j10:3", "a1:5 f1:4 h2:3", "c3:4 c3:2", "c3:4", ""), 9) == ""
}

test "the longest throw that the pond has room for is found" {
  expect fitting("a1:7 g1:6 l1:5 s1:3 u1:2 v1:1", 9) == "p1:4"
}
