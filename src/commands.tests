import ./water { Cell }

test "the example of every command is understood" { expect parse(each(Verb.all).usage) is not none }

test "case and spacing don't matter, and a letter will do for the verb" {
  expect parse("  T\tC3:5  h3:3 K3:2 ") == parse("throw c3:5 h3:3 k3:2")
  expect parse("e 2") == Command.erase_throw(2)
  expect parse(" \t") is none
}

test "the first letter is enough for every verb but help and giveup" {
  for verb in Verb.all.filter(each => each is not :help | :giveup) {
    expect parse(verb.usage.replace(verb.name, verb.name[..1])) == parse(verb.usage)
  }

  expect parse("?") == Command.help
  expect parse("g") fails Mistake.unknown_verb("g")
}

test "a line that makes no sense is refused" {
  expect parse("skim c3:5") fails Mistake.unknown_verb("skim")
  expect parse("throw c3:5 z3:1") fails notation.Typo.not_a_cell("z3")
  expect parse(each("throw", "erase", "erase 1 2", "ring", "quit now")) fails Mistake.misused(_)
}

test "a mark reads back as it was written" (first: Bounce, rest: List<Bounce>) {
  for copies in [1, 500] {
    bounces = List.filled(copies, first) + rest
    expect parse("mark {notation.bounce_names(bounces)}") == Command.mark(bounces)
  }
}

test "a throw reads back as it was written" (first: Landing, rest: List<Landing>) {
  for copies in [1, 500] {
    landings = List.filled(copies, first) + rest
    words = landings.map(landing => {
      cell = notation.cell_name(landing.cell)
      if landing.radius is some(radius) { "{cell}:{radius}" } else { cell }
    })

    expect parse("throw {words.join(" ")}") == Command.throw(landings)
  }
}

test "an erasure or a ring reads back as it was written" (cell: Cell, number: Size, size: Radius) {
  name = notation.cell_name(cell)
  expect parse("erase {name}") == Command.erase_mark(Landing { cell, radius: none })
  expect parse("erase {name}:{size}") == Command.erase_mark(Landing { cell, radius: size })
  expect parse("erase {number}") == Command.erase_throw(number)
  expect parse("ring {size}") == Command.ring(size)
}

test "a split takes one throw's number" {
  expect parse("split 12") == Command.split(12)
  expect parse(each("split", "split c3", "split -1", "split 1 2")) fails Mistake.misused(:split)
}

test "an add takes a throw's number, and then bounces as a throw does" {
  some(:throw(landings)) = parse("throw s7 s15:1") else panic("this is a throw")
  expect parse("add 12 s7 s15:1") == Command.add(12, landings)
  expect parse(each("add", "add 1", "add c3:5", "add c3:5 z3:1")) fails Mistake.misused(:add)
}

test "a follow takes one throw's number, or two or more bounces" {
  some(:throw(landings)) = parse("throw p10 j10:2") else panic("this is a throw")
  expect parse("follow p10 j10:2") == Command.follow(landings)
  expect parse("follow 12") == Command.follow_throw(12)
  expect parse(each("follow", "follow p10:3", "follow z3")) fails Mistake.misused(:follow)
  expect parse("follow 1 c3") fails notation.Typo.not_a_cell("1")
}

test "an undo takes nothing after it" {
  expect parse(each("undo", "u", "U")) == Command.undo
  expect parse(each("undo 1", "undo mark", "u c3")) fails Mistake.misused(:undo)
}
