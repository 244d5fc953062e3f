test "the example of every command is understood" { expect parse(each(Verb.all).usage) is not none }

test "case and spacing don't matter, and a letter will do for the verb" {
  expect parse("  T\tC3:5  h3:3 K3:2 ") == parse("throw c3:5 h3:3 k3:2")
  expect parse("e 2") == Command.erase_throw(2)
  expect parse(" \t") is none
}

test "the first letter is enough for every verb but help and giveup" {
  for verb in Verb.all.filter(each => each is not :help | :giveup) {
    expect parse(verb.usage.replace(verb.name, verb.name[..1])) == parse(verb.usage)
  }

  expect parse("?") == Command.help
  expect parse("g") fails Mistake.unknown_verb("g")
}

test "a line that makes no sense is refused" {
  expect parse("skim c3:5") fails Mistake.unknown_verb("skim")
  expect parse("throw c3:5 z3:1") fails notation.Typo.not_a_cell("z3")
  expect parse(each("throw", "erase", "erase 1 2", "ring", "quit now")) fails Mistake.misused(_)
}
