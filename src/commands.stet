// Reads the lines that the player types.
import ./notation { Landing }
import ./water { Bounce, Radius }

pub table Verb | short: Str | usage: Str           | purpose: Str {
  mark         | "m"        | "mark c3:5"          | "pencil in a ring, to see what it explains"
  follow       | "f"        | "follow c3 h3:3"     | "list where one more bounce fits (follow 1 for throw 1)"
  throw        | "t"        | "throw c3 h3:3 k3:2" | "propose a throw (a marked cell needs no radius)"
  add          | "a"        | "add 1 c3:5"         | "put one or more bounces into throw 1"
  split        | "s"        | "split 1"            | "turn throw 1 back into marks"
  erase        | "e"        | "erase c3"           | "take back a mark, or a throw by its number"
  undo         | "u"        | "undo"               | "take back your last move"
  hint         | "h"        | "hint"               | "mark one bounce that you haven't found"
  look         | "l"        | "look"               | "show the ripples that are still unexplained"
  centers      | "c"        | "centers"            | "show where your marks and throws lie"
  picture      | "p"        | "picture"            | "show the picture as it was at the start"
  ring         | "r"        | "ring 4"             | "show what one ring of radius 4 looks like"
  help         | "?"        | "help"               | "show the rules and this list"
  giveup       | ""         | "giveup"             | "see the hidden throws, and end the game"
  quit         | "q"        | "quit"               | "end the game"
}

pub type Command =
  | mark(List<Bounce>)
  | follow(List<Landing>)
  | follow_throw(Int)
  | throw(List<Landing>)
  | add(number: Int, List<Landing>)
  | split(Int)
  | erase_mark(Landing)
  | erase_throw(Int)
  | undo
  | hint
  | look
  | centers
  | picture
  | ring(Radius)
  | help
  | give_up
  | quit

pub type Mistake = unknown_verb(Text) | misused(Verb)

fn parse_verb(word: Str) -> Verb {
  Verb.all.first_where(verb => verb.name == word or verb.short == word)
    else fail Mistake.unknown_verb(word)
}

fn parse_landings(words: [Str]) -> List<Landing> { words.map(word => notation.parse_landing(word)) }

// Returns none for a blank line.
pub fn parse(line: Str) -> Command? {
  lowered = line.lower_ascii()
  words = lowered.words().list()
  verb = parse_verb(try words.first())
  match (verb, words[1..]) {
    (:mark, [_, ..]) => :mark(words[1..].map(word => notation.parse_bounce(word)))
    (:follow, [word]) if notation.parse_number(word) is some(number) => :follow_throw(number)
    (:follow, [_, _, ..]) => :follow(parse_landings(words[1..]))
    (:throw, [_, ..]) => :throw(parse_landings(words[1..]))
    (:add, [first, _, ..]) if notation.parse_number(first) is some(number) =>
      :add(number, parse_landings(words[2..]))
    (:split, [word]) if notation.parse_number(word) is some(number) => :split(number)
    (:erase, [word]) if notation.parse_number(word) is some(number) => :erase_throw(number)
    (:erase, [word]) => :erase_mark(notation.parse_landing(word))
    (:undo, []) => :undo
    (:hint, []) => :hint
    (:look, []) => :look
    (:centers, []) => :centers
    (:picture, []) => :picture
    (:ring, [word]) => :ring(notation.parse_radius(word))
    (:help, []) => :help
    (:giveup, []) => :give_up
    (:quit, []) => :quit
    else => fail Mistake.misused(verb)
  }
}
