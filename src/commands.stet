// Reads the lines that the player types.
import ./notation
import ./water { Bounce, Radius }

pub table Verb | short: Str | usage: Str             | purpose: Str {
  throw        | "t"        | "throw c3:5 h3:3 k3:2" | "propose a throw: its bounces, earliest first"
  erase        | "e"        | "erase 2"              | "take back your second throw"
  look         | "l"        | "look"                 | "show the ripples that are still unexplained"
  picture      | "p"        | "picture"              | "show the picture as it was at the start"
  ring         | "r"        | "ring 4"               | "show what one ring of radius 4 looks like"
  help         | "?"        | "help"                 | "show the rules and this list"
  giveup       | ""         | "giveup"               | "see the hidden throws, and end the game"
  quit         | "q"        | "quit"                 | "end the game"
}

pub type Command =
  | throw(List<Bounce>)
  | erase_throw(Int)
  | look
  | picture
  | ring(Radius)
  | help
  | give_up
  | quit

pub type Mistake = unknown_verb(Text) | misused(Verb)

fn parse_verb(word: Str) -> Verb {
  Verb.all.first_where(verb => verb.name == word or verb.short == word)
    else fail Mistake.unknown_verb(word)
}

// Returns none for a blank line.
pub fn parse(line: Str) -> Command? {
  lowered = line.lower_ascii()
  words = lowered.words().list()
  verb = parse_verb(try words.first())
  match (verb, words[1..]) {
    (:throw, [_, ..]) => :throw(words[1..].map(word => notation.parse_bounce(word)))
    (:erase, [word]) => :erase_throw(notation.parse_number(word) else fail Mistake.misused(verb))
    (:look, []) => :look
    (:picture, []) => :picture
    (:ring, [word]) => :ring(notation.parse_radius(word))
    (:help, []) => :help
    (:giveup, []) => :give_up
    (:quit, []) => :quit
    else => fail Mistake.misused(verb)
  }
}
