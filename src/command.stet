// Turns a line that a player typed into a command.
import ./collie { Cue }
import ./course { Course, Kind, Number }
import ./grid { Cell }
import ./plan { Card }
import ./refusal { Refusal, refusal }

// Everyone in a ring sees a name, so it can't hold anything that could pass for other output.
pub type Name = Text where 1 <= it.size <= 16 and it.bytes.all(b => b.is_letter() or b.is_digit())

pub type Command =
  | help
  | rules
  | courses
  | join(ring: Name, name: Name)
  | back(ring: Text, name: Text, key: Text)
  | trial(Course?)
  | leave
  | quit
  | in_ring(Action)

// What a player can only do once they've joined a ring.
pub type Action =
  | look
  | standings
  | start(Course?)
  | decoy(Kind, Cell)
  | pass
  | undo
  | secret(Planning)
  | ready
  | hurry

// What a player does on their own, while everyone makes a plan.
pub type Planning = path(List<Cell>) | cue(Card) | uncue(Number) | show_plan | walk | scout

pub fn parse(line: Str) -> Command fails Refusal {
  lower = line.lower_ascii()
  words = lower.words().list()
  match words {
    ["help"] => :help
    ["rules"] => :rules
    ["courses"] => :courses
    ["join", ring, name] => :join(parse_name(ring), parse_name(name))
    ["join", ..] => fail refusal("Name a ring and yourself, as in: join park ann")
    // These aren't checked here, so that whatever is wrong with them gets the same refusal.
    ["back", ring, name, key] => :back(ring, name, key)
    ["back", ..] => fail refusal("Name your ring, yourself and your key: back RING NAME KEY")
    ["trial"] => :trial(none)
    ["trial", name] => :trial(parse_course(name))
    ["leave"] => :leave
    ["quit"] => :quit
    else => :in_ring(parse_action(words))
  }
}

fn parse_action(words: [Str]) -> Action fails Refusal {
  match words {
    ["look"] => :look
    ["standings"] => :standings
    ["start"] => :start(none)
    ["start", name] => :start(parse_course(name))
    ["decoy", kind, square] =>
      :decoy(Kind.from_name(kind) else fail one_of(Kind.all.map(k => k.name)), parse_square(square))
    ["decoy", ..] => fail refusal("Name a kind and a square, as in: decoy tunnel s2")
    ["pass"] => :pass
    ["undo"] => :undo
    ["hurry"] => :hurry
    ["ready"] => :ready
    else => :secret(parse_planning(words))
  }
}

fn parse_planning(words: [Str]) -> Planning fails Refusal {
  match words {
    ["path"] => fail refusal("List a spot for each obstacle, as in: path f2 l2 q4 p8 k10 e8")
    ["path", ..] => :path(words[1..].map(word => parse_square(word)))
    ["cue", cue, number] => :cue(Card {
      cue: Cue.from_name(cue) else fail one_of(Cue.all.map(c => c.name)),
      leg: parse_number(number),
    })
    ["cue", ..] => fail refusal("Name a card and the obstacle that it's for, as in: cue right 3")
    ["uncue", number] => :uncue(parse_number(number))
    ["uncue", ..] => fail refusal("Name the obstacle, as in: uncue 3")
    ["plan"] => :show_plan
    ["walk"] => :walk
    ["scout"] => :scout
    else => fail refusal("That isn't a command. Type help for the list.")
  }
}

fn parse_name(word: Str) -> Name {
  Name.of(word) else fail refusal("A name is 1 to 16 letters or digits, from a-z and 0-9.")
}

fn parse_course(word: Str) -> Course {
  Course.from_name(word) else fail one_of(Course.all.map(c => c.name))
}

fn parse_square(word: Str) -> Cell {
  grid.parse_cell(word) else fail refusal("A square is a letter and a number, from a1 to u11.")
}

fn parse_number(word: Str) -> Number {
  if word.to_int() is some(n) and Number.of(n) is some(number) { return number }
  fail refusal("The obstacles are numbered from 1 to {course.obstacle_count}.")
}

fn one_of(names: [Str]) -> Refusal { refusal("Pick one of: {names.join(", ")}.") }

expect parse("cue left 6") == :in_ring(:secret(:cue(Card { cue: :left, leg: 6 })))
expect parse(each("cue left 0", "cue left 7", "cue sit 1", "path a1 z9")) fails Refusal { .. }
expect parse("decoy poles B3") == :in_ring(:decoy(:poles, Cell { x: 1, y: 2 }))
expect parse("decoy ramp b3") fails Refusal { reason: "Pick one of: jump, tunnel, poles." }
expect parse("  JOIN Park  ann ") == :join("park", "ann")
expect parse("trial lawn") fails Refusal { reason: "Pick one of: meadow, paddock, fold." }
expect parse("join park") fails Refusal { .. }
expect parse("join park a:b") fails Refusal { .. }
expect parse("join park abcdefghijklmnopq") fails Refusal { .. }
