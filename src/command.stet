// Turns a line that a player typed into a command.
import ./refusal { Refusal, refusal }

// Everyone in a ring sees a name, so it can't hold anything that could pass for other output.
pub type Name = Text where 1 <= it.size <= 16 and it.bytes.all(b => b.is_letter() or b.is_digit())

pub type Command = help | courses | join(ring: Name, name: Name) | leave | quit

pub fn parse(line: Str) -> Command fails Refusal {
  lower = line.lower_ascii()
  match lower.words().list() {
    ["help"] => :help
    ["courses"] => :courses
    ["join", ring, name] => :join(parse_name(ring), parse_name(name))
    ["join", ..] => fail refusal("Name a ring and yourself, as in: join park ann")
    ["leave"] => :leave
    ["quit"] => :quit
    else => fail refusal("That isn't a command. Type help for the list.")
  }
}

fn parse_name(word: Str) -> Name {
  Name.of(word) else fail refusal("A name is 1 to 16 letters or digits, from a-z and 0-9.")
}

expect parse("  JOIN Park  ann ") == :join("park", "ann")
expect parse("join park") fails Refusal { .. }
expect parse("join park a:b") fails Refusal { .. }
expect parse("join park abcdefghijklmnopq") fails Refusal { .. }
