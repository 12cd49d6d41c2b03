// Parses a line into a command.
import ./player { Name }

pub type Command = play(Name?) | best(Name?) | help | quit | blank

pub type Mistake = unknown_command | bad_name

pub fn parse(line: [u8]) -> Command {
  text = (line.utf8() else fail Mistake.unknown_command).lower_ascii()
  match text.words().list()[..] {
    [] => :blank
    ["play"] => :play(none)
    ["play", name] => :play(parse_name(name))
    ["best"] => :best(none)
    ["best", name] => :best(parse_name(name))
    ["play" | "best", ..] => fail Mistake.bad_name
    ["help"] => :help
    ["quit"] => :quit
    else => fail Mistake.unknown_command
  }
}

fn parse_name(word: Str) -> Name { Name.of(word) else fail Mistake.bad_name }
