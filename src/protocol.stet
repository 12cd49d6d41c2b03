// Parses a line into a command.
must not panic

import ./clock { SkyTime, TimeOfDay }
import ./key { Key }
import ./player { Name }
import ./satellite_number { SatelliteNumber }

pub type Guess = exact(SkyTime) | after_cutoff(TimeOfDay)

pub type Command =
  | play(Name?)
  | guess(Guess)
  | best(Name?)
  | top
  | register(Name)
  | login(Name, Key)
  | contest(SatelliteNumber?)
  | results
  | help
  | quit
  | blank

pub type Mistake = unknown_command | bad_name | bad_time | bad_login | bad_satellite

// What a client may send before its first line, unseen by the player.
pub type Preamble = found(size: Size) | too_soon_to_tell | absent

// Looks for one UTF-8 byte order mark, or one of telnet's option requests, at the start of the
// input.
pub fn preamble_in(input: [u8]) -> Preamble {
  match input {
    [239, 187, 191, ..] | [255, 251..=254, _, ..] => :found(3)
    [] | [239] | [239, 187] | [255] | [255, 251..=254] => :too_soon_to_tell
    else => :absent
  }
}

pub fn parse(line: [u8]) -> Command {
  text = (line.utf8() else fail Mistake.unknown_command).lower_ascii()
  words = text.words().list()
  match words[..] {
    [] => :blank
    ["play"] => :play(none)
    ["play", name] => :play(parse_name(name))
    ["best"] => :best(none)
    ["best", name] => :best(parse_name(name))
    ["register", name] => :register(parse_name(name))
    ["play" | "best" | "register", ..] => fail Mistake.bad_name
    ["login", name, key] => :login(parse_name(name), Key(key))
    ["login", ..] => fail Mistake.bad_login
    ["contest"] => :contest(none)
    ["contest", number] => :contest(parse_satellite(number))
    ["contest", ..] => fail Mistake.bad_satellite
    ["results"] => :results
    ["top"] => :top
    ["help"] => :help
    ["quit"] => :quit
    ["guess", ..] => :guess(parse_guess(words[1..]))
    [first, ..] if first == "day" or first[0].is_digit() => :guess(parse_guess(words))
    else => fail Mistake.unknown_command
  }
}

fn parse_name(word: Str) -> Name { Name.of(word) else fail Mistake.bad_name }

fn parse_satellite(word: Str) -> SatelliteNumber {
  number = word.parse_digits(10) else fail Mistake.bad_satellite
  SatelliteNumber.of(number) else fail Mistake.bad_satellite
}

fn parse_guess(words: [Str]) -> Guess {
  match words {
    [time] => :after_cutoff(parse_time(time))
    ["day", day, time] | [day, time] =>
      :exact(clock.on_day(clock.parse_day(day) else fail Mistake.bad_time, parse_time(time)))
    else => fail Mistake.bad_time
  }
}

fn parse_time(word: Str) -> TimeOfDay { clock.parse_time_of_day(word) else fail Mistake.bad_time }
