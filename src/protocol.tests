expect parse("PLAY Ann") == :play("ann")
expect parse(" \t") == :blank
expect parse([0xff]) fails Mistake.unknown_command

test "a guess can be written in several ways" {
  expect parse(each("guess 1:30", "01:30", "1:30:00")) == :guess(:after_cutoff(5_400))
  expect parse(each("guess day 2 1:30", "Day 2 01:30:00", "2 1:30")) == :guess(:exact(91_800))
}

test "a malformed time is a mistake, and not a guess" {
  line = each("guess", "guess soon", "day", "day 2", "day 0 1:30", "1:30 pm", "25:00", "130")
  expect parse(line) fails Mistake.bad_time
}

test "a name has at most 20 plain characters" {
  expect parse("play {"a".repeat(20)}") is :play(_)
  expect parse(each("play {"a".repeat(21)}", "play ann lee", "play zoë")) fails Mistake.bad_name
}

expect parse("Register Ann") == :register("ann")
expect parse("login Ann AbC123") == :login("ann", Key("abc123"))

test "registering takes a name, and logging in takes a name and a key" {
  expect parse(each("register", "register ann lee", "login b! abc")) fails Mistake.bad_name
  expect parse(each("login", "login ann", "login ann abc def")) fails Mistake.bad_login
}

test "a contest's satellites are numbered 1 to 5" {
  expect parse("Contest") == :contest(none) and parse("contest 5") == :contest(5)
  line = each("contest 0", "contest 6", "contest -1", "contest one", "contest 1 2")
  expect parse(line) fails Mistake.bad_satellite
}
