expect show(0) == "day 1 00:00:00"
expect show(86_399) == "day 1 23:59:59"
expect show(11 * 86_400 + 7 * 3_600 + 5 * 60 + 9) == "day 12 07:05:09"
expect show_gap(13 * 3_600 + 5 * 60 + 9) == "13h 05m 09s"

expect parse_time_of_day("7:05") == 25_500
expect parse_time_of_day("23:59:59") == 86_399

test "a time that no clock shows is refused" {
  word =
    each("", "7", ":", "24:00", "007:00", "7:5", "7:60", "7:05:", "7:05:60", "-1:00", "1:02:03:04")
  expect parse_time_of_day(word) is none
}

test "a day outside the calendar is refused" {
  expect parse_day(each("", "0", "-1", "10000", "99999999999999999999", "x")) is none
}

test "a time reads back as it was shown" (time: SkyTime) {
  shown = show(time)
  ["day", day, time_of_day] = shown.words().list() else panic("there should be three words")
  expect parse_day(day) is some(d)
    and parse_time_of_day(time_of_day) is some(t)
    and on_day(d, t) == time
}
