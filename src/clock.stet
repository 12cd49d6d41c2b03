// Times in a round's invented sky, and how they're written.
must not panic

const seconds_per_hour = 3_600
pub const seconds_per_day = 86_400
const last_day = 9_999

// Seconds since day 1 began.
pub type SkyTime = Int where 0 <= it < last_day * seconds_per_day
pub type TimeOfDay = Int where 0 <= it < seconds_per_day
pub type Day = Int where 1 <= it <= last_day

pub fn on_day(day: Day, time: TimeOfDay) -> SkyTime { (day - 1) * seconds_per_day + time }

// Writes a time as "day 12 07:05:09".
pub fn show(time: SkyTime) -> Text {
  hours = time % seconds_per_day / seconds_per_hour
  minutes = time % seconds_per_hour / 60
  seconds = time % 60
  "day {time / seconds_per_day + 1} {hours.zero_pad(2)}:{minutes.zero_pad(2)}:{seconds.zero_pad(2)}"
}

// Writes a number of seconds as "1h 05m 09s".
pub fn show_gap(seconds: Int) -> Text {
  minutes = seconds % seconds_per_hour / 60
  "{seconds / seconds_per_hour}h {minutes.zero_pad(2)}m {(seconds % 60).zero_pad(2)}s"
}

pub fn parse_day(word: Str) -> Day? { Day.of(try word.parse_digits(10)) }

// Reads HH:MM or HH:MM:SS. The hour may have just one digit.
pub fn parse_time_of_day(word: Str) -> TimeOfDay? {
  (hour_digits, rest) = word.cut(':')
  (minute_digits, second_digits) = (try rest).cut(':')
  hours = try hour_digits.parse_digits(10)
  if hour_digits.size > 2 or hours > 23 { return none }

  minutes = try parse_under_sixty(minute_digits)
  seconds = try parse_under_sixty(second_digits else "00")
  hours * seconds_per_hour + minutes * 60 + seconds
}

fn parse_under_sixty(digits: Str) -> Int? {
  number = try digits.parse_digits(10)
  if digits.size == 2 and number < 60 { number } else { none }
}
