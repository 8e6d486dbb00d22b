// Times as a race officer writes them. The hours go past 24 in a race that runs overnight.

// This limit is far beyond any race. It keeps a time multiplied by a handicap within an Int.
pub const max_hours = 99_999
pub type Elapsed = Int where 1 <= it < (max_hours + 1) * 3600  // in seconds

// Returns the seconds in H:MM:SS. All three parts are needed, since 45:10 could mean two things.
pub fn parse_time(text: Str) -> Int? {
  [hours, minutes, seconds] = text.split(':').list() else return none
  whole_hours = try hours.parse_digits(10)
  if whole_hours > max_hours { return none }
  Int(whole_hours) * 3600 + (try parse_sixtieths(minutes)) * 60 + (try parse_sixtieths(seconds))
}

fn parse_sixtieths(digits: Str) -> Int? {
  number = try digits.parse_digits(10)
  if digits.size == 2 and number < 60 { Int(number) } else { none }
}

pub fn show_time(seconds: Int) -> Text {
  "{seconds / 3600}:{(seconds / 60 % 60).zero_pad(2)}:{(seconds % 60).zero_pad(2)}"
}

expect parse_time("1:02:03") == 3723
expect parse_time("25:00:00") == 90_000

test "a time is refused unless it's H:MM:SS" {
  text = each("45:10", "1:60:00", "1:2:03", "-1:00:00", "1:00:00.5", ":00:00", "100000:00:00", "")
  expect parse_time(text) is none
}

test "a time that's shown reads back" (seconds: u32) {
  in_range = Int(seconds) % ((max_hours + 1) * 3600)
  expect parse_time(show_time(in_range)) == in_range
}
