// Times of day and lengths of time, both in whole minutes.

pub const minutes_per_day = 24 * 60

// Minutes since midnight. The midnight that ends the day is 24:00.
pub type Time = Int where 0 <= it <= minutes_per_day

// How long a topic or a fixed item lasts.
pub type Length = Int where 1 <= it <= minutes_per_day

pub fn time_text(time: Time) -> Text { "{(time / 60).zero_pad(2)}:{(time % 60).zero_pad(2)}" }

pub fn range_text(start: Time, end: Time) -> Text { "{time_text(start)}–{time_text(end)}" }

expect range_text(9 * 60 + 5, minutes_per_day) == "09:05–24:00"

// Reads "45", "45 min", "2h" or "1h30".
pub fn parse_length(typed: Str) -> Length? {
  text = typed.trim().lower_ascii()
  (first, rest) = text.trim_suffix("min").trim_suffix("m").cut('h')
  minutes = rest else return Length.of(try parse_number(first))
  extra = if minutes.is_empty() { 0 } else { try parse_number(minutes) }
  Length.of((try parse_number(first)) * 60 + extra)
}

// No part of a length or a time can be more than this.
fn parse_number(digits: Str) -> Time? { Time.of(try digits.trim().parse_digits(10)) }

test "a length is minutes, or hours and minutes" {
  expect parse_length(each("90", " 90 min", "90m", "1h30", "1H 30m")) == 90
  expect parse_length("24h") == minutes_per_day
  expect parse_length(each("", "0", "-5", "1.5", "h", "1441", "24h1", "9".repeat(30))) is none
}
