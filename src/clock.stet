// Times of day and lengths of time, both in whole minutes.

pub const minutes_per_day = 24 * 60

// People read a running order in fives, so handovers are rounded to a multiple of this. A length
// that's off the fives can prevent that, so the ones that the program chooses go by it too: a blank
// Shortest, the step of the keys that change a length, and where `[` stops.
pub const minutes_step = 5

// Minutes since midnight. The midnight that ends the day is 24:00.
pub type Time = Int where 0 <= it <= minutes_per_day

// How long a topic or a fixed item lasts.
pub type Length = Int where 1 <= it <= minutes_per_day

// Rounds a time to the nearest multiple of `minutes_step`.
pub fn nearest_step(time: Time) -> Int {
  halfway = time + minutes_step / 2
  halfway - halfway % minutes_step
}

expect nearest_step(each(58, 60, 62)) == 60 and nearest_step(63) == 65

pub fn time_text(time: Time) -> Text { "{(time / 60).zero_pad(2)}:{(time % 60).zero_pad(2)}" }

pub fn range_text(start: Time, end: Time) -> Text { "{time_text(start)}–{time_text(end)}" }

expect range_text(9 * 60 + 5, minutes_per_day) == "09:05–24:00"

// Reads "45", "45 min", "2h" or "1h30".
pub fn parse_length(typed: Str) -> Length? {
  text = typed.trim().lower_ascii()
  (first, rest) = text.trim_suffix("min").trim_suffix("m").cut('h')
  minutes = rest else return Length.of(try parse_number(first))
  extra = if minutes.is_empty() { 0 } else { try parse_number(minutes) }
  Length.of((try parse_number(first)) * 60 + extra)
}

// Reads "9", "14:30", "2pm" or "2:30 pm".
pub fn parse_time(typed: Str) -> Time? {
  text = typed.trim().lower_ascii()
  dial = text.strip_suffix("am") else text.strip_suffix("pm") else text[..]
  (hour_digits, minute_digits) = dial.trim().cut(':')
  var hour: Int = try parse_number(hour_digits), minute = 0
  if minute_digits is some(digits) {
    minute = try parse_number(digits)
    if digits.size != 2 or minute >= 60 { return none }
  }

  if dial != text {
    if hour is not 1..=12 { return none }
    hour = hour % 12 + if text.ends_with("pm") { 12 } else { 0 }
  }

  Time.of(hour * 60 + minute)
}

// No part of a length or a time can be more than this.
fn parse_number(digits: Str) -> Time? { Time.of(try digits.trim().parse_digits(10)) }

test "a length is minutes, or hours and minutes" {
  expect parse_length(each("90", " 90 min", "90m", "1h30", "1H 30m")) == 90
  expect parse_length("24h") == minutes_per_day
  expect parse_length(each("", "0", "-5", "1.5", "h", "1441", "24h1", "9".repeat(30))) is none
}

test "every length can be typed in hours and minutes" {
  for length in 1..=minutes_per_day { expect parse_length("{length / 60}h{length % 60}") == length }
}

test "a time is on the 24-hour clock, unless it says am or pm" {
  expect parse_time(each("14:00", "14", "2pm", " 2:00 PM ")) == 14 * 60
  expect parse_time("12:30pm") == 12 * 60 + 30 and parse_time("12:30am") == 30
  expect parse_time(each("", "pm", "9:5", "9:60", "9:", "13pm", "0am", "24:01", "930")) is none
}

test "every time reads back as it's shown" {
  for time in 0..=minutes_per_day { expect parse_time(time_text(time)) == time }
}
