// Times of day and lengths of time, both in whole minutes.

pub const minutes_per_day = 24 * 60

// Minutes since midnight. The midnight that ends the day is 24:00.
pub type Time = Int where 0 <= it <= minutes_per_day

// How long a topic or a fixed item lasts.
pub type Length = Int where 1 <= it <= minutes_per_day

pub fn time_text(time: Time) -> Text { "{(time / 60).zero_pad(2)}:{(time % 60).zero_pad(2)}" }

pub fn range_text(start: Time, end: Time) -> Text { "{time_text(start)}–{time_text(end)}" }

expect range_text(9 * 60 + 5, minutes_per_day) == "09:05–24:00"
