// The giving day runs from 6 am to midnight, and a time is the number of minutes since it began.

const first_hour = 6
pub const length = 18 * 60

pub type Minute = Int where 0 <= it <= length

// The start of an hour on the 24-hour clock.
pub fn at_hour(hour: Int) -> Minute { (hour - first_hour) * 60 }

// "6:00 am" or "12:30 pm".
pub fn clock_time(minute: Minute) -> Text {
  "{hour_on_dial(minute)}:{(minute % 60).zero_pad(2)} {half_of_day(minute)}"
}

// The time as people say it, such as "6 am", "noon" or "12:30 pm".
pub fn spoken_time(minute: Minute) -> Text {
  if minute == length { return "midnight" }
  if minute % 60 != 0 { return clock_time(minute) }
  if hour_on_dial(minute) == 12 { "noon" } else { "{hour_on_dial(minute)} {half_of_day(minute)}" }
}

fn hour_on_dial(minute: Minute) -> Int { (first_hour + minute / 60 - 1) % 12 + 1 }

fn half_of_day(minute: Minute) -> Str {
  if 12 <= first_hour + minute / 60 < 24 { "pm" } else { "am" }
}
