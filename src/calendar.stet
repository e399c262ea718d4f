// Plant time, in minutes since the midnight that begins day 1, which is a Monday.

pub type Time = Int where it >= 0

pub const hour = 60
pub const day = 24 * hour

// A practice begins with Monday's morning shift.
pub const opening_time = 6 * hour

// For claims: these two convert between a time and the minutes since the opening. They spell out
// 06:00, so that a slip in `opening_time` can't change the claims along with the code.
pub spec fn after_opening(minutes: Int) -> Int { 6 * 60 + minutes }

pub spec fn since_opening(time: Int) -> Int { time - after_opening(0) }

const weekdays = ["Mon", "Tue", "Wed", "Thu", "Fri", "Sat", "Sun"]

// As in "Tue 14:05".
pub fn weekday_and_clock(time: Time) -> Text { "{weekday(time)} {clock(time)}" }

pub fn weekday(time: Time) -> Str { weekdays[time / day % 7] }

pub fn clock(time: Time) -> Text {
  "{(time % day / hour).zero_pad(2)}:{(time % hour).zero_pad(2)}"
}

pub fn day_number(time: Time) -> Int { time / day + 1 }

// A wait, rounded down to two units at most.
pub fn span(minutes: Size) -> Text {
  if minutes < hour { return "{minutes} min" }
  if minutes < day { return "{minutes / hour} h" }
  "{minutes / day} d {minutes % day / hour} h"
}

test weekday_and_clock {
  0                   => "Mon 00:00"
  day + 14 * hour + 5 => "Tue 14:05"
  7 * day - 1         => "Sun 23:59"
  7 * day             => "Mon 00:00"
}

test span {
  59             => "59 min"
  119            => "1 h"
  2 * day + hour => "2 d 1 h"
}
