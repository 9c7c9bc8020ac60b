// A morning's time is counted in ticks of four seconds, from six o'clock.

pub type Ticks = Size

pub const minute = 15
pub const hour = 60 * minute

// A morning ends when everyone is at work, or at noon if the streets have locked solid.
pub const noon = 6 * hour

pub fn to_minutes(ticks: Int) -> F64 { F64(ticks) / F64(minute) }

pub fn time_of_day(ticks: Ticks) -> Text {
  "{6 + ticks / hour}:{(ticks % hour / minute).zero_pad(2)}"
}

expect time_of_day(0) == "6:00" and time_of_day(noon) == "12:00"
expect time_of_day(hour + 6 * minute - 1) == "7:05"
