// Times, lengths of time and temperatures: their ranges, and how they're written.

// A time on the clock, as minutes after noon. A night lies between two noons, so 01:00 comes after
// 23:00.
pub type Time = Int where 0 <= it < 1440

// How long something takes. Nothing that's longer than a day could be done in a night.
pub type Minutes = Int where 1 <= it <= 1440
pub type MinutesOrZero = Int where 0 <= it <= 1440

pub type Celsius = Int where -273 <= it <= 999

// Returns a time such as "18:30".
pub fn clock_text(time: Time) -> Text {
  "{((time / 60 + 12) % 24).zero_pad(2)}:{(time % 60).zero_pad(2)}"
}

// Returns a length of time such as "45m" or "2h05".
pub fn length_text(minutes: Size) -> Text {
  if minutes < 60 { "{minutes}m" } else { "{minutes / 60}h{(minutes % 60).zero_pad(2)}" }
}

pub fn celsius_text(temperature: Celsius) -> Text { "{temperature} °C" }

expect clock_text(0) == "12:00" and clock_text(720) == "00:00" and clock_text(1439) == "11:59"
expect length_text(0) == "0m" and length_text(59) == "59m" and length_text(125) == "2h05"
