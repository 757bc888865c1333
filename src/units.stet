// Times, lengths of time and temperatures: their ranges, and how they're written.

// A time on the clock, as minutes after noon. A night lies between two noons, so 01:00 comes after
// 23:00.
pub type Time = Int where 0 <= it < 1440

// How long something takes. Nothing that's longer than a day could be done in a night.
pub type Minutes = Int where 1 <= it <= 1440
pub type MinutesOrZero = Int where 0 <= it <= 1440

pub type Celsius = Int where -273 <= it <= 999

// Returns a time such as "18:30".
pub fn clock_text(time: Time) -> Text {
  "{((time / 60 + 12) % 24).zero_pad(2)}:{(time % 60).zero_pad(2)}"
}

// Returns a length of time such as "45m" or "2h05".
pub fn length_text(minutes: Size) -> Text {
  if minutes < 60 { "{minutes}m" } else { "{minutes / 60}h{(minutes % 60).zero_pad(2)}" }
}

pub fn celsius_text(temperature: Celsius) -> Text { "{temperature} °C" }

// Returns a change such as "3 → 2" or "still 3".
pub fn compared(before: Str, after: Str) -> Text {
  if before == after { "still {after}" } else { "{before} → {after}" }
}

// Reads a time such as "18:30" or "2:00".
pub fn parse_clock(text: Str) -> Time? {
  (hours, some(minutes)) = text.cut(':') else return none
  hour = try hours.parse_digits(10)
  if hour > 23 { return none }
  (Int(hour) + 12) % 24 * 60 + try parse_minute(minutes)
}

// Takes just two digits, since "1h3" could be a slip for 1h03 or for 1h30.
fn parse_minute(text: Str) -> u8? {
  minute = try text.parse_digits(10)
  if text.size == 2 and minute < 60 { u8(minute) } else { none }
}

// Reads a length of time such as "90", "90m", "1h30" or "2h".
pub fn parse_length(text: Str) -> MinutesOrZero? {
  (hours, some(minutes)) =
    text.cut('h') else return MinutesOrZero.of(try text.trim_suffix("m").parse_digits(10))

  hour = try hours.parse_digits(10)
  if hour > 24 { return none }
  minute = if minutes.is_empty() { 0 } else { try parse_minute(minutes.trim_suffix("m")) }
  MinutesOrZero.of(Int(hour) * 60 + minute)
}

pub fn parse_celsius(text: Str) -> Celsius? { Celsius.of(try text.to_int()) }
