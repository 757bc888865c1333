expect clock_text(0) == "12:00" and clock_text(720) == "00:00" and clock_text(1439) == "11:59"
expect length_text(0) == "0m" and length_text(59) == "59m" and length_text(125) == "2h05"

test "every time and length reads back as it's written" {
  for time in 0..1440 { expect parse_clock(clock_text(time)) == time }
  for minutes in 0..=1440 { expect parse_length(length_text(minutes)) == minutes }
}

expect parse_clock("2:00") == 840
expect parse_length("90") == 90 and parse_length("2h") == 120 and parse_length("1h30m") == 90
expect parse_celsius("-273") == -273 and parse_celsius("-274") is none

test "what isn't a time or a length is refused" {
  huge = "9".repeat(19)
  for text in ["", "18", "24:00", "18:60", "18:5", "-1:00", "1:00:00", huge + ":00"] {
    expect parse_clock(text) is none
  }

  for text in ["", "h", "m", "-5", "1.5h", "1h3", "1h60", "1441", "24h01", huge, huge + "h"] {
    expect parse_length(text) is none
  }
}
