import ./testing/fixtures { example_night, small_night }

test "a night is the same after it's saved and read back" {
  expect Night.from_json(small_night().to_json()) == small_night()
}

test "a file from before there were pins has nothing pinned" {
  expect example_night().samples.all(sample => not sample.is_pinned)
}

test "a file from before there was a morning temperature has none, and its other settings" {
  expect Night.from_json(each(`{}`, `{"instrument": {}}`)).instrument == Instrument {
    start: 360,
    end: 1200,
    temperature: 25,
    nucleus: "1H",
    morning_temperature: none,
    loading_range: Range { low: 5, high: 60 },
    load_minutes: 4,
    tune_minutes: 6,
    degrees_per_minute: 2,
    settle_minutes: 10,
  }
}

test "a file that breaks a rule is refused" {
  (good, bad) = each(
    (`"13C"`, `"31C"`),
    (`"minutes": 120`, `"minutes": 0`),
    (`"temperature": 80`, `"temperature": -274`),
    (`"low": 4`, `"low": 31`),
    (`"end": 1200`, `"end": 360`),
    (`"Okafor"`, `" "`),
    (`"spoils_at"`, `"spoils"`),
  )
  expect Night.from_json(small_night().to_json().replace(good, bad)) fails json.Error { .. }
}
