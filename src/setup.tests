import ./testing/fixtures { at, experiment }

const plain = Sample { name: "plain", group: "Okafor" }
const delicate = Sample { ..plain, allowed: Range { low: 4, high: 30 } }

// Fits an experiment on sample 1, after one on sample `inside`, which has no limits.
fn slot(inside: Size, temperature: Celsius, sample: Sample, next: Experiment) -> Slot {
  fit(Instrument {}, holding(inside, temperature), 1, sample, next)
}

fn holding(position: Size, temperature: Celsius, allowed: Range = any_temperature) -> Probe {
  Probe { free_at: at(22), sample: Occupant { position, allowed }, temperature, nucleus: "1H" }
}

// Returns the setup for an experiment at `target`, when the probe is empty.
fn first_setup(
  temperature: Celsius,
  target: Celsius,
  instrument: Instrument = Instrument {},
) -> Setup {
  probe = Probe { ..holding(0, temperature), sample: none }
  fit(instrument, probe, 1, plain, experiment("a", 10, "1H", target)).setup
}

fn ejecting(wait: Wait, temperature: Celsius) -> Ejecting { Ejecting { wait, temperature } }

fn loading(wait: Wait, temperature: Celsius) -> Loading? {
  Loading { wait, temperature, minutes: 4 }
}

test "nothing is set up if nothing changes" {
  expect slot(1, 25, plain, experiment("a", 10)) == Slot {
    start: at(22),
    setup: Setup { ejecting: none, loading: none, ramp_and_settle: 0, tuning: 0 },
    end: at(22, 10),
    closing: Closing { ejecting: ejecting(0, 25), ramp_and_settle: 0 },
  }
}

test "a new sample, nucleus and temperature each take their time" {
  result = slot(0, 25, plain, experiment("a", 10, "13C", 30))
  expect result.setup
    == Setup { ejecting: ejecting(0, 25), loading: loading(0, 25), ramp_and_settle: 13, tuning: 6 }
  expect result.end == at(22, 33)
}

test "the probe cools or warms before a delicate sample goes in" {
  expect slot(0, 31, delicate, experiment("a", 10)).setup
    == Setup { ejecting: ejecting(0, 31), loading: loading(13, 25), ramp_and_settle: 0, tuning: 0 }
  expect slot(0, -15, delicate, experiment("a", 10)).setup
    == Setup { ejecting: ejecting(30, 25), loading: loading(0, 25), ramp_and_settle: 0, tuning: 0 }
  expect slot(0, 30, delicate, experiment("a", 10)).setup.loading == loading(0, 30)
}

test "between two hot samples, the instrument comes down to where it can load" {
  expect slot(0, 80, plain, experiment("a", 10, "1H", 80)).setup
    == Setup { ejecting: ejecting(20, 60), loading: loading(0, 60), ramp_and_settle: 20, tuning: 0 }
}

test "an experiment outside its sample's range is refused" {
  expect slot(0, 25, delicate, experiment("a", 10, "1H", 31)) fails Reason.too_hot
  expect slot(0, 25, delicate, experiment("a", 10, "1H", 3)) fails Reason.too_cold
  frozen = Sample { ..plain, allowed: Range { low: -80, high: 4 } }
  expect slot(0, 25, frozen, experiment("a", 10, "1H", -20)) fails Reason.unloadable
}

test "an experiment may end just as its sample spoils or the night ends, and no later" {
  fresh = Sample { ..plain, spoils_at: at(23) }
  expect slot(0, 25, fresh, experiment("a", 56)).end == at(23)
  expect slot(0, 25, fresh, experiment("a", 57)) fails Reason.spoils_during_night
  expect slot(0, 25, plain, experiment("a", 596)).end == at(8)
  expect slot(0, 25, plain, experiment("a", 597)) fails Reason.no_time
}

test "a sample that outlasts the night isn't said to spoil" {
  lasting = Sample { ..plain, spoils_at: at(9) }
  expect slot(0, 25, lasting, experiment("a", 700)) fails Reason.no_time
}

// Loading at 25 °C would round both ramps up, and take a minute more.
test "a sample is loaded where the waits before and after are shortest" {
  instrument = Instrument { loading_range: Range { low: 4, high: 25 } }
  expect first_setup(-40, 80, instrument).minutes() == 84
  expect fit(instrument, holding(0, -40), 1, plain, experiment("a", 10, "1H", 80)).setup.minutes()
    == 84
}

// Every odd temperature from 5 to 59 °C takes 85 minutes here, and the even ones take 86.
test "of loading temperatures that are as quick, the nearest to the experiment's is chosen" {
  expect first_setup(-45, 85)
    == Setup { ejecting: none, loading: loading(62, 59), ramp_and_settle: 23, tuning: 0 }
  expect first_setup(85, -46).loading == loading(50, 5)
  expect first_setup(86, -44).loading == loading(50, 6)
  expect slot(0, -45, plain, experiment("a", 10, "1H", 85)).setup
    == Setup { ejecting: ejecting(62, 59), loading: loading(0, 59), ramp_and_settle: 23, tuning: 0 }
}

test "the present temperature wins a tie for loading" {
  expect slot(0, 20, plain, experiment("a", 10, "1H", 30)).setup
    == Setup { ejecting: ejecting(0, 20), loading: loading(0, 20), ramp_and_settle: 15, tuning: 0 }
}

test "a sample that spoils just as the night ends is out of time, and not spoiled" {
  expect slot(
    0,
    25,
    Sample { ..plain, spoils_at: at(8) },
    experiment("a", 597),
  ) fails Reason.no_time
  expect slot(
    0,
    25,
    Sample { ..plain, spoils_at: at(7, 59) },
    experiment("a", 597),
  ) fails Reason.spoils_during_night
}

// Ejecting at 51 °C would round both ramps up, and take a minute more.
test "a sample is ejected where the waits are shortest, and then nearest to the next loading" {
  (lowest, expected) = each((50, ejecting(30, 50)), (51, ejecting(29, 52)))
  probe = holding(0, 90, Range { low: lowest, high: 999 })
  setup = fit(Instrument {}, probe, 1, delicate, experiment("a", 10, "1H", 20)).setup
  expect setup.ejecting == expected and setup.minutes() == 55 + 4
}

test "a last sample that can't come out at the morning temperature does so where it's quickest" {
  (lowest, measured_at, morning, ejected, ramp_and_settle) = each(
    (50, 90, 20, ejecting(30, 50), 25),
    (51, 90, 20, ejecting(29, 52), 26),  // 51 °C would round both ramps up.
    (51, 90, 21, ejecting(30, 51), 25),
    (-273, 90, 70, ejecting(25, 60), 15),  // The lift doesn't work above 60 °C.
    (-273, 90, 90, ejecting(25, 60), 25),
    (-273, -40, 80, ejecting(60, 60), 20),
  )
  instrument = Instrument { morning_temperature: morning }
  sample = Sample { ..plain, allowed: Range { low: lowest, high: 999 } }
  expect fit(instrument, holding(0, 25), 1, sample, experiment("a", 10, "1H", measured_at)).closing
    == Closing { ejecting: ejected, ramp_and_settle }
}

test "a closing wait of days leaves the experiment out" {
  instrument = Instrument {
    morning_temperature: 999,
    loading_range: Range { low: -273, high: -273 },
    degrees_per_minute: 1,
    settle_minutes: 1440,
  }

  hot = experiment("a", 1, "1H", 999)
  expect fit(instrument, holding(1, 999), 1, plain, hot) fails Reason.no_time
}
