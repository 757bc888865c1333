// Nights for the other tests to use. The instrument has its usual settings: it starts at 18:00, at
// 25 °C and on 1H, and takes 4 minutes to load, 6 to tune, and 10 to settle after 2 °C a minute.
import random
import ../night { Experiment, Instrument, Night, Range, Sample, any_temperature }
import ../nucleus { Nucleus }
import ../units { Celsius, Minutes, Time }

pub fn at(hour: Int, minute: Int = 0) -> Time { (hour + 12) % 24 * 60 + minute }

pub fn experiment(
  name: Str,
  minutes: Minutes,
  nucleus: Nucleus = "1H",
  temperature: Celsius = 25,
) -> Experiment {
  Experiment { name, nucleus, temperature, minutes }
}

// The polymer leaves the probe too hot for the enzyme, whose second experiment would cook it.
pub fn small_night() -> Night {
  polymer = Sample {
    name: "polymer",
    group: "Okafor",
    experiments: [experiment("proton", 10), experiment("hot carbon", 120, "13C", 80)],
  }

  enzyme = Sample {
    name: "enzyme",
    group: "Lindqvist",
    allowed: Range { low: 4, high: 30 },
    spoils_at: at(2),
    experiments: [experiment("HSQC", 90, "15N", 20), experiment("melt", 30, "1H", 45)],
  }

  Night { samples: [polymer, enzyme] }
}

const example_json: [u8] = embed "../../examples/thursday.json"

pub fn example_night() -> Night { Night.from_json(example_json) }

// The only sample has to warm for 33 minutes before it can come out.
pub fn ice_night(minutes: Minutes, spoils_at: Time? = none) -> Night {
  experiments: List<Experiment> = [experiment("cold", minutes, "1H", -40)]
  Night { samples: [Sample { name: "ice", group: "A", spoils_at, experiments }] }
}

// The only sample has one experiment, on 1H.
pub fn lone_night(minutes: Minutes, temperature: Celsius, morning_temperature: Celsius?) -> Night {
  experiments: List<Experiment> = [experiment("e", minutes, "1H", temperature)]
  Night {
    instrument: Instrument { morning_temperature },
    samples: [Sample { name: "s", group: "A", experiments }],
  }
}

// These have few values, so that neighbors often share one and limits are often just met.
pub type Three = Int where 0 <= it < 3
pub type Five = Int where 0 <= it < 5

pub data DrawnExperiment { nucleus: Three, temperature: Five, minutes: u8 }

pub data DrawnSample {
  group: Five,
  limits: (Five, Five)?,
  spoils_at: Time?,
  is_pinned: Bool,
  experiments: List<DrawnExperiment>,
}

pub data DrawnNight {
  times: (Time, Time)?,
  temperature: Five,
  nucleus: Three,
  morning_temperature: Five?,
  loading_range: (Five, Five),
  rate: Five,
  settle_minutes: Five,
  samples: List<DrawnSample>,
}

const temperatures: [Celsius; 5] = [25, 26, -40, 4, 80]
const nuclei: List<Nucleus> = ["1H", "13C", "2H"]
const groups = ["Okafor", "Lindqvist", "okafor", "Ávila", "ÁVILA"]

fn drawn_range(ends: (Five, Five)) -> Range {
  (a, b) = (temperatures[ends.0], temperatures[ends.1])
  Range { low: min(a, b), high: max(a, b) }
}

// Each name is the sample's position, or the experiment's, as in "s2" and "s2e0".
pub fn DrawnNight.night(self) -> Night {
  var made = Night {}
  if @times is some((a, b)) and a != b {
    made.instrument = Instrument { start: min(a, b), end: max(a, b) }
  }

  made.instrument.temperature = temperatures[@temperature]
  made.instrument.nucleus = nuclei[@nucleus]
  made.instrument.morning_temperature = @morning_temperature.map(choice => temperatures[choice])
  made.instrument.loading_range = drawn_range(@loading_range)
  made.instrument.degrees_per_minute = @rate + 1
  made.instrument.settle_minutes = @settle_minutes
  for position, drawn in @samples {
    var sample = Sample {
      name: "s{position}",
      group: groups[drawn.group],
      spoils_at: drawn.spoils_at,
      is_pinned: drawn.is_pinned,
    }

    if drawn.limits is some(ends) { sample.allowed = drawn_range(ends) }
    for index, item in drawn.experiments {
      name = "s{position}e{index}"
      minutes = Int(item.minutes) + 1
      sample.experiments.push(
        experiment(name, minutes, nuclei[item.nucleus], temperatures[item.temperature])
      )
    }

    made.samples.push(sample)
  }

  made
}

// Keeps the first few samples, and the first few experiments of each.
pub fn DrawnNight.short_night(self, samples: Size, experiments: Size) -> Night {
  var made = @night()
  made.samples.truncate(samples)
  for edit sample in made.samples { sample.experiments.truncate(experiments) }
  made
}

// Returns a name of up to 15 words, which may be wide or too long for any line.
pub fn drawn_name(choices: [u8]) -> Text {
  words: List<Text> = ["a", "buffer", "flip-back,", "Ávila", "試料溶液", "x".repeat(90)]
  (["n"] + choices.first_items(14).map(choice => words[choice % words.size])).join(" ")
}

// Returns a busy evening with the usual settings, which the seed decides. About a sixth of the
// samples are pinned, a third spoil, and most experiments are at 25 °C. Names are as in a
// DrawnNight.
pub fn trial_evening(seed: u64, samples: Size, experiments: Size) -> Night {
  var dice = random.new(seed), made = Night {}
  for position in 0..samples {
    made.samples.push(Sample {
      name: "s{position}",
      group: groups[dice.below(groups.size)],
      allowed: if dice.below(4) == 0 { Range { low: 4, high: 30 } } else { any_temperature },
      spoils_at: if dice.below(3) == 0 { at(20 + dice.below(13)) } else { none },
      is_pinned: dice.below(6) == 0,
    })
  }

  // Together they ask for about 20 hours, in round lengths so that there are ties.
  for _ in 0..experiments {
    edit sample = made.samples[dice.below(samples)]
    name = "{sample.name}e{sample.experiments.size}"
    minutes = (1 + dice.below(4)) * 480.ceil_div(max(experiments, 2))
    temperature = if dice.below(4) == 0 { temperatures[dice.below(5)] } else { 25 }
    sample.experiments.push(experiment(name, minutes, nuclei[dice.below(3)], temperature))
  }

  made
}
