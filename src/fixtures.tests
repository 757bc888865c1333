// Nights for the other tests to use. The instrument has its usual settings: it starts at 18:00, at
// 25 °C and on 1H, and takes 4 minutes to load, 6 to tune, and 10 to settle after 2 °C a minute.
import ./night { Experiment, Night, Range, Sample }
import ./nucleus { Nucleus }
import ./units { Celsius, Minutes, Time }

pub fn at(hour: Int, minute: Int = 0) -> Time { (hour + 12) % 24 * 60 + minute }

pub fn experiment(
  name: Str,
  minutes: Minutes,
  nucleus: Nucleus = "1H",
  temperature: Celsius = 25,
) -> Experiment {
  Experiment { name, nucleus, temperature, minutes }
}

// The polymer leaves the probe too hot for the enzyme, whose second experiment would cook it.
pub fn small_night() -> Night {
  polymer = Sample {
    name: "polymer",
    group: "Okafor",
    experiments: [experiment("proton", 10), experiment("hot carbon", 120, "13C", 80)],
  }

  enzyme = Sample {
    name: "enzyme",
    group: "Lindqvist",
    allowed: Range { low: 4, high: 30 },
    spoils_at: at(2),
    experiments: [experiment("HSQC", 90, "15N", 20), experiment("melt", 30, "1H", 45)],
  }

  Night { samples: [polymer, enzyme] }
}
