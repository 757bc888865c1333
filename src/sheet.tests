import unicode
import ./testing/fixtures {
  DrawnNight, at, example_night, experiment, ice_night, lone_night, small_night,
}
import ./testing/reading { table_rows }
import ./night { Experiment, Place, Range, Sample }

fn has(range: Range, temperature: Int) -> Bool { range.low <= temperature <= range.high }

fn minutes_in(length: Str) -> Int { units.parse_length(length) else panic("not a length") }

// Returns the printed steps, with single spaces.
fn printed_steps(take queue: Night) -> List<Text> {
  table_rows(to_text(Plan.new(queue)), "Time").map(row => row.join(" "))
}

fn charged(take queue: Night) -> List<Text> {
  charges.by_group(Plan.new(queue)).values().map(charge => "{charge.group} {charge.minutes()}")
}

fn example_until(morning_temperature: Celsius) -> Night {
  Night { ..example_night(), instrument: Instrument { morning_temperature } }
}

test "the sheet has the steps, the charges and what's left out" {
  expect to_text(Plan.new(small_night())) == """
    Run sheet, 18:00 to 08:00: 5h18 used, 1h38 of it setup, 8h42 free

    Time   Takes  Step                             Group
    18:00     4m  Load polymer at 25 °C            Okafor
    18:04    10m  Measure proton (1H, 25 °C)       Okafor
    18:14    38m  Warm from 25 to 80 °C            Okafor
    18:52     6m  Tune to 13C                      Okafor
    18:58   2h00  Measure hot carbon (13C, 80 °C)  Okafor
    20:58    40m  Cool from 80 to 20 °C            Lindqvist
    21:38         Eject polymer at 20 °C
    21:38     4m  Load enzyme at 20 °C             Lindqvist
    21:42     6m  Tune to 15N                      Lindqvist
    21:48   1h30  Measure HSQC (15N, 20 °C)        Lindqvist
    23:18         Eject enzyme at 20 °C

    Group      Measuring  Setup  Charged  Minutes   Share
    Okafor          2h10    48m     2h58      178   56.0%
    Lindqvist       1h30    50m     2h20      140   44.0%
    Total           3h40   1h38     5h18      318  100.0%

    Left out  Sample  Group      Why
    melt      enzyme  Lindqvist  too hot for the sample

    """
}

test "a name can't put an escape code or a line of its own on the sheet" {
  var queue = small_night()
  queue.samples[0].name = "a\n\x1b[2Jb"
  text = to_text(Plan.new(queue))
  expect not text.contains("\x1b")
    and text.lines().size == to_text(Plan.new(small_night())).lines().size
}

test "Weiß and Weiss are charged as one group, but a doubled space makes another" {
  groups: List<Text> = ["Weiß", "Weiss", "Van Dijk", "Van  Dijk"]
  samples = groups.map(group => Sample { name: "s", group, experiments: [experiment("e", 60)] })
  expect to_text(Plan.new(Night { samples })).ends_with("""
    Group      Measuring  Setup  Charged  Minutes   Share
    Weiß            2h00     8m     2h08      128   50.0%
    Van Dijk        1h00     4m     1h04       64   25.0%
    Van  Dijk       1h00     4m     1h04       64   25.0%
    Total           4h00    16m     4h16      256  100.0%

    """)
}

test "the example's samples come out at 25 °C, and nobody pays more for it" {
  steps = printed_steps(example_night())
  expect steps[5..7]
    == ["22:03 43m Cool from 90 to 25 °C Tanaka", "22:46 Eject polyolefin at 25 °C"]
  expect steps[15..17]
    == ["01:51 43m Warm from -40 to 25 °C Moreau", "02:34 Eject Pd catalyst at 25 °C"]
  expect steps.filter(step => step.contains("Measure")).map(step => step[..5]).join(" ")
    == "18:47 19:03 22:56 00:25 00:51 02:44 03:15 07:25"
  expect charged(example_night()) == ["Okafor 243", "Tanaka 253", "Lindqvist 0", "Moreau 324"]
  expect Plan.new(example_night()).minutes_used() == 820
}

test "a hot sample cools before it's ejected, but no further than it can bear" {
  wax = Sample {
    name: "wax",
    group: "A",
    allowed: Range { low: 50, high: 999 },
    experiments: [experiment("hot", 10, "1H", 90)],
  }

  enzyme = Sample {
    name: "enzyme",
    group: "B",
    allowed: Range { low: 4, high: 30 },
    experiments: [experiment("cool", 30, "1H", 20)],
  }

  queue = Night { samples: [wax, enzyme] }
  expect charged(queue) == ["A 67", "B 89"] and Plan.new(queue).minutes_used() == 156
  expect printed_steps(queue)[3..] == [
    "18:57 10m Measure hot (1H, 90 °C) A",
    "19:07 30m Cool from 90 to 50 °C B",
    "19:37 Eject wax at 50 °C",
    "19:37 25m Cool from 50 to 20 °C B",
    "20:02 4m Load enzyme at 20 °C B",
    "20:06 30m Measure cool (1H, 20 °C) B",
    "20:36 Eject enzyme at 20 °C",
  ]
}

test "the last sample's group pays for the closing wait, during which it may spoil" {
  queue = ice_night(20, spoils_at: at(19, 7))
  expect printed_steps(queue)[3..]
    == ["19:07 33m Warm from -40 to 5 °C A", "19:40 Eject ice at 5 °C"]
  expect summary(Plan.new(queue)) == "18:00 to 08:00: 1h40 used, 1h20 of it setup, 12h20 free"
  expect charged(queue) == ["A 100"]
}

test "the closing wait may end just as the night does, and no later" {
  expect printed_steps(ice_night(760)).last() == "08:00 Eject ice at 5 °C"
  expect summary(Plan.new(ice_night(760))).ends_with(", 0m free")

  // The measuring would end at 07:28, so spoiling then isn't the reason.
  late = Plan.new(ice_night(761, each(none, some(at(7, 28)))))
  expect late.minutes_used() == 0 and to_text(late).ends_with("  it wouldn't end by morning\n")
  expect Plan.new(ice_night(761, at(7, 27))).left_out[0].reason == :spoils_during_night
}

test "the example's last group pays to reach the morning temperature, unless it's there already" {
  expect summary(Plan.new(example_until(30))).ends_with("13h53 used, 4h03 of it setup, 7m free")
  expect printed_steps(example_until(30)).last_items(2)
    == ["07:40 Eject fluoroarene at 25 °C", "07:40 13m Warm from 25 to 30 °C Tanaka"]
  expect charged(example_until(30)) == ["Okafor 243", "Tanaka 266", "Lindqvist 0", "Moreau 324"]
  expect to_text(Plan.new(example_until(25))) == to_text(Plan.new(example_night()))
}

test "a hot last sample cools all the way to the morning temperature, if there is one" {
  queue = lone_night(60, 90, 25)
  expect printed_steps(queue)[3..]
    == ["19:47 43m Cool from 90 to 25 °C A", "20:30 Eject s at 25 °C"]
  expect summary(Plan.new(queue)).contains(" 2h30 used, 1h30 of it setup")
  expect printed_steps(lone_night(60, 90, none)).last() == "20:12 Eject s at 60 °C"
}

test "a last sample that can come out at once does, and the temperature changes after it" {
  queue = lone_night(60, 40, 25)
  expect printed_steps(queue)[3..]
    == ["19:22 Eject s at 40 °C", "19:22 18m Cool from 40 to 25 °C A"]
  expect summary(Plan.new(queue)).contains(" 1h40 used, 40m of it setup")
}

// Cooling to 30 °C takes three minutes less than to 25, so the experiment may be that much longer.
test "the probe may settle just as the night ends, and is left alone if nothing runs" {
  (morning, longest) = each((25, 750), (30, 753))
  expect summary(Plan.new(lone_night(longest, 90, morning)))
    == "18:00 to 08:00: 14h00 used, {length_text(840 - longest)} of it setup, 0m free"

  late = lone_night(longest + 1, 90, morning)
  text = to_text(Plan.new(late))
  expect text.contains(" 0m used") and text.ends_with("  it wouldn't end by morning\n")
  expect printed_steps(late).is_empty() and charged(late) == ["A 0"]
}

test "12h31 at 90 °C leaves time to reach a morning temperature of 30" {
  expect summary(Plan.new(lone_night(751, 90, 30)))
    .ends_with("13h58 used, 1h27 of it setup, 2m free")
}

test "of closing waits that are as short, the one that ejects nearest the morning's is chosen" {
  var queue = lone_night(60, 90, 24)
  queue.instrument.settle_minutes = 0
  expect printed_steps(queue)[3..]
    == ["19:37 33m Cool from 90 to 24 °C A", "20:10 Eject s at 24 °C"]
}

// Plays the part of the instrument, which knows only the printed words and the queue.
test "following the sheet harms no sample, and measures each as it was asked for" (
  drawn: DrawnNight,
) {
  queue = drawn.night()
  plan = Plan.new(queue)
  var now: Int = queue.instrument.start, temperature: Int = queue.instrument.temperature
  var tuned: Text = queue.instrument.nucleus, inside: Sample? = none, measured = 0
  var last_group = ""
  var payers = List<Text>()  // These are the groups of the waits since the last measurement.
  text = to_text(plan)
  for row in table_rows(text, "Time") {
    expect units.parse_clock(row[0]) == now
    if row[1..] is ["Eject", name, "at", shown, "°C"] {
      expect inside is some(sample) and sample.name == name and shown.to_int() == temperature
      expect has(queue.instrument.loading_range, temperature)
      inside = none
      continue
    }

    (length, words, group) = (row[1], row[2..row.size - 1], row[row.size - 1])
    now += minutes_in(length)
    payers.push(group)
    match words {
      [verb, "from", from, "to", to, "°C"] => {
        target = to.to_int() else panic("not a number")
        expect from.to_int() == temperature
          and verb == if target > temperature { "Warm" } else { "Cool" }
        temperature = target
      }
      ["Load", name, "at", shown, "°C"] => {
        expect inside is none and shown.to_int() == temperature
        expect has(queue.instrument.loading_range, temperature)
        inside = queue.samples.first_where(sample => sample.name == name) else panic("no sample")
      }
      ["Tune", "to", nucleus] => {
        expect nucleus != tuned
        tuned = nucleus
      }
      ["Measure", name, nucleus, shown, "°C)"] => {
        sample = inside else panic("the probe is empty")
        asked = sample.experiments.first_where(item => item.name == name) else panic("wrong sample")
        expect asked.temperature == temperature and asked.nucleus == tuned
        expect shown.to_int() == temperature and nucleus == "({tuned},"
        expect asked.minutes == minutes_in(length) and now <= (sample.spoils_at else now)
        expect payers.all(payer => payer == sample.group)
        payers.clear()
        last_group = sample.group
        measured += 1
      }
      else => panic("not a step")
    }

    if inside is some(sample) { expect has(sample.allowed, temperature) }
  }

  expect inside is none and measured == plan.runs.size

  // What's left is the closing wait. Only a morning temperature can give it a second change.
  morning = queue.instrument.morning_temperature
  expect payers.size <= (if morning is none { 1 } else { 2 })
  expect payers.all(payer => payer == last_group)
  if measured > 0 and morning is some(target) { expect temperature == target }
  expect now <= queue.instrument.end and now - queue.instrument.start == plan.minutes_used()
}

// Checks the bill as a group would, by adding up the steps that have its name.
test "each printed charge is the sum of that group's printed steps" (drawn: DrawnNight) {
  queue = drawn.night()
  text = to_text(Plan.new(queue))
  steps = table_rows(text, "Time").filter(row => row[1] != "Eject")
  used = steps.sum(row => minutes_in(row[1]))
  rows = table_rows(text, "Group")
  var groups = List<Text>()
  for sample in queue.samples { groups.push_unique(unicode.lower(sample.group)) }
  expect rows.map(row => unicode.lower(row[0])) == groups + ["total"]

  for row in rows {
    [group, measuring, setup, charged, minutes, share] = row[..] else panic("not a charge")
    theirs = steps.filter(
      step => group == "Total" or unicode.lower(step[step.size - 1]) == unicode.lower(group)
    )
    due = theirs.sum(step => minutes_in(step[1]))
    due_measuring = theirs.sum(step => if step[2] == "Measure" { minutes_in(step[1]) } else { 0 })
    expect minutes_in(measuring) == due_measuring and minutes_in(setup) == due - due_measuring
    expect minutes_in(charged) == due and minutes.to_int() == due

    // It's within half a tenth of the exact percentage.
    tenths = share.replace(".", "").trim_suffix("%").to_int() else panic("not a share")
    expect if used == 0 { tenths == 0 } else { 2 * (tenths * used - 1000 * due).abs() <= used }
  }
}

test "each experiment is printed once, as measured or as left out with its reason" (
  drawn: DrawnNight,
) {
  queue = drawn.night()
  plan = Plan.new(queue)
  text = to_text(plan)
  measured = table_rows(text, "Time").filter(row => row[2] == "Measure").map(row => row[3])
  left_out = table_rows(text, "Left out").map(row => row.join(" "))
  expect measured.size + left_out.size == queue.samples.sum(sample => sample.experiments.size)
  for position, sample in queue.samples {
    for index, item in sample.experiments {
      place = Place { sample: position, experiment: index }
      expect match plan.left_out.first_where(left => left.place == place) {
        some(left) => left_out.has("{item.name} {sample.name} {sample.group} {left.reason.label}")
        none => measured.has(item.name)
      }
    }
  }
}

test "each reason for leaving an experiment out has its own words" {
  sample = Sample { name: "s", group: "g", experiments: [experiment("e", 900)] }
  (refused, why) = each(
    (Sample { ..sample, allowed: Range { low: 5, high: 24 } }, "too hot for the sample"),
    (Sample { ..sample, allowed: Range { low: 26, high: 60 } }, "too cold for the sample"),
    (
      Sample {
        ..sample,
        allowed: Range { low: 61, high: 90 },
        experiments: [experiment("e", 5, "1H", 70)],
      },
      "the instrument can't load within the sample's range",
    ),
    (Sample { ..sample, spoils_at: at(14) }, "the sample spoils before the night starts"),
    (Sample { ..sample, spoils_at: at(2) }, "the sample spoils before it would end"),
    (sample, "it wouldn't end by morning"),
  )
  expect to_text(Plan.new(Night { samples: [refused] })).ends_with("  {why}\n")
}
