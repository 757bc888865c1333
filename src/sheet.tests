import ./fixtures { DrawnNight, small_night }
import ./night { Range, Sample }

test "the sheet has the steps, the charges and what's left out" {
  expect to_text(Plan.new(small_night())) == """
    Run sheet, 18:00 to 08:00: 5h18 used, 1h38 of it setup, 8h42 free

    Time   Takes  Step                             Group
    18:00     4m  Load polymer at 25 °C            Okafor
    18:04    10m  Measure proton (1H, 25 °C)       Okafor
    18:14    38m  Warm from 25 to 80 °C            Okafor
    18:52     6m  Tune to 13C                      Okafor
    18:58   2h00  Measure hot carbon (13C, 80 °C)  Okafor
    20:58         Eject polymer
    20:58    40m  Cool from 80 to 20 °C            Lindqvist
    21:38     4m  Load enzyme at 20 °C             Lindqvist
    21:42     6m  Tune to 15N                      Lindqvist
    21:48   1h30  Measure HSQC (15N, 20 °C)        Lindqvist
    23:18         Eject enzyme

    Group      Measuring  Setup  Charged  Minutes   Share
    Okafor          2h10    48m     2h58      178   56.0%
    Lindqvist       1h30    50m     2h20      140   44.0%
    Total           3h40   1h38     5h18      318  100.0%

    Left out  Sample  Group      Why
    melt      enzyme  Lindqvist  too hot for the sample

    """
}

test "a name can't put an escape code or a line of its own on the sheet" {
  var queue = small_night()
  queue.samples[0].name = "a\n\x1b[2Jb"
  text = to_text(Plan.new(queue))
  expect not text.contains("\x1b")
    and text.lines().size == to_text(Plan.new(small_night())).lines().size
}

fn has(range: Range, temperature: Int) -> Bool { range.low <= temperature <= range.high }

// Plays the part of the instrument, which knows only the words on the sheet and the queue.
test "following the sheet harms no sample, and measures each as it was asked for" (
  drawn: DrawnNight,
) {
  queue = drawn.night()
  plan = Plan.new(queue)
  var now: Int = queue.instrument.start, temperature: Int = queue.instrument.temperature
  var tuned: Text = queue.instrument.nucleus, inside: Sample? = none, measured = 0
  for step in all_steps(plan) {
    expect step.start == now
    now += step.minutes
    match describe(plan, step).words().list()[..] {
      ["Warm" | "Cool", "from", from, "to", to, _] => {
        expect from.to_int() == temperature
        temperature = to.to_int() else panic("not a number")
      }
      ["Load", name, "at", shown, _] => {
        expect inside is none and shown.to_int() == temperature
        expect has(queue.instrument.loading_range, temperature)
        inside = queue.samples.first_where(sample => sample.name == name) else panic("no sample")
      }
      ["Tune", "to", nucleus] => {
        expect nucleus != tuned
        tuned = nucleus
      }
      ["Measure", name, ..] => {
        sample = inside else panic("the probe is empty")
        asked = sample.experiments.first_where(item => item.name == name) else panic("wrong sample")
        expect asked.temperature == temperature and asked.nucleus == tuned
        expect asked.minutes == step.minutes and now <= (sample.spoils_at else now)
        measured += 1
      }
      ["Eject", name] => {
        expect inside is some(sample) and sample.name == name
        inside = none
      }
      else => panic("not a step")
    }

    if inside is some(sample) { expect has(sample.allowed, temperature) }
  }

  expect inside is none and measured == plan.runs.size
  expect now <= queue.instrument.end and now - queue.instrument.start == plan.minutes_used()
}
