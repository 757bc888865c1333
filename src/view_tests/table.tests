// The queue's table, its heading, and the status line that explains the selected row.
import ../night { Experiment, Instrument, Night, Range, Sample }
import ../testing/desk { Desk }
import ../testing/fixtures { at, example_night, experiment, small_night }
import ../testing/keys { down, set_instrument }
import ../testing/reading { has_line }
import ../units { Celsius, Minutes, MinutesOrZero, Time }

test "experiments are nested under their samples, with their setup and times" {
  var desk = Desk.new(small_night())
  screen = desk.press("")
  expect has_line(screen, "18:00 to 08:00: 5h18 used, 1h38 of it setup, 8h42 free 1 left out")
  expect has_line(screen, "enzyme Lindqvist 4..30 02:00 20:58-23:18")
  expect has_line(screen, "├ HSQC 15N 20 +50m 1h30 20:58-23:18")
  expect has_line(screen, "└ melt 1H 45 30m too hot")
}

test "a limit on one side is shown as that" {
  (allowed, shown) =
    each((Range { low: -273, high: 30 }, "≤30"), (Range { low: 4, high: 999 }, "≥4"))
  var queue = small_night()
  queue.samples[1].allowed = allowed
  var desk = Desk.new(queue)
  expect desk.press("").contains(" {shown}  02:00 ")
}

test "a cold sample's limits are shown in full" {
  var queue = small_night()
  queue.samples[1].allowed = Range { low: -100, high: -20 }
  var desk = Desk.new(queue)
  expect has_line(desk.press(""), "enzyme Lindqvist -100..-20 02:00 not loaded")
}

// The names here are short, so whatever is cut is a number, a nucleus or a reason.
test "nothing but a long name is ever cut short in the table" (
  limits: (Celsius, Celsius),
  temperature: Celsius,
  minutes: Minutes,
  spoils_at: Time?,
  settle_minutes: MinutesOrZero,
) {
  allowed = Range { low: min(limits.0, limits.1), high: max(limits.0, limits.1) }
  experiments: List<Experiment> = [experiment("e", minutes, "119Sn", temperature)]
  var desk = Desk.new(Night {
    instrument: Instrument { start: 0, end: 1439, degrees_per_minute: 10, settle_minutes },
    samples: [
      Sample { name: "free", group: "g", experiments },
      Sample { name: "limited", group: "g", allowed, spoils_at, experiments },
    ],
  })

  expect not desk.press("").contains("…")
}

test "the selected row is explained" {
  var desk = Desk.new(small_night())
  expect has_line(desk.press(""), "Runs 2 of 2 experiments, in 2h58.")
  expect has_line(desk.press(down), "First of the night: 4m to load.")
  expect has_line(
    desk.press(down.repeat(3)),
    "After hot carbon: 40m from 80 to 20 °C, 4m to load, 6m to tune.",
  )
  expect has_line(desk.press(down), "Left out: too hot for the sample.")
}

test "an experiment that's left out has its reason in place of its times" {
  a = Sample {
    name: "a",
    group: "g",
    allowed: Range { low: 26, high: 60 },
    experiments: [experiment("a1", 10, "1H", 20)],
  }

  b = Sample {
    name: "b",
    group: "g",
    allowed: Range { low: 61, high: 90 },
    experiments: [experiment("b1", 10, "1H", 70)],
  }

  c = Sample { name: "c", group: "g", experiments: [experiment("c1", 15 * 60)] }
  var desk = Desk.new(Night { samples: [a, b, c] })
  screen = desk.press("")
  expect has_line(screen, "└ a1 1H 20 10m too cold")
  expect has_line(screen, "└ b1 1H 70 10m can't load")
  expect has_line(screen, "└ c1 1H 25 15h00 no time")
  expect has_line(screen, "18:00 to 08:00: 0m used, 0m of it setup, 14h00 free 3 left out")
}

test "a sample that spoils before the night starts is said to" {
  (spoils_at, why) = each(
    (at(14), "the sample spoils before the night starts"),
    (at(18), "the sample spoils before the night starts"),
    (at(18, 1), "the sample spoils before it would end"),
  )
  sample = Sample { name: "s", group: "g", spoils_at, experiments: [experiment("e", 10)] }
  var desk = Desk.new(Night { samples: [sample] })
  screen = desk.press("j")
  expect has_line(screen, "Left out: {why}.") and has_line(screen, "└ e 1H 25 10m spoils first")
  expect has_line(desk.press("r"), "e s g {why}")
}

test "the wait for the morning temperature is in the heading, until it's undone" {
  var desk = Desk.new(example_night())
  expect desk.press(set_instrument(:morning, "30"))
    .contains("13h53 used, 4h03 of it setup, 7m free")
  expect desk.press("u").contains("13h40 used") and desk.state.queue() == example_night()
}
