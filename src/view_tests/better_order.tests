// Which order o proposes, or why it proposes none.
import ../night { Experiment, Night, Sample }
import ../nucleus { Nucleus }
import ../testing/desk { Desk }
import ../testing/fixtures { at, example_night, experiment, ice_night }
import ../testing/keys { enter, escape, set_instrument }
import ../testing/reading { has_line }
import ../units { Minutes }

// Its only experiment has the same name.
fn lone_sample(name: Str, group: Str, minutes: Minutes, nucleus: Nucleus = "1H") -> Sample {
  Sample { name, group, experiments: [experiment(name, minutes, nucleus)] }
}

// Nothing spoils only if the first three run in reverse.
fn three_that_spoil(short_samples: Size) -> Night {
  samples: List<Sample> = [
    Sample { ..lone_sample("a", "g", 120), spoils_at: at(1) },
    Sample { ..lone_sample("b", "g", 180), spoils_at: at(0) },
    Sample { ..lone_sample("c", "g", 60), spoils_at: at(22) },
  ]
  Night { samples: samples + List.filled_by(short_samples, i => lone_sample("s{i}", "g", 10)) }
}

test "a pinned sample keeps its place in the example" {
  var desk = Desk.new(example_night())
  _ = desk.press("p")
  screen = desk.propose()
  expect screen.starts_with("Better order: left out 3 → 2, setup 3h50 → 3h57.")
  expect has_line(screen, "HSQC kinase Lindqvist") and has_line(screen, "NOESY alkaloid Moreau")
  expect has_line(screen, "carbon alkaloid Moreau it wouldn't end by morning")
  expect desk.press(enter).contains("*polyolefin")
  expect desk.outline()
    == "polyolefin(proton, carbon) kinase(HSQC, melt) "
      + "Pd catalyst(phosphorus, cold phosphorus, cold proton) alkaloid(COSY, carbon, NOESY) "
      + "fluoroarene(fluorine)"
}

test "a sample that spoils is rescued, but not if a pinned one then wouldn't run" {
  c = Sample { ..lone_sample("c", "C", 300), spoils_at: at(0) }
  var desk = Desk.new(Night { samples: [lone_sample("a", "A", 60), lone_sample("b", "B", 600), c] })
  expect desk.propose().contains("left out still 1, setup still 8m")
  _ = desk.press(enter)
  expect desk.outline() == "c(c) a(a) b(b)"
  _ = desk.press("ujjp")
  expect has_line(desk.propose(), "No better order found.")
}

test "a group with no time gets some, even if more is then left out" {
  x = Sample { name: "x", group: "A", experiments: ["x1", "x2", "x3"].map(n => experiment(n, 270)) }
  y = Sample { name: "y", group: "B", experiments: [experiment("y1", 540)] }
  var desk = Desk.new(Night { samples: [x, y] })
  screen = desk.propose()
  expect screen.contains("left out 1 → 2, setup 4m → 8m") and has_line(screen, "y1 y B")
  expect ["x2", "x3"].all(name => has_line(screen, "{name} x A it wouldn't end by morning"))
  expect has_line(screen, "A 814 → 274") and has_line(screen, "B 0 → 544")
  _ = desk.press(enter)
  expect desk.outline() == "y(y1) x(x1, x2, x3)"
}

test "an experiment stays after the heat that it follows, and empty lists are omitted" {
  experiments: List<Experiment> = [
    experiment("a", 10),
    experiment("b", 10, "13C"),
    experiment("c", 10),
    experiment("d", 10, "13C", 60),
    experiment("e", 10, "13C"),
  ]
  var desk = Desk.new(Night { samples: [Sample { name: "s", group: "g", experiments }] })
  screen = desk.propose()
  expect screen.contains("left out still 0, setup 1h18 → 1h06")
  expect not screen.contains("Now runs") and not screen.contains("No longer runs")
  _ = desk.press(enter)
  expect desk.outline() == "s(a, c, b, d, e)"
}

test "an order isn't better if the morning temperature takes back what it saves" {
  a = Sample { name: "a", group: "A", experiments: [experiment("a", 60, "1H", 60)] }
  b = Sample { name: "b", group: "B", experiments: [experiment("b", 60, "1H", 40)] }
  var desk = Desk.new(Night { samples: [a, b] })
  expect desk.propose().contains("left out still 0, setup 56m → 46m")
  (key, order) = each((enter, "b(b) a(a)"), (escape, "a(a) b(b)"))
  _ = desk.press(key)
  expect desk.outline() == order
    and desk.press(set_instrument(:morning, "25")).contains("1h14 of it setup")
  expect has_line(desk.propose(), "No better order found.")
}

test "the example's proposal leaves time for the morning temperature" {
  var desk = Desk.new(example_night())
  _ = desk.press(set_instrument(:morning, "25"))
  expect desk.propose().starts_with("Better order: left out 3 → 2, setup 3h50 → 3h47.")
  expect desk.press(enter).contains("13h07 used, 3h47 of it setup, 53m free")
  expect desk.outline()
    == "Pd catalyst(phosphorus, cold phosphorus, cold proton) kinase(HSQC, melt) "
      + "polyolefin(carbon, proton) alkaloid(COSY, carbon, NOESY) fluoroarene(fluorine)"
}

test "among eight samples, every order is tried" {
  set_time_limit(120s)
  var desk = Desk.new(three_that_spoil(5))
  expect not desk.propose().contains("Not every order")
  _ = desk.press(enter)
  expect desk.outline() == "c(c) b(b) a(a) s0(s0) s1(s1) s2(s2) s3(s3) s4(s4)"
  expect has_line(desk.propose(), "No better order found.")
}

test "among nine samples, two are swapped to save one, and it says that not every order was tried" {
  var desk = Desk.new(three_that_spoil(6))
  screen = desk.propose()
  expect screen.starts_with("Better order: left out 1 → 0, setup 32m → 36m.")
  expect screen.lines()[1].starts_with("Not every order was tried.")
  expect desk.press(enter).contains("7h36 used, 36m of it setup, 6h24 free")
  expect has_line(desk.propose(), "No better order found. Not every order was tried.")
}

test "thirty samples on two nuclei by turns are put in two blocks" {
  samples =
    List.filled_by(30, i => lone_sample("s{i}", "g", 10, if i % 2 == 0 { "1H" } else { "13C" }))
  var desk = Desk.new(Night { samples })
  expect desk.propose().contains("left out still 0, setup 4h54 → 2h06")
  _ = desk.press(enter)
  expect desk.state.queue().samples[..15].all(sample => sample.experiments[0].nucleus == "1H")
}

test "61 samples are too many to order, and 60 aren't" {
  var desk = Desk.new(Night { samples: List.filled_by(61, i => lone_sample("s{i}", "g", 10)) })
  expect has_line(desk.propose(), "Too many to order: the limit is 60 samples and 200 experiments.")
  _ = desk.press("d")
  expect has_line(desk.propose(), "No better order found. Not every order was tried.")
}

test "a queue with nothing to reorder has no better order" {
  var desk =
    Desk.new(each(Night {}, ice_night(20), Night { samples: [Sample { name: "s", group: "g" }] }))
  expect has_line(desk.propose(), "No better order found.") and not desk.state.has_unsaved_changes
}
