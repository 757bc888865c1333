import ./testing/fixtures { DrawnNight, small_night }

test "a group pays for its experiments and the setup that they need" {
  expect by_group(Plan.new(small_night())).values() == [
    Charge { group: "Okafor", setup: 48, measuring: 130 },
    Charge { group: "Lindqvist", setup: 50, measuring: 90 },
  ]
}

test "a group's name may be typed in any case" {
  var queue = small_night()
  queue.samples[1].group = "OKAFOR"
  expect by_group(Plan.new(queue)).values()
    == [Charge { group: "Okafor", setup: 98, measuring: 220 }]
}

test "a group whose samples are all left out is listed, and pays nothing" {
  var queue = small_night()
  queue.samples[1].spoils_at = 0
  expect by_group(Plan.new(queue)).values()[1] == Charge { group: "Lindqvist" }
}

test "the charges add up to the minutes used" (drawn: DrawnNight) {
  plan = Plan.new(drawn.night())
  charges = by_group(plan).values()
  expect charges.size <= 3 and charges.sum(charge => charge.minutes()) == plan.minutes_used()
}

expect share_text(1, 3) == "33.3%" and share_text(2, 3) == "66.7%"
expect share_text(7, 7) == "100.0%" and share_text(0, 0) == "0.0%"
