import ./contract { Deadline }

const starts = Moment.from_seconds(1_800_000_000)

fn veg(plates: Plates) -> Guarantee {
  menu = Menu { name: "veg", price: 1000 }
  contract = Contract {
    caterer: "Kanha",
    menus: [menu],
    margin_percent: 10,
    deadlines: [
      Deadline { hours_before: 72, percent: 10, plates: 2 },
      Deadline { hours_before: 24, percent: 5 },
    ],
    move_percent: 20,
  }

  Guarantee(contract, menu, starts, plates)
}

fn range_of(plates: Plates, time_left: Duration) -> (Int, Int) {
  range = veg(plates).range(starts - time_left)
  (range.lowest, range.highest)
}

test range_of {
  100, 72h + 1ms => (0, 100_000)
  100, 72h       => (90, 110)
  100, 24h + 1ms => (90, 110)
  100, 24h       => (95, 105)
  100, 1ms       => (95, 105)
  100, 0s        => (100, 100)
  109, 72h       => (99, 119)
  1, 72h         => (0, 3)
  100_000, 72h   => (90_000, 100_000)
}

test "small revisions don't add up to a large one" {
  var guarantee = veg(100)
  guarantee.revise(110, starts - 70h)
  expect guarantee.revise(111, starts - 69h) fails OutOfRange { .. }
  expect guarantee.range(starts - 20h) == Range { lowest: 105, highest: 110 }
}
