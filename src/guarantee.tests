import ./contract { Deadline }

const starts = Moment.from_seconds(1_800_000_000)

fn terms() -> Contract {
  Contract {
    caterer: "Kanha",
    menus: [Menu { name: "veg", price: 1000 }],
    margin_percent: 10,
    deadlines: [
      Deadline { hours_before: 72, percent: 10, plates: 2 },
      Deadline { hours_before: 24, percent: 5 },
    ],
    move_percent: 20,
  }
}

fn veg(plates: Plates) -> Guarantee { Guarantee(terms(), terms().menus[0], starts, plates) }

fn range_of(plates: Plates, time_left: Duration) -> (Int, Int) {
  range = veg(plates).range(starts - time_left)
  (range.lowest, range.highest)
}

test range_of {
  100, 72h + 1ms => (0, 100_000)
  100, 72h       => (90, 110)
  100, 24h + 1ms => (90, 110)
  100, 24h       => (95, 105)
  100, 1ms       => (95, 105)
  100, 0s        => (100, 100)
  109, 72h       => (99, 119)
  1, 72h         => (0, 3)
  100_000, 72h   => (90_000, 100_000)
}

test "small revisions don't add up to a large one" {
  var guarantee = veg(100)
  guarantee.revise(110, starts - 70h)
  expect guarantee.revise(111, starts - 69h) fails OutOfRange { .. }
  expect guarantee.range(starts - 20h) == Range { lowest: 105, highest: 110 }
}

// The range of 100 plates just after their function's start has changed.
fn range_once_rescheduled(time_left: Duration, new_time_left: Duration) -> (Int, Int) {
  now = starts - time_left
  var guarantee = veg(100)
  guarantee.reschedule(terms(), now + new_time_left, now)
  range = guarantee.range(now)
  (range.lowest, range.highest)
}

test range_once_rescheduled {
  100h, 72h + 1ms => (0, 100_000)
  100h, 72h       => (90, 110)
  100h, 1ms       => (95, 105)
  72h + 1ms, 500h => (0, 100_000)
  72h, 500h       => (90, 110)
  50h, 24h        => (95, 105)
  1ms, 500h       => (95, 105)
}

// The time until each limit, once the start has been changed to each of these in turn.
fn limits_once_rescheduled(time_left: Duration, new_times_left: List<Duration>) -> List<Duration> {
  now = starts - time_left
  var guarantee = veg(100)
  for wait in new_times_left { guarantee.reschedule(terms(), now + wait, now) }
  guarantee.limits.map(limit => limit.at - now)
}

test limits_once_rescheduled {
  240h + 1ms, [500h]       => [428h, 476h, 500h]
  240h, [500h]             => [168h, 476h, 500h]
  192h, [500h]             => [120h, 168h, 500h]
  100h, [90h]              => [18h, 66h, 90h]
  100h, [500h, 400h, 900h] => [28h, 76h, 900h]
  100h, [500h, 90h, 100h]  => [18h, 66h, 100h]
  500h, [200h, 500h]       => [128h, 476h, 500h]
}

test "a contract's deadline of 0 hours is held like any other, though the start moves" {
  contract = Contract { ..terms(), deadlines: [Deadline { hours_before: 0, percent: 5 }] }
  var guarantee = Guarantee(contract, contract.menus[0], starts, 100)
  guarantee.reschedule(contract, starts + 5h, now: starts - 1h)
  expect guarantee.range(starts) == Range { lowest: 95, highest: 105 }
  expect guarantee.range(starts + 5h) == Range { lowest: 100, highest: 100 }
}

test "once it's put off, a passed deadline keeps its base, and a near one keeps its time" {
  var guarantee = veg(100)
  guarantee.revise(110, starts - 70h)
  guarantee.reschedule(terms(), starts + 100h, now: starts - 70h)
  expect guarantee.range(starts - 24h - 1ms) == Range { lowest: 90, highest: 110 }
  expect guarantee.range(starts - 24h) == Range { lowest: 105, highest: 110 }
  expect guarantee.range(starts + 100h) == Range { lowest: 110, highest: 110 }
}

fn after_serving(plates: Plates, guests: Int) -> Guarantee {
  var guarantee = veg(plates)
  for _ in 0..guests { expect guarantee.serve(held: 0) }
  guarantee
}

// Settles 100 plates. Returns how many were eaten and forfeited, and how many each later function
// got.
fn settle_hundred(guests: Int, later_plates: List<Plates>) -> (Int, Int, List<Int>) {
  var guarantee = after_serving(100, guests), later = later_plates.map(plates => veg(plates))
  guarantee.settle(edit later)
  settled = guarantee.settlement else panic("it has just been settled")
  (settled.eaten, settled.forfeited, later.map(it => Int(it.moved_in)))
}

test settle_hundred {
  90, [50, 50]   => (90, 0, [10, 0])
  70, [50]       => (70, 10, [20])
  70, [5, 0, 50] => (70, 10, [5, 0, 15])
  70, [5]        => (70, 25, [5])
  70, []         => (70, 30, [])
  108, [50]      => (100, 0, [0])
}

test "a moved plate is paid for once, can't be revised away and doesn't move again" {
  var lunch = veg(100), dinners: List<Guarantee> = [veg(22)]
  lunch.settle(edit dinners)
  var dinner = copy dinners[0], breakfasts: List<Guarantee> = [veg(50)]
  expect lunch.amount_due() == 100_000 and dinner.amount_due() == 2_000
  expect dinner.range(starts - 100h).lowest == 20

  dinner.settle(edit breakfasts)
  expect dinner.settlement == Settlement { eaten: 0, forfeited: 20, moved_out: 2 }
}

test "plates from the margin are charged only if they're eaten" {
  expect after_serving(100, guests: 100).amount_due() == 100_000
  expect after_serving(100, guests: 108).amount_due() == 108_000
}

test "setting the clock back doesn't reopen a meal that has begun" {
  expect after_serving(100, guests: 1).range(starts - 100h) == Range { lowest: 100, highest: 100 }
}
