import ./contract { Deadline, Menu }

const noon = Moment.from_seconds(1_800_000_000)

fn terms() -> Contract {
  Contract {
    caterer: "Kanha",
    menus: [Menu { name: "veg", price: 1000 }],
    margin_percent: 0,
    deadlines: [
      Deadline { hours_before: 72, percent: 10 },
      Deadline { hours_before: 24, percent: 5 },
    ],
  }
}

fn lunch() -> Function {
  guarantees = guarantees_for(terms(), noon, Map.of_pairs([("veg", 100)]))
  Function { name: "Lunch", contract_id: "c", starts: noon, ends: noon + 1h, guarantees }
}

test "a function gets new times until the very moment that it starts" {
  var function = lunch()
  expect function.reschedule(terms(), noon + 5h, noon + 7h, now: noon) fails AlreadyStarted {}
  expect function.starts == noon and function.ends == noon + 1h

  function.reschedule(terms(), noon + 5h, noon + 7h, now: noon - 1ms)
  expect function.starts == noon + 5h and function.ends == noon + 7h
  expect function.next_deadline(noon) == noon + 5h
}

test "deadlines that reopen when the clock is set back come in order, and can't be put off" {
  var function = lunch()
  function.reschedule(terms(), noon - 60h, noon - 59h, now: noon - 70h)
  expect function.next_deadline(noon - 90h) == noon - 84h

  function.reschedule(terms(), noon + 100h, noon + 101h, now: noon - 90h)
  expect function.next_deadline(noon - 90h) == noon - 84h
  expect function.next_deadline(noon - 84h) == noon - 72h
  expect function.next_deadline(noon - 72h) == noon + 100h
}
