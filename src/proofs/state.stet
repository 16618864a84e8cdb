// Lemmas which show that the changes keep `State.rules`.
part of state

// A scan that keeps the set-aside plates for the guests that it counted keeps them for everyone.
proof fn State.scan_keeps_set_aside(
  self,
  before: State,
  viewer: Viewer,
  id: Str,
  card: Str,
  function: Function,
  party: Party,
  was: Function,
  waiting: Party,
  others: Headcount,
) {
  require identical(before.functions.row((viewer.wedding, id)), some(was))
  require identical(@functions.row((viewer.wedding, id)), some(function))
  require before.holds_party(viewer, id, was, card, waiting),
    @holds_party(viewer, id, function, card, party)
  require @functions.differs_only_at(before.functions, (viewer.wedding, id))
  require @eaten.differs_only_at(before.eaten, (viewer.wedding, id, card))
  require identical(@households, before.households), function.is_serving_of(was)
  require every diet: Diet {
    others.of(diet) == before.all_awaited(viewer.wedding, id, was, diet, card)
  }

  require door.keeps_set_aside(function, party, was, waiting, others)
  claim @keeps_set_aside(before)

  before.splits_headcount(viewer, id, was, card, waiting)
  @splits_headcount(viewer, id, function, card, party)
  @keeps_headcount(before, viewer, id, function, was, card)
}

spec fn State.holds_party(
  self,
  viewer: Viewer,
  id: Str,
  function: Function,
  card: Str,
  party: Party,
) -> Bool {
  identical(@households.row((viewer.wedding, card)), some(party.household))
    and party.attends == attends(party.household, id, function)
    and every guest: Int {
      party.eaten.has(guest) == (@eaten.row((viewer.wedding, id, card)) else Map()).has(guest)
    }
}

// The whole headcount is one party's and all the others'.
proof fn State.splits_headcount(
  self,
  viewer: Viewer,
  id: Str,
  function: Function,
  card: Str,
  party: Party,
) {
  require @holds_party(viewer, id, function, card, party)
  claim every diet: Diet {
    @all_awaited(viewer.wedding, id, function, diet, none)
      == @all_awaited(viewer.wedding, id, function, diet, card) + party.count_awaited(diet)
  } by {
    keys = @household_keys(viewer.wedding)
    at = keys.find((viewer.wedding, card)) else 0
    prove every i, key in keys { i == at or key.1 != card }
    sum_differs_at(
      keys,
      at,
      key => @count_awaited(key, id, function, diet),
      key => if key.1 == card { 0 } else { @count_awaited(key, id, function, diet) },
    )
  }
}

// Serving the household whose card is `card` leaves the others' headcount as it was.
proof fn State.keeps_headcount(
  self,
  before: State,
  viewer: Viewer,
  id: Str,
  function: Function,
  was: Function,
  card: Str,
) {
  require identical(@households, before.households), function.is_serving_of(was)
  require every other: Text {
    other == card
      or identical(
        @eaten.row((viewer.wedding, id, other)),
        before.eaten.row((viewer.wedding, id, other)),
      )
  }

  claim every diet: Diet {
    @all_awaited(viewer.wedding, id, function, diet, card)
      == before.all_awaited(viewer.wedding, id, was, diet, card)
  }
}
