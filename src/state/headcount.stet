// Counts a function's guests from the stored rows, one household at a time.
part of state

fn State.party(self, viewer: Viewer, card: Str, function_id: Str, function: Function) -> Party {
  household = @household(viewer, card)
  eaten = @eaten.get((viewer.wedding, function_id, card)) else Map()
  Party { household, attends: attends(household, function_id, function), eaten }
}

// ## Who is awaited

// The guests who are awaited, from every household but the one whose card is `except`. They're
// counted afresh each time, so the count can't fall behind a coordinator's change.
pub fn State.headcount(
  self,
  viewer: Viewer,
  function_id: Str,
  function: Function,
  except: Str? = none,
) -> Headcount {
  claim if succeeds {
    every diet: Diet {
      result.of(diet) == @all_awaited(viewer.wedding, function_id, function, diet, except)
    }
  }

  var headcount = Headcount()
  keys = @households.keys_in(:under(viewer.wedding))
  proof same_members_sorted(keys, @household_keys(viewer.wedding), (a, b) => a < b)
  for done, (_, card) in keys {
    invariant every diet: Diet {
      headcount.of(diet) == keys[..done].sum(key => {
        if key.1 == except { 0 } else { @count_awaited(key, function_id, function, diet) }
      })
    }

    if card != except {
      headcount.add(awaited_diets(@party(viewer, card, function_id, function)))
    }
  }

  headcount
}

// Each of a wedding's households, once.
spec fn State.household_keys(self, wedding: Str) -> [(Text, Text)] {
  opaque

  claim result.strictly_sorted((a, b) => a < b)
  claim every key in result { key.0 == wedding and @households.row(key) is not none }
  claim every key: (Text, Text) {
    if key.0 == wedding and @households.row(key) is not none { result.has(key) }
  }

  @households.entries().map(entry => entry.0).filter(key => key.0 == wedding)
}

spec fn State.all_awaited(
  self,
  wedding: Str,
  function_id: Str,
  function: Function,
  diet: Diet,
  except: Str?,
) -> Int {
  @household_keys(wedding).sum(key => {
    if key.1 == except { 0 } else { @count_awaited(key, function_id, function, diet) }
  })
}

spec fn State.count_awaited(
  self,
  key: (Text, Text),
  function_id: Str,
  function: Function,
  diet: Diet,
) -> Int {
  household = @households.row(key) else return 0
  eaten = @eaten.row((key.0, function_id, key.1)) else Map()
  Party { household, attends: attends(household, function_id, function), eaten }.count_awaited(diet)
}

// ## Who came

fn State.attendance(self, viewer: Viewer, id: Str, function: Function) -> Attendance {
  claim if succeeds { @is_attendance_at(viewer.wedding, id, function, result) }

  var listed: Size = 0, came: Size = @walk_ins.count_under((viewer.wedding, id))
  keys = @households.keys_in(:under(viewer.wedding))
  proof same_members_sorted(keys, @household_keys(viewer.wedding), (a, b) => a < b)
  for done, (_, card) in keys {
    invariant listed == @all_listed(keys[..done], id, function)
    invariant came
      == @walk_ins.count_in(:under((viewer.wedding, id))) + @all_came(keys[..done], id, function)

    (party_listed, party_came) = listed_and_came(@party(viewer, card, id, function))
    listed += party_listed
    came += party_came
  }

  awaited = @headcount(viewer, id, function)
  ran_out = function.guarantees.all(it => it.left() <= awaited.of(:needs(it.menu)))
  Attendance { listed, came, ran_out }
}

// Whether it counts each of the wedding's households and each of the function's walk-ins once.
spec fn State.is_attendance_at(
  self,
  wedding: Str,
  id: Str,
  function: Function,
  attendance: Attendance,
) -> Bool {
  opaque

  keys = @household_keys(wedding)
  attendance.listed == @all_listed(keys, id, function)
    and attendance.came == @walk_ins.count_in(:under((wedding, id))) + @all_came(keys, id, function)
    and attendance.ran_out == every it in function.guarantees {
      it.left() <= @all_awaited(wedding, id, function, :needs(it.menu), none)
    }
}

spec fn State.all_listed(self, keys: [(Text, Text)], id: Str, function: Function) -> Int {
  keys.sum(key => @party_at(key, id, function)?.count_listed() else 0)
}

spec fn State.all_came(self, keys: [(Text, Text)], id: Str, function: Function) -> Int {
  keys.sum(key => @party_at(key, id, function)?.count_came() else 0)
}

spec fn State.party_at(self, key: (Text, Text), id: Str, function: Function) -> Party? {
  household = try @households.row(key)
  eaten = @eaten.row((key.0, id, key.1)) else Map()
  Party { household, attends: attends(household, id, function), eaten }
}
