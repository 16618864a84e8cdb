// Saves a settlement, which ../settling.stet decides.
part of state

// Saves the function with its bill and attendance, and the later ones with the plates that it moved
// to them.
pub fn State.settle(edit self, viewer: Viewer, id: Str, now: Moment) -> Function {
  claim identical(self, State { ..old self, functions: @functions })
  claim if succeeds {
    (old self).functions.row((viewer.wedding, id)) is some(was)
      and not was.is_settled()
      and result.is_settled()
      and result.is_settlement_of(was)
      and identical(@functions.row((viewer.wedding, id)), some(result))
  }

  claim if succeeds {
    (old self).functions.row((viewer.wedding, id)) is some(was)
      and result.attendance is some(recorded)
      and (old self).is_attendance_at(viewer.wedding, id, was, recorded)
  }

  // Any other function that changes is an open one of the same wedding, which gains plates.
  claim if succeeds {
    every key: (Text, Text) {
      key == (viewer.wedding, id)
        or identical(@functions.row(key), (old self).functions.row(key))
        or (key.0 == viewer.wedding and @has_received(old self, key, result))
    }
  }

  // This follows from those, and saves the rules' proofs a long search.
  claim if succeeds {
    every key: (Text, Text) {
      if (old self).functions.row(key) is some(was) and @functions.row(key) is some(new) {
        has_same_terms(was, new)
          and holds_near_deadlines(was, new, now)
          and counts_only_rise(was, new)
      }
    }
  }

  claim if succeeds { @has_delivered(old self, viewer.wedding, result) }
  claim if succeeds { @gains_only_by_bills(old self) }

  var function = @open_function(viewer, id)
  later = settling.settle(edit function, @functions_in_order(viewer), now)
  function.attendance = @attendance(viewer, id, function)
  prove function.guarantees[0].is_settled()
  spec before = self
  prove every (to, receiver) in later {
    to != id
      and before.functions.row((viewer.wedding, to)) is some(was)
      and receiver.has_received(was, to, function)
  }

  @put_functions(viewer, later)
  @put_function(viewer, id, function)
  function
}

// Whether each of the sender's moves is of one of its menus, and has reached the function it names.
spec fn State.has_delivered(self, before: State, wedding: Text, sender: Function) -> Bool {
  every move in sender.moves {
    @has_received(before, (wedding, move.to), sender)
      and sender.guarantees.any(it => it.menu == move.menu)
  }
}

spec fn State.has_received(self, before: State, key: (Text, Text), sender: Function) -> Bool {
  before.functions.row(key) is some(was)
    and @functions.row(key) is some(new)
    and new.has_received(was, key.1, sender)
}

fn State.put_functions(edit self, viewer: Viewer, entries: [(Text, Function)]) {
  proved require entries.all_distinct(entry => entry.0)
  claim identical(self, State { ..old self, functions: @functions })
  claim @has_put(old self, viewer.wedding, entries)

  for (id, function) in entries { @functions.put((viewer.wedding, id), function) }
}

spec fn State.has_put(self, before: State, wedding: Str, entries: [(Text, Function)]) -> Bool {
  every (id, function) in entries { identical(@functions.row((wedding, id)), some(function)) }
    and every key: (Text, Text) {
      identical(@functions.row(key), before.functions.row(key))
        or (key.0 == wedding and entries.any(entry => entry.0 == key.1))
    }
}
