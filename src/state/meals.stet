// The two changes that the door makes. Each counts the awaited guests, decides and saves.
part of state

// What the door is told. `warnings` are the menus that are running out afterward.
pub data Served { servings: List<Serving>, warnings: List<Stock> }

// `guests` are places in the household, and `choice` is a place in the function's menus.
pub fn State.serve_household(
  edit self,
  viewer: Viewer,
  id: Str,
  card: Str,
  guests: [Size],
  choice: Size?,
) -> Served {
  claim @keeps_set_aside(old self)

  // Each guest who is told that they may eat is saved as having had that menu.
  claim if succeeds {
    result.servings.size == guests.size and every turn, serving in result.servings {
      if serving.outcome is :served | :second_helping {
        @eaten.row((viewer.wedding, id, card)) is some(eaten)
          and eaten.get(guests[turn]) == serving.menu
      }
    }
  }

  var function = @open_function(viewer, id)
  var party = @party(viewer, card, id, function)
  var awaited = @headcount(viewer, id, function, except: card)
  spec was = function
  spec waiting = party
  servings = door.serve_party(edit function, edit party, guests, choice, others: awaited)
  if not party.eaten.is_empty() { @eaten.put((viewer.wedding, id, card), party.eaten) }
  @functions.put((viewer.wedding, id), function)
  proof @scan_keeps_set_aside(old self, viewer, id, card, function, party, was, waiting, awaited)

  awaited.add(awaited_diets(party))
  Served { servings, warnings: running_out(function, awaited) }
}

// What a wristband is saved as. Phones add capitals and spaces to a typed label, so those are left
// out. Earlier builds saved labels as they were sent, and such a row still belongs to its own
// label.
fn State.band_for(self, viewer: Viewer, id: Str, label: Str) -> Text {
  if @walk_ins.has((viewer.wedding, id, label)) { return label }
  label.trim_chars(" ").lower_ascii()
}

// Walk-ins need no quota, since each one takes a cooked plate.
pub fn State.serve_walk_in(
  edit self,
  viewer: Viewer,
  id: Str,
  label: Str,
  choice: Size?,
) -> Served {
  claim @keeps_set_aside(old self)

  // Their band is saved with the menu that they're given, and not at all if they're refused.
  claim if succeeds {
    result.servings is [serving]
      and @walk_ins.row((viewer.wedding, id, (old self).band_for(viewer, id, label)))
        == if serving.outcome is :served | :second_helping { serving.menu } else { none }
  }

  var function = @open_function(viewer, id)
  awaited = @headcount(viewer, id, function)
  band = @band_for(viewer, id, label)
  serving =
    door.serve_walk_in(edit function, @walk_ins.get((viewer.wedding, id, band)), choice, awaited)
  if serving.outcome == :served and serving.menu is some(menu) {
    @walk_ins.insert((viewer.wedding, id, band), menu)
  }

  @functions.put((viewer.wedding, id), function)
  Served { servings: [serving], warnings: running_out(function, awaited) }
}
