// The stored data, and the rules that every change to it has to follow. The tables are private, so
// routes reach them only through access.stet.
part access

import error
import server/saved_state { Tx }
import server/store
import ./names { Name }

pub data Wedding { name: Name, planner_id: Text }
data WeddingIndexes { planner: store.Index<Text> }

WeddingIndexes is store.Indexes<Text, Wedding> {
  fn add_keys(edit self, _id: Text, wedding: Wedding) { @planner.add(wedding.planner_id) }
}

pub type State {
  weddings: store.Table<Text, Wedding, store.InMemory, WeddingIndexes> = store.Table(),
}

pub State is store.Tables

pub const database = saved_state.Database<State>.new()

pub State is saved_state.Stored {
  keeps_members = true

  // This runs after every change, whichever route made it. If a rule is broken, nothing is saved.
  fn rules(before: State, after: State, edit tx: Tx) {
    // A new table won't compile until it's listed here.
    State { weddings } = after

    own_weddings = weddings.all_changes(before.weddings, (_, was, now) => {
      was is none and now is some(wedding) and wedding.planner_id == tx.user_id
    })

    tx.guard_rule("a wedding stays with the planner who made it", own_weddings)
  }
}
