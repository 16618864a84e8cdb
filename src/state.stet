// The stored data. The tables are private, so routes reach them only through the parts in state/,
// and every change to them has to follow rules.stet.
part rules, changes, state/access, state/headcount, state/meals, state/settling, proofs/state

import error
import json { Json }
import server/saved_state { Tx }
import server/store
import ./contract { Contract, Deadline, Plates }
import ./door { Serving }
import ./function { Attendance, Function, plates_moved, plates_moved_to }
import ./guarantee { Guarantee, Limit }
import ./headcount { attends, awaited_diets, Eaten, Headcount, listed_and_came, Party }
import ./household { Diet, Household }
import ./names { MenuName, Name }
import ./settling
import ./stock { running_out, Stock }

pub data Wedding { name: Name, planner_id: Text }
data WeddingIndexes { planner: store.Index<Text> }

WeddingIndexes is store.Indexes<Text, Wedding> {
  fn add_keys(edit self, _id: Text, wedding: Wedding) { @planner.add(wedding.planner_id) }
}

pub type Role = planner | coordinator | door
pub Role is Json

// `name` is the name of the member's account, which never changes.
pub data Post { name: Text, role: Role }
data PostIndexes { member: store.Index<Text> }

PostIndexes is store.Indexes<(Text, Text), Post> {
  fn add_keys(edit self, key: (Text, Text), _post: Post) { @member.add(key.1) }
}

// Every key begins with a wedding's id.
pub type State {
  weddings: store.Table<Text, Wedding, store.InMemory, WeddingIndexes> = store.Table(),
  staff: store.Table<(Text, Text), Post, store.InMemory, PostIndexes> = store.Table(),  // by member
  contracts: store.Table<(Text, Text), Contract> = store.Table(),
  functions: store.Table<(Text, Text), Function> = store.Table(),
  households: store.Table<(Text, Text), Household> = store.Table(),     // by card
  eaten: store.Table<(Text, Text, Text), Eaten> = store.Table(),        // by function and card
  walk_ins: store.Table<(Text, Text, Text), MenuName> = store.Table(),  // by function and band
}

pub State is store.Tables

pub const database = saved_state.Database<State>.new()
