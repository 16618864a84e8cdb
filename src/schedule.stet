// Settles a function, which involves the others that are under the same contract.
import ./function { Function, Move }

// A function and its id.
pub type Entry = (Text, Function)

pub type NotReady = not_over | earlier_unsettled

// Whether unused plates can move from one function to the other.
fn leads_to(earlier: Function, later: Function) -> Bool {
  earlier.contract_id == later.contract_id and earlier.ends <= later.starts
}

// Earlier functions have to go first, or their plates would find this one already closed.
fn refusal(function: Function, schedule: [Entry], now: Moment) -> NotReady? {
  if now < function.ends { return :not_over }
  if schedule.any(((_, other)) => leads_to(other, function) and not other.is_settled()) {
    return :earlier_unsettled
  }

  none
}

// Settles a function, and returns the later ones with the plates that have moved into them.
// `schedule` is the wedding's functions in order, so plates go to the nearest that has room.
pub fn settle(edit function: Function, schedule: [Entry], now: Moment) -> List<Entry> {
  require not function.is_settled()

  if refusal(function, schedule, now) is some(reason) { fail reason }

  var later = schedule.filter(((_, other)) => leads_to(function, other))
  for menu in 0..function.guarantees.size {
    var receivers = later.map(((_, other)) => copy other.guarantees[menu])
    function.guarantees[menu].settle(edit receivers)
    for at, receiver in receivers {
      plates = receiver.moved_in - later[at].1.guarantees[menu].moved_in
      if plates == 0 { continue }
      function.moves.push(Move { menu: receiver.menu, to: later[at].0, plates })
      later[at].1.guarantees[menu] = receiver
    }
  }

  later
}
