// A function is one of the wedding's meals, such as the sangeet dinner.
import ./contract { Contract, Plates }
import ./guarantee { Guarantee }
import ./household { Diet }
import ./names { Kind, MenuName, Name }

pub data Function {
  name: Name,
  contract_id: Text,
  starts: Moment,
  ends: Moment,
  guarantees: List<Guarantee>,  // one for each of the contract's menus, in the same order
  moves: List<Move> = [],
  kind: Kind? = none,  // this and `estimate` are its outlook, which only forecasts use
  estimate: Turnout? = none,
  attendance: Attendance? = none,  // set by settling, though earlier builds didn't
} where starts < ends and not guarantees.is_empty()

// A function and its id.
pub type Entry = (Text, Function)

// A number of plates for each of some menus.
pub type Order = Map<MenuName, Plates>

// One guarantee for each of the contract's menus. One that the order leaves out starts at 0, so
// that it can still be revised if a guest turns out to need it.
pub fn guarantees_for(contract: Contract, starts: Moment, order: Order) -> List<Guarantee> {
  contract.menus.map(menu => Guarantee(contract, menu, starts, order.get(menu.name) else 0))
}

// ## Menus

pub fn Function.find_menu(self, menu: Str) -> Size? {
  @guarantees.find_where(guarantee => guarantee.menu == menu)
}

// This is always so, since a contract's menus are distinct. The code that relies on it requires it,
// because a `where` on Function would narrow a stored type.
pub fn Function.has_distinct_menus(self) -> Bool {
  every at, guarantee in @guarantees {
    every earlier in 0..at { @guarantees[earlier].menu != guarantee.menu }
  }
}

// The first menu that's being cooked.
pub fn Function.main_menu(self) -> Size {
  claim result < @guarantees.size
  claim @guarantees[result].plates > 0 or (result == 0 and @guarantees.all(it => it.plates == 0))
  claim every at in 0..result { @guarantees[at].plates == 0 }

  @guarantees.find_where(it => it.plates > 0) else 0
}

// The menu that a guest eats from unless they ask for another. It's none for a need that the
// caterer can't meet.
pub fn Function.menu_for(self, diet: Diet) -> Size? {
  claim if diet is :needs(needed) and result is some(at) { @guarantees[at].menu == needed }
  claim (result is none) == (diet is :needs(needed) and @guarantees.all(it => it.menu != needed))
  claim if diet is :anything { result == @main_menu() }
  claim if diet is :prefers(liked) and result is some(at) {
    if @guarantees.any(it => it.menu == liked and it.plates > 0) {
      @guarantees[at].menu == liked and @guarantees[at].plates > 0
    } else {
      at == @main_menu()
    }
  }

  main = @main_menu()
  match diet {
    :anything => main
    :prefers(menu) => @guarantees.find_where(it => it.menu == menu and it.plates > 0) else main
    :needs(menu) => @find_menu(menu)
  }
}

pub spec fn Function.has_menus_of(self, other: Function) -> Bool {
  @guarantees.size == other.guarantees.size
    and every at, guarantee in @guarantees { guarantee.menu == other.guarantees[at].menu }
}

// ## Revisions

// When the room to revise next shrinks. All of a function's menus have the same limits, which may
// be out of order.
pub fn Function.next_deadline(self, now: Moment) -> Moment? {
  @guarantees[0].limits.map(limit => limit.at).filter(at => now < at).min()
}

// Revises the menus that `order` names. If one is refused, the caller has to discard the others.
pub fn Function.revise(edit self, order: Order, now: Moment) {
  // It's accepted just when each of its menus could be revised alone.
  claim succeeds == every was in old @guarantees {
    if order.get(was.menu) is some(plates) { was.permits(plates, now) }
  }

  // Each menu gets its own number, and nothing else changes.
  claim identical(self, Function { ..old self, guarantees: @guarantees })
  claim @guarantees.size == (old @guarantees).size
  claim if succeeds {
    every at, was in old @guarantees {
      match order.get(was.menu) {
        some(plates) => @guarantees[at].is_revision_of(was, plates, now)
        none => identical(@guarantees[at], was)
      }
    }
  }

  for edit guarantee in @guarantees {
    if order.get(guarantee.menu) is some(plates) { guarantee.revise(plates, now) }
  }
}

// To cancel is to revise every menu to nothing, so the same deadlines apply.
pub fn Function.can_cancel(self, now: Moment) -> Bool {
  claim result == every guarantee in @guarantees { guarantee.permits(0, now) }

  @guarantees.all(guarantee => guarantee.range(now).has(0))
}

// ## New times

// One that has been served or settled has started, even if the clock has been set back since.
pub fn Function.has_started(self, now: Moment) -> Bool {
  now >= @starts or @is_settled() or @guarantees.any(guarantee => guarantee.served > 0)
}

pub data AlreadyStarted {}

// Gives it new times. `contract` is its own.
pub fn Function.reschedule(
  edit self,
  contract: Contract,
  starts: Moment,
  ends: Moment,
  now: Moment,
) {
  require now < starts < ends

  // It's accepted just when the meal hasn't begun.
  claim succeeds
    == (now < old @starts
      and every was in old @guarantees { was.served == 0 and was.settlement is none })

  // It gets just those times, and nothing else changes but its deadlines.
  claim if fails { identical(self, old self) }
  claim if succeeds {
    identical(self, Function { ..old self, starts, ends, guarantees: @guarantees })
      and @guarantees.size == (old @guarantees).size
      and every at, was in old @guarantees {
        @guarantees[at].is_rescheduling_of(was, contract, starts, now)
      }
  }

  if @has_started(now) { fail AlreadyStarted {} }
  for edit guarantee in @guarantees { guarantee.reschedule(contract, starts, now) }
  self = Function { ..self, starts, ends }
}

// ## Serving

// How many people have eaten.
pub spec fn Function.served(self) -> Int { @guarantees.sum(guarantee => Int(guarantee.served)) }

// How many have eaten from one menu.
pub spec fn Function.served_from(self, menu: MenuName) -> Int {
  @guarantees.sum(guarantee => if guarantee.menu == menu { Int(guarantee.served) } else { 0 })
}

// Whether this is `was`, with no change but that more meals may have been counted.
pub spec fn Function.is_serving_of(self, was: Function) -> Bool {
  identical(self, Function { ..was, guarantees: @guarantees })
    and @guarantees.size == was.guarantees.size
    and every at, guarantee in @guarantees { guarantee.is_serving_of(was.guarantees[at]) }
}

// ## Settling, and the plates that it moves

// Plates that a settlement moved to the function whose id is `to`.
pub data Move { menu: MenuName, to: Text, plates: Plates }

pub fn Function.is_settled(self) -> Bool { @guarantees.any(guarantee => guarantee.is_settled()) }

// How many plates of a menu some moves add up to.
pub spec fn plates_moved(moves: [Move], menu: MenuName) -> Int {
  moves.sum(move => if move.menu == menu { Int(move.plates) } else { 0 })
}

// The same, of just those that went to one function.
pub spec fn plates_moved_to(moves: [Move], menu: MenuName, to: Str) -> Int {
  moves.sum(move => if move.menu == menu and move.to == to { Int(move.plates) } else { 0 })
}

// Whether this is `was` with every menu settled, and with moves that add up to what left each. It
// may have gained an attendance too.
pub spec fn Function.is_settlement_of(self, was: Function) -> Bool {
  identical(self, Function {
    ..was,
    guarantees: @guarantees,
    moves: @moves,
    attendance: @attendance,
  })
    and @guarantees.size == was.guarantees.size
    and every at, guarantee in @guarantees {
      guarantee.is_settlement_of(was.guarantees[at])
        and plates_moved(@moves, guarantee.menu) == guarantee.moved_out()
    }
}

// Whether this is `was`, with no change but that some plates may have moved in.
pub spec fn Function.is_credit_to(self, was: Function) -> Bool {
  identical(self, Function { ..was, guarantees: @guarantees })
    and @guarantees.size == was.guarantees.size
    and every at, guarantee in @guarantees { guarantee.is_credit_to(was.guarantees[at]) }
}

// Whether no plates have moved in since `old_row`, which is none if the function is new.
pub spec fn Function.gains_nothing(self, old_row: Function?) -> Bool {
  every at, guarantee in @guarantees {
    match old_row {
      some(was) => was.guarantees.get(at)?.moved_in == guarantee.moved_in
      none => guarantee.moved_in == 0
    }
  }
}

// Whether this function, whose id is `id`, may have the sender's plates, and has gained just those
// that the sender's bill says.
pub spec fn Function.has_received(self, was: Function, id: Text, sender: Function) -> Bool {
  not was.is_settled()
    and not @is_settled()
    and @is_credit_to(was)
    and @contract_id == sender.contract_id
    and @starts >= sender.ends
    and @guarantees.size == sender.guarantees.size
    and every at, guarantee in @guarantees {
      guarantee.menu == sender.guarantees[at].menu
        and guarantee.moved_in
          == was.guarantees[at].moved_in + plates_moved_to(sender.moves, guarantee.menu, id)
    }
}

// ## Attendance and turnout

pub const max_turnout = 200

// How many people are likely to come, as a percentage of the expected guests who have no need.
pub type Turnout = Int where 1 <= it <= max_turnout

// Who came to a function, going by the guest list when it was settled. Expected guests with a need
// are in neither count, since a forecast always has their plates.
pub data Attendance {
  listed: Size,   // the expected guests, whether or not they ate
  came: Size,     // those who were served, including walk-ins and guests who weren't expected
  ran_out: Bool,  // whether every plate that was left was set aside
}

// `came` as a percentage of `listed`, rounded up. It may be more than `max_turnout`.
pub fn Attendance.turnout(self) -> Int? {
  claim (result is none) == (@listed == 0 or @came == 0)
  claim if result is some(percent) { (percent - 1) * @listed < @came * 100 <= percent * @listed }

  if @listed == 0 or @came == 0 { return none }
  (@came * 100).ceil_div(@listed)
}
