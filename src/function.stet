// A function is one of the wedding's meals, such as the sangeet dinner.
import ./contract { Contract, Plates }
import ./guarantee { Guarantee }
import ./names { MenuName, Name }

// A number of plates for each of some menus.
pub type Order = Map<MenuName, Plates>

pub data Function {
  name: Name,
  contract_id: Text,
  starts: Moment,
  ends: Moment,
  guarantees: List<Guarantee>,  // one for each of the contract's menus, in the same order
} where starts < ends

// One guarantee for each of the contract's menus. One that the order leaves out starts at 0, so
// that it can still be revised if a guest turns out to need it.
pub fn guarantees_for(contract: Contract, starts: Moment, order: Order) -> List<Guarantee> {
  contract.menus.map(menu => Guarantee(contract, menu, starts, order.get(menu.name) else 0))
}

pub fn Function.find_menu(self, menu: Str) -> Int? {
  @guarantees.find_where(guarantee => guarantee.menu == menu)
}

// Revises the menus that `order` names. If one is refused, the caller has to discard the others.
pub fn Function.revise(edit self, order: Order, now: Moment) {
  for edit guarantee in @guarantees {
    if order.get(guarantee.menu) is some(plates) { guarantee.revise(plates, now) }
  }
}

// To cancel is to revise every menu to nothing, so the same deadlines apply.
pub fn Function.can_cancel(self, now: Moment) -> Bool {
  claim result == every guarantee in @guarantees { guarantee.permits(0, now) }

  @guarantees.all(guarantee => guarantee.range(now).has(0))
}
