// A function is one of the wedding's meals, such as the sangeet dinner.
import ./contract { Contract, Plates }
import ./guarantee { Guarantee }
import ./names { MenuName, Name }

// A number of plates for each of some menus.
pub type Order = Map<MenuName, Plates>

pub data Function {
  name: Name,
  contract_id: Text,
  starts: Moment,
  ends: Moment,
  guarantees: List<Guarantee>,  // one for each of the contract's menus, in the same order
} where starts < ends

// One guarantee for each of the contract's menus. One that the order leaves out starts at 0, so
// that it can still be revised if a guest turns out to need it.
pub fn guarantees_for(contract: Contract, order: Order) -> List<Guarantee> {
  contract.menus.map(menu => Guarantee(contract, menu, order.get(menu.name) else 0))
}

pub fn Function.find_menu(self, menu: Str) -> Int? {
  @guarantees.find_where(guarantee => guarantee.menu == menu)
}
