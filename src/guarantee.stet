// The plates guaranteed for one menu at one function. Only this module can change the counts.
import server/store
import ./contract { Contract, max_plates, Menu, Percent, Plates, Price }
import ./names { MenuName }

// A number of plates that may include the caterer's margin.
pub type Cooked = Int where 0 <= it <= 2 * max_plates

pub type Guarantee {
  pub readonly menu: MenuName,
  pub readonly price: Price,
  pub readonly margin_percent: Percent,
  pub readonly plates: Plates,
}

pub Guarantee is store.Row

pub fn Guarantee.new(contract: Contract, menu: Menu, plates: Plates) -> Guarantee {
  Guarantee { menu: menu.name, price: menu.price, margin_percent: contract.margin_percent, plates }
}

// What the caterer cooks for a guarantee of `plates`. A part of a plate feeds nobody, so the margin
// is rounded down.
pub fn Guarantee.cooked_for(self, plates: Plates) -> Cooked {
  claim result * 100 <= plates * (100 + @margin_percent) < (result + 1) * 100

  plates + plates * @margin_percent / 100
}

pub fn Guarantee.cooked(self) -> Cooked { @cooked_for(@plates) }
