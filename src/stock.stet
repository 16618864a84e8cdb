// How each menu is holding out.
import json { Json }
import ./function { Function }
import ./guarantee { Cooked }
import ./headcount { Headcount }

pub type Warning =
  | low    // a tenth or less of what was cooked is left, or just the last plate
  | short  // more guests are awaited than there are plates left
  | sold_out

pub data Stock {
  menu: Text,
  cooked: Int,
  served: Int,
  second_helpings: Int,
  left: Int,
  awaited: Int,
  set_aside: Int,
  warning: Warning?,
}

pub Stock is Json

fn warning_for(cooked: Cooked, left: Cooked, awaited: Int) -> Warning? {
  // There's always a warning before an expected guest has to be turned away.
  claim if awaited > left { result is some(:short | :sold_out) }
  claim if awaited <= left and left * 10 > cooked and left > 1 { result is none }

  if cooked > 0 and left == 0 { return :sold_out }
  if awaited > left { return :short }
  if cooked > 1 and left <= max(cooked / 10, 1) { return :low }
  none
}

test warning_for {
  100, 11, 11 => none
  100, 10, 0  => :low
  9, 2, 0     => none
  9, 1, 0     => :low
  1, 1, 0     => none
  100, 50, 51 => :short
  100, 0, 5   => :sold_out
  0, 0, 0     => none
  0, 0, 1     => :short
}

pub fn stocks(function: Function, headcount: Headcount) -> List<Stock> {
  claim result.size == function.guarantees.size
  claim every at, stock in result {
    function.guarantees.get(at) is some(it)
      and stock.menu == it.menu
      and stock.cooked == it.cooked()
      and stock.served == it.served
      and stock.second_helpings == it.second_helpings
      and stock.left == stock.cooked - stock.served
      and stock.awaited == headcount.eating(function, at)
      and stock.set_aside == min(headcount.of(:needs(it.menu)), stock.left)
  }

  // A menu that can't feed everyone who is awaited never looks fine, and one with plenty does.
  claim every stock in result {
    (stock.warning is none)
      == (stock.awaited <= stock.left
        and (stock.left == stock.cooked or (stock.left * 10 > stock.cooked and stock.left > 1)))
  }

  // However small a menu is, it doesn't run out with no warning, unless it only had one plate.
  claim every stock in result {
    if stock.left == 1 and stock.served > 0 { stock.warning is not none }
  }

  // Each warning means what it says, and the gravest one is given.
  claim every stock in result {
    match stock.warning {
      some(:sold_out) => stock.left == 0 and stock.served > 0
      some(:short) => stock.awaited > stock.left and (stock.left > 0 or stock.served == 0)
      some(:low) => stock.left > 0 and stock.awaited <= stock.left
      none => true
    }
  }

  List.filled_by(function.guarantees.size, at => {
    guarantee = function.guarantees[at]
    awaited = headcount.for_menu(function, at)
    Stock {
      menu: guarantee.menu,
      cooked: guarantee.cooked(),
      served: guarantee.served,
      second_helpings: guarantee.second_helpings,
      left: guarantee.left(),
      awaited,
      set_aside: min(headcount.of(:needs(guarantee.menu)), guarantee.left()),
      warning: warning_for(guarantee.cooked(), guarantee.left(), awaited),
    }
  })
}

pub fn running_out(function: Function, headcount: Headcount) -> List<Stock> {
  claim every stock in stocks(function, headcount) {
    result.has(stock) == (stock.warning is not none)
  }

  claim every stock in result { stocks(function, headcount).has(stock) }

  stocks(function, headcount).filter(stock => stock.warning is not none)
}
