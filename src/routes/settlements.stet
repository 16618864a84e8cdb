// Settling functions, and what the caterers are owed.
import error
import json { Json }
import server/http { Request, Response, SignedIn }
import server/verbs { Verbs }
import ../contract { Rupees }
import ../function { Function, Move }
import ../guarantee { Guarantee }
import ../settling { NotReady }
import ../state { database }
import ./writes { as_planner }

pub fn add_routes(edit router: http.Router<Text>) {
  router.write("POST /weddings/:wedding/functions/:id/settlement", settle)
  router.read("GET /weddings/:wedding/statement", show_statement)
}

data BillLine {
  menu: Text,
  guaranteed: Int,
  eaten: Int,
  forfeited: Int,
  moved_out: Int,
  moved_in: Int,
  extra: Int,
  price: Rupees,
  due: Rupees,
}

data AttendanceView { listed: Int, came: Int, turnout: Int?, ran_out: Bool }

data Bill is Json {
  function: Text,
  name: Text,
  contract: Text,
  menus: List<BillLine>,
  moves: List<Move>,
  due: Rupees,
  attendance: AttendanceView?,
}

fn bill_line(guarantee: Guarantee) -> BillLine {
  settled = guarantee.settlement else panic("a function's menus are settled together")
  BillLine {
    menu: guarantee.menu,
    guaranteed: guarantee.plates,
    eaten: settled.eaten,
    forfeited: settled.forfeited,
    moved_out: settled.moved_out,
    moved_in: guarantee.moved_in,
    extra: guarantee.extra(),
    price: guarantee.price,
    due: guarantee.amount_due(),
  }
}

fn bill(id: Str, function: Function) -> Bill {
  menus = function.guarantees.map(bill_line)
  Bill {
    function: id,
    name: function.name,
    contract: function.contract_id,
    menus,
    moves: function.moves,
    due: menus.sum(line => line.due),
    attendance: function.attendance.map(it => {
      AttendanceView {
        listed: it.listed,
        came: it.came,
        turnout: it.turnout(),
        ran_out: it.ran_out,
      }
    }),
  }
}

fn settle(caller: SignedIn<Text>, request: Request, wedding: Str, id: Str) -> Response {
  as_planner(request, caller, wedding, (state, tx, viewer) => {
    function = state.settle(viewer, id, tx.now) catch NotReady(reason) { fail explain(reason) }
    http.json_of(200, bill(id, function))
  })
}

fn explain(reason: NotReady) -> error.Error {
  match reason {
    :not_over => error.conflict("the function hasn't ended", code: "not_over")
    :earlier_unsettled =>
      error.conflict("settle this contract's earlier functions first", code: "earlier_unsettled")
  }
}

// `unsettled` has the ids of the functions that `due` doesn't cover yet.
data Statement is Json { bills: List<Bill>, due: Rupees, unsettled: List<Text> }

fn show_statement(caller: SignedIn<Text>, request: Request, wedding: Str) -> Statement {
  database.read(request, state => {
    var bills = List<Bill>(), unsettled = List<Text>()
    for (id, function) in state.functions_in_order(state.viewer(caller.id, wedding, :plan)) {
      if function.is_settled() { bills.push(bill(id, function)) } else { unsettled.push(id) }
    }

    Statement { bills, due: bills.sum(it => it.due), unsettled }
  })
}
