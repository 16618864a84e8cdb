// Functions, and the plates guaranteed for them.
import error
import json { Json }
import server/http { Created, Reply, Request, Response, SignedIn }
import server/verbs { Verbs }
import ../function { AlreadyStarted, Function, guarantees_for, Order, Turnout }
import ../guarantee { OutOfRange }
import ../names { Kind, Name }
import ../state { database }
import ./inputs { invalid, Time }
import ./writes { as_planner }

pub fn add_routes(edit router: http.Router<Text>) {
  router.write("POST /weddings/:wedding/functions", create)
  router.read("GET /weddings/:wedding/functions", list)
  router.write("POST /weddings/:wedding/functions/:id/revisions", revise)
  router.write("PUT /weddings/:wedding/functions/:id/outlook", set_outlook)
  router.write("PUT /weddings/:wedding/functions/:id/times", set_times)
  router.write("DELETE /weddings/:wedding/functions/:id", cancel)
}

data MenuView { menu: Text, guaranteed: Int, moved_in: Int, cooked: Int, served: Int }

data FunctionView is Json {
  id: Text,
  name: Text,
  contract: Text,
  starts: Moment,
  ends: Moment,
  kind: Kind?,
  estimate: Turnout?,
  is_settled: Bool,
  menus: List<MenuView>,
}

fn view(id: Str, function: Function) -> FunctionView {
  FunctionView {
    id,
    name: function.name,
    contract: function.contract_id,
    starts: function.starts,
    ends: function.ends,
    kind: function.kind,
    estimate: function.estimate,
    is_settled: function.is_settled(),
    menus: function.guarantees.map(guarantee => {
      MenuView {
        menu: guarantee.menu,
        guaranteed: guarantee.plates,
        moved_in: guarantee.moved_in,
        cooked: guarantee.cooked(),
        served: guarantee.served,
      }
    }),
  }
}

data NewFunction is Json {
  name: Name,
  contract: Text,
  starts: Time,
  ends: Time,
  plates: Order,
  kind: Kind?,
  estimate: Turnout?,
}

fn create(caller: SignedIn<Text>, request: Request, wedding: Str, new: NewFunction) -> Response {
  as_planner(request, caller, wedding, (state, tx, viewer) => {
    contract = error.check_field(
      "contract",
      state.contract(viewer, new.contract),
      "isn't a contract of this wedding",
    )
    check_length(new.starts, new.ends)
    if new.ends <= tx.now { fail invalid("ends", "must be in the future") }

    function = Function {
      name: new.name,
      contract_id: new.contract,
      starts: new.starts,
      ends: new.ends,
      guarantees: guarantees_for(contract, new.starts, new.plates),
      kind: new.kind,
      estimate: new.estimate,
    }

    check_menus(function, new.plates)
    Created(view(state.add_function(viewer, edit tx, function), function)).respond()
  })
}

fn check_length(starts: Moment, ends: Moment) {
  if ends <= starts { fail invalid("ends", "must be after the start") }
  if ends - starts > 24h { fail invalid("ends", "must be within 24 hours of the start") }
}

fn check_menus(function: Function, order: Order) {
  if order.any((menu, _) => function.find_menu(menu) is none) {
    fail invalid("plates", "names a menu that isn't in the contract")
  }
}

data FunctionList is Json { functions: List<FunctionView> }

fn list(caller: SignedIn<Text>, request: Request, wedding: Str) -> FunctionList {
  database.read(request, state => {
    functions = state.functions_in_order(state.viewer(caller.id, wedding, :look))
    FunctionList { functions: functions.map(((id, function)) => view(id, function)) }
  })
}

data Revision is Json { plates: Order }

// All of the menus are revised, or none.
fn revise(
  caller: SignedIn<Text>,
  request: Request,
  wedding: Str,
  id: Str,
  revision: Revision,
) -> Response {
  as_planner(request, caller, wedding, (state, tx, viewer) => {
    var function = state.open_function(viewer, id)
    check_menus(function, revision.plates)
    function.revise(revision.plates, tx.now) catch OutOfRange { menu, range } {
      refusal =
        error.conflict("can now be only {range.lowest} to {range.highest}", code: "out_of_range")
      fail error.with_field(refusal, "plates.{menu}")
    }

    state.put_function(viewer, id, function)
    http.json_of(200, view(id, function))
  })
}

data Outlook is Json { kind: Kind?, estimate: Turnout? }

// Both are replaced, so one that's left out is cleared.
fn set_outlook(
  caller: SignedIn<Text>,
  request: Request,
  wedding: Str,
  id: Str,
  outlook: Outlook,
) -> Response {
  as_planner(request, caller, wedding, (state, _, viewer) => {
    var function = state.open_function(viewer, id)
    function.kind = outlook.kind
    function.estimate = outlook.estimate
    state.put_function(viewer, id, function)
    http.json_of(200, view(id, function))
  })
}

data Times is Json { starts: Time, ends: Time }

fn set_times(
  caller: SignedIn<Text>,
  request: Request,
  wedding: Str,
  id: Str,
  times: Times,
) -> Response {
  as_planner(request, caller, wedding, (state, tx, viewer) => {
    if times.starts <= tx.now { fail invalid("starts", "must be in the future") }
    check_length(times.starts, times.ends)

    var function = state.open_function(viewer, id)
    contract =
      state.contract(viewer, function.contract_id) else panic("a contract is never removed")
    function.reschedule(contract, times.starts, times.ends, tx.now) catch AlreadyStarted {} {
      fail error.conflict("the function has started", code: "started")
    }

    state.put_function(viewer, id, function)
    http.json_of(200, view(id, function))
  })
}

fn cancel(caller: SignedIn<Text>, request: Request, wedding: Str, id: Str) -> Response {
  as_planner(request, caller, wedding, (state, tx, viewer) => {
    if not state.open_function(viewer, id).can_cancel(tx.now) {
      fail error.conflict("its guarantees can no longer be revised to 0", code: "out_of_range")
    }

    state.remove_function(viewer, id)
    http.empty(204)
  })
}
