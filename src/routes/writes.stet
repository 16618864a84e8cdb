// How a wedding's staff change it. There's a function for each action, since the rules' proofs have
// to see which one a change checks.
import error
import server/http { Request, Response, SignedIn }
import server/saved_state { Tx }
import ../state { Action, database, State, Viewer }

type Caller = SignedIn<Text>
type Change = fn(edit State, edit Tx, Viewer) -> Response fails error.Error

// A request that repeats an idempotency key gets the stored reply, and skips the change. So a role
// is checked before the write too.
fn check_role(caller: Caller, wedding: Str, action: Action) {
  _ = database.state().viewer(caller.id, wedding, action)
}

pub fn as_planner(request: Request, caller: Caller, wedding: Str, change: Change) -> Response {
  check_role(caller, wedding, :plan)
  database.write(request, caller, (state, tx) => {
    viewer = state.viewer(tx.user_id, wedding, :plan)
    change(edit state, edit tx, viewer)
  })
}

pub fn as_coordinator(request: Request, caller: Caller, wedding: Str, change: Change) -> Response {
  check_role(caller, wedding, :update_guests)
  database.write(request, caller, (state, tx) => {
    viewer = state.viewer(tx.user_id, wedding, :update_guests)
    change(edit state, edit tx, viewer)
  })
}

pub fn as_door_staff(request: Request, caller: Caller, wedding: Str, change: Change) -> Response {
  check_role(caller, wedding, :serve)
  database.write(request, caller, (state, tx) => {
    viewer = state.viewer(tx.user_id, wedding, :serve)
    change(edit state, edit tx, viewer)
  })
}
