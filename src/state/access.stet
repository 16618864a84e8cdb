// Who may do what, and the plain reads and writes of the stored rows.
part of state

// Quotas, which are far above what a real wedding needs.
const max_weddings = 1_000  // for each planner
const max_staff = 500       // for each wedding, as are the rest
const max_contracts = 50
const max_functions = 50
const max_households = 3_000

pub fn check_quota(used: Int, quota: Int) {
  if used >= quota {
    fail error.conflict("there can be at most {quota} of these", code: "quota")
  }
}

// Drops the wedding from each row's key.
fn with_ids<T: Copy + Owned>(rows: [((Text, Text), T)]) -> List<(Text, T)> {
  rows.map(((key, row)) => (copy key.1, copy row))
}

// ## Roles

// To `plan` is to deal with staff, caterers and money.
pub type Action = look | plan | update_guests | serve

table may(role: Role, action: Action) -> Bool {
  :planner     | _              => true
  _            | :look          => true
  :coordinator | :update_guests => true
  :door        | :serve         => true
  _            | _              => false
}

// The same as README.md gives it. Staff only look, but for their own job.
claim every role: Role {
  may(role, :look)
    and may(role, :plan) == (role == :planner)
    and may(role, :update_guests) == (role != :door)
    and may(role, :serve) == (role != :coordinator)
}

fn State.allows(self, member_id: Str, wedding: Str, action: Action) -> Bool {
  @staff.get((wedding, member_id)) is some(post) and may(post.role, action)
}

// Someone on a wedding's staff. Only this module can make one, and it leads only to that wedding's
// rows.
pub check Viewer { wedding: Text, role: Role }

// Someone else's wedding gets 404, as if it didn't exist.
pub fn State.viewer(self, member_id: Str, wedding: Str, action: Action) -> Viewer {
  claim succeeds == (@staff.row((wedding, member_id)) is some(held) and may(held.role, action))
  claim if succeeds { result.wedding == wedding }

  post = error.found(@staff.get((wedding, member_id)))
  if not may(post.role, action) {
    fail error.forbidden("your role in this wedding doesn't allow that", code: "not_allowed")
  }

  Viewer { wedding, role: post.role }
}

// Whatever else the two states hold, someone who isn't on a wedding's staff gets the same refusal.
pub fn hides_wedding(
  one: State,
  other: State,
  member_id: Str,
  wedding: Str,
  action: Action,
) -> ProofOnly<Bool> fails nothing {
  claim result

  if one.staff.has((wedding, member_id)) or other.staff.has((wedding, member_id)) {
    return proof_only(true)
  }

  (first, second) =
    (one.refusal(member_id, wedding, action), other.refusal(member_id, wedding, action))
  proof_only(first is not none and identical(first, second))
}

fn State.refusal(self, member_id: Str, wedding: Str, action: Action) -> error.Error? {
  _ = @viewer(member_id, wedding, action) catch refusal { return refusal }
  none
}

// ## Weddings

// Anyone who is signed in may plan a wedding. Returns its id.
pub fn State.add_wedding(edit self, edit tx: Tx, name: Name, planner_name: Str) -> Text {
  check_quota(@weddings.count_by(it => it.planner, tx.user_id), max_weddings)
  id = tx.new_id()
  @weddings.insert(id, Wedding { name, planner_id: tx.user_id })
  @staff.insert((id, tx.user_id), Post { name: planner_name, role: :planner })
  id
}

pub data Engagement is Json { id: Text, name: Text, role: Role }

// A page of the weddings that a member works at.
pub fn State.weddings_of(self, member_id: Str, from: Str, limit: Size) -> store.Page<Engagement> {
  @staff.all_with_key(it => it.member, member_id).page(from, limit, ((id, _), post) => {
    wedding = @weddings.get(id) else panic("a wedding is never removed")
    Engagement { id, name: wedding.name, role: post.role }
  })
}

// ## Staff

pub fn State.posts(self, viewer: Viewer) -> List<(Text, Post)> {
  with_ids(@staff.all().under(viewer.wedding).to_list())
}

pub fn State.appoint(edit self, viewer: Viewer, member_id: Str, take post: Post) {
  match @staff.get((viewer.wedding, member_id)) {
    some(held) => check_not_planner(held)
    none => check_quota(@staff.count_under(viewer.wedding), max_staff)
  }

  @staff.put((viewer.wedding, member_id), post)
}

pub fn State.dismiss(edit self, viewer: Viewer, member_id: Str) {
  check_not_planner(error.found(@staff.get((viewer.wedding, member_id))))
  @staff.remove((viewer.wedding, member_id))
}

fn check_not_planner(post: Post) {
  if post.role == :planner {
    fail error.conflict("a wedding keeps its planner", code: "planner")
  }
}

// ## Contracts

pub fn State.add_contract(edit self, viewer: Viewer, edit tx: Tx, take contract: Contract) -> Text {
  check_quota(@contracts.count_under(viewer.wedding), max_contracts)
  id = tx.new_id()
  @contracts.insert((viewer.wedding, id), contract)
  id
}

pub fn State.all_contracts(self, viewer: Viewer) -> List<(Text, Contract)> {
  with_ids(@contracts.all().under(viewer.wedding).to_list())
}

pub fn State.contract(self, viewer: Viewer, id: Str) -> Contract? {
  @contracts.get((viewer.wedding, id))
}

// ## Functions

pub fn State.add_function(edit self, viewer: Viewer, edit tx: Tx, take function: Function) -> Text {
  check_quota(@functions.count_under(viewer.wedding), max_functions)
  is_duplicate = @functions.all().under(viewer.wedding).to_list().any(((_, other)) => {
    other.name == function.name
      and other.contract_id == function.contract_id
      and other.starts == function.starts
      and other.ends == function.ends
  })

  if is_duplicate {
    fail error.conflict("a function already has that name, contract and times", code: "duplicate")
  }

  id = tx.new_id()
  @functions.insert((viewer.wedding, id), function)
  id
}

// The wedding's functions, in the order that they start.
pub fn State.functions_in_order(self, viewer: Viewer) -> List<(Text, Function)> {
  // It has each of them once, and no other wedding's.
  claim result.all_distinct(entry => entry.0)
  claim every (id, function) in result {
    identical(@functions.row((viewer.wedding, id)), some(function))
  }

  claim every id: Text {
    (@functions.row((viewer.wedding, id)) is not none) == result.any(entry => entry.0 == id)
  }

  claim every at in 1..result.size { result[at - 1].1.starts <= result[at].1.starts }

  with_ids(@functions.all().under(viewer.wedding).to_list()).sorted_by(((_, it)) => it.starts)
}

// All that's left to do with a settled function is to read its bill, by `functions_in_order`.
pub fn State.open_function(self, viewer: Viewer, id: Str) -> Function {
  function = error.found(@functions.get((viewer.wedding, id)))
  if function.is_settled() {
    fail error.conflict("the function has been settled", code: "settled")
  }

  function
}

pub fn State.has_function(self, viewer: Viewer, id: Str) -> Bool {
  @functions.has((viewer.wedding, id))
}

pub fn State.put_function(edit self, viewer: Viewer, id: Str, take function: Function) {
  @functions.put((viewer.wedding, id), function)
}

pub fn State.remove_function(edit self, viewer: Viewer, id: Str) {
  @functions.remove((viewer.wedding, id))
}

// ## Households

// Returns the code for its card.
pub fn State.add_household(
  edit self,
  viewer: Viewer,
  edit tx: Tx,
  take household: Household,
) -> Text {
  check_quota(@households.count_under(viewer.wedding), max_households)
  card = tx.new_id()
  @households.insert((viewer.wedding, card), household)
  card
}

pub fn State.household(self, viewer: Viewer, card: Str) -> Household {
  @households.get((viewer.wedding, card)) else fail error.not_found("no household has that card")
}

pub fn State.put_household(edit self, viewer: Viewer, card: Str, take household: Household) {
  @households.put((viewer.wedding, card), household)
}

pub fn State.page_of_households(
  self,
  viewer: Viewer,
  from: Str,
  limit: Size,
) -> store.Page<(Text, Household)> {
  @households.all().under(viewer.wedding).page(from, limit, ((_, card), it) => (copy card, copy it))
}
