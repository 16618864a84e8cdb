// Who may do what, and the only ways to the stored rows.
part of state

// Quotas, which are far above what a real wedding needs.
const max_weddings = 1_000  // for each planner

fn check_quota(used: Int, quota: Int) {
  if used >= quota {
    fail error.conflict("there can be at most {quota} of these", code: "quota")
  }
}

// ## Weddings

// Anyone who is signed in may plan a wedding. Returns its id.
pub fn State.add_wedding(edit self, edit tx: Tx, name: Name) -> Text {
  check_quota(@weddings.count_by(it => it.planner, tx.user_id), max_weddings)
  id = tx.new_id()
  @weddings.insert(id, Wedding { name, planner_id: tx.user_id })
  id
}
