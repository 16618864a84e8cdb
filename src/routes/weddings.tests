import server/scenarios { anonymous, kill, start, stored_rows }
import ../scenes { sign_up, with_server }

with scenarios

test "a wedding is saved once for each idempotency key, and survives a crash" {
  with_server(() => {
    meera = sign_up("meera").with_header("idempotency-key", "k")
    for _ in 0..2 {
      expect meera.post("/weddings", `{"name":"Asha and Dev"}`).status() == 201
    }

    kill()
    start([])
    expect stored_rows("weddings").size == 1
  })
}

test "a wedding needs a name and a planner" {
  with_server(() => {
    expect sign_up("meera").post("/weddings", `{"name":" "}`).status() == 400
    expect anonymous().post("/weddings", `{"name":"Asha and Dev"}`).status() == 401
  })
}
