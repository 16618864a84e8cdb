// Weddings and their staff.
import error
import json { Json }
import server/http { Created, Reply, Request, Response, SignedIn }
import server/verbs { Verbs }
import ../names { Name }
import ../state { database, Engagement, Post, Role }
import ./inputs { PageQuery }
import ./writes { as_planner }

pub fn add_routes(edit router: http.Router<Text>) {
  router.write("POST /weddings", create)
  router.read("GET /weddings", list)
  router.write("POST /weddings/:wedding/staff", appoint)
  router.read("GET /weddings/:wedding/staff", list_staff)
  router.write("DELETE /weddings/:wedding/staff/:member", dismiss)
}

data NewWedding is Json { name: Name }

fn create(caller: SignedIn<Text>, request: Request, new: NewWedding) -> Response {
  database.write(request, caller, (state, tx) => {
    planner = error.found(tx.members.get(tx.user_id))
    id = state.add_wedding(edit tx, new.name, planner.name)
    Created(Engagement { id, name: new.name, role: :planner }).respond()
  })
}

data WeddingList is Json { weddings: List<Engagement>, next: Text? }

fn list(caller: SignedIn<Text>, request: Request, query: PageQuery) -> WeddingList {
  database.read(request, state => {
    page = state.weddings_of(caller.id, query.from, query.limit)
    WeddingList { weddings: page.items, next: page.next }
  })
}

type HelperRole = Role where it != :planner, "must be coordinator or door"
data Appointment is Json { name: Text, role: HelperRole }
data PostView is Json { id: Text, name: Text, role: Role }

// Adds a member to the staff by any name that logs in to their account, or changes their role. This
// server confirms no email address, so `by_name` would never find an account that's named by one.
fn appoint(caller: SignedIn<Text>, request: Request, wedding: Str, new: Appointment) -> Response {
  as_planner(request, caller, wedding, (state, tx, viewer) => {
    member = error.check_field("name", tx.members.any_by_name(new.name), "isn't an account's name")
    state.appoint(viewer, member.id, Post { name: member.name, role: new.role })
    http.json_of(200, PostView { id: member.id, name: member.name, role: new.role })
  })
}

data StaffList is Json { staff: List<PostView> }

fn list_staff(caller: SignedIn<Text>, request: Request, wedding: Str) -> StaffList {
  database.read(request, state => {
    posts = state.posts(state.viewer(caller.id, wedding, :plan))
    StaffList {
      staff: posts.map(((id, post)) => PostView { id, name: post.name, role: post.role }),
    }
  })
}

fn dismiss(caller: SignedIn<Text>, request: Request, wedding: Str, member: Str) -> Response {
  as_planner(request, caller, wedding, (state, _, viewer) => {
    state.dismiss(viewer, member)
    http.empty(204)
  })
}
