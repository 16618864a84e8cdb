// Weddings.
import json { Json }
import server/http { Created, Reply, Request, Response, SignedIn }
import server/verbs { Verbs }
import ../names { Name }
import ../state { database }

pub fn add_routes(edit router: http.Router<Text>) { router.write("POST /weddings", create) }

data NewWedding is Json { name: Name }
data WeddingView is Json { id: Text, name: Text }

fn create(caller: SignedIn<Text>, request: Request, new: NewWedding) -> Response {
  database.write(request, caller, (state, tx) => {
    id = state.add_wedding(edit tx, new.name)
    Created(WeddingView { id, name: new.name }).respond()
  })
}
