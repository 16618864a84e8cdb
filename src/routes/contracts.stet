// Contracts with caterers, which only the planner sees.
import format
import json { Json }
import server/http { Created, Reply, Request, Response, SignedIn }
import server/verbs { Verbs }
import ../contract { Contract }
import ../state { database }
import ./writes { as_planner }

pub fn add_routes(edit router: http.Router<Text>) {
  // allow(mass-assignment): the planner sets every term of a contract.
  router.write("POST /weddings/:wedding/contracts", create)
  router.read("GET /weddings/:wedding/contracts", list)
}

data ContractView is Json { id: Text, terms: format.Flat<Contract> }

fn create(caller: SignedIn<Text>, request: Request, wedding: Str, terms: Contract) -> Response {
  as_planner(request, caller, wedding, (state, tx, viewer) => {
    id = state.add_contract(viewer, edit tx, terms)
    Created(ContractView { id, terms: format.Flat(terms) }).respond()
  })
}

data ContractList is Json { contracts: List<ContractView> }

fn list(caller: SignedIn<Text>, request: Request, wedding: Str) -> ContractList {
  database.read(request, state => {
    contracts = state.all_contracts(state.viewer(caller.id, wedding, :plan))
    ContractList {
      contracts: contracts.map(((id, terms)) => ContractView { id, terms: format.Flat(terms) }),
    }
  })
}
