// Contracts with caterers, which only the planner sees.
import format
import json { Json }
import server/http { Created, Reply, Request, Response, SignedIn }
import server/verbs { Verbs }
import ../contract { Contract }
import ../state { database }

pub fn add_routes(edit router: http.Router<Text>) {
  // allow(mass-assignment): the planner sets every term of a contract.
  router.write("POST /weddings/:wedding/contracts", create)
  router.read("GET /weddings/:wedding/contracts", list)
}

data ContractView is Json { id: Text, terms: format.Flat<Contract> }

fn create(caller: SignedIn<Text>, request: Request, wedding: Str, terms: Contract) -> Response {
  database.write(request, caller, (state, tx) => {
    id = state.add_contract(state.viewer(tx.user_id, wedding, :plan), edit tx, terms)
    Created(ContractView { id, terms: format.Flat(terms) }).respond()
  })
}

data ContractList is Json { contracts: List<ContractView> }

fn list(caller: SignedIn<Text>, request: Request, wedding: Str) -> ContractList {
  database.read(request, state => {
    contracts = state.all_contracts(state.viewer(caller.id, wedding, :plan))
    ContractList {
      contracts: contracts.map(((id, terms)) => ContractView { id, terms: format.Flat(terms) }),
    }
  })
}
