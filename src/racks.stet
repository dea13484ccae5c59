// The routes for racks, which are names that a notice can use for groups of machines.
import error
import json { Json }
import server/http { Request, Response, SignedIn }
import server/verbs { Verbs }
import ./access { Operator }
import ./hostlist
import ./machines
import ./state { database, Rack }
import ./wire { PageWanted }

pub fn add_routes(edit router: http.Router<Text>) {
  router.read("GET /racks", list)
  router.write("PUT /racks/:rack", put)
  router.write("DELETE /racks/:rack", delete)
}

type RackName = Text where hostlist.is_name(it)

data RackView is Json { name: Text, machines: Text }
data RackPage is Json { racks: List<RackView>, next: Text? }

fn list(_: SignedIn<Text>, request: Request, wanted: PageWanted) -> RackPage {
  database.read(request, state => {
    page = state.racks.all()
      .page(wanted.cursor, wanted.limit, (name, rack) => RackView { name, machines: rack.list })
    RackPage { racks: page.items, next: page.next }
  })
}

data NewRack is Json { machines: Text }

fn put(operator: Operator, request: Request, rack: RackName, new: NewRack) -> Response {
  names = request.compute(() => machines.read_machines("machines", new.machines))
  view = RackView {
    name: rack.lower_ascii(),
    machines: request.compute(() => hostlist.compact(names)),
  }

  database.write(request, operator.caller, (state, _) => {
    _ = machines.enroll(edit state, names)
    state.racks.put(view.name, Rack { list: view.machines })
    http.json_of(200, view)
  })
}

fn delete(operator: Operator, request: Request, rack: RackName) -> Response {
  name = rack.lower_ascii()
  database.write(request, operator.caller, (state, _) => {
    if not state.racks.has(name) { fail error.not_found() }
    state.racks.remove(name)
    http.empty(204)
  })
}
