// The routes for racks, which are names that a notice can use for groups of machines.
import error
import json { Json }
import server/http { Request, Response, SignedIn }
import server/verbs { Verbs }
import ./access { Operator }
import ./hostlist { are_plain }
import ./machines
import ./notation { machines_in }
import ./state { database, Rack, State }
import ./usage { Outdated, Survey }
import ./validity { is_known, is_machine_list, is_valid, keeps_racks_apart }
import ./wire { Paging }

pub fn add_routes(edit router: http.Router<Text>) {
  router.read("GET /racks", list)
  router.write("PUT /racks/:rack", put)
  router.write("DELETE /racks/:rack", delete)
}

type RackName = Text where hostlist.is_name(it)

data RackView is Json { name: Text, machines: Text }
data RackPage is Json { racks: List<RackView>, next: Text? }

fn list(_: SignedIn<Text>, request: Request, paging: Paging) -> RackPage {
  database.read(request, state => {
    page = state.racks.all()
      .page(paging.cursor, paging.limit, (name, rack) => RackView { name, machines: rack.list })
    RackPage { racks: page.items, next: page.next }
  })
}

data NewRack is Json { machines: Text }

// A rack's machines, and the compact list that's stored for them.
type Contents { names: List<Text>, list: Text }
  claim are_plain(@names) and is_machine_list(@list)
  claim every name: Text {
    if machines_in(@list).has(name) { @names.has(name) }
  }

fn read_contents(given: Str) -> Contents {
  claim succeeds == is_machine_list(given)
  claim if succeeds {
    every name: Text {
      machines_in(result.list).has(name) == machines_in(given).has(name)
    }
  }

  names = machines.read_machines("machines", given)
  Contents { names, list: hostlist.compact(names) }
}

fn put(operator: Operator, request: Request, rack: RackName, new: NewRack) -> Response {
  contents = request.compute(() => read_contents(new.machines))
  name = rack.lower_ascii()
  usage.until_confirmed(() => {
    survey = database.read(request, state => {
      suspects = machines.named_like_racks(state, contents.names)
      usage.survey(state, suspects, suspects)
    })

    database.write(request, operator.caller, (state, tx) => {
      save(edit state, name, contents, survey) catch Outdated(_) { fail usage.start_again(edit tx) }
      http.json_of(200, RackView { name, machines: contents.list })
    })
  })
}

fn save(edit state: State, name: Str, contents: Contents, survey: Survey) {
  claim if is_valid(old state) { is_valid(state) }
  claim keeps_racks_apart(old state, state)
  claim if succeeds {
    state.racks.row(name) is some(rack) and rack.list == contents.list
  }

  claim if succeeds {
    every machine in contents.names {
      if (old state).racks.contents().has(machine) { is_known(old state, machine) }
    }
  }

  suspects = machines.named_like_racks(state, contents.names)
  survey.confirm(state, suspects, suspects)
  machines.refuse_bare_racks(state, survey.unknown)
  _ = machines.enroll(edit state, contents.names)
  state.racks.put(name, Rack { list: contents.list })
}

fn delete(operator: Operator, request: Request, rack: RackName) -> Response {
  name = rack.lower_ascii()
  database.write(request, operator.caller, (state, _) => {
    if not state.racks.has(name) { fail error.not_found() }
    state.racks.remove(name)
    http.empty(204)
  })
}
