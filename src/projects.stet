// The routes for projects.
import json { Json }
import server/http { Request, Response }
import server/verbs { Verbs }
import ./access { Operator }
import ./names { Name }
import ./state { database, Project }

pub fn add_routes(edit router: http.Router<Text>) {
  router.write("PUT /projects/:project", set_leaders)
}

data Leaders is Json { leaders: List<Name> }
data ProjectView is Json { name: Text, leaders: List<Text> }

fn set_leaders(operator: Operator, request: Request, project: Name, wanted: Leaders) -> Response {
  var leaders = wanted.leaders.map(leader => names.user_key(leader)).sorted()
  leaders.dedup()
  database.write(request, operator.caller, (state, _) => {
    state.projects.put(project, Project { leaders })
    http.json_of(200, ProjectView { name: project, leaders })
  })
}
