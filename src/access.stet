// Who may do what. Handlers don't test the caller themselves.
import error
import server/http { SignedIn, Staff }
import server/members { Member }
import server/verbs { NoDatabase }
import ./names
import ./roles { Role }
import ./state { database, Job, Project, State }

// An operator or an admin.
pub check Operator { pub caller: SignedIn<Text> }

pub Operator is verbs.Caller<Text> {
  checks = ["operator"]
  role = Role.operator.rank
  fn admit(take by: SignedIn<Text>, _given: (), edit _tx: NoDatabase) -> Operator {
    Operator { caller: by }
  }
}

// The scheduler or an admin.
pub check Scheduler { pub caller: SignedIn<Text> }

pub Scheduler is verbs.Caller<Text> {
  checks = ["scheduler"]
  fn admit(take by: SignedIn<Text>, _given: (), edit _tx: NoDatabase) -> Scheduler {
    if not roles.uploads(by.role) { fail error.forbidden() }
    Scheduler { caller: by }
  }
}

// Anyone who's signed in. `name` is what job records and projects call them.
pub check Viewer {
  pub readonly caller: SignedIn<Text>,
  pub readonly name: Text,
  pub readonly role: Role,
}

pub Viewer is verbs.Caller<Text> {
  checks = []
  fn admit(take by: SignedIn<Text>, _given: (), edit _tx: NoDatabase) -> Viewer {
    member = database.members().get(by.id) else panic("no account is ever removed")
    Viewer { name: names.user_key(member.name), role: roles.of_rank(by.role), caller: by }
  }
}

// The library checks this too at each edit, but a request that edits nothing would get past that.
pub fn require_outranks(admin: Staff<Text>, account: Member) {
  claim succeeds == (admin.role > account.role)

  if admin.role <= account.role { fail error.forbidden(code: "outranked") }
}

// The scheduler and the operators may see any job, so that they can check what was uploaded.
pub fn visible_job(state: State, viewer: Viewer, id: Str) -> Job? {
  claim if viewer.role is :researcher and result is some(job) { job.owner == viewer.name }

  // Nobody is refused a job that they may see, or given another in its place.
  claim result is none or result == state.jobs.row(id)
  claim if state.jobs.row(id) is some(job) {
    (result is not none) == (job.owner == viewer.name or viewer.role is not :researcher)
  }

  job = try state.jobs.get(id)
  if viewer.role is :researcher and job.owner != viewer.name { none } else { job }
}

// The ids of all the jobs that `visible_job` would give the viewer.
pub fn visible_jobs(state: State, viewer: Viewer) -> Set<Text> {
  claim every id: Text {
    result.has(id)
      == (state.jobs.row(id) is some(job)
        and (job.owner == viewer.name or viewer.role is not :researcher))
  }

  if viewer.role is not :researcher { return into_set(state.jobs.all().keys()) }
  own = state.jobs.all_by(it => it.owner).under(viewer.name).keys()
  prove every id: Text {
    own.has(id) == (state.jobs.row(id) is some(job) and job.owner == viewer.name)
  }

  into_set(own)
}

// This moves the ids, which `Set.of` would copy.
fn into_set(take ids: List<Text>) -> Set<Text> {
  claim every id: Text { result.has(id) == (old ids).has(id) }

  var set = Set<Text>()
  set.reserve(ids.size)
  for next in take ids { set.put(next) }
  set
}

// No role lets anyone answer for someone else.
pub fn may_answer(state: State, viewer: Viewer, id: Str) -> Bool {
  claim result == (state.jobs.row(id) is some(job) and job.owner == viewer.name)

  state.jobs.read(id, job => job.owner == viewer.name) else false
}

pub fn may_see_totals(viewer: Viewer, project: Project?) -> Bool {
  claim result
    == (viewer.role is :operator | :admin
      or (project is some(known) and known.leaders.has(viewer.name)))

  roles.operates(viewer.role.rank) or (project is some(known) and known.leaders.has(viewer.name))
}
