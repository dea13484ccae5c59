// The routes for fault notices. Anyone who's signed in may read them.
import error
import json { Json }
import time { Timestamp }
import server/http { Created, Reply, Request, Response, SignedIn }
import server/verbs { Verbs }
import ./access { Operator }
import ./blocks { Block, Span }
import ./hostlist { Named }
import ./machines
import ./state { database, Notice, State, Summary }
import ./wire { PageWanted }

pub fn add_routes(edit router: http.Router<Text>) {
  router.read("GET /notices", list)
  router.read("GET /notices/:id", show)
  router.write("POST /notices", post)
  router.write("POST /notices/:id/withdraw", withdraw)
}

data NoticeView is Json {
  id: Text,
  summary: Text,
  start: Timestamp,
  end: Timestamp,
  machines: Text,
  posted_at: Moment,
  withdrawn_at: Moment?,
}

fn view(id: Str, notice: Notice) -> NoticeView {
  NoticeView {
    id,
    summary: notice.summary,
    start: wire.timestamp(notice.fault.time.start),
    end: wire.timestamp(notice.fault.time.end),
    machines: notice.list,
    posted_at: notice.posted_at,
    withdrawn_at: notice.withdrawn_at,
  }
}

data NoticePage is Json { notices: List<NoticeView>, next: Text? }

fn list(_: SignedIn<Text>, request: Request, wanted: PageWanted) -> NoticePage {
  database.read(request, state => {
    page = state.notices.all()
      .reversed()
      .page(wanted.cursor, wanted.limit, (id, notice) => view(id, notice))
    NoticePage { notices: page.items, next: page.next }
  })
}

fn show(_: SignedIn<Text>, request: Request, id: Str) -> NoticeView {
  database.read(request, state => view(id, error.found(state.notices.get(id))))
}

data NewNotice is Json {
  summary: Summary,
  start: Timestamp,
  end: Timestamp,
  machines: Text,
  allow_unknown_machines: Bool = false,
}

fn post(operator: Operator, request: Request, new: NewNotice) -> Response {
  (start, end) = (wire.read_second("start", new.start), wire.read_second("end", new.end))
  if end <= start { fail wire.bad_field("end", "must be after the start") }
  named = request.compute(() => machines.read_list("machines", new.machines))
  database.write(request, operator.caller, (state, tx) => {
    names = with_racks(state, named)
    if not new.allow_unknown_machines { refuse_unknown(state, named.machines) }
    notice = Notice {
      summary: new.summary,
      fault: Block { machines: machines.enroll(edit state, names), time: Span { start, end } },
      list: hostlist.compact(names),
      posted_at: tx.now,
    }

    id = tx.new_id()
    state.notices.insert(id, notice)
    Created(view(id, notice)).respond()
  })
}

// Returns the machines that are named, and those that are now in the racks that are.
fn with_racks(state: State, named: Named) -> List<Text> {
  unknown = named.racks.filter(rack => not state.racks.has(rack))
  if not unknown.is_empty() {
    fail wire.about_names(
      400,
      "unknown_racks",
      "There are no such racks.",
      hostlist.compact(unknown),
    )
  }

  var names = Set.of(named.machines)
  for (_, rack) in state.racks.get_all(named.racks) {
    names.extend((hostlist.expand(rack.list) catch _ { panic("a stored list expands") }).machines)
    if names.size > hostlist.max_names { fail machines.refusal("machines", :too_many) }
  }

  names.keys().sorted()
}

// A notice about "cn7" in place of "cn007" would warn nobody, and look just like one that worked.
fn refuse_unknown(state: State, names: [Text]) {
  unknown = names.filter(name => not state.machines.has(name))
  if unknown.is_empty() { return }
  fail wire.about_names(
    400,
    "unknown_machines",
    "No rack or job has had these machines. Put @ before a rack's name, or set allow_unknown_machines.",
    hostlist.compact(unknown),
  )
}

fn withdraw(operator: Operator, request: Request, id: Str) -> Response {
  database.write(request, operator.caller, (state, tx) => {
    var notice = error.found(state.notices.get(id))
    if notice.withdrawn_at is none {
      notice.withdrawn_at = tx.now
      state.notices.put(id, notice)
    }

    http.json_of(200, view(id, notice))
  })
}
