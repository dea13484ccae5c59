// The routes for fault notices. Anyone who's signed in may read them.
import error
import format
import json { Json }
import time { Timestamp }
import server/http { Created, Reply, Request, Response, SignedIn }
import server/verbs { Verbs }
import ./access { Operator, Viewer }
import ./blocks { Block, Range, Span }
import ./hostlist { Named, are_plain, is_list_of }
import ./machines
import ./notation { is_plain_name, machines_in }
import ./owners
import ./state { database, Notice, State, Summary }
import ./usage { Outdated, Survey }
import ./validity {
  are_given_out, has_job, has_machine, is_known, is_machine_list, is_valid, keeps_numbers,
  keeps_racks_apart, shows,
}
import ./wire { Paging }

pub fn add_routes(edit router: http.Router<Text>) {
  router.read("GET /notices", list)
  router.read("GET /notices/:id", show)
  router.write("POST /notices", post)
  router.write("POST /notices/:id/withdraw", withdraw)
}

data NoticeView is Json {
  id: Text,
  summary: Text,
  start: Timestamp,
  end: Timestamp,
  machines: Text,
  posted_at: Moment,
  withdrawn_at: Moment?,
  machines_without_jobs: Text?,  // Only the reply to a post has this.
}

fn view(id: Str, notice: Notice, machines_without_jobs: Text? = none) -> NoticeView {
  NoticeView {
    id,
    summary: notice.summary,
    start: wire.timestamp(notice.fault.time.start),
    end: wire.timestamp(notice.fault.time.end),
    machines: notice.list,
    posted_at: notice.posted_at,
    withdrawn_at: notice.withdrawn_at,
    machines_without_jobs,
  }
}

data NoticePage is Json { notices: List<NoticeView>, next: Text? }

fn list(_: SignedIn<Text>, request: Request, paging: Paging) -> NoticePage {
  database.read(request, state => {
    page = state.notices.all()
      .reversed()
      .page(paging.cursor, paging.limit, (id, notice) => view(id, notice))
    NoticePage { notices: page.items, next: page.next }
  })
}

data NoticeWithOwners is Json { notice: format.Flat<NoticeView>, owners: List<owners.Entry> }

fn show(viewer: Viewer, request: Request, id: Str) -> NoticeWithOwners {
  database.read(request, state => notice_for(state, viewer, id))
}

fn notice_for(state: State, viewer: Viewer, id: Str) -> NoticeWithOwners {
  claim fails == (state.notices.row(id) is none)
  claim if succeeds { owners.are_shown(result.owners, state, viewer, id) }

  NoticeWithOwners {
    notice: format.Flat { value: view(id, error.found(state.notices.get(id))) },
    owners: owners.of(state, viewer, id),
  }
}

data NewNotice is Json {
  summary: Summary,
  start: Timestamp,
  end: Timestamp,
  machines: Text,
  allow_unknown_machines: Bool = false,
}

fn post(operator: Operator, request: Request, new: NewNotice) -> Response {
  time = read_window(new)
  named = request.compute(() => machines.read_list("machines", new.machines))
  usage.until_confirmed(() => {
    survey = database.read(request, state => survey_named(state, named, new.allow_unknown_machines))
    without_jobs = request.compute(() => list_if_any(survey.without_jobs))
    database.write(request, operator.caller, (state, tx) => {
      id = tx.new_id()
      notice = save(edit state, id, new, named, survey, time, tx.now) catch Outdated(_) {
        fail usage.start_again(edit tx)
      }

      Created(view(id, notice, without_jobs)).respond()
    })
  })
}

// This leaves any refusal to the change, since a repeat of a saved request has to get its reply.
fn survey_named(state: State, named: Named, allow_unknown: Bool) -> Survey {
  names = with_racks(state, named) catch _ { return usage.survey(state, [], []) }
  usage.survey(state, names, must_know(state, named, allow_unknown))
}

// The machines that get the notice refused if they're unknown. Those in its racks are known.
fn must_know(state: State, named: Named, allow_unknown: Bool) -> List<Text> {
  claim every name: Text {
    result.has(name)
      == (named.machines.has(name) and (not allow_unknown or state.racks.contents().has(name)))
  }

  if allow_unknown { machines.named_like_racks(state, named.machines) } else { named.machines }
}

fn list_if_any(names: [Text]) -> Text? {
  claim (result is none) == names.is_empty()
  claim if result is some(list) and are_plain(names) { is_list_of(list, names) }

  if names.is_empty() { none } else { hostlist.compact(names) }
}

fn read_window(new: NewNotice) -> Span {
  claim if succeeds {
    wire.is_at(new.start, result.start) and wire.is_at(new.end, result.end)
  }

  (start, end) = (wire.read_second("start", new.start), wire.read_second("end", new.end))
  if end <= start { fail wire.bad_field("end", "must be after the start") }
  Span { start, end }
}

fn save(
  edit state: State,
  id: Str,
  new: NewNotice,
  named: Named,
  survey: Survey,
  time: Span,
  now: Moment,
) -> Notice {
  claim if succeeds {
    state.notices.row(id) == some(result)
      and result.withdrawn_at is none
      and result.fault.time == time
  }

  claim if succeeds and is_valid(old state) {
    every name: Text {
      has_machine(state.machines, result.fault.machines, name)
        == is_meant(old state, named.machines, named.racks, name)
    }
  }

  claim if succeeds {
    are_accounted_for(old state, named, survey, new.allow_unknown_machines)
  }

  (ranges, list) = enroll_named(edit state, named, survey, new.allow_unknown_machines)
  notice = Notice {
    summary: new.summary,
    fault: Block { machines: ranges, time },
    list,
    posted_at: now,
  }

  state.notices.insert(id, notice)
  notice
}

// The machine is named by itself, or is now in one of the racks that are.
spec fn is_meant(state: State, machines: [Text], racks: [Text], name: Text) -> Bool {
  machines.has(name) or any rack in racks {
    state.racks.contents().get(rack) is some(stored) and machines_in(stored.list).has(name)
  }
}

spec fn are_accounted_for(state: State, named: Named, survey: Survey, allow_unknown: Bool) -> Bool {
  // The reply's list has each of the notice's machines that no job ran on, and none but its own.
  are_plain(survey.without_jobs)
    and (every name: Text {
      if is_meant(state, named.machines, named.racks, name) {
        has_job(state, name) or survey.without_jobs.has(name)
      } else {
        not survey.without_jobs.has(name)
      }
    })
    // An unknown machine needs the flag, and can't have a rack's name even then.
    and every name in named.machines {
      is_known(state, name) or (allow_unknown and not state.racks.contents().has(name))
    }
}

// Returns the machines that a notice is about, as the numbers to match and as the list to show.
fn enroll_named(
  edit state: State,
  named: Named,
  survey: Survey,
  allow_unknown: Bool,
) -> (List<Range>, Text) {
  claim keeps_numbers(old state.machines, state.machines)
  claim if is_valid(old state) { keeps_racks_apart(old state, state) }
  claim if succeeds { are_accounted_for(old state, named, survey, allow_unknown) }
  claim if is_valid(old state) { is_valid(state) }
  claim if succeeds and is_valid(old state) {
    is_machine_list(result.1)
      and are_given_out(state.machines, result.0)
      and shows(state.machines, result.1, result.0)
  }

  claim if succeeds and is_valid(old state) {
    every name: Text {
      has_machine(state.machines, result.0, name)
        == is_meant(old state, named.machines, named.racks, name)
    }
  }

  names = with_racks(state, named)
  survey.confirm(state, names, must_know(state, named, allow_unknown))
  if not allow_unknown { refuse_unknown(survey.unknown) }
  machines.refuse_bare_racks(state, survey.unknown)
  ranges = machines.enroll(edit state, names)

  // No other name shares one of these numbers.
  prove if is_valid(old state) {
    are_given_out(state.machines, ranges)
      and every name: Text { has_machine(state.machines, ranges, name) == names.has(name) }
  } by {
    // That's because the numbering is one to one.
    validity.just_those_names(state.machines, ranges, names)
  }

  (ranges, hostlist.compact(names))
}

fn with_racks(state: State, named: Named) -> List<Text> {
  claim if succeeds { are_plain(result) and result.size <= hostlist.max_names }
  claim if succeeds and is_valid(state) { result.size > 0 }
  claim if succeeds {
    every name: Text {
      result.has(name) == is_meant(state, named.machines, named.racks, name)
    }
  }

  unknown = named.racks.filter(rack => not state.racks.has(rack))
  if not unknown.is_empty() {
    fail wire.about_names(
      400,
      "unknown_racks",
      "There are no such racks.",
      hostlist.compact(unknown),
    )
  }

  var names = Set.of(named.machines)
  for at, rack in named.racks {
    invariant every name: Text {
      names.has(name) == is_meant(state, named.machines, named.racks[..at], name)
    }

    invariant every name in names { is_plain_name(name) }
    invariant if is_valid(state) and (at > 0 or named.machines.size > 0) { names.size > 0 }

    names.extend(machines_of(state, rack))
    if names.size > hostlist.max_names { fail machines.refusal("machines", :too_many) }
  }

  names.keys().sorted()
}

fn machines_of(state: State, rack: Str) -> List<Text> {
  claim state.racks.row(rack) is some(stored)
    and every name: Text { result.has(name) == machines_in(stored.list).has(name) }
  claim are_plain(result) and if is_valid(state) { result.size > 0 }

  machines.of_rack(state.racks.get(rack) else panic("the rack was just found"))
}

// A notice about "cn7" in place of "cn007" would warn nobody, and look just like one that worked.
fn refuse_unknown(unknown: [Text]) {
  if unknown.is_empty() { return }
  fail wire.about_names(
    400,
    "unknown_machines",
    "No rack or stored job has these machines. Put @ before a rack's name, or set allow_unknown_machines.",
    hostlist.compact(unknown),
  )
}

fn withdraw(operator: Operator, request: Request, id: Str) -> Response {
  database.write(request, operator.caller, (state, tx) => {
    var notice = error.found(state.notices.get(id))
    if notice.withdrawn_at is none {
      notice.withdrawn_at = tx.now
      state.notices.put(id, notice)
    }

    http.json_of(200, view(id, notice))
  })
}
