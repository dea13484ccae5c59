// A model of the spec, in a world that's small enough to visit every machine and second. It calls
// none of the server's code.
import json
import server/scenarios { TestClient }
import ../main { with_server }
import ./helpers {
  OwnerEntry, TestAnswer, TestJob, add_user, at, counts_in, entries_in, log_in, notice_json,
  says_no_jobs, try_answers, upload,
}

with scenarios

type Node = Int where 1 <= it <= 4
type Tick = Int where 0 <= it <= 5
type Slot = Int where 0 <= it <= 5
type RackNumber = Int where 1 <= it <= 2
type PageLimit = Int where 1 <= it <= 3

data Nodes { one: Node, other: Node }

// A length of 0 is a job whose start equals its end.
data ModelJob {
  slot: Slot,
  is_anns: Bool,
  is_climate: Bool,
  nodes: Nodes,
  start: Tick,
  length: Tick,
  input: Slot,
  other_input: Slot,
}

data Posting { node: Node, rack: RackNumber?, start: Tick, extra: Tick }

// `checked` and `other_checked` each pick one of the notices posted so far.
data ModelEntry {
  slot: Slot,
  checked: Slot?,
  other_checked: Slot?,
  discarded: Bool,
  has_note: Bool,
}

type Event =
  | record(ModelJob)
  | notice(Posting)
  | withdrawal(Slot)
  | rack(RackNumber, Nodes)
  | rack_removal(RackNumber)
  | entry(ModelEntry)

// What's asked after an event. `notice` picks one of those posted so far, even if it's withdrawn.
data ModelQuestion {
  notice: Slot? = none,
  from: Tick? = none,
  period: Tick? = none,
  limit: PageLimit = 3,
}

type Cell = (Int, Int)  // a node and a second

data ModelNotice { id: Text, nodes: List<Int>, start: Int, end: Int, stands: Bool = true }

data Model {
  jobs: Map<Int, ModelJob> = Map(),
  notices: List<ModelNotice> = [],
  racks: Map<Int, List<Int>> = Map(),
  answers: Map<Int, TestAnswer> = Map(),
}

fn cells_of(nodes: [Int], start: Int, end: Int) -> Set<Cell> {
  var cells = Set<Cell>()
  for second in start..end { cells.extend(nodes.map(node => (node, second))) }
  cells
}

// Writes nodes as the server does, such as "cn3" or "cn[1-2,4]".
fn list_of(nodes: Set<Int>) -> Text {
  if nodes.size == 1 { return "cn{nodes.keys()[0]}" }
  ranges = nodes.keys().sorted().filter(node => not nodes.has(node - 1)).map(first => {
    var last = first
    while nodes.has(last + 1) { last += 1 }
    if last == first { "{first}" } else { "{first}-{last}" }
  })

  "cn[{ranges.join(",")}]"
}

fn Nodes.both(self) -> List<Int> { [@one, @other] }

fn ModelNotice.cells(self) -> Set<Cell> { cells_of(@nodes, @start, @end) }

fn ModelJob.end(self) -> Int { @start + max(@length, 1) }

fn ModelJob.cells(self) -> Set<Cell> { cells_of(@nodes.both(), @start, @end()) }

fn ModelJob.met(self, notice: ModelNotice) -> Bool { @cells().has_any(notice.cells()) }

fn ModelJob.owner(self) -> Text {
  if @is_anns { "ann" } else { "bo" }
}

fn ModelJob.project(self) -> Text {
  if @is_climate { "climate" } else { "fusion" }
}

fn ModelJob.inputs(self) -> List<Int> {
  Set.of([Int(@input), Int(@other_input)]).keys().filter(input => input != @slot).sorted()
}

fn ids_of(slots: [Int]) -> List<Text> { slots.map(slot => "{slot}") }

fn ModelJob.record(self) -> TestJob {
  TestJob {
    id: "{@slot}",
    owner: @owner(),
    project: @project(),
    machines: "cn[{@nodes.one},{@nodes.other}]",
    start: @start,
    end: @start + @length,
    inputs: ids_of(@inputs()),
  }
}

fn ModelJob.is_same_record(self, other: ModelJob) -> Bool {
  (@owner(), @project(), @cells(), @inputs())
    == (other.owner(), other.project(), other.cells(), other.inputs())
}

data Clients { root: TestClient, ann: TestClient, bo: TestClient }

// Makes the event happen, both in the server and in the model.
fn Model.apply(edit self, clients: Clients, event: Event) {
  root = clients.root
  match event {
    :record(job) => {
      upload(root, [job.record()], replace: true)
      if @jobs.get(job.slot) is some(stored) and not stored.is_same_record(job) {
        _ = @answers.swap_remove(job.slot)
      }

      @jobs[job.slot] = job
    }
    :notice(posting) => @post(root, posting)
    :withdrawal(which) => if which < @notices.size {
      expect root.post("/notices/{@notices[which].id}/withdraw", "").status() == 200
      @notices[which].stands = false
    }
    :rack(rack, nodes) => {
      body = json.object().put("machines", "cn{nodes.one},cn{nodes.other}").finish()
      expect root.put("/racks/r{rack}", body).status() == 200
      @racks[rack] = nodes.both()
    }
    :rack_removal(rack) => {
      was_there = @racks.swap_remove(rack) is not none
      expect root.delete("/racks/r{rack}").status() == if was_there { 204 } else { 404 }
    }
    :entry(entry) => @answer(clients, entry)
  }
}

// Both researchers send the entry, and only the job's owner is heard.
fn Model.answer(edit self, clients: Clients, entry: ModelEntry) {
  picks = if @notices.is_empty() {
    []
  } else {
    [entry.checked, entry.other_checked].filter_map(pick => pick)
  }

  sent = TestAnswer {
    job: "{entry.slot}",
    checked: picks.map(pick => @notices[pick % @notices.size].id),
    discarded: entry.discarded,
    note: if entry.has_note { "rerun" } else { none },
  }

  for (name, client) in [("ann", clients.ann), ("bo", clients.bo)] {
    is_theirs = @jobs.get(entry.slot) is some(job) and job.owner() == name
    expect try_answers(client, [sent]).status() == if is_theirs { 200 } else { 404 }
    if is_theirs { @answers[entry.slot] = sent }
  }
}

fn Model.answer_to(self, job: ModelJob) -> TestAnswer {
  @answers.get(job.slot) else TestAnswer { job: "{job.slot}" }
}

fn Model.has_job(self, node: Int) -> Bool { @jobs.values().any(job => job.nodes.both().has(node)) }

fn Model.knows(self, node: Int) -> Bool {
  @has_job(node) or @racks.values().any(nodes => nodes.has(node))
}

// The notice is first sent without the flag, and again with it if that's refused.
fn Model.post(edit self, root: TestClient, posting: Posting) {
  (start, end) = (posting.start, posting.start + 1 + posting.extra)
  list = "cn{posting.node}" + (posting.rack.map(rack => ",@r{rack}") else "")
  var reply = root.post("/notices", notice_json(list, at(start), at(end)))
  var nodes: List<Int> = [posting.node]
  if posting.rack is some(rack) {
    in_rack = @racks.get(rack) else {
      expect reply.text_at("error") == "unknown_racks"
      return
    }

    nodes.extend(in_rack)
  }

  if not @knows(posting.node) {
    expect reply.text_at("error") == "unknown_machines"
    expect reply.text_at("names") == "cn{posting.node}"
    reply = root.post("/notices", notice_json(list, at(start), at(end), allow_unknown: true))
  }

  expect reply.text_at("machines") == list_of(Set.of(nodes))
  idle = nodes.filter(node => not @has_job(node))
  expect json.parse(reply.body).at("machines_without_jobs").opt_text()
    == if idle.is_empty() { none } else { some(list_of(Set.of(idle))) }
  @notices.push(ModelNotice { id: reply.text_at("id"), nodes, start, end })
}

// The jobs whose results this one drew on, however indirectly. In a cycle, it's one of them.
fn Model.upstream(self, job: ModelJob) -> List<ModelJob> {
  var slots = Set.of(job.inputs())
  for _, _ in @jobs {
    for slot in slots.keys() { slots.extend(@jobs.get(slot)?.inputs() else []) }
  }

  @jobs.values().filter(other => slots.has(other.slot))
}

fn Model.status(self, job: ModelJob, counted: [ModelNotice]) -> Text {
  if counted.any(notice => job.met(notice)) { return "direct" }
  if counted.any(notice => @upstream(job).any(other => other.met(notice))) { return "downstream" }
  "clear"
}

// Some chain leads from the job to one that the notice hit, and `owner` has checked it on none of
// the chain's jobs. A chain needn't visit a job twice, so it leaves out those in `path`.
fn Model.has_open_chain(self, owner: Str, job: ModelJob, notice: ModelNotice, path: [Int]) -> Bool {
  if job.owner() == owner and @answer_to(job).checked.has(notice.id) { return false }
  job.met(notice) or job.inputs().any(slot => {
    not path.has(slot)
      and @jobs.get(slot) is some(input)
      and @has_open_chain(owner, input, notice, path + [slot])
  })
}

fn Model.open_notices(self, job: ModelJob, counted: [ModelNotice]) -> List<Text> {
  if @answer_to(job).discarded { return [] }
  counted
    .filter(notice => @has_open_chain(job.owner(), job, notice, []))
    .map(notice => notice.id)
    .sorted()
}

fn Model.is_open(self, job: ModelJob, counted: [ModelNotice]) -> Bool {
  not @open_notices(job, counted).is_empty()
}

fn Model.is_shown(self, job: ModelJob, show: Str, counted: [ModelNotice]) -> Bool {
  match show {
    "open" => @is_open(job, counted)
    "first" => @is_open(job, counted)
      and not @upstream(job).any(other => other.owner() == job.owner() and @is_open(other, counted))
    else => @status(job, counted) != "clear"
  }
}

fn faulty_cells(notices: [ModelNotice]) -> Set<Cell> {
  Set.of(notices.flat_map(notice => notice.cells().keys()))
}

fn exposure_json(job: ModelJob, notice: ModelNotice) -> Text {
  both = job.cells().intersection(notice.cells()).keys()
  seconds = both.map(cell => cell.1).sorted()
  json.object()
    .put("notice", notice.id)
    .put("machines", list_of(Set.of(both.map(cell => cell.0))))
    .put("start", at(seconds[0]))
    .put("end", at(seconds[seconds.size - 1] + 1))
    .finish()
}

fn Model.expect_verdict(self, verdict: json.Node, job: ModelJob, counted: [ModelNotice]) {
  expect verdict.at("id").text() == "{job.slot}" and verdict.at("project").text() == job.project()
  expect verdict.at("start").text() == at(job.start) and verdict.at("end").text() == at(job.end())
  expect verdict.at("status").text() == @status(job, counted)
  expect verdict.at("exposed_machine_seconds").int()
    == job.cells().intersection(faulty_cells(counted)).size

  exposures = counted.filter(notice => job.met(notice)).map(notice => exposure_json(job, notice))
  expect verdict.at("exposures").json() == "[{exposures.join(",")}]"

  affected = job.inputs().filter(slot => {
    @jobs.get(slot) is some(input) and @status(input, counted) != "clear"
  })

  upstream = counted.filter(notice => @upstream(job).any(other => other.met(notice)))
  missing = job.inputs().filter(slot => not @jobs.has(slot))
  expect verdict.at("affected_inputs").decode<List<Text>>() == ids_of(affected)
  expect verdict.at("upstream_notices").decode<List<Text>>() == upstream.map(notice => notice.id)
  expect verdict.at("missing_inputs").decode<List<Text>>() == ids_of(missing)
  expect verdict.at("open_notices").decode<List<Text>>() == @open_notices(job, counted)

  (given, shown) = (@answer_to(job), verdict.at("answer"))
  if given == TestAnswer { job: given.job } {
    expect not verdict.json().contains(`"answer"`)
  } else {
    expect shown.at("checked").decode<List<Text>>() == Set.of(given.checked).keys().sorted()
    expect shown.at("discarded").bool() == given.discarded
      and shown.at("note").opt_text() == given.note
  }
}

// A question, as a query string and as the notices and the jobs that it's about.
data Asked { query: Text, counted: List<ModelNotice>, jobs: List<ModelJob> }

fn Model.ask(self, question: ModelQuestion) -> Asked {
  var asked = Asked {
    query: "",
    counted: @notices.filter(notice => notice.stands),
    jobs: @jobs.values(),
  }

  if question.notice is some(which) and not @notices.is_empty() {
    id = @notices[which % @notices.size].id
    asked.query += "&notice={id}"
    asked.counted.retain(notice => notice.id == id)
  }

  if question.from is some(from) {
    asked.query += "&from={at(from)}"
    asked.jobs.retain(job => job.start >= from)
  }

  if question.period is some(period) {
    to = (question.from else 0) + period
    asked.query += "&to={at(to)}"
    asked.jobs.retain(job => job.start < to)
  }

  asked
}

fn Model.expect_inbox(self, client: TestClient, owner: Str, asked: Asked, show: Str, limit: Int) {
  theirs = asked.jobs.filter(job => job.owner() == owner)
  statuses = theirs.map(job => @status(job, asked.counted))
  var left = theirs.filter(job => @is_shown(job, show, asked.counted)), cursor = ""
  left.sort_by(job => (job.start, job.slot))
  query = asked.query + if show.is_empty() { "" } else { "&show={show}" }
  loop {
    page = json.parse(client.get("/inbox?cursor={cursor}&limit={limit}{query}").body)
    expect page.at("direct_jobs").int() == statuses.count(status => status == "direct")
    expect page.at("downstream_jobs").int() == statuses.count(status => status == "downstream")
    expect page.at("open_jobs").int() == theirs.count(job => @is_open(job, asked.counted))
    expect page.at("jobs").items().count() == min(limit, left.size)
    for verdict in page.at("jobs").items() {
      @expect_verdict(verdict, left.remove(left.size - 1), asked.counted)
    }

    cursor = page.at("next").opt_text() else break
  }

  expect left.is_empty()
}

fn Model.expect_totals(self, leader: TestClient, asked: Asked) {
  ours = asked.jobs.filter(job => job.is_climate)
  direct = ours.filter(job => @status(job, asked.counted) == "direct")
  downstream = ours.filter(job => @status(job, asked.counted) == "downstream")
  direct_cells = Set.of(direct.flat_map(job => job.cells().keys()))
  all_cells = Set.of((direct + downstream).flat_map(job => job.cells().keys()))
  totals = leader.get("/projects/climate/totals?{asked.query}")
  expect says_no_jobs(totals) == not @jobs.values().any(job => job.is_climate)
  expect totals.int_at("direct_jobs") == direct.size
  expect totals.int_at("downstream_jobs") == downstream.size
  expect totals.int_at("machine_seconds.exposed")
    == direct_cells.intersection(faulty_cells(asked.counted)).size
  expect totals.int_at("machine_seconds.direct") == direct_cells.size
  expect totals.int_at("machine_seconds.downstream") == all_cells.difference(direct_cells).size
  expect totals.int_at("machine_seconds.total") == all_cells.size

  discarded = (direct + downstream).filter(job => @answer_to(job).discarded)
  expect totals.int_at("machine_seconds.discarded")
    == Set.of(discarded.flat_map(job => job.cells().keys())).size
}

fn Model.expect_owners(self, clients: Clients, notice: ModelNotice) {
  counted = [notice].filter(each => each.stands)
  var expected = List<OwnerEntry>()
  for (owner, client) in [("ann", clients.ann), ("bo", clients.bo)] {
    theirs = @jobs.values().filter(job => job.owner() == owner)
    entry = OwnerEntry {
      owner,
      direct_jobs: theirs.count(job => @status(job, counted) == "direct"),
      downstream_jobs: theirs.count(job => @status(job, counted) == "downstream"),
      open_jobs: theirs.count(job => @is_open(job, counted)),
    }

    expect counts_in(client, "notice={notice.id}")
      == [entry.direct_jobs, entry.downstream_jobs, entry.open_jobs]
    own = [entry].filter(_ => theirs.any(job => @status(job, counted) != "clear"))
    expect entries_in(client, notice.id) == own
    expected.extend(own)
  }

  if expected.size == 2 and expected[1].open_jobs > expected[0].open_jobs { expected.reverse() }
  expect entries_in(clients.root, notice.id) == expected
}

fn Model.expect_jobs(self, client: TestClient, owner: Str) {
  for slot in 0..=5 {
    reply = client.get("/jobs/{slot}")
    job = @jobs.values().first_where(job => job.slot == slot and job.owner() == owner) else {
      expect reply.status() == 404
      continue
    }

    @expect_verdict(json.parse(reply.body).root(), job, @ask(ModelQuestion {}).counted)
    expect reply.text_at("machines") == list_of(Set.of(job.nodes.both()))
    expect reply.json_at("inputs") == json.encode(ids_of(job.inputs()))
  }
}

fn expect_as_modeled(steps: [(Event, ModelQuestion)]) {
  with_server(() => {
    root = log_in("root")
    (ann, bo) = (add_user(root, "ann"), add_user(root, "bo"))
    _ = root.put("/projects/climate", `{"leaders":["ann"]}`)
    clients = Clients { root, ann, bo }
    var model = Model {}
    for (event, question) in steps {
      model.apply(clients, event)
      for notice in model.notices { model.expect_owners(clients, notice) }
      for asked in [model.ask(ModelQuestion {}), model.ask(question)] {
        for show in ["", "open", "first"] {
          model.expect_inbox(ann, "ann", asked, show, question.limit)
          model.expect_inbox(bo, "bo", asked, show, question.limit)
        }

        model.expect_totals(ann, asked)
      }
    }

    model.expect_jobs(ann, "ann")
    model.expect_jobs(bo, "bo")
  })
}

test "every verdict and total matches the model, in whatever order things arrive" (
  steps: [(Event, ModelQuestion); 20],
) {
  set_time_limit(5m)
  expect_as_modeled(steps)
}

// Most of those runs have few answers on affected jobs. Here every job is stored, and notices
// stand, before the first answer.
test "what answers leave open matches the model" (
  jobs: [ModelJob; 6],
  postings: [Posting; 3],
  entries: [(ModelEntry, ModelQuestion); 6],
) {
  set_time_limit(5m)
  var steps = List<(Event, ModelQuestion)>()
  for slot, job in jobs {
    steps.push((:record(ModelJob { ..job, slot: Slot(slot) }), ModelQuestion {}))
  }

  for posting in postings {
    steps.push((:notice(Posting { ..posting, rack: none }), ModelQuestion {}))
  }

  for (entry, question) in entries { steps.push((:entry(entry), question)) }
  expect_as_modeled(steps)
}
