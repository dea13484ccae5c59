// These tests run the real server on a simulated network, disk and clock.
import json
import tasks
import server/access_test { Customer }
import server/request_search
import server/scenarios { Reply, TestClient, anonymous, power_loss, start }
import server/two_worlds
import ./scenes/helpers {
  OwnerEntry, TestAnswer, TestJob, add_user, answer, answer_of, at, counts_in, entries_in, listed,
  log_in, notice_json, owners_in, post_notice, says_no_jobs, try_answers, upload, upload_json,
}

with scenarios

pub fn with_server(scene: fn()) {
  scenarios.run(main, settings: ["ADMIN_NAME=root", "ADMIN_PASSWORD=root password"], scene)
}

// A model of the spec, in a world that's small enough to visit every machine and second. It calls
// none of the server's code.

type Node = Int where 1 <= it <= 4
type Tick = Int where 0 <= it <= 5
type Slot = Int where 0 <= it <= 5
type RackNumber = Int where 1 <= it <= 2
type PageLimit = Int where 1 <= it <= 3

data Nodes { one: Node, other: Node }

// A length of 0 is a job whose start equals its end.
data ModelJob {
  slot: Slot,
  is_anns: Bool,
  is_climate: Bool,
  nodes: Nodes,
  start: Tick,
  length: Tick,
  input: Slot,
  other_input: Slot,
}

data Posting { node: Node, rack: RackNumber?, start: Tick, extra: Tick }

// `checked` and `other_checked` each pick one of the notices posted so far.
data ModelEntry {
  slot: Slot,
  checked: Slot?,
  other_checked: Slot?,
  discarded: Bool,
  has_note: Bool,
}

type Event =
  | record(ModelJob)
  | notice(Posting)
  | withdrawal(Slot)
  | rack(RackNumber, Nodes)
  | rack_removal(RackNumber)
  | entry(ModelEntry)

// What's asked after an event. `notice` picks one of those posted so far, even if it's withdrawn.
data Question {
  notice: Slot? = none,
  from: Tick? = none,
  period: Tick? = none,
  limit: PageLimit = 3,
}

type Cell = (Int, Int)  // a node and a second

data ModelNotice { id: Text, nodes: List<Int>, start: Int, end: Int, stands: Bool = true }

data Model {
  jobs: Map<Int, ModelJob> = Map(),
  notices: List<ModelNotice> = [],
  racks: Map<Int, List<Int>> = Map(),
  answers: Map<Int, TestAnswer> = Map(),
}

fn cells_of(nodes: [Int], start: Int, end: Int) -> Set<Cell> {
  var cells = Set<Cell>()
  for second in start..end { cells.extend(nodes.map(node => (node, second))) }
  cells
}

// Writes nodes as the server does, such as "cn3" or "cn[1-2,4]".
fn list_of(nodes: Set<Int>) -> Text {
  if nodes.size == 1 { return "cn{nodes.keys()[0]}" }
  ranges = nodes.keys().sorted().filter(node => not nodes.has(node - 1)).map(first => {
    var last = first
    while nodes.has(last + 1) { last += 1 }
    if last == first { "{first}" } else { "{first}-{last}" }
  })

  "cn[{ranges.join(",")}]"
}

fn Nodes.both(self) -> List<Int> { [@one, @other] }

fn ModelNotice.cells(self) -> Set<Cell> { cells_of(@nodes, @start, @end) }

fn ModelJob.end(self) -> Int { @start + max(@length, 1) }

fn ModelJob.cells(self) -> Set<Cell> { cells_of(@nodes.both(), @start, @end()) }

fn ModelJob.met(self, notice: ModelNotice) -> Bool { @cells().has_any(notice.cells()) }

fn ModelJob.owner(self) -> Text {
  if @is_anns { "ann" } else { "bo" }
}

fn ModelJob.project(self) -> Text {
  if @is_climate { "climate" } else { "fusion" }
}

fn ModelJob.inputs(self) -> List<Int> {
  Set.of([Int(@input), Int(@other_input)]).keys().filter(input => input != @slot).sorted()
}

fn ids_of(slots: [Int]) -> List<Text> { slots.map(slot => "{slot}") }

fn ModelJob.record(self) -> TestJob {
  TestJob {
    id: "{@slot}",
    owner: @owner(),
    project: @project(),
    machines: "cn[{@nodes.one},{@nodes.other}]",
    start: @start,
    end: @start + @length,
    inputs: ids_of(@inputs()),
  }
}

fn ModelJob.is_same_record(self, other: ModelJob) -> Bool {
  (@owner(), @project(), @cells(), @inputs())
    == (other.owner(), other.project(), other.cells(), other.inputs())
}

data Clients { root: TestClient, ann: TestClient, bo: TestClient }

// Makes the event happen, both in the server and in the model.
fn Model.apply(edit self, clients: Clients, event: Event) {
  root = clients.root
  match event {
    :record(job) => {
      upload(root, [job.record()], replace: true)
      if @jobs.get(job.slot) is some(stored) and not stored.is_same_record(job) {
        _ = @answers.swap_remove(job.slot)
      }

      @jobs[job.slot] = job
    }
    :notice(posting) => @post(root, posting)
    :withdrawal(which) => if which < @notices.size {
      expect root.post("/notices/{@notices[which].id}/withdraw", "").status() == 200
      @notices[which].stands = false
    }
    :rack(rack, nodes) => {
      body = json.object().put("machines", "cn{nodes.one},cn{nodes.other}").finish()
      expect root.put("/racks/r{rack}", body).status() == 200
      @racks[rack] = nodes.both()
    }
    :rack_removal(rack) => {
      was_there = @racks.swap_remove(rack) is not none
      expect root.delete("/racks/r{rack}").status() == if was_there { 204 } else { 404 }
    }
    :entry(entry) => @answer(clients, entry)
  }
}

// Both researchers send the entry, and only the job's owner is heard.
fn Model.answer(edit self, clients: Clients, entry: ModelEntry) {
  picks = if @notices.is_empty() {
    []
  } else {
    [entry.checked, entry.other_checked].filter_map(pick => pick)
  }

  sent = TestAnswer {
    job: "{entry.slot}",
    checked: picks.map(pick => @notices[pick % @notices.size].id),
    discarded: entry.discarded,
    note: if entry.has_note { "rerun" } else { none },
  }

  for (name, client) in [("ann", clients.ann), ("bo", clients.bo)] {
    is_theirs = @jobs.get(entry.slot) is some(job) and job.owner() == name
    expect try_answers(client, [sent]).status() == if is_theirs { 200 } else { 404 }
    if is_theirs { @answers[entry.slot] = sent }
  }
}

fn Model.answer_to(self, job: ModelJob) -> TestAnswer {
  @answers.get(job.slot) else TestAnswer { job: "{job.slot}" }
}

fn Model.has_job(self, node: Int) -> Bool { @jobs.values().any(job => job.nodes.both().has(node)) }

fn Model.knows(self, node: Int) -> Bool {
  @has_job(node) or @racks.values().any(nodes => nodes.has(node))
}

// The notice is first sent without the flag, and again with it if that's refused.
fn Model.post(edit self, root: TestClient, posting: Posting) {
  (start, end) = (posting.start, posting.start + 1 + posting.extra)
  list = "cn{posting.node}" + (posting.rack.map(rack => ",@r{rack}") else "")
  var reply = root.post("/notices", notice_json(list, at(start), at(end)))
  var nodes: List<Int> = [posting.node]
  if posting.rack is some(rack) {
    in_rack = @racks.get(rack) else {
      expect reply.text_at("error") == "unknown_racks"
      return
    }

    nodes.extend(in_rack)
  }

  if not @knows(posting.node) {
    expect reply.text_at("error") == "unknown_machines"
    expect reply.text_at("names") == "cn{posting.node}"
    reply = root.post("/notices", notice_json(list, at(start), at(end), allow_unknown: true))
  }

  expect reply.text_at("machines") == list_of(Set.of(nodes))
  idle = nodes.filter(node => not @has_job(node))
  expect json.parse(reply.body).at("machines_without_jobs").opt_text()
    == if idle.is_empty() { none } else { some(list_of(Set.of(idle))) }
  @notices.push(ModelNotice { id: reply.text_at("id"), nodes, start, end })
}

// The jobs whose results this one drew on, however indirectly. In a cycle, it's one of them.
fn Model.upstream(self, job: ModelJob) -> List<ModelJob> {
  var slots = Set.of(job.inputs())
  for _, _ in @jobs {
    for slot in slots.keys() { slots.extend(@jobs.get(slot)?.inputs() else []) }
  }

  @jobs.values().filter(other => slots.has(other.slot))
}

fn Model.status(self, job: ModelJob, counted: [ModelNotice]) -> Text {
  if counted.any(notice => job.met(notice)) { return "direct" }
  if counted.any(notice => @upstream(job).any(other => other.met(notice))) { return "downstream" }
  "clear"
}

// Some chain leads from the job to one that the notice hit, and `owner` has checked it on none of
// the chain's jobs. A chain needn't visit a job twice, so it leaves out those in `path`.
fn Model.has_open_chain(self, owner: Str, job: ModelJob, notice: ModelNotice, path: [Int]) -> Bool {
  if job.owner() == owner and @answer_to(job).checked.has(notice.id) { return false }
  job.met(notice) or job.inputs().any(slot => {
    not path.has(slot)
      and @jobs.get(slot) is some(input)
      and @has_open_chain(owner, input, notice, path + [slot])
  })
}

fn Model.open_notices(self, job: ModelJob, counted: [ModelNotice]) -> List<Text> {
  if @answer_to(job).discarded { return [] }
  counted
    .filter(notice => @has_open_chain(job.owner(), job, notice, []))
    .map(notice => notice.id)
    .sorted()
}

fn Model.is_open(self, job: ModelJob, counted: [ModelNotice]) -> Bool {
  not @open_notices(job, counted).is_empty()
}

fn Model.is_shown(self, job: ModelJob, show: Str, counted: [ModelNotice]) -> Bool {
  match show {
    "open" => @is_open(job, counted)
    "first" => @is_open(job, counted)
      and not @upstream(job).any(other => other.owner() == job.owner() and @is_open(other, counted))
    else => @status(job, counted) != "clear"
  }
}

fn faulty_cells(notices: [ModelNotice]) -> Set<Cell> {
  Set.of(notices.flat_map(notice => notice.cells().keys()))
}

fn exposure_json(job: ModelJob, notice: ModelNotice) -> Text {
  both = job.cells().intersection(notice.cells()).keys()
  seconds = both.map(cell => cell.1).sorted()
  json.object()
    .put("notice", notice.id)
    .put("machines", list_of(Set.of(both.map(cell => cell.0))))
    .put("start", at(seconds[0]))
    .put("end", at(seconds[seconds.size - 1] + 1))
    .finish()
}

fn Model.expect_verdict(self, verdict: json.Node, job: ModelJob, counted: [ModelNotice]) {
  expect verdict.at("id").text() == "{job.slot}" and verdict.at("project").text() == job.project()
  expect verdict.at("start").text() == at(job.start) and verdict.at("end").text() == at(job.end())
  expect verdict.at("status").text() == @status(job, counted)
  expect verdict.at("exposed_machine_seconds").int()
    == job.cells().intersection(faulty_cells(counted)).size

  exposures = counted.filter(notice => job.met(notice)).map(notice => exposure_json(job, notice))
  expect verdict.at("exposures").json() == "[{exposures.join(",")}]"

  affected = job.inputs().filter(slot => {
    @jobs.get(slot) is some(input) and @status(input, counted) != "clear"
  })

  upstream = counted.filter(notice => @upstream(job).any(other => other.met(notice)))
  missing = job.inputs().filter(slot => not @jobs.has(slot))
  expect verdict.at("affected_inputs").decode<List<Text>>() == ids_of(affected)
  expect verdict.at("upstream_notices").decode<List<Text>>() == upstream.map(notice => notice.id)
  expect verdict.at("missing_inputs").decode<List<Text>>() == ids_of(missing)
  expect verdict.at("open_notices").decode<List<Text>>() == @open_notices(job, counted)

  (given, shown) = (@answer_to(job), verdict.at("answer"))
  if given == TestAnswer { job: given.job } {
    expect not verdict.json().contains(`"answer"`)
  } else {
    expect shown.at("checked").decode<List<Text>>() == Set.of(given.checked).keys().sorted()
    expect shown.at("discarded").bool() == given.discarded
      and shown.at("note").opt_text() == given.note
  }
}

// A question, as a query string and as the notices and the jobs that it's about.
data Asked { query: Text, counted: List<ModelNotice>, jobs: List<ModelJob> }

fn Model.ask(self, question: Question) -> Asked {
  var asked = Asked {
    query: "",
    counted: @notices.filter(notice => notice.stands),
    jobs: @jobs.values(),
  }

  if question.notice is some(which) and not @notices.is_empty() {
    id = @notices[which % @notices.size].id
    asked.query += "&notice={id}"
    asked.counted.retain(notice => notice.id == id)
  }

  if question.from is some(from) {
    asked.query += "&from={at(from)}"
    asked.jobs.retain(job => job.start >= from)
  }

  if question.period is some(period) {
    to = (question.from else 0) + period
    asked.query += "&to={at(to)}"
    asked.jobs.retain(job => job.start < to)
  }

  asked
}

fn Model.expect_inbox(self, client: TestClient, owner: Str, asked: Asked, show: Str, limit: Int) {
  theirs = asked.jobs.filter(job => job.owner() == owner)
  statuses = theirs.map(job => @status(job, asked.counted))
  var left = theirs.filter(job => @is_shown(job, show, asked.counted)), cursor = ""
  left.sort_by(job => (job.start, job.slot))
  query = asked.query + if show.is_empty() { "" } else { "&show={show}" }
  loop {
    page = json.parse(client.get("/inbox?cursor={cursor}&limit={limit}{query}").body)
    expect page.at("direct_jobs").int() == statuses.count(status => status == "direct")
    expect page.at("downstream_jobs").int() == statuses.count(status => status == "downstream")
    expect page.at("open_jobs").int() == theirs.count(job => @is_open(job, asked.counted))
    expect page.at("jobs").items().count() == min(limit, left.size)
    for verdict in page.at("jobs").items() {
      @expect_verdict(verdict, left.remove(left.size - 1), asked.counted)
    }

    cursor = page.at("next").opt_text() else break
  }

  expect left.is_empty()
}

fn Model.expect_totals(self, leader: TestClient, asked: Asked) {
  ours = asked.jobs.filter(job => job.is_climate)
  direct = ours.filter(job => @status(job, asked.counted) == "direct")
  downstream = ours.filter(job => @status(job, asked.counted) == "downstream")
  direct_cells = Set.of(direct.flat_map(job => job.cells().keys()))
  all_cells = Set.of((direct + downstream).flat_map(job => job.cells().keys()))
  totals = leader.get("/projects/climate/totals?{asked.query}")
  expect says_no_jobs(totals) == not @jobs.values().any(job => job.is_climate)
  expect totals.int_at("direct_jobs") == direct.size
  expect totals.int_at("downstream_jobs") == downstream.size
  expect totals.int_at("machine_seconds.exposed")
    == direct_cells.intersection(faulty_cells(asked.counted)).size
  expect totals.int_at("machine_seconds.direct") == direct_cells.size
  expect totals.int_at("machine_seconds.downstream") == all_cells.difference(direct_cells).size
  expect totals.int_at("machine_seconds.total") == all_cells.size

  discarded = (direct + downstream).filter(job => @answer_to(job).discarded)
  expect totals.int_at("machine_seconds.discarded")
    == Set.of(discarded.flat_map(job => job.cells().keys())).size
}

fn Model.expect_owners(self, clients: Clients, notice: ModelNotice) {
  counted = [notice].filter(each => each.stands)
  var expected = List<OwnerEntry>()
  for (owner, client) in [("ann", clients.ann), ("bo", clients.bo)] {
    theirs = @jobs.values().filter(job => job.owner() == owner)
    entry = OwnerEntry {
      owner,
      direct_jobs: theirs.count(job => @status(job, counted) == "direct"),
      downstream_jobs: theirs.count(job => @status(job, counted) == "downstream"),
      open_jobs: theirs.count(job => @is_open(job, counted)),
    }

    expect counts_in(client, "notice={notice.id}")
      == [entry.direct_jobs, entry.downstream_jobs, entry.open_jobs]
    own = [entry].filter(_ => theirs.any(job => @status(job, counted) != "clear"))
    expect entries_in(client, notice.id) == own
    expected.extend(own)
  }

  if expected.size == 2 and expected[1].open_jobs > expected[0].open_jobs { expected.reverse() }
  expect entries_in(clients.root, notice.id) == expected
}

fn Model.expect_jobs(self, client: TestClient, owner: Str) {
  for slot in 0..=5 {
    reply = client.get("/jobs/{slot}")
    job = @jobs.values().first_where(job => job.slot == slot and job.owner() == owner) else {
      expect reply.status() == 404
      continue
    }

    @expect_verdict(json.parse(reply.body).root(), job, @ask(Question {}).counted)
    expect reply.text_at("machines") == list_of(Set.of(job.nodes.both()))
    expect reply.json_at("inputs") == json.encode(ids_of(job.inputs()))
  }
}

fn expect_as_modeled(steps: [(Event, Question)]) {
  with_server(() => {
    root = log_in("root")
    (ann, bo) = (add_user(root, "ann"), add_user(root, "bo"))
    _ = root.put("/projects/climate", `{"leaders":["ann"]}`)
    clients = Clients { root, ann, bo }
    var model = Model {}
    for (event, question) in steps {
      model.apply(clients, event)
      for notice in model.notices { model.expect_owners(clients, notice) }
      for asked in [model.ask(Question {}), model.ask(question)] {
        for show in ["", "open", "first"] {
          model.expect_inbox(ann, "ann", asked, show, question.limit)
          model.expect_inbox(bo, "bo", asked, show, question.limit)
        }

        model.expect_totals(ann, asked)
      }
    }

    model.expect_jobs(ann, "ann")
    model.expect_jobs(bo, "bo")
  })
}

test "every verdict and total matches the model, in whatever order things arrive" (
  steps: [(Event, Question); 20],
) {
  set_time_limit(5m)
  expect_as_modeled(steps)
}

// Most of those runs have few answers on affected jobs. Here every job is stored, and notices
// stand, before the first answer.
test "what answers leave open matches the model" (
  jobs: [ModelJob; 6],
  postings: [Posting; 3],
  entries: [(ModelEntry, Question); 6],
) {
  set_time_limit(5m)
  var steps = List<(Event, Question)>()
  for slot, job in jobs {
    steps.push((:record(ModelJob { ..job, slot: Slot(slot) }), Question {}))
  }

  for posting in postings {
    steps.push((:notice(Posting { ..posting, rack: none }), Question {}))
  }

  for (entry, question) in entries { steps.push((:entry(entry), question)) }
  expect_as_modeled(steps)
}

// Several callers at once, and failures.

test "uploads and a notice that name the same new machines at once still match" {
  with_server(() => {
    root = log_in("root")
    ann = add_user(root, "ann")
    _ = simulate(only: [], () => tasks.map_index(3, i => {
      if i == 0 {
        _ = post_notice(root, "cn[2-3]", 0, 100)
      } else {
        upload(root, [TestJob { id: "{i}", machines: "cn[{i}-{i + 1}]" }])
      }

      ann.get("/inbox").status()
    }))

    expect ann.get("/jobs/1").text_at("exposures.0.machines") == "cn2"
    expect ann.get("/jobs/2").text_at("exposures.0.machines") == "cn[2-3]"
  })
}

test "a notice that races with a correction and a rack's change is accepted, with a true reply" {
  with_server(() => {
    root = log_in("root")
    _ = root.put("/racks/r1", `{"machines":"cn[1-2]"}`)
    upload(root, [TestJob { id: "1", machines: "cn1" }, TestJob { id: "2", machines: "cn[1,3]" }])
    keyed = root.with_header("idempotency-key", "k")
    replies = simulate(only: [], () => tasks.map_index(3, i => match i {
      0 => root.post("/jobs", upload_json([TestJob { id: "1", machines: "cn9" }], replace: true))
      1 => root.put("/racks/r1", `{"machines":"cn[1,3-4]"}`)
      else => keyed.post("/notices", notice_json("@r1", at(0), at(9)))
    }))

    // Job 2 was on cn1 and cn3 throughout.
    expect replies.map(reply => reply.status()) == [200, 200, 201]
    expect replies[2].text_at("machines_without_jobs")
      == if replies[2].text_at("machines") == "cn[1-2]" { "cn2" } else { "cn4" }
    expect root.get("/notices").int_at("notices.size") == 1
  })
}

test "a machine that stays in one rack is never taken for unknown while its other racks change" {
  with_server(() => {
    root = log_in("root")
    for rack in ["a", "b", "r1"] { _ = root.put("/racks/{rack}", `{"machines":"r1"}`) }
    statuses = simulate(only: [], () => tasks.map_index(3, i => match i {
      0 => root.delete("/racks/a").status()
      1 => root.put("/racks/b", `{"machines":"r1,cn1"}`).status()
      else => root.post("/notices", notice_json("r1", at(0), at(9))).status()
    }))

    expect statuses == [204, 200, 201]
  })
}

test "when two different records for an id race, only one is saved" {
  with_server(() => {
    root = log_in("root")
    statuses = simulate(only: [], () => tasks.map_index(2, i => {
      root.post("/jobs", upload_json([TestJob { id: "1", owner: "user{i}" }])).status()
    }))

    expect statuses.sorted() == [200, 409]
    expect root.get("/jobs/1").text_at("owner")
      == if statuses[0] == 200 { "user0" } else { "user1" }
  })
}

test "an answer that races with a change of owner never reaches the new owner" {
  with_server(() => {
    root = log_in("root")
    ann = add_user(root, "ann")
    upload(root, [TestJob { id: "1" }, TestJob { id: "2" }])
    statuses = simulate(only: [], () => tasks.map_index(2, i => if i == 0 {
      root.post("/jobs", upload_json([TestJob { id: "2", owner: "bo" }], replace: true)).status()
    } else {
      try_answers(ann, ["1", "2"].map(job => TestAnswer { job, discarded: true })).status()
    }))

    expect statuses[0] == 200 and statuses[1] is 200 | 404
    expect (answer_of(root, "1") is not none) == (statuses[1] == 200)
    expect answer_of(root, "2") is none
  })
}

test "a notice's owners are those of one moment, while answers and an upload race" {
  with_server(() => {
    root = log_in("root")
    (ann, bo) = (add_user(root, "ann"), add_user(root, "bo"))
    notice = post_notice(root, "cn1", 0, 100)
    upload(root, [TestJob { id: "1" }, TestJob { id: "2" }, TestJob { id: "3", owner: "bo" }])
    _ = simulate(only: [], () => tasks.map_index(4, i => {
      match i {
        0 => answer(ann, ["1", "2"].map(job => TestAnswer { job, checked: [notice] }))
        1 => answer(bo, [TestAnswer { job: "3", discarded: true }])
        2 => upload(root, ["4", "5"].map(id => TestJob { id, owner: "cy" }))
        else => {}
      }

      // Each caller sees its own write, and each of the others whole or not at all.
      shown = owners_in(root, notice)
      expect shown.contains("ann 2/0/0") or (i != 0 and shown.contains("ann 2/0/2"))
      expect shown.contains("bo 1/0/0") or (i != 1 and shown.contains("bo 1/0/1"))
      expect shown.contains("cy 2/0/2") or (i != 2 and not shown.contains("cy"))
      shown
    }))

    expect owners_in(root, notice) == "cy 2/0/2, ann 2/0/0, bo 1/0/0"
  })
}

test "whatever fails, racing answers are each saved whole, and kept once acknowledged" {
  with_server(() => {
    root = log_in("root")
    ann = add_user(root, "ann")
    upload(root, [TestJob { id: "1" }, TestJob { id: "2" }])
    replies = simulate(() => tasks.map_index(2, i => {
      try_answers(ann, ["1", "2"].map(job => TestAnswer { job, note: "from {i}" }))
    }))

    power_loss()
    start([])
    expect answer_of(ann, "1") == answer_of(ann, "2")
    if replies.any(reply => reply.end is :status(200)) { expect answer_of(ann, "1") is not none }
  })
}

fn send_pair(root: TestClient) -> Reply {
  root.post("/jobs", upload_json([
    TestJob { id: "1" },
    TestJob { id: "2", machines: "cn2", inputs: ["1"] },
  ]))
}

fn send_notice(root: TestClient) -> Reply {
  root.with_header("idempotency-key", "k").post("/notices", notice_json("cn1", at(0), at(9), true))
}

test "whatever fails, what was acknowledged is kept, an upload is whole, and a retry is harmless" {
  with_server(() => {
    root = log_in("root")
    ann = add_user(root, "ann")
    replies = simulate(() => tasks.map_index(2, i => if i == 0 {
      send_pair(root)
    } else {
      send_notice(root)
    }))

    expect ann.get("/jobs/1").status() == ann.get("/jobs/2").status()
    if replies[0].end is :status(200) { expect ann.get("/jobs/1").status() == 200 }
    if replies[1].end is :status(201) { expect ann.get("/notices").int_at("notices.size") == 1 }

    expect send_pair(root).status() == 200 and send_notice(root).status() == 201
    power_loss()
    start([])
    expect ann.get("/notices").int_at("notices.size") == 1
    expect listed(ann) == ["2 downstream", "1 direct"]
  })
}

// These find every route by themselves, including any that's added later.

// Racks and notices are the center's, and no one researcher's.
fn with_center(scene: fn()) {
  with_server(() => {
    root = log_in("root")
    _ = root.put("/racks/r1", `{"machines":"cn[1-2]"}`)
    _ = post_notice(root, "@r1", 0, 50)
    _ = root.post("/notices/{post_notice(root, "cn1", 0, 9)}/withdraw", "")
    scene()
  })
}

// A customer is a researcher who leads a project, and has an affected job in it.
fn set_up_customer(name: Str) -> Customer {
  root = log_in("root")
  (researcher, spare) = (add_user(root, name), log_in(name))

  // A new password ends an account's sessions, so those requests go to one that nobody else uses.
  (other, password) = ("{name}-other", "{name}-other password")
  _ = add_user(root, other).put(
    "/me/password",
    json.object().put("old_password", password).put("password", password).finish(),
  )
  changes = json.object().put("role", "researcher").put("password", password).put("disabled", false)
  _ = root.patch("/accounts/{other}", changes.finish())

  project = "{name}-project"
  _ = root.put("/projects/{project}", json.object().put("leaders", [name]).finish())
  upload(root, [
    TestJob { id: "{name}-solve", owner: name, project },
    TestJob { id: "{name}-plot", owner: name, project, machines: "cn3", inputs: ["{name}-solve"] },
  ])

  // The earlier notice is the one that stands, and so has owners.
  _ = researcher.get("/notices/{researcher.get("/notices").text_at("notices.1.id")}")
  notice = researcher.get("/notices").text_at("notices.0.id")
  answer(researcher, [
    TestAnswer { job: "{name}-plot", checked: [notice], discarded: true, note: "{name} reran it" },
  ])

  _ = researcher.get("/jobs/{name}-plot")
  _ = researcher.get("/inbox?from={at(0)}&to={at(9)}")
  _ = researcher.get("/projects/{project}/totals?from={at(0)}&to={at(9)}")
  Customer {
    people: [researcher],
    staff: [root],
    staff_only: [
      "/accounts/*",
      "POST /jobs",
      "POST /notices/*",
      "PUT /projects/*",
      "PUT DELETE /racks/*",
    ],
    leavers: [(spare, spare.new_request("POST", "/logout", ""))],
  }
}

test "each route keeps researchers apart" {
  set_time_limit(5m)
  access_test.run(with_center, set_up_customer)
}

test "no sequence of requests breaks a rule, panics or gets a 500" (seed: request_search.Seed) {
  request_search.run(with_center, seed, set_up_customer)
}

// This tries each word of the scene in each input, so the scene is kept small.
test "nobody else can tell that Ann has an affected job" {
  set_time_limit(120s)
  two_worlds.run(with_server, worlds => {
    root = log_in("root")
    (ann, bo) = (add_user(root, "ann"), add_user(root, "bo"))
    notice = post_notice(root, "cn1", 0, 100)
    _ = root.put("/projects/fusion", `{"leaders":["bo"]}`)
    upload(root, [TestJob { id: "solve", owner: "bo", project: "fusion" }])
    secret = upload_json([TestJob { id: "plot", inputs: ["solve"] }])
    _ = worlds.secretly(owner: ann, outsiders: [bo, anonymous()], () => root.post("/jobs", secret))
    worlds.also_get(["/notices/{notice}"])
  })
}

// Bo's own job is in the same project, on the same machine and in the same period, but he doesn't
// lead it.
test "a colleague can't tell that Ann's job is exposed, or what the project's totals are" {
  set_time_limit(120s)
  two_worlds.run(with_server, worlds => {
    root = log_in("root")
    (ann, bo) = (add_user(root, "ann"), add_user(root, "bo"))
    _ = post_notice(root, "cn[1-2]", 0, 100)
    _ = root.put("/projects/climate", `{"leaders":["ann"]}`)
    upload(root, [TestJob { id: "solve", owner: "bo" }])
    secret = upload_json([TestJob { id: "plot", machines: "cn[1-2]" }])
    _ = worlds.secretly(owner: ann, outsiders: [bo], () => root.post("/jobs", secret))
    worlds.also_get(["/inbox?limit=1", "/jobs/plot", "/projects/climate/totals"])
  })
}

// Bo leads another project, and his job there used the results of the one that Ann answers.
test "a colleague can't tell that Ann has answered a job" {
  set_time_limit(120s)
  two_worlds.run(with_server, worlds => {
    root = log_in("root")
    (ann, bo) = (add_user(root, "ann"), add_user(root, "bo"))
    notice = post_notice(root, "cn1", 0, 100)
    _ = root.put("/projects/fusion", `{"leaders":["bo"]}`)
    upload(root, [
      TestJob { id: "solve" },
      TestJob { id: "plot", owner: "bo", project: "fusion", machines: "cn2", inputs: ["solve"] },
    ])

    secret = TestAnswer { job: "solve", checked: [notice], discarded: true, note: "rerun" }
    _ = worlds.secretly(owner: ann, outsiders: [bo], () => try_answers(ann, [secret]))
    worlds.also_get(["/notices/{notice}"])
  })
}
