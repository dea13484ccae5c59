// The requests and readings that several subjects' scenes share.
import json
import time
import server/scenarios { Reply, TestClient, anonymous, as_user }

// Accounts.

pub fn try_login(name: Str, password: Str) -> Reply {
  anonymous().post("/login", json.object().put("name", name).put("password", password).finish())
}

pub fn log_in(name: Str) -> TestClient {
  as_user(name).with_login(try_login(name, "{name} password"))
}

pub fn account_json(name: Str, role: Str) -> Text {
  json.object().put("name", name).put("password", "{name} password").put("role", role).finish()
}

pub fn add_user(root: TestClient, name: Str, role: Str = "researcher") -> TestClient {
  expect root.post("/accounts", account_json(name, role)).status() == 201
  log_in(name)
}

// Notices.

// The time that's this many seconds after the start of 2027.
pub fn at(seconds: Int) -> Text {
  "{time.Timestamp.of(Moment.from_seconds(1_798_761_600 + seconds))}"
}

pub fn notice_json(machines: Str, start: Str, end: Str, allow_unknown: Bool = false) -> Text {
  json.object()
    .put("summary", "Bad memory")
    .put("machines", machines)
    .put("start", start)
    .put("end", end)
    .put("allow_unknown_machines", allow_unknown)
    .finish()
}

// Returns the notice's id.
pub fn post_notice(operator: TestClient, machines: Str, start: Int, end: Int) -> Text {
  reply = operator.post("/notices", notice_json(machines, at(start), at(end), allow_unknown: true))
  expect reply.status() == 201
  reply.text_at("id")
}

// Jobs.

pub data TestJob {
  id: Text,
  owner: Text = "ann",
  project: Text = "climate",
  machines: Text = "cn1",
  start: Int = 0,
  end: Int = 100,
  inputs: List<Text> = [],
}

pub fn upload_json(jobs: [TestJob], replace: Bool = false) -> Text {
  records = jobs.map(job => {
    json.object()
      .put("id", job.id)
      .put("owner", job.owner)
      .put("project", job.project)
      .put("machines", job.machines)
      .put("start", at(job.start))
      .put("end", at(job.end))
      .put("inputs", job.inputs)
      .finish()
  })

  `{"jobs":[` + records.join(",") + `],"replace":` + "{replace}}"
}

pub fn upload(scheduler: TestClient, jobs: [TestJob], replace: Bool = false) {
  expect scheduler.post("/jobs", upload_json(jobs, replace)).status() == 200
}

// The second at this time on 2027-01-02.
pub fn clock(hour: Int, minute: Int = 0) -> Int { 86_400 + hour * 3_600 + minute * 60 }

// An hour-long job of the project "p".
pub fn study_job(id: Str, machines: Str, start: Int, take inputs: List<Text> = []) -> TestJob {
  TestJob { id, project: "p", machines, start, end: start + 3_600, inputs }
}

// Answers.

pub data TestAnswer {
  job: Text,
  checked: List<Text> = [],
  discarded: Bool = false,
  note: Text? = none,
}

pub TestAnswer is json.Json

pub fn try_answers(owner: TestClient, entries: [TestAnswer]) -> Reply {
  owner.post("/answers", `{"answers":` + json.encode(entries) + "}")
}

pub fn answer(owner: TestClient, entries: [TestAnswer]) {
  reply = try_answers(owner, entries)
  expect reply.status() == 200 and reply.body == json.object().put("saved", entries.size).finish()
}

// Returns the job's answer as JSON, if it has one.
pub fn answer_of(reader: TestClient, id: Str) -> Text? {
  job = reader.get("/jobs/{id}")
  expect job.status() == 200
  if job.contains(`"answer"`) { job.json_at("answer") } else { none }
}

pub const just_discarded = `{"checked":[],"discarded":true}`

// Reports.

// Returns each listed job's id and status, from all of the pages.
pub fn listed(researcher: TestClient, query: Str = "") -> List<Text> {
  var lines = List<Text>(), cursor = ""
  loop {
    page = json.parse(researcher.get("/inbox?cursor={cursor}&{query}").body)
    for job in page.at("jobs").items() {
      lines.push("{job.at("id").text()} {job.at("status").text()}")
    }

    cursor = page.at("next").opt_text() else return lines
  }
}

pub fn ids_in(owner: TestClient, query: Str) -> Text {
  listed(owner, query).map(line => "{line.cut(' ').0}").join(" ")
}

// Returns the inbox's counts of direct, downstream and open jobs.
pub fn counts_in(owner: TestClient, query: Str = "") -> List<Int> {
  page = owner.get("/inbox?{query}")
  [page.int_at("direct_jobs"), page.int_at("downstream_jobs"), page.int_at("open_jobs")]
}

pub fn open_on(reader: TestClient, id: Str) -> List<Text> {
  json.decode<List<Text>>(reader.get("/jobs/{id}").json_at("open_notices"))
}

pub data OwnerEntry { owner: Text, direct_jobs: Int, downstream_jobs: Int, open_jobs: Int }
pub OwnerEntry is json.Json

pub fn entries_in(reader: TestClient, notice: Str) -> List<OwnerEntry> {
  json.decode_strict<List<OwnerEntry>>(reader.get("/notices/{notice}").json_at("owners"))
}

// Writes each entry as "owner direct/downstream/open".
pub fn owners_in(reader: TestClient, notice: Str) -> Text {
  entries_in(reader, notice)
    .map(entry => "{entry.owner} {entry.direct_jobs}/{entry.downstream_jobs}/{entry.open_jobs}")
    .join(", ")
}

// The field is either true or left out.
pub fn says_no_jobs(reply: Reply) -> Bool {
  expect reply.status() == 200
  if not reply.contains("no_jobs") { return false }
  expect reply.json_at("no_jobs") == "true"
  true
}
