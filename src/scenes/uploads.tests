// Uploading and correcting jobs' records.
import server/scenarios { TestClient }
import ../blocks
import ../main { with_server }
import ./helpers { TestJob, add_user, log_in, upload_json }

with scenarios

test "only the scheduler uploads, and a repeated record changes nothing" {
  with_server(() => {
    root = log_in("root")
    scheduler = add_user(root, "slurm", "scheduler")
    first = upload_json([TestJob { id: "1", machines: "cn[1-2]", inputs: ["a", "b"] }])
    for other in [add_user(root, "ann"), add_user(root, "olga", "operator")] {
      expect other.post("/jobs", first).status() == 403
    }

    expect scheduler.post("/jobs", first).body == `{"added":1,"replaced":0,"unchanged":0}`
    respelled = TestJob { id: "1", owner: "Ann", machines: "cn2,CN1", inputs: ["b", "a", "b"] }
    again = scheduler.post("/jobs", upload_json([respelled, TestJob { id: "2[7].head" }]))
    expect again.body == `{"added":1,"replaced":0,"unchanged":1}`
  })
}

test "a different record for an id is refused, unless it's sent as a correction" {
  with_server(() => {
    root = log_in("root")
    _ = root.post("/jobs", upload_json([TestJob { id: "1" }]))
    jobs = [TestJob { id: "2" }, TestJob { id: "1", owner: "bo" }]
    refused = root.post("/jobs", upload_json(jobs))
    expect refused.status() == 409 and refused.text_at("names") == "1"
    expect root.post("/jobs", upload_json(jobs, replace: true)).body
      == `{"added":1,"replaced":1,"unchanged":0}`
  })
}

test "one bad record refuses the whole upload, and is named" {
  with_server(() => {
    root = log_in("root")
    good = TestJob { id: "1" }
    last = blocks.max_second - 1_798_761_600
    for (bad, field) in [
      (TestJob { id: "1" }, "id"),
      (TestJob { id: "a/b" }, "id"),
      (TestJob { id: "2", owner: "" }, "owner"),
      (TestJob { id: "2", machines: "cn[1" }, "machines"),
      (TestJob { id: "2", machines: "@r1" }, "machines"),
      (TestJob { id: "2", start: 101 }, "end"),
      (TestJob { id: "2", start: last, end: last }, "start"),
      (TestJob { id: "2", inputs: ["2"] }, "inputs"),
    ] {
      reply = root.post("/jobs", upload_json([good, bad]))
      expect reply.status() == 400 and reply.text_at("field") == "jobs[1].{field}"
    }

    expect root.post("/jobs", upload_json([good])).int_at("added") == 1
  })
}

// The scheduler may be refused an id, but only as the upload comes, while it can still choose
// another.
fn expect_readable_if_accepted(root: TestClient, id: Str) {
  reply = root.post("/jobs", upload_json([TestJob { id }]))
  if reply.status() == 200 {
    job = root.get("/jobs/{id.percent_encode()}")
    expect job.status() == 200 and job.text_at("id") == id
  } else {
    expect reply.status() == 400 and reply.text_at("field") == "jobs[0].id"
  }
}

test "no job is stored under an id that a path would take for dots" {
  with_server(() => expect_readable_if_accepted(log_in("root"), each("7;.", `head\..\7`)))
}

type IdPart = letter | dot | two_dots | escaped_dot | mark

test "any job that's accepted can be read by its id" (parts: [IdPart; 4]) {
  with_server(() => {
    root = log_in("root")
    for byte in 0..128 {
      mark = Char(u8(byte))
      if u8(byte).is_letter() or mark.is_digit() { continue }
      expect_readable_if_accepted(
        root,
        parts
          .map(part => match part {
            :letter => "x"
            :dot => "."
            :two_dots => ".."
            :escaped_dot => "%2e"
            :mark => "{mark}"
          })
          .join(""),
      )
    }
  })
}
