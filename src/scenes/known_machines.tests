// Which machines a notice may name, and which of them its reply warns of.
import json
import server/scenarios { TestClient }
import ../main { with_server }
import ./helpers { TestJob, at, log_in, notice_json, post_notice, upload }

with scenarios

// Posts a notice that has to be accepted, and returns its `machines_without_jobs`.
fn without_jobs(operator: TestClient, machines: Str, allow_unknown: Bool = false) -> Text? {
  reply = operator.post("/notices", notice_json(machines, at(0), at(9), allow_unknown))
  expect reply.status() == 201
  json.parse(reply.body).at("machines_without_jobs").opt_text()
}

// Posts a notice that has to be refused for its unknown machines, and returns them.
fn unknown_in(operator: TestClient, machines: Str) -> Text {
  reply = operator.post("/notices", notice_json(machines, at(0), at(9)))
  expect reply.status() == 400 and reply.text_at("error") == "unknown_machines"
  reply.text_at("names")
}

test "a notice with a name that nobody knows is refused" {
  with_server(() => {
    root = log_in("root")
    _ = root.put("/racks/r1", `{"machines":"cn[01-04]"}`)
    typo = root.post("/notices", notice_json("cn01,cn[2-3],r1", at(0), at(9)))
    expect typo.status() == 400 and typo.text_at("names") == "cn[2-3],r1"
    no_rack = root.post("/notices", notice_json("@r[1-2]", at(0), at(9), allow_unknown: true))
    expect no_rack.text_at("error") == "unknown_racks" and no_rack.text_at("names") == "r2"
    expect root.get("/notices").int_at("notices.size") == 0
    expect root.post("/notices", notice_json("cn01", at(0), at(9))).status() == 201
  })
}

test "a rack's name without its @ is never taken for a new machine" {
  with_server(() => {
    root = log_in("root")
    _ = root.put("/racks/r1", `{"machines":"cn[01-04]"}`)
    for refused in [
      root.post("/notices", notice_json("r1,gpu1", at(0), at(9), allow_unknown: true)),
      root.put("/racks/row1", `{"machines":"R1,cn05"}`),
    ] {
      expect refused.status() == 400
      expect refused.text_at("error") == "rack_as_machine" and refused.text_at("names") == "r1"
    }

    expect root.post("/notices", notice_json("r1", at(0), at(9))).status() == 400
  })
}

test "a machine can share its name with a rack" {
  with_server(() => {
    root = log_in("root")
    expect root.put("/racks/gpu1", `{"machines":"gpu1"}`).status() == 200
    expect root.put("/racks/big", `{"machines":"cn1"}`).status() == 200
    upload(root, [TestJob { id: "1", machines: "big" }])
    expect root.post("/notices", notice_json("gpu1,big", at(0), at(9))).status() == 201
    expect root.get("/jobs/1").text_at("status") == "direct"
  })
}

test "only the reply to a post says which of a notice's machines no job ran on" {
  with_server(() => {
    root = log_in("root")
    _ = root.put("/racks/r1", `{"machines":"cn[001-004]"}`)
    upload(root, [TestJob { id: "1", machines: "cn[001-002]" }])
    expect without_jobs(root, "cn1", allow_unknown: true) == "cn1"

    posted = root.post("/notices", notice_json("@r1", at(0), at(9)))
    expect posted.text_at("machines_without_jobs") == "cn[003-004]"
    path = "/notices/{posted.text_at("id")}"
    for other in [root.get(path), root.get("/notices"), root.post("{path}/withdraw", "")] {
      expect other.status() == 200 and not other.contains("machines_without_jobs")
    }

    year = 365 * 86_400
    later = root.post("/notices", notice_json("cn001", at(year), at(year + 9)))
    expect later.status() == 201 and not later.contains("machines_without_jobs")
  })
}

test "a notice doesn't make a machine known, whether it stands or not" {
  with_server(() => {
    root = log_in("root")
    _ = root.put("/racks/r1", `{"machines":"cn[001-004]"}`)
    upload(root, [TestJob { id: "1", machines: "cn[001-002]" }])
    expect unknown_in(root, "cn1") == "cn1"
    id = post_notice(root, "cn1", 0, 9)
    expect unknown_in(root, "cn1") == "cn1"
    expect root.post("/notices/{id}/withdraw", "").status() == 200
    expect unknown_in(root, "cn1") == "cn1"
  })
}

test "a rack's machines are forgotten once it's corrected or deleted" {
  with_server(() => {
    root = log_in("root")
    _ = root.put("/racks/r2", `{"machines":"cn[5-8]"}`)
    expect without_jobs(root, "@r2") == "cn[5-8]"
    _ = root.put("/racks/r2", `{"machines":"cn[005-008]"}`)
    expect unknown_in(root, "cn[5-6],cn007") == "cn[5-6]"
    expect without_jobs(root, "cn007") == "cn007"
    _ = root.delete("/racks/r2")
    expect unknown_in(root, "cn007") == "cn007"
  })
}

test "a notice matches a later job, whose machine is known until its record is replaced" {
  with_server(() => {
    root = log_in("root")
    (day, hour) = (86_400, 3_600)
    _ = post_notice(root, "gpu1", day, 2 * day)
    job = TestJob { id: "2", machines: "gpu1", start: day + 10 * hour, end: day + 11 * hour }
    upload(root, [job])
    verdict = root.get("/jobs/2")
    expect verdict.text_at("status") == "direct"
    expect verdict.int_at("exposed_machine_seconds") == 3_600
    expect root.post("/notices", notice_json("gpu1", at(2 * day), at(3 * day))).status() == 201

    upload(root, [TestJob { ..job, machines: "gpu2" }], replace: true)
    expect root.get("/jobs/2").text_at("status") == "clear"
    expect unknown_in(root, "gpu1") == "gpu1"
  })
}

test "a rack's name passes for a machine's only while a rack or a job has that machine" {
  with_server(() => {
    root = log_in("root")
    by_job = each(true, false)
    _ = post_notice(root, "r1", 0, 9)
    if by_job {
      upload(root, [TestJob { id: "1", machines: "r1" }])
    } else {
      _ = root.put("/racks/old", `{"machines":"r1"}`)
    }

    _ = root.put("/racks/r1", `{"machines":"cn[1-4]"}`)
    expect without_jobs(root, "r1", allow_unknown: true) == if by_job { none } else { some("r1") }
    expect root.put("/racks/row1", `{"machines":"r1"}`).status() == 200

    upload(root, [TestJob { id: "1", machines: "cn1" }], replace: true)
    for rack in ["old", "row1"] { _ = root.delete("/racks/{rack}") }
    for refused in [
      root.post("/notices", notice_json("r1,gpu1", at(0), at(9), allow_unknown: true)),
      root.put("/racks/row1", `{"machines":"r1,cn5"}`),
    ] {
      expect refused.text_at("error") == "rack_as_machine" and refused.text_at("names") == "r1"
    }
  })
}

test "a machine that's spelled another way is another machine, and nothing warns of it" {
  with_server(() => {
    root = log_in("root")
    upload(root, [
      TestJob { id: "a", machines: "cn007", end: 10 },
      TestJob { id: "b", machines: "cn007.hpc", end: 10 },
    ])

    posted = root.post("/notices", notice_json("cn007", at(0), at(10)))
    expect posted.status() == 201 and not posted.contains("machines_without_jobs")
    expect root.get("/jobs/a").text_at("status") == "direct"
    expect root.get("/jobs/b").text_at("status") == "clear"
  })
}
