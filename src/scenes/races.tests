// Several callers at once, and failures.
import tasks
import server/scenarios { Reply, TestClient, power_loss, start }
import ../main { with_server }
import ./helpers {
  TestAnswer, TestJob, add_user, answer, answer_of, at, listed, log_in, notice_json, owners_in,
  post_notice, try_answers, upload, upload_json,
}

with scenarios

test "uploads and a notice that name the same new machines at once still match" {
  with_server(() => {
    root = log_in("root")
    ann = add_user(root, "ann")
    _ = simulate(only: [], () => tasks.map_index(3, i => {
      if i == 0 {
        _ = post_notice(root, "cn[2-3]", 0, 100)
      } else {
        upload(root, [TestJob { id: "{i}", machines: "cn[{i}-{i + 1}]" }])
      }

      ann.get("/inbox").status()
    }))

    expect ann.get("/jobs/1").text_at("exposures.0.machines") == "cn2"
    expect ann.get("/jobs/2").text_at("exposures.0.machines") == "cn[2-3]"
  })
}

test "a notice that races with a correction and a rack's change is accepted, with a true reply" {
  with_server(() => {
    root = log_in("root")
    _ = root.put("/racks/r1", `{"machines":"cn[1-2]"}`)
    upload(root, [TestJob { id: "1", machines: "cn1" }, TestJob { id: "2", machines: "cn[1,3]" }])
    keyed = root.with_header("idempotency-key", "k")
    replies = simulate(only: [], () => tasks.map_index(3, i => match i {
      0 => root.post("/jobs", upload_json([TestJob { id: "1", machines: "cn9" }], replace: true))
      1 => root.put("/racks/r1", `{"machines":"cn[1,3-4]"}`)
      else => keyed.post("/notices", notice_json("@r1", at(0), at(9)))
    }))

    // Job 2 was on cn1 and cn3 throughout.
    expect replies.map(reply => reply.status()) == [200, 200, 201]
    expect replies[2].text_at("machines_without_jobs")
      == if replies[2].text_at("machines") == "cn[1-2]" { "cn2" } else { "cn4" }
    expect root.get("/notices").int_at("notices.size") == 1
  })
}

test "a machine that stays in one rack is never taken for unknown while its other racks change" {
  with_server(() => {
    root = log_in("root")
    for rack in ["a", "b", "r1"] { _ = root.put("/racks/{rack}", `{"machines":"r1"}`) }
    statuses = simulate(only: [], () => tasks.map_index(3, i => match i {
      0 => root.delete("/racks/a").status()
      1 => root.put("/racks/b", `{"machines":"r1,cn1"}`).status()
      else => root.post("/notices", notice_json("r1", at(0), at(9))).status()
    }))

    expect statuses == [204, 200, 201]
  })
}

test "when two different records for an id race, only one is saved" {
  with_server(() => {
    root = log_in("root")
    statuses = simulate(only: [], () => tasks.map_index(2, i => {
      root.post("/jobs", upload_json([TestJob { id: "1", owner: "user{i}" }])).status()
    }))

    expect statuses.sorted() == [200, 409]
    expect root.get("/jobs/1").text_at("owner")
      == if statuses[0] == 200 { "user0" } else { "user1" }
  })
}

test "an answer that races with a change of owner never reaches the new owner" {
  with_server(() => {
    root = log_in("root")
    ann = add_user(root, "ann")
    upload(root, [TestJob { id: "1" }, TestJob { id: "2" }])
    statuses = simulate(only: [], () => tasks.map_index(2, i => if i == 0 {
      root.post("/jobs", upload_json([TestJob { id: "2", owner: "bo" }], replace: true)).status()
    } else {
      try_answers(ann, ["1", "2"].map(job => TestAnswer { job, discarded: true })).status()
    }))

    expect statuses[0] == 200 and statuses[1] is 200 | 404
    expect (answer_of(root, "1") is not none) == (statuses[1] == 200)
    expect answer_of(root, "2") is none
  })
}

test "a notice's owners are those of one moment, while answers and an upload race" {
  with_server(() => {
    root = log_in("root")
    (ann, bo) = (add_user(root, "ann"), add_user(root, "bo"))
    notice = post_notice(root, "cn1", 0, 100)
    upload(root, [TestJob { id: "1" }, TestJob { id: "2" }, TestJob { id: "3", owner: "bo" }])
    _ = simulate(only: [], () => tasks.map_index(4, i => {
      match i {
        0 => answer(ann, ["1", "2"].map(job => TestAnswer { job, checked: [notice] }))
        1 => answer(bo, [TestAnswer { job: "3", discarded: true }])
        2 => upload(root, ["4", "5"].map(id => TestJob { id, owner: "cy" }))
        else => {}
      }

      // Each caller sees its own write, and each of the others whole or not at all.
      shown = owners_in(root, notice)
      expect shown.contains("ann 2/0/0") or (i != 0 and shown.contains("ann 2/0/2"))
      expect shown.contains("bo 1/0/0") or (i != 1 and shown.contains("bo 1/0/1"))
      expect shown.contains("cy 2/0/2") or (i != 2 and not shown.contains("cy"))
      shown
    }))

    expect owners_in(root, notice) == "cy 2/0/2, ann 2/0/0, bo 1/0/0"
  })
}

test "whatever fails, racing answers are each saved whole, and kept once acknowledged" {
  with_server(() => {
    root = log_in("root")
    ann = add_user(root, "ann")
    upload(root, [TestJob { id: "1" }, TestJob { id: "2" }])
    replies = simulate(() => tasks.map_index(2, i => {
      try_answers(ann, ["1", "2"].map(job => TestAnswer { job, note: "from {i}" }))
    }))

    power_loss()
    start([])
    expect answer_of(ann, "1") == answer_of(ann, "2")
    if replies.any(reply => reply.end is :status(200)) { expect answer_of(ann, "1") is not none }
  })
}

fn send_pair(root: TestClient) -> Reply {
  root.post("/jobs", upload_json([
    TestJob { id: "1" },
    TestJob { id: "2", machines: "cn2", inputs: ["1"] },
  ]))
}

fn send_notice(root: TestClient) -> Reply {
  root.with_header("idempotency-key", "k").post("/notices", notice_json("cn1", at(0), at(9), true))
}

test "whatever fails, what was acknowledged is kept, an upload is whole, and a retry is harmless" {
  with_server(() => {
    root = log_in("root")
    ann = add_user(root, "ann")
    replies = simulate(() => tasks.map_index(2, i => if i == 0 {
      send_pair(root)
    } else {
      send_notice(root)
    }))

    expect ann.get("/jobs/1").status() == ann.get("/jobs/2").status()
    if replies[0].end is :status(200) { expect ann.get("/jobs/1").status() == 200 }
    if replies[1].end is :status(201) { expect ann.get("/notices").int_at("notices.size") == 1 }

    expect send_pair(root).status() == 200 and send_notice(root).status() == 201
    power_loss()
    start([])
    expect ann.get("/notices").int_at("notices.size") == 1
    expect listed(ann) == ["2 downstream", "1 direct"]
  })
}
