// Answers, and what they leave open.
import json
import server/scenarios { anonymous }
import ../main { with_server }
import ./helpers {
  TestAnswer, TestJob, add_user, answer, answer_of, counts_in, just_discarded, listed, log_in,
  open_on, post_notice, try_answers, upload, upload_json,
}

with scenarios

test "an entry replaces a job's whole answer, and one that says nothing removes it" {
  with_server(() => {
    root = log_in("root")
    ann = add_user(root, "ann")
    upload(root, [TestJob { id: "1" }])

    // Neither of these reaches the job, and one doesn't stand.
    (first, second) = (post_notice(root, "cn8", 0, 9), post_notice(root, "cn9", 0, 9))
    _ = root.post("/notices/{first}/withdraw", "")
    answer(ann, [TestAnswer { job: "1", checked: [second, first, second], note: "fine" }])
    expected =
      json.object().put("checked", [first, second]).put("discarded", false).put("note", "fine")
    expect answer_of(ann, "1") == expected.finish() and answer_of(root, "1") == answer_of(ann, "1")

    answer(ann, [TestAnswer { job: "1", discarded: true }])
    expect answer_of(ann, "1") == just_discarded
    answer(ann, [TestAnswer { job: "1", note: "é".repeat(250) }])
    expect ann.get("/jobs/1").text_at("answer.note").size == 500

    nothing = each(`{"job":"1"}`, `{"job":"1","checked":[],"discarded":false,"note":""}`)
    for _ in 0..2 {
      expect ann.post("/answers", `{"answers":[` + nothing + "]}").int_at("saved") == 1
      expect answer_of(ann, "1") is none
    }

    answer(ann, [])
  })
}

test "for every role, someone else's job gets the 404 of one that doesn't exist" {
  with_server(() => {
    root = log_in("root")
    bob = add_user(root, "bob", each("researcher", "scheduler", "operator", "admin"))
    upload(root, [TestJob { id: "a" }, TestJob { id: "c", owner: "Bob" }])
    own = TestAnswer { job: "c", discarded: true }
    missing = try_answers(bob, [own, TestAnswer { job: "nope", discarded: true }])
    for job in ["a", "", "../a", "n".repeat(10_000)] {
      for discarded in [true, false] {
        refused = try_answers(bob, [own, TestAnswer { job, discarded }])
        expect refused.status() == 404 and refused.body == missing.body
      }
    }

    expect answer_of(root, "a") is none and answer_of(root, "c") is none
    expect try_answers(anonymous(), [own]).status() == 401
    answer(bob, [own])
  })
}

test "one bad entry refuses the whole request" {
  with_server(() => {
    root = log_in("root")
    ann = add_user(root, "ann")
    upload(root, [TestJob { id: "1" }, TestJob { id: "2" }])
    for (bad, status) in [
      (TestAnswer { job: "2", checked: ["nope"] }, 404),
      (TestAnswer { job: "2", checked: ["n".repeat(10_000)] }, 404),
      (TestAnswer { job: "1" }, 400),
      (TestAnswer { job: "2", note: "é".repeat(250) + "!" }, 400),
    ] {
      expect try_answers(ann, [TestAnswer { job: "1", discarded: true }, bad]).status() == status
      expect answer_of(ann, "1") is none
    }
  })
}

test "a request's answers may take 8 MB" {
  with_server(() => {
    root = log_in("root")
    empty = `{"answers":[]}`
    largest = empty + " ".repeat(8_000_000 - empty.size)
    expect root.post("/answers", largest).status() == 200
    expect root.post("/answers", largest + " ").status() == 413
  })
}

test "an answer is gone for good once its job's record changes, and not before" {
  with_server(() => {
    root = log_in("root")
    ann = add_user(root, "ann")
    job = TestJob { id: "1" }
    changed = each(
      TestJob { ..job, owner: "bo" },
      TestJob { ..job, project: "fusion" },
      TestJob { ..job, machines: "cn2" },
      TestJob { ..job, end: 99 },
      TestJob { ..job, inputs: ["2"] },
    )
    upload(root, [job, TestJob { id: "2" }])
    answer(ann, ["1", "2"].map(id => TestAnswer { job: id, discarded: true }))
    upload(root, [job], replace: true)
    expect root.post("/jobs", upload_json([changed])).status() == 409
    expect answer_of(ann, "1") == just_discarded

    for record in [changed, job] {
      upload(root, [record], replace: true)
      expect answer_of(root, "1") is none and answer_of(root, "2") == just_discarded
    }
  })
}

test "a notice stays open until its owner has checked it on every chain by which it comes" {
  with_server(() => {
    root = log_in("root")
    (ann, bo) = (add_user(root, "ann"), add_user(root, "bo"))
    notice = post_notice(root, "cn9", 0, 100)
    upload(root, [
      TestJob { id: "solve", owner: "bo", machines: "cn9" },
      TestJob { id: "left", inputs: ["solve"] },
      TestJob { id: "right", inputs: ["solve"] },
      TestJob { id: "plot", inputs: ["left", "right"] },
      TestJob { id: "hit", machines: "cn9", inputs: ["plot"] },
    ])

    answer(bo, [TestAnswer { job: "solve", checked: [notice] }])
    answer(ann, [
      TestAnswer { job: "left", checked: [notice] },
      TestAnswer { job: "right", discarded: true },
    ])
    expect open_on(ann, "right").is_empty() and open_on(ann, "plot") == [notice]

    answer(ann, [TestAnswer { job: "right", checked: [notice], discarded: true }])
    expect open_on(ann, "plot").is_empty() and open_on(ann, "hit") == [notice]
    expect ann.get("/inbox").int_at("open_jobs") == 1
  })
}

test "an open job in a cycle is never first, and a check opens the way" {
  with_server(() => {
    root = log_in("root")
    ann = add_user(root, "ann")
    notice = post_notice(root, "cn9", 0, 100)
    upload(root, [
      TestJob { id: "1", machines: "cn9", inputs: ["2"] },
      TestJob { id: "2", owner: "bo", inputs: ["1"] },
      TestJob { id: "3", machines: "cn9", inputs: ["2"] },
    ])

    expect listed(ann, "show=open") == ["3 direct", "1 direct"]
      and listed(ann, "show=first").is_empty()
    answer(ann, [TestAnswer { job: "1", checked: [notice] }])
    expect listed(ann, "show=first") == ["3 direct"]
    expect ann.get("/inbox?show=all").body == ann.get("/inbox").body
    for show in ["new", "", "Open", "open,first"] {
      expect ann.get("/inbox?show={show}").status() == 400
    }
  })
}

test "a check also closes a notice that a late record brings by another input" {
  with_server(() => {
    root = log_in("root")
    ann = add_user(root, "ann")
    upload(root, [
      TestJob { id: "a", end: 10 },
      TestJob { id: "b", machines: "cn2", start: 20, end: 30, inputs: ["a", "x"] },
    ])

    answer(ann, [TestAnswer { job: "b", checked: [post_notice(root, "cn1", 0, 20)] }])
    upload(root, [TestJob { id: "x", owner: "bob", start: 10, end: 20 }])
    b = ann.get("/jobs/b")
    expect b.json_at("affected_inputs") == `["a","x"]` and b.json_at("missing_inputs") == "[]"
    expect open_on(ann, "b").is_empty() and counts_in(ann) == [1, 1, 1]
  })
}
