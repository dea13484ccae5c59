// A study of five jobs, which its owners work through. Each stage goes on from the one before.
import json
import server/scenarios { TestClient, kill, start }
import ../main { with_server }
import ./helpers {
  TestAnswer, TestJob, add_user, answer, answer_of, at, clock, counts_in, ids_in, just_discarded,
  listed, log_in, open_on, post_notice, study_job, try_answers, upload,
}

with scenarios

data Study { root: TestClient, ann: TestClient, bob: TestClient, n: Text, m: Text = "" }

fn Study.discarded(self, query: Str = "") -> Int {
  @ann.get("/projects/p/totals?{query}").int_at("machine_seconds.discarded")
}

fn begin_study() -> Study {
  root = log_in("root")
  (ann, bob) = (add_user(root, "ann"), add_user(root, "bob"))
  _ = root.put("/projects/p", `{"leaders":["ann"]}`)
  upload(root, [
    study_job("a", "cn[1-2]", clock(10)),
    study_job("b", "cn3", clock(11), ["a"]),
    study_job("e", "cn3", clock(11, 30), ["a"]),
    TestJob { ..study_job("c", "cn3", clock(12), ["b"]), owner: "bob" },
    study_job("d", "cn3", clock(13), ["c"]),
  ])

  n = post_notice(root, "cn1", clock(10), clock(10, 30))
  expect counts_in(ann) == [1, 3, 4] and ids_in(ann, "show=open") == "d e b a"
  for id in ["d", "e", "b", "a"] {
    expect open_on(ann, id) == [n] and answer_of(ann, id) is none
  }

  expect ids_in(ann, "show=first") == "a" and counts_in(ann, "show=first") == [1, 3, 4]
  later = "show=first&from={at(clock(11))}"
  expect ids_in(ann, later) == "" and counts_in(ann, later) == [0, 3, 3]
  expect ids_in(bob, "show=first") == "c"
  expect ann.get("/projects/p/totals").json_at("machine_seconds")
    == `{"exposed":1800,"direct":7200,"downstream":10800,"total":18000,"discarded":0}`
  Study { root, ann, bob, n }
}

fn Study.check_the_source(self) {
  (all, bobs, totals) = (listed(@ann), @bob.get("/inbox").body, @ann.get("/projects/p/totals").body)
  answer(@ann, [TestAnswer { job: "a", checked: [@n] }])
  expect counts_in(@ann) == [1, 3, 0] and ids_in(@ann, "show=open") == ""
  expect listed(@ann) == all and all.size == 4
  expect answer_of(@ann, "a") == json.object().put("checked", [@n]).put("discarded", false).finish()
  expect @bob.get("/inbox").body == bobs and @ann.get("/projects/p/totals").body == totals

  operator = add_user(@root, "olga", "operator")
  expect open_on(operator, "d").is_empty() and open_on(operator, "c") == [@n]
}

fn Study.meet_a_second_notice(edit self) {
  @m = post_notice(@root, "cn2", clock(10, 15), clock(10, 45))
  for id in ["a", "b", "d", "e"] { expect open_on(@ann, id) == [@m] }
  expect open_on(@bob, "c") == [@n, @m] and counts_in(@ann, "notice={@n}") == [1, 3, 0]
  answer(@ann, [TestAnswer { job: "b", checked: [@m] }])
  expect ids_in(@ann, "show=open") == "e a"
}

fn Study.discard(self) {
  answer(@ann, [TestAnswer { job: "a", discarded: true, note: "rerun as a2" }])
  expect @ann.get("/jobs/a").text_at("status") == "direct" and open_on(@ann, "a").is_empty()
  expect open_on(@ann, "e") == [@n, @m]
    and open_on(@ann, "b") == [@n]
    and open_on(@ann, "d") == [@n]
  expect ids_in(@ann, "show=first") == "e b" and @discarded() == 7_200

  answer(@ann, ["b", "e"].map(job => TestAnswer { job, discarded: true }))
  for is_restarted in [false, true] {
    if is_restarted {
      kill()
      start([])
    }

    expect ids_in(@ann, "show=open") == "d" and ids_in(@ann, "show=first") == "d"
    expect open_on(@ann, "d") == [@n, @m]
    expect answer_of(@ann, "a") == `{"checked":[],"discarded":true,"note":"rerun as a2"}`
    expect @discarded() == 12_600 and @discarded("from={at(clock(11))}") == 5_400
  }
}

fn Study.replace_a_record(self) {
  b = study_job("b", "cn3", clock(11), ["a"])
  upload(@root, [b], replace: true)
  expect answer_of(@ann, "b") == just_discarded
  for record in [TestJob { ..b, end: clock(11, 45) }, b] {
    upload(@root, [record], replace: true)
    expect answer_of(@ann, "b") is none and open_on(@ann, "b") == [@n, @m]
    expect ids_in(@ann, "show=first") == "b" and @discarded() == 10_800
  }

  expect @ann.post("/answers", `{"answers":[{"job":"e"}]}`).status() == 200
  expect answer_of(@ann, "e") is none and @discarded() == 7_200
}

fn Study.be_refused(self) {
  missing = try_answers(@bob, ["c", "nope"].map(job => TestAnswer { job, discarded: true }))
  for refused in [
    try_answers(@bob, ["c", "a"].map(job => TestAnswer { job, discarded: true })),
    try_answers(@root, [TestAnswer { job: "a", discarded: true }]),
  ] {
    expect refused.status() == 404 and refused.body == missing.body
  }

  expect answer_of(@bob, "c") is none
  expect try_answers(@ann, [TestAnswer { job: "d", checked: ["nope"] }]).status() == 404
  expect try_answers(@ann, [TestAnswer { job: "d" }, TestAnswer { job: "d" }]).status() == 400
  expect try_answers(@ann, [TestAnswer { job: "d", note: "n".repeat(501) }]).status() == 400
  expect @ann.get("/inbox?show=new").status() == 400
}

fn Study.get_a_late_input(self) {
  answer(@ann, [TestAnswer { job: "d", checked: [@n, @m] }])
  upload(@root, [study_job("f", "cn4", clock(15), ["d", "g"])])
  expect @ann.get("/jobs/f").text_at("status") == "downstream" and open_on(@ann, "f").is_empty()

  upload(@root, [
    TestJob { ..study_job("g", "cn1", clock(10, 20)), owner: "bob", end: clock(10, 25) },
  ])
  expect open_on(@ann, "f") == [@n] and ids_in(@ann, "show=first") == "e b"
  _ = @root.post("/notices/{@n}/withdraw", "")
  expect open_on(@ann, "f").is_empty()
  expect @ann.get("/jobs/d").json_at("answer.checked") == json.encode([@n, @m])
}

test "a researcher works through an inbox, as notices and records keep coming" {
  with_server(() => {
    var study = begin_study()
    study.check_the_source()
    study.meet_a_second_notice()
    study.discard()
    study.replace_a_record()
    study.be_refused()
    study.get_a_late_input()
  })
}
