// Whom a notice shows that it hit.
import server/scenarios { anonymous, kill, start }
import ../main { with_server }
import ./helpers {
  TestAnswer, TestJob, add_user, answer, at, clock, entries_in, log_in, notice_json, owners_in,
  post_notice, study_job, upload,
}

with scenarios

test "a notice shows whom it hit and who has yet to answer, as answers and records keep coming" {
  with_server(() => {
    root = log_in("root")
    (olga, ann, bob) =
      (add_user(root, "olga", "operator"), add_user(root, "ann"), add_user(root, "bob"))
    f = TestJob { ..study_job("f", "cn1", clock(10, 30)), owner: "dee", end: clock(11) }
    upload(root, [
      study_job("a", "cn[1-2]", clock(10)),
      study_job("b", "cn3", clock(11), ["a"]),
      TestJob { ..study_job("c", "cn3", clock(12), ["b"]), owner: "bob" },
      TestJob { ..study_job("d", "cn1", clock(10, 15)), owner: "bob", end: clock(10, 45) },
      TestJob { ..study_job("e", "cn4", clock(13), ["c"]), owner: "Cy" },
      f,
    ])

    n = post_notice(olga, "cn1", clock(10), clock(10, 30))
    expect owners_in(olga, n) == "ann 1/1/2, bob 1/1/2, cy 0/1/1"

    answer(ann, [TestAnswer { job: "a", checked: [n] }])
    expect owners_in(olga, n) == "bob 1/1/2, cy 0/1/1, ann 1/1/0"

    answer(bob, [TestAnswer { job: "d", discarded: true }])
    expect owners_in(olga, n) == "bob 1/1/1, cy 0/1/1, ann 1/1/0"
    answer(bob, [TestAnswer { job: "c", checked: [n] }])
    answered = "cy 0/1/1, ann 1/1/0, bob 1/1/0"
    expect owners_in(olga, n) == answered
    kill()
    start([])
    expect owners_in(olga, n) == answered

    m = post_notice(olga, "cn[2,4]", clock(10), clock(14))
    of_m = "ann 1/1/2, bob 0/1/1, cy 1/0/1"
    expect owners_in(olga, m) == of_m and owners_in(olga, n) == answered

    upload(root, [TestJob { ..f, start: clock(10, 29) }], replace: true)
    expect owners_in(olga, n) == "cy 0/1/1, dee 1/0/1, ann 1/1/0, bob 1/1/0"

    withdrawn = olga.post("/notices/{n}/withdraw", "")
    posted = olga.post("/notices", notice_json("cn3", at(clock(8)), at(clock(9))))
    for reply in [withdrawn, posted] {
      expect olga.get("/notices/{reply.text_at("id")}").body
        == reply.body.trim_suffix("}") + `,"owners":[]}`
    }

    expect owners_in(olga, m) == of_m
    expect [withdrawn, posted, olga.get("/notices")].all(reply => not reply.contains("owners"))
    expect olga.get("/notices/nope").status() == 404
  })
}

test "a researcher gets only their own entry in a notice's owners, even as a project's leader" {
  with_server(() => {
    root = log_in("root")
    (ann, lee) = (add_user(root, "Ann"), add_user(root, "lee"))
    _ = root.put("/projects/climate", `{"leaders":["ann","lee"]}`)
    notice = post_notice(root, "cn1", 0, 100)
    upload(root, [
      TestJob { id: "solve", owner: "ann2" },
      TestJob { id: "plot", machines: "cn2", inputs: ["solve"] },
    ])

    expect owners_in(ann, notice) == "ann 0/1/1" and owners_in(lee, notice) == ""
    for role in ["scheduler", "operator", "admin"] {
      expect owners_in(add_user(root, "the-{role}", role), notice) == "ann 0/1/1, ann2 1/0/1"
    }

    expect ann.get("/notices/nope").status() == 404
    expect anonymous().get("/notices/{notice}").status() == 401
  })
}

test "owners with as many open jobs go in byte order" {
  with_server(() => {
    root = log_in("root")
    notice = post_notice(root, "cn1", 0, 100)
    upload(root, ["ab", "A_b", "a9", "a10", "a-b", "a", "Z"].map(owner => TestJob {
      id: owner,
      owner,
    }))

    expect entries_in(root, notice).map(entry => entry.owner).join(" ") == "a a-b a10 a9 a_b ab z"
  })
}
