// Projects' leaders and totals.
import server/scenarios { anonymous, kill, start }
import ../main { with_server }
import ./helpers {
  TestAnswer, TestJob, add_user, answer, at, log_in, post_notice, says_no_jobs, upload,
}

with scenarios

test "a project's leaders are stored once each, in lower case" {
  with_server(() => {
    leaders = `{"leaders":["Bo","ann","bo"]}`
    expect anonymous().put("/projects/climate", leaders).status() == 401
    expect log_in("root").put("/projects/climate", leaders).json_at("leaders") == `["ann","bo"]`
  })
}

test "a project's leaders get its totals, and other researchers don't" {
  with_server(() => {
    root = log_in("root")
    (ann, lee) = (add_user(root, "ann"), add_user(root, "lee"))
    upload(root, [
      TestJob { id: "solve", machines: "cn[1-4]" },
      TestJob { id: "plot", owner: "bo", start: 100, end: 130, inputs: ["solve"] },
      TestJob { id: "clear", machines: "cn5" },
      TestJob { id: "theirs", project: "climate2", machines: "cn6" },
    ])

    first = post_notice(root, "cn[1-2,6]", 0, 60)
    _ = post_notice(root, "cn2", 40, 80)
    expect lee.get("/projects/climate/totals").status() == 404
    _ = root.put("/projects/climate", `{"leaders":["Lee"]}`)

    totals = lee.get("/projects/climate/totals")
    expect totals.int_at("direct_jobs") == 1 and totals.int_at("downstream_jobs") == 1
    expect totals.json_at("machine_seconds")
      == `{"exposed":140,"direct":400,"downstream":30,"total":430,"discarded":0}`
    expect lee.get("/projects/climate/totals?notice={first}").int_at("machine_seconds.exposed")
      == 120
    expect lee.get("/projects/climate/totals?from={at(1)}").int_at("machine_seconds.total") == 30

    expect lee.get("/projects").text_at("projects.0.name") == "climate"
    expect ann.get("/projects").int_at("projects.size") == 0
    expect ann.get("/projects/climate/totals").status() == 404
    expect lee.get("/projects/climate2/totals").status() == 404
    expect root.get("/projects/climate2/totals").int_at("machine_seconds.total") == 100
    expect root.get("/projects/climat/totals").status() == 404

    _ = root.put("/projects/climate", `{"leaders":[]}`)
    expect lee.get("/projects/climate/totals").status() == 404
  })
}

test "a project that no job has says so, for as long as that's true" {
  with_server(() => {
    root = log_in("root")
    (ann, bob) = (add_user(root, "ann"), add_user(root, "bob"))
    upload(root, [TestJob { id: "a", end: 3_600 }])
    _ = post_notice(root, "cn1", 0, 1_800)
    zeros = `{"exposed":0,"direct":0,"downstream":0,"total":0,"discarded":0}`

    for typo in ["Climate", "climat", "climate2"] {
      expect says_no_jobs(root.put("/projects/{typo}", `{"leaders":["ann"]}`))
      mistaken = ann.get("/projects/{typo}/totals")
      expect says_no_jobs(mistaken) and mistaken.json_at("machine_seconds") == zeros
      expect bob.get("/projects/{typo}/totals").status() == 404
    }

    expect not says_no_jobs(root.put("/projects/climate", `{"leaders":["ann"]}`))
    hit = ann.get("/projects/climate/totals")
    expect not says_no_jobs(hit) and hit.int_at("machine_seconds.exposed") == 1_800
    expect hit.int_at("machine_seconds.total") == 3_600
    later = ann.get("/projects/climate/totals?from={at(86_400)}")
    expect not says_no_jobs(later) and later.json_at("machine_seconds") == zeros

    upload(root, [TestJob { id: "a", project: "Climate", end: 3_600 }], replace: true)
    if each(false, true) {
      kill()
      start([])
    }

    (moved_to, left) = (ann.get("/projects/Climate/totals"), ann.get("/projects/climate/totals"))
    expect not says_no_jobs(moved_to) and moved_to.int_at("machine_seconds.total") == 3_600
    expect says_no_jobs(left) and left.json_at("machine_seconds") == zeros
    expect not says_no_jobs(ann.get("/projects")) and not says_no_jobs(root.get("/projects"))
  })
}

test "the discarded total counts affected jobs' time once, whoever owns them" {
  with_server(() => {
    root = log_in("root")
    (ann, bo) = (add_user(root, "ann"), add_user(root, "bo"))
    upload(root, [
      TestJob { id: "solve", machines: "cn[1-2]" },
      TestJob { id: "plot", owner: "bo", start: 90, end: 130, inputs: ["solve"] },
      TestJob { id: "kept", machines: "cn3", inputs: ["solve"] },
      TestJob { id: "clear", machines: "cn4" },
    ])

    _ = post_notice(root, "cn2", 0, 10)
    late = post_notice(root, "cn1", 120, 125)
    answer(ann, ["solve", "clear"].map(job => TestAnswer { job, discarded: true }))
    answer(ann, [TestAnswer { job: "kept", note: "still looking" }])
    answer(bo, [TestAnswer { job: "plot", checked: [late], discarded: true }])
    for (query, seconds) in [
      ("", 230),
      ("notice={late}", 40),
      ("from={at(1)}", 40),
      ("to={at(1)}", 200),
    ] {
      expect root.get("/projects/climate/totals?{query}").int_at("machine_seconds.discarded")
        == seconds
    }
  })
}
