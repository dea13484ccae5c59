// Verdicts, and the inbox's pages.
import json
import server/scenarios
import ../main { with_server }
import ./helpers { TestJob, add_user, at, counts_in, ids_in, listed, log_in, post_notice, upload }

with scenarios

test "a job is direct only if it shared both a machine and a moment with the fault" {
  with_server(() => {
    root = log_in("root")
    ann = add_user(root, "ann")
    _ = post_notice(root, "cn[2-3]", 100, 200)
    upload(root, [
      TestJob { id: "before", machines: "cn2", start: 0, end: 100 },
      TestJob { id: "after", machines: "cn2", start: 200, end: 300 },
      TestJob { id: "elsewhere", machines: "cn[1,4],cn02", start: 100, end: 200 },
      TestJob { id: "first-second", machines: "cn[1-2]", start: 1, end: 101 },
      TestJob { id: "instant", machines: "cn3", start: 100, end: 100 },
      TestJob { id: "last-second", machines: "cn3", start: 199, end: 300 },
      TestJob { id: "instant-after", machines: "cn3", start: 200, end: 200 },
    ])

    expect listed(ann) == ["last-second direct", "instant direct", "first-second direct"]
  })
}

test "a verdict says what a job shared with each notice, and counts the time once" {
  with_server(() => {
    root = log_in("root")
    ann = add_user(root, "ann")
    upload(root, [
      TestJob { id: "7[1].head", machines: "cn[1-8]", start: 100, end: 200, inputs: ["lost"] },
    ])
    first = post_notice(root, "cn[1-2,9]", 0, 150)
    second = post_notice(root, "cn[2-3]", 120, 999)

    job = ann.get("/jobs/7%5B1%5D.head")
    expect job.text_at("status") == "direct" and job.text_at("machines") == "cn[1-8]"
    expect job.int_at("exposed_machine_seconds") == 50 + 100 + 80
    expect job.json_at("missing_inputs") == `["lost"]`
    for index, (notice, list, start, end) in [
      (first, "cn[1-2]", 100, 150),
      (second, "cn[2-3]", 120, 200),
    ] {
      expected = json.object()
        .put("notice", notice)
        .put("machines", list)
        .put("start", at(start))
        .put("end", at(end))
      expect job.json_at("exposures.{index}") == expected.finish()
    }
  })
}

test "an inbox lists jobs that used affected results, through other people's jobs" {
  with_server(() => {
    root = log_in("root")
    (ann, bo) = (add_user(root, "ann"), add_user(root, "bo"))
    notice = post_notice(root, "cn9", 0, 100)
    upload(root, [
      TestJob { id: "plot", start: 300, end: 400, inputs: ["merge", "mesh"] },
      TestJob { id: "merge", owner: "cy", start: 200, end: 300, inputs: ["solve"] },
      TestJob { id: "mesh" },
    ])

    expect listed(ann).is_empty()
    upload(root, [TestJob { id: "solve", owner: "Bo", machines: "cn9", inputs: ["mesh"] }])
    expect listed(ann) == ["plot downstream"] and listed(bo) == ["solve direct"]

    page = ann.get("/inbox")
    expect page.int_at("direct_jobs") == 0 and page.int_at("downstream_jobs") == 1
    expect page.json_at("jobs.0.affected_inputs") == `["merge"]`
    expect page.text_at("jobs.0.upstream_notices.0") == notice
    expect ann.get("/jobs/solve").status() == 404 and root.get("/jobs/solve").status() == 200

    // A correction or a withdrawal takes effect at once.
    upload(root, [TestJob { id: "merge", owner: "cy", start: 200, end: 300 }], replace: true)
    expect listed(ann).is_empty()
    _ = root.post("/notices/{notice}/withdraw", "")
    expect listed(bo).is_empty() and bo.get("/jobs/solve").text_at("status") == "clear"
  })
}

test "an inbox comes in pages, and can be narrowed to a notice or to a period" {
  with_server(() => {
    root = log_in("root")
    ann = add_user(root, "ann")
    upload(root, List.filled_by(6, i => TestJob {
      id: "{i}",
      machines: "cn{i % 3}",
      start: i * 10,
    }))

    first = post_notice(root, "cn0", 0, 100)
    _ = post_notice(root, "cn1", 0, 100)

    expect listed(ann, "limit=1") == ["4 direct", "3 direct", "1 direct", "0 direct"]
    expect listed(ann, "notice={first}") == ["3 direct", "0 direct"]
    expect listed(ann, "limit=1&from={at(10)}&to={at(40)}") == ["3 direct", "1 direct"]
    expect ann.get("/inbox?limit=1").int_at("direct_jobs") == 4
    expect ann.get("/inbox?notice=nothing").status() == 404
    expect ann.get("/inbox?from={at(9)}&to={at(8)}").status() == 400
  })
}

test "large verdicts end a page early, and following `next` still gives each job once" {
  set_time_limit(120s)
  with_server(() => {
    root = log_in("root")
    ann = add_user(root, "ann")
    _ = post_notice(root, "cn1", 0, 100)

    // Each verdict lists all of these as missing. Every third job is clear, so pages skip some.
    inputs = List.filled_by(2_000, i => i.zero_pad(128))
    upload(root, List.filled_by(9, i => if i % 3 == 1 {
      TestJob { id: "{i}", machines: "cn2" }
    } else {
      TestJob { id: "{i}", inputs }
    }))

    first = ann.get("/inbox?limit=200")
    expect first.int_at("direct_jobs") == 6 and first.int_at("jobs.size") < 6
    expect listed(ann, "limit=200") == [8, 6, 5, 3, 2, 0].map(id => "{id} direct")
  })
}

// The page takes four batches of searches, and the second notice hits the first job of the second.
test "each job on a full page gets its own upstream notices" {
  with_server(() => {
    root = log_in("root")
    ann = add_user(root, "ann")
    upload(root, List.filled_by(201, i => TestJob {
      id: "{i}",
      machines: "cn{i}",
      start: i,
      end: i + 1,
      inputs: if i == 0 { [] } else { ["{i - 1}"] },
    }))

    (n, m) = (post_notice(root, "cn0", 0, 1), post_notice(root, "cn136", 136, 137))
    page = ann.get("/inbox?limit=200")
    expect counts_in(ann, "limit=200") == [2, 199, 201] and page.int_at("jobs.size") == 200
    for id in 1..=200 {
      expected: List<Text> = if id > 136 { [n, m] } else { [n] }
      expect page.text_at("jobs.{200 - id}.id") == "{id}"
      expect page.json_at("jobs.{200 - id}.upstream_notices") == json.encode(expected)
    }

    last = ann.get("/inbox?limit=200&cursor={page.text_at("next")}")
    expect last.int_at("jobs.size") == 1 and last.text_at("jobs.0.id") == "0"
    expect last.json_at("jobs.0.upstream_notices") == "[]" and not last.contains(`"next"`)
  })
}

test "a job that's corrected to a start past the cursor is only on a new first page" {
  with_server(() => {
    root = log_in("root")
    ann = add_user(root, "ann")
    upload(root, [("a", 10), ("b", 20), ("c", 30)].map(((id, start)) => TestJob { id, start }))
    _ = post_notice(root, "cn1", 0, 100)
    first = ann.get("/inbox?limit=1")
    expect first.int_at("jobs.size") == 1 and first.text_at("jobs.0.id") == "c"

    upload(root, [TestJob { id: "a", start: 40 }], replace: true)
    query = "limit=1&cursor={first.text_at("next")}"
    second = ann.get("/inbox?{query}")
    expect second.int_at("jobs.size") == 1 and second.text_at("jobs.0.id") == "b"
    expect counts_in(ann, query) == [3, 0, 3] and not second.contains(`"next"`)

    expect ids_in(ann, "") == "a c b" and ann.get("/inbox").int_at("jobs.size") == 3
    expect ann.get("/inbox?cursor=zzz").body == ann.get("/inbox").body
  })
}

test "an input that has no record leaves a job clear, and only that job says it's missing" {
  with_server(() => {
    root = log_in("root")
    ann = add_user(root, "ann")
    upload(root, [TestJob { id: "a", inputs: ["x"] }, TestJob { id: "b", inputs: ["a"] }])
    (a, b) = (ann.get("/jobs/a"), ann.get("/jobs/b"))
    expect a.text_at("status") == "clear" and a.json_at("missing_inputs") == `["x"]`
    expect b.text_at("status") == "clear" and b.json_at("missing_inputs") == "[]"
    expect listed(ann).is_empty()
  })
}
