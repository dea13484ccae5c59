// What one caller can do to another, or learn of them. These tests find every route by themselves,
// including any that's added later.
import json
import server/access_test { Customer }
import server/request_search
import server/scenarios { anonymous }
import server/two_worlds
import ../main { with_server }
import ./helpers {
  TestAnswer, TestJob, add_user, answer, at, log_in, post_notice, try_answers, upload, upload_json,
}

with scenarios

// Racks and notices are the center's, and no one researcher's.
fn with_center(scene: fn()) {
  with_server(() => {
    root = log_in("root")
    _ = root.put("/racks/r1", `{"machines":"cn[1-2]"}`)
    _ = post_notice(root, "@r1", 0, 50)
    _ = root.post("/notices/{post_notice(root, "cn1", 0, 9)}/withdraw", "")
    scene()
  })
}

// A customer is a researcher who leads a project, and has an affected job in it.
fn set_up_customer(name: Str) -> Customer {
  root = log_in("root")
  (researcher, spare) = (add_user(root, name), log_in(name))

  // A new password ends an account's sessions, so those requests go to one that nobody else uses.
  (other, password) = ("{name}-other", "{name}-other password")
  _ = add_user(root, other).put(
    "/me/password",
    json.object().put("old_password", password).put("password", password).finish(),
  )
  changes = json.object().put("role", "researcher").put("password", password).put("disabled", false)
  _ = root.patch("/accounts/{other}", changes.finish())

  project = "{name}-project"
  _ = root.put("/projects/{project}", json.object().put("leaders", [name]).finish())
  upload(root, [
    TestJob { id: "{name}-solve", owner: name, project },
    TestJob { id: "{name}-plot", owner: name, project, machines: "cn3", inputs: ["{name}-solve"] },
  ])

  // The earlier notice is the one that stands, and so has owners.
  _ = researcher.get("/notices/{researcher.get("/notices").text_at("notices.1.id")}")
  notice = researcher.get("/notices").text_at("notices.0.id")
  answer(researcher, [
    TestAnswer { job: "{name}-plot", checked: [notice], discarded: true, note: "{name} reran it" },
  ])

  _ = researcher.get("/jobs/{name}-plot")
  _ = researcher.get("/inbox?from={at(0)}&to={at(9)}")
  _ = researcher.get("/projects/{project}/totals?from={at(0)}&to={at(9)}")
  Customer {
    people: [researcher],
    staff: [root],
    staff_only: [
      "/accounts/*",
      "POST /jobs",
      "POST /notices/*",
      "PUT /projects/*",
      "PUT DELETE /racks/*",
    ],
    leavers: [(spare, spare.new_request("POST", "/logout", ""))],
  }
}

test "each route keeps researchers apart" {
  set_time_limit(5m)
  access_test.run(with_center, set_up_customer)
}

test "no sequence of requests breaks a rule, panics or gets a 500" (seed: request_search.Seed) {
  request_search.run(with_center, seed, set_up_customer)
}

// This tries each word of the scene in each input, so the scene is kept small.
test "nobody else can tell that Ann has an affected job" {
  set_time_limit(120s)
  two_worlds.run(with_server, worlds => {
    root = log_in("root")
    (ann, bo) = (add_user(root, "ann"), add_user(root, "bo"))
    notice = post_notice(root, "cn1", 0, 100)
    _ = root.put("/projects/fusion", `{"leaders":["bo"]}`)
    upload(root, [TestJob { id: "solve", owner: "bo", project: "fusion" }])
    secret = upload_json([TestJob { id: "plot", inputs: ["solve"] }])
    _ = worlds.secretly(owner: ann, outsiders: [bo, anonymous()], () => root.post("/jobs", secret))
    worlds.also_get(["/notices/{notice}"])
  })
}

// Bo's own job is in the same project, on the same machine and in the same period, but he doesn't
// lead it.
test "a colleague can't tell that Ann's job is exposed, or what the project's totals are" {
  set_time_limit(120s)
  two_worlds.run(with_server, worlds => {
    root = log_in("root")
    (ann, bo) = (add_user(root, "ann"), add_user(root, "bo"))
    _ = post_notice(root, "cn[1-2]", 0, 100)
    _ = root.put("/projects/climate", `{"leaders":["ann"]}`)
    upload(root, [TestJob { id: "solve", owner: "bo" }])
    secret = upload_json([TestJob { id: "plot", machines: "cn[1-2]" }])
    _ = worlds.secretly(owner: ann, outsiders: [bo], () => root.post("/jobs", secret))
    worlds.also_get(["/inbox?limit=1", "/jobs/plot", "/projects/climate/totals"])
  })
}

// Bo leads another project, and his job there used the results of the one that Ann answers.
test "a colleague can't tell that Ann has answered a job" {
  set_time_limit(120s)
  two_worlds.run(with_server, worlds => {
    root = log_in("root")
    (ann, bo) = (add_user(root, "ann"), add_user(root, "bo"))
    notice = post_notice(root, "cn1", 0, 100)
    _ = root.put("/projects/fusion", `{"leaders":["bo"]}`)
    upload(root, [
      TestJob { id: "solve" },
      TestJob { id: "plot", owner: "bo", project: "fusion", machines: "cn2", inputs: ["solve"] },
    ])

    secret = TestAnswer { job: "solve", checked: [notice], discarded: true, note: "rerun" }
    _ = worlds.secretly(owner: ann, outsiders: [bo], () => try_answers(ann, [secret]))
    worlds.also_get(["/notices/{notice}"])
  })
}
