// These tests run the real server on a simulated network, disk and clock.
import json
import server/scenarios { Reply, TestClient, anonymous, as_user }

with scenarios

fn with_server(scene: fn()) {
  scenarios.run(main, settings: ["ADMIN_NAME=root", "ADMIN_PASSWORD=root password"], scene)
}

fn try_login(name: Str, password: Str) -> Reply {
  anonymous().post("/login", json.object().put("name", name).put("password", password).finish())
}

fn log_in(name: Str) -> TestClient { as_user(name).with_login(try_login(name, "{name} password")) }

fn account_json(name: Str, role: Str) -> Text {
  json.object().put("name", name).put("password", "{name} password").put("role", role).finish()
}

fn add_user(root: TestClient, name: Str, role: Str = "researcher") -> TestClient {
  expect root.post("/accounts", account_json(name, role)).status() == 201
  log_in(name)
}

test "only an admin makes accounts, and names ignore case" {
  with_server(() => {
    root = log_in("root")
    operator = add_user(root, "olga", "operator")
    expect anonymous().post("/accounts", account_json("ann", "researcher")).status() == 401
    expect operator.post("/accounts", account_json("ann", "researcher")).status() == 403
    expect root.post("/accounts", account_json("OLGA", "researcher")).status() == 409
    expect try_login("olga", "olga password").text_at("role") == "operator"
  })
}

test "an admin changes an account's role and password, and disables it" {
  with_server(() => {
    root = log_in("root")
    ann = add_user(root, "ann")
    leaders = `{"leaders":[]}`
    expect ann.put("/projects/climate", leaders).status() == 403
    expect root.patch("/accounts/ann", `{"role":"operator"}`).text_at("role") == "operator"
    expect ann.put("/projects/climate", leaders).status() == 200

    expect root.patch("/accounts/ann", `{"disabled":true}`).status() == 200
    expect ann.put("/projects/climate", leaders).status() == 401
    expect try_login("ann", "ann password").status() == 403

    expect root.patch("/accounts/ann", `{"disabled":false,"password":"another one"}`).status()
      == 200
    expect try_login("ann", "ann password").status() == 401
    expect try_login("ann", "another one").status() == 200

    expect root.patch("/accounts/nobody", `{"disabled":true}`).status() == 404
    expect root.patch("/accounts/root", `{"disabled":true}`).status() == 403
  })
}

test "users change their own passwords" {
  with_server(() => {
    ann = add_user(log_in("root"), "ann")
    expect ann.put("/me/password", `{"old_password":"a guess","password":"my own one"}`).status()
      == 403
    expect ann.put("/me/password", `{"old_password":"ann password","password":"my own one"}`)
        .status()
      == 200
    expect try_login("ann", "my own one").status() == 200
  })
}

test "a project's leaders are stored once each, in lower case" {
  with_server(() => {
    leaders = `{"leaders":["Bo","ann","bo"]}`
    expect anonymous().put("/projects/climate", leaders).status() == 401
    expect log_in("root").put("/projects/climate", leaders).json_at("leaders") == `["ann","bo"]`
  })
}

test "a rack's machines are shown as a compact list" {
  with_server(() => {
    root = log_in("root")
    ann = add_user(root, "ann")
    expect ann.put("/racks/r1", `{"machines":"cn1"}`).status() == 403
    expect root.put("/racks/R1", `{"machines":"cn03,cn[01-02],cn07"}`).status() == 200
    expect ann.get("/racks").json_at("racks") == `[{"name":"r1","machines":"cn[01-03,07]"}]`

    for list in ["cn[2-1]", "@r1", ""] {
      refused = root.put("/racks/r2", json.object().put("machines", list).finish())
      expect refused.status() == 400 and refused.text_at("field") == "machines"
    }

    expect root.delete("/racks/r1").status() == 204
    expect root.delete("/racks/r1").status() == 404
  })
}
