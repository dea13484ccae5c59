// Accounts, logging in, and which admin outranks which.
import json
import tasks
import server/scenarios { Reply, TestClient, anonymous, kill, start }
import ../main { with_server }
import ./helpers { account_json, add_user, log_in, try_login }

with scenarios

// Names an admin at a start, as ADMIN_NAME does.
fn restart_as(name: Str) {
  kill()
  start(["ADMIN_NAME={name}", "ADMIN_PASSWORD={name} password"])
}

fn set_disabled(admin: TestClient, name: Str, disabled: Bool) -> Reply {
  admin.patch("/accounts/{name.percent_encode()}", json.object().put("disabled", disabled).finish())
}

fn is_outranked(reply: Reply) -> Bool {
  reply.status() == 403 and reply.text_at("error") == "outranked"
}

test "only an admin makes accounts, and names ignore case" {
  with_server(() => {
    root = log_in("root")
    operator = add_user(root, "olga", "operator")
    expect anonymous().post("/accounts", account_json("ann", "researcher")).status() == 401
    expect operator.post("/accounts", account_json("ann", "researcher")).status() == 403
    expect root.post("/accounts", account_json("OLGA", "researcher")).status() == 409
    expect try_login("olga", "olga password").text_at("role") == "operator"
  })
}

test "an admin changes an account's role and password, and disables it" {
  with_server(() => {
    root = log_in("root")
    ann = add_user(root, "ann")
    leaders = `{"leaders":[]}`
    expect ann.put("/projects/climate", leaders).status() == 403
    expect root.patch("/accounts/ann", `{"role":"operator"}`).text_at("role") == "operator"
    expect ann.put("/projects/climate", leaders).status() == 200

    expect root.patch("/accounts/ann", `{"disabled":true}`).status() == 200
    expect ann.put("/projects/climate", leaders).status() == 401
    expect try_login("ann", "ann password").status() == 403

    expect root.patch("/accounts/ann", `{"disabled":false,"password":"another one"}`).status()
      == 200
    expect try_login("ann", "ann password").status() == 401
    expect try_login("ann", "another one").status() == 200

    expect root.patch("/accounts/nobody", `{"disabled":true}`).status() == 404
    expect root.patch("/accounts/root", `{"disabled":true}`).status() == 403
  })
}

test "an admin made at a start can shut out or demote the others, who are equals" {
  with_server(() => {
    root = log_in("root")
    (bob, cy) = (add_user(root, "bob", "admin"), add_user(root, "cy", "admin"))
    for body in [`{"disabled":true}`, `{"role":"admin"}`, `{"password":"a thief's own"}`, "\{}"] {
      for name in ["cy", "root", "bob"] { expect is_outranked(bob.patch("/accounts/{name}", body)) }
      expect is_outranked(root.patch("/accounts/root", body))
    }

    expect set_disabled(root, "bob", true).body == `{"name":"bob","role":"admin","disabled":true}`
    expect bob.get("/inbox").status() == 401 and try_login("bob", "bob password").status() == 403

    expect root.patch("/accounts/cy", `{"role":"researcher"}`).status() == 200
    expect cy.post("/accounts", account_json("dee", "admin")).status() == 403
    expect cy.get("/inbox").status() == 200
  })
}

test "an admin made at a later start outranks earlier ones, until the API gives them a role" {
  with_server(() => {
    restart_as("rescue")
    restart_as("root")
    (root, rescue) = (log_in("root"), log_in("rescue"))
    expect is_outranked(set_disabled(root, "rescue", true))
    expect set_disabled(rescue, "root", true).text_at("role") == "admin"
    expect set_disabled(rescue, "root", false).status() == 200

    root_again = log_in("root")
    _ = add_user(rescue, "dee", "admin")
    expect set_disabled(root_again, "dee", true).status() == 200
    expect rescue.patch("/accounts/root", `{"role":"admin"}`).status() == 200
    expect is_outranked(set_disabled(root_again, "dee", false))
  })
}

test "a start with a name that's been used changes nobody's standing" {
  with_server(() => {
    root = log_in("root")
    (bob, _) = (add_user(root, "bob", "admin"), add_user(root, "ann"))
    for name in ["bob", "ann", "ROOT"] { restart_as(name) }
    expect is_outranked(set_disabled(bob, "root", true))
    expect try_login("ann", "ann password").text_at("role") == "researcher"
    expect set_disabled(root, "bob", true).status() == 200

    restart_as("rescue")
    expect set_disabled(log_in("rescue"), "root", true).status() == 200
    restart_as("root")
    expect try_login("root", "root password").status() == 403
  })
}

test "an admin can be shut out whatever name a start gave them" {
  with_server(() => {
    name = each("ops@example.org", "Site Admin", ".ops", "rené", "50%?#")
    restart_as(name)
    restart_as("rescue")
    expect set_disabled(log_in("rescue"), name, true).status() == 200
    expect try_login(name, "{name} password").status() == 403
  })
}

test "an admin who's being shut out can't strike back, or come back" {
  with_server(() => {
    restart_as("rescue")
    (thief, rescue) = (log_in("root"), log_in("rescue"))
    statuses = simulate(only: [], () => tasks.map_index(3, i => match i {
      0 => set_disabled(rescue, "root", true).status()
      1 => set_disabled(thief, "rescue", true).status()
      else => set_disabled(thief, "root", false).status()
    }))

    expect statuses[0] == 200 and statuses[1] is 401 | 403 and statuses[2] is 401 | 403
    expect thief.get("/inbox").status() == 401 and rescue.get("/inbox").status() == 200
    expect try_login("root", "root password").status() == 403
  })
}

// Returns each account as JSON, from all of the pages.
fn listed_accounts(admin: TestClient, limit: Int) -> List<Text> {
  var accounts = List<Text>(), cursor = ""
  loop {
    page = json.parse(admin.get("/accounts?limit={limit}&cursor={cursor}").body)
    expect 1 <= page.at("accounts").items().count() <= limit
    for account in page.at("accounts").items() { accounts.push(account.json()) }
    cursor = page.at("next").opt_text() else return accounts
  }
}

test "admins alone get the accounts, each on one page" {
  with_server(() => {
    root = log_in("root")
    _ = add_user(root, "bob", "admin")
    cy = add_user(root, "cy", "admin")
    _ = add_user(root, "ann")
    _ = set_disabled(root, "bob", true)
    for limit in 1..=5 {
      expect listed_accounts(cy, limit) == listed_accounts(root, 50)
    }

    for role in ["operator", "scheduler", "researcher"] {
      _ = root.patch("/accounts/cy", json.object().put("role", role).finish())
      expect cy.get("/accounts").status() == 403
    }

    expect anonymous().get("/accounts").status() == 401
    expect listed_accounts(root, 3) == [
      `{"name":"root","role":"admin","disabled":false}`,
      `{"name":"bob","role":"admin","disabled":true}`,
      `{"name":"cy","role":"researcher","disabled":false}`,
      `{"name":"ann","role":"researcher","disabled":false}`,
    ]

    // As in the other lists, a cursor that no page gave starts again, and so skips nobody.
    for cursor in ["0", "m1", "zzz"] {
      expect root.get("/accounts?cursor={cursor}").int_at("accounts.size") == 4
    }

    expect root.get("/accounts?limit=201").status() == 400
  })
}

test "users change their own passwords" {
  with_server(() => {
    ann = add_user(log_in("root"), "ann")
    expect ann.put("/me/password", `{"old_password":"a guess","password":"my own one"}`).status()
      == 403
    expect ann.put("/me/password", `{"old_password":"ann password","password":"my own one"}`)
        .status()
      == 200
    expect try_login("ann", "my own one").status() == 200
  })
}

test "logging out ends just that token, even after a restart" {
  with_server(() => {
    (first, second) = (add_user(log_in("root"), "ann"), log_in("ann"))
    expect first.post("/logout", "").status() == 204
    expect first.get("/inbox").status() == 401 and second.get("/inbox").status() == 200

    kill()
    start([])
    expect first.get("/inbox").status() == 401 and second.get("/inbox").status() == 200
  })
}
