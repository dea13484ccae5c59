// Racks, and posting and withdrawing notices.
import json
import server/scenarios { wait }
import ../main { with_server }
import ./helpers { add_user, at, log_in, notice_json, post_notice }

with scenarios

test "a rack's machines are shown as a compact list" {
  with_server(() => {
    root = log_in("root")
    ann = add_user(root, "ann")
    expect ann.put("/racks/r1", `{"machines":"cn1"}`).status() == 403
    expect root.put("/racks/R1", `{"machines":"cn03,cn[01-02],cn07"}`).status() == 200
    expect ann.get("/racks").json_at("racks") == `[{"name":"r1","machines":"cn[01-03,07]"}]`

    for list in ["cn[2-1]", "@r1", ""] {
      refused = root.put("/racks/r2", json.object().put("machines", list).finish())
      expect refused.status() == 400 and refused.text_at("field") == "machines"
    }

    expect root.delete("/racks/r1").status() == 204
    expect root.delete("/racks/r1").status() == 404
  })
}

test "a notice keeps the machines that were in its racks" {
  with_server(() => {
    root = log_in("root")
    ann = add_user(root, "ann")
    _ = root.put("/racks/r1", `{"machines":"cn[01-04]"}`)
    _ = root.put("/racks/r2", `{"machines":"cn[05-08]"}`)
    first = post_notice(root, "@r[1-2],cn02,gpu1", 0, 100)
    _ = root.put("/racks/r2", `{"machines":"cn09"}`)
    second = post_notice(root, "@R2", 0, 100)

    expect ann.get("/notices/{first}").text_at("machines") == "cn[01-08],gpu1"
    page = ann.get("/notices?limit=1")
    expect page.text_at("notices.0.id") == second and page.text_at("notices.0.machines") == "cn09"
    expect ann.get("/notices?cursor={page.text_at("next")}").text_at("notices.0.id") == first
  })
}

test "a notice's window is whole seconds, in any zone, and isn't empty" {
  with_server(() => {
    root = log_in("root")
    for (start, end) in [(at(5), at(5)), (at(6), at(5)), (at(0), "2027-01-01T00:00:01.5Z")] {
      expect root.post("/notices", notice_json("cn1", start, end, true)).text_at("field") == "end"
    }

    too_early = root.post("/notices", notice_json("cn1", "1969-12-31T23:59:59Z", at(0), true))
    expect too_early.text_at("field") == "start"

    widest = root.post(
      "/notices",
      notice_json("cn1", "1970-01-01T02:00:00+02:00", "9999-12-31T23:59:59Z", true),
    )
    expect widest.text_at("start") == "1970-01-01T00:00:00Z"
    expect widest.text_at("end") == "9999-12-31T23:59:59Z"
  })
}

test "only an operator posts or withdraws a notice, and a second withdrawal changes nothing" {
  with_server(() => {
    root = log_in("root")
    operator = add_user(root, "olga", "operator")
    id = post_notice(operator, "cn1", 0, 9)
    for other in [add_user(root, "ann"), add_user(root, "slurm", "scheduler")] {
      expect other.post("/notices", notice_json("cn1", at(0), at(9))).status() == 403
      expect other.post("/notices/{id}/withdraw", "").status() == 403
    }

    withdrawn_at = operator.post("/notices/{id}/withdraw", "").text_at("withdrawn_at")
    wait(1h)
    expect operator.post("/notices/{id}/withdraw", "").text_at("withdrawn_at") == withdrawn_at
    expect operator.post("/notices/nothing/withdraw", "").status() == 404
  })
}

test "a repeated notice gets its first reply, though its rack has gone" {
  with_server(() => {
    root = log_in("root")
    _ = root.put("/racks/r1", `{"machines":"cn[1-2]"}`)
    (keyed, notice) =
      (root.with_header("idempotency-key", "k"), notice_json("@r1,cn2", at(0), at(9)))
    first = keyed.post("/notices", notice)
    _ = root.delete("/racks/r1")
    again = keyed.post("/notices", notice)
    expect again.status() == 201 and again.body == first.body
  })
}
