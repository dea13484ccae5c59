// These tests run the real server on a simulated network, disk and clock.
import server/scenarios { TestClient, anonymous, as_user }

with scenarios

fn with_server(scene: fn()) {
  scenarios.run(main, settings: ["ADMIN_NAME=root", "ADMIN_PASSWORD=root password"], scene)
}

fn log_in(name: Str) -> TestClient {
  as_user(name).with_login(
    anonymous().post("/login", `{"name":"` + name + `","password":"` + name + ` password"}`)
  )
}

test "a project's leaders are stored once each, in lower case" {
  with_server(() => {
    leaders = `{"leaders":["Bo","ann","bo"]}`
    expect anonymous().put("/projects/climate", leaders).status() == 401
    expect log_in("root").put("/projects/climate", leaders).json_at("leaders") == `["ann","bo"]`
  })
}
