// These tests run the real server on a simulated network, disk and clock.
import json
import server/scenarios { Reply, TestClient, anonymous, as_user, kill, start }

fn with_server(scene: fn()) {
  scenarios.run(main, settings: ["ADMIN_NAME=chief", "ADMIN_PASSWORD=chief password"], scene)
}

fn login_of(name: Str) -> Text {
  json.object().put("name", name).put("password", "{name} password").finish()
}

fn log_in(name: Str) -> TestClient {
  as_user(name).with_login(anonymous().post("/login", login_of(name)))
}

fn new_engineer(name: Str) -> TestClient {
  expect log_in("chief").post("/engineers", login_of(name)).status() == 201
  log_in(name)
}

fn register(engineer: TestClient, id: Str) -> Reply {
  engineer.post("/pipelines", json.object().put("id", id).put("name", "The {id} line").finish())
}

// ## Accounts and pipelines

test "a pipeline is registered once, is shared, and survives a crash" with scenarios {
  with_server(() => {
    (ann, bo) = (new_engineer("ann"), new_engineer("bo"))
    expect register(ann, "north").status() == 201
    expect register(bo, "north").status() == 409
    for id in ["", "North", "a/b"] { expect register(bo, id).status() == 400 }

    kill()
    start([])
    expect bo.get("/pipelines").json_at("pipelines") == `[{"id":"north","name":"The north line"}]`
  })
}

test "only an admin adds an engineer, and a disabled one is shut out" with scenarios {
  with_server(() => {
    ann = new_engineer("ann")
    expect anonymous().post("/engineers", login_of("eve")).status() == 401
    expect ann.post("/engineers", login_of("eve")).status() == 403
    expect ann.post("/engineers/chief/disable", "").status() == 403

    expect log_in("chief").post("/engineers/ann/disable", "").status() == 204
    expect ann.get("/pipelines").status() == 401
    expect anonymous().post("/login", login_of("ann")).status() == 403
  })
}

test "an engineer can replace the password that the admin chose" with scenarios {
  with_server(() => {
    change = `{"old_password":"ann password","new_password":"only ann knows"}`
    expect new_engineer("ann").post("/password", change).status() == 200
    expect anonymous().post("/login", login_of("ann")).status() == 401
    expect anonymous().post("/login", `{"name":"ann","password":"only ann knows"}`).status() == 200
  })
}
