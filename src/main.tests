// These tests run the real server on a simulated network, disk and clock.
import json
import multipart
import server/scenarios { Reply, TestClient, anonymous, as_user, kill, start, wait }

fn with_server(scene: fn()) {
  scenarios.run(main, settings: ["ADMIN_NAME=chief", "ADMIN_PASSWORD=chief password"], scene)
}

fn login_of(name: Str) -> Text {
  json.object().put("name", name).put("password", "{name} password").finish()
}

fn log_in(name: Str) -> TestClient {
  as_user(name).with_login(anonymous().post("/login", login_of(name)))
}

fn new_engineer(name: Str) -> TestClient {
  expect log_in("chief").post("/engineers", login_of(name)).status() == 201
  log_in(name)
}

fn register(engineer: TestClient, id: Str) -> Reply {
  engineer.post("/pipelines", json.object().put("id", id).put("name", "The {id} line").finish())
}

// ## Accounts and pipelines

test "a pipeline is registered once, is shared, and survives a crash" with scenarios {
  with_server(() => {
    (ann, bo) = (new_engineer("ann"), new_engineer("bo"))
    expect register(ann, "north").status() == 201
    expect register(bo, "north").status() == 409
    for id in ["", "North", "a/b"] { expect register(bo, id).status() == 400 }

    kill()
    start([])
    expect bo.get("/pipelines").json_at("pipelines") == `[{"id":"north","name":"The north line"}]`
  })
}

test "only an admin adds an engineer, and a disabled one is shut out" with scenarios {
  with_server(() => {
    ann = new_engineer("ann")
    expect anonymous().post("/engineers", login_of("eve")).status() == 401
    expect ann.post("/engineers", login_of("eve")).status() == 403
    expect ann.post("/engineers/chief/disable", "").status() == 403

    expect log_in("chief").post("/engineers/ann/disable", "").status() == 204
    expect ann.get("/pipelines").status() == 401
    expect anonymous().post("/login", login_of("ann")).status() == 403
  })
}

test "an engineer can replace the password that the admin chose" with scenarios {
  with_server(() => {
    change = `{"old_password":"ann password","new_password":"only ann knows"}`
    expect new_engineer("ann").post("/password", change).status() == 200
    expect anonymous().post("/login", login_of("ann")).status() == 401
    expect anonymous().post("/login", `{"name":"ann","password":"only ann knows"}`).status() == 200
  })
}

// ## Uploads

// A scene starts on 2027-03-01, at 09:00 UTC.
data Sent {
  rows: Text,
  pipeline: Text = "north",
  day: Text = "2027-02-10",
  cycle: Text = "cycle_on_ms=800 cycle_off_ms=200",
  measured: Text = "measured_on_ms=801 measured_off_ms=199.5",
}

// `rows` has a space between the rows of the file.
fn upload(engineer: TestClient, sent: Sent) -> Reply {
  fields = "surveyed_on={sent.day} {sent.cycle} {sent.measured}"
  file = "chainage_m,on_mv,off_mv\n{sent.rows.replace(" ", "\n")}"
  var parts = List<multipart.Part>()
  for field in fields.words() {
    (name, value) = field.cut('=')
    parts.push(:field(name, value else ""))
  }

  parts.push(:file("readings", "day.csv", "text/csv", file))
  form = multipart.encode(parts)
  engineer.with_header("content-type", form.content_type)
    .call_with_bytes("POST", "/pipelines/{sent.pipeline}/surveys", form.body)
}

// Runs a scene in which Ann has registered the pipeline "north".
fn with_north(scene: fn(TestClient)) {
  with_server(() => {
    ann = new_engineer("ann")
    expect register(ann, "north").status() == 201
    scene(ann)
  })
}

test "a survey is listed with its timing, its extent and who sent it" with scenarios {
  with_north(ann => {
    created = upload(ann, Sent { rows: "5,-1100,-900 2.5,-1100,-800" })
    expect created.status() == 201
    expect created.body.starts_with(
      `{"number":1,"surveyed_on":"2027-02-10","timing":"verified",`
        + `"cycle_on_ms":800.00,"cycle_off_ms":200.00,"measured_on_ms":801.00,"measured_off_ms":199.50,`
        + `"from_m":2.50,"to_m":5.00,"reading_count":2,"file_name":"day.csv","uploaded_by":"ann",`
    )
    expect ann.get("/pipelines/north/surveys").json_at("surveys.0") == created.body
  })
}

test "a survey whose timing is missing or wrong is kept, and says so" with scenarios {
  with_north(ann => {
    for (measured, timing) in [
      ("", "not_measured"),
      ("measured_on_ms= measured_off_ms=", "not_measured"),
      ("measured_on_ms=800 measured_off_ms=0", "out_of_tolerance"),
      ("measured_on_ms=200 measured_off_ms=800", "out_of_tolerance"),
    ] {
      expect upload(ann, Sent { rows: "0,-1100,-900", measured }).text_at("timing") == timing
    }
  })
}

test "a bad upload is refused, and none of it is kept" with scenarios {
  with_north(ann => {
    good = Sent { rows: "0,-1100,-900" }
    for (sent, field) in [
      (Sent { ..good, day: "2027-02-30" }, "surveyed_on"),
      (Sent { ..good, day: "2027-03-02" }, "surveyed_on"),
      (Sent { ..good, day: "9999-12-31" }, "surveyed_on"),
      (Sent { ..good, cycle: "cycle_on_ms=800" }, "cycle_off_ms"),
      (Sent { ..good, cycle: "cycle_on_ms=800 cycle_off_ms=0" }, "cycle_off_ms"),
      (Sent { ..good, measured: "measured_on_ms=800" }, "measured_off_ms"),
      (Sent { ..good, measured: "measured_on_ms=-1 measured_off_ms=200" }, "measured_on_ms"),
      (Sent { ..good, measured: "timing=verified" }, "timing"),
      (Sent { rows: "0,-1100,-900 1,-1100,oops" }, "off_mv"),
    ] {
      refusal = upload(ann, sent)
      expect refusal.status() == 400 and refusal.text_at("field") == field
    }

    expect upload(ann, Sent { ..good, pipeline: "south" }).status() == 404
    expect upload(anonymous(), good).status() == 401
    expect ann.post("/pipelines/north/surveys", `{}`).status() == 415
    expect ann.get("/pipelines/north/surveys").int_at("surveys.size") == 0
  })
}

test "a survey may be dated tomorrow once that day has begun somewhere" with scenarios {
  with_north(ann => {
    wait(1h)
    expect upload(ann, Sent { rows: "0,-1100,-900", day: "2027-03-02" }).status() == 201
  })
}
