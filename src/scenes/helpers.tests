// What the scenes in this folder share. A helper that only one subject needs is in its own file.
import csv
import json
import multipart
import server/scenarios { Reply, TestClient, anonymous, as_user, start }
import ../main { with_server }
import ../model { station_fields }

// ## Accounts and pipelines

pub fn login_of(name: Str) -> Text {
  json.object().put("name", name).put("password", "{name} password").finish()
}

pub fn log_in(name: Str) -> TestClient {
  as_user(name).with_login(anonymous().post("/login", login_of(name)))
}

pub fn new_engineer(name: Str) -> TestClient {
  expect log_in("chief").post("/engineers", login_of(name)).status() == 201
  log_in(name)
}

pub fn disable(admin: TestClient, name: Str) -> Reply {
  admin.post("/engineers/{name}/disable", "")
}

// Restarts the server with this name in its settings.
pub fn restart_for(admin: Str) {
  start(["ADMIN_NAME={admin}", "ADMIN_PASSWORD={admin} password"])
}

pub fn register(engineer: TestClient, id: Str) -> Reply {
  engineer.post("/pipelines", json.object().put("id", id).put("name", "The {id} line").finish())
}

// Runs a scene in which Ann has registered the pipeline "north".
pub fn with_north(scene: fn(TestClient)) {
  with_server(() => {
    ann = new_engineer("ann")
    expect register(ann, "north").status() == 201
    scene(ann)
  })
}

// ## Uploading and withdrawing

// A scene starts on 2027-03-01, at 09:00 UTC.
pub data Sent {
  rows: Text,
  file_fields: List<Text> = ["readings"],
  file_name: Text = "day.csv",
  columns: Text = "chainage_m,on_mv,off_mv",
  pipeline: Text = "north",
  day: Text = "2027-02-10",
  cycle: Text = "cycle_on_ms=800 cycle_off_ms=200",
  measured: Text = "measured_on_ms=801 measured_off_ms=199.5",
  max_step_m: Text? = none,
  key: Text? = none,
}

pub const with_depolarized = "chainage_m,on_mv,off_mv,depolarized_mv"

pub const odd_rows =
  "10,-9999,-9999, 11,-3200,-3000, 12,-3200,-3000.01, 13,-880,-900, 14,-879.99,-900, "
    + "15,-600,-700, 16,-600,-700,-550 17,-900,-700,-200 18,-900,-700,-199.99"

// A survey whose timing was measured just as it was set. A row may be written short, as in F2.5,
// where P passes, F fails and X is suspect.
pub fn walked(day: Str, rows: Str) -> Sent {
  in_full = rows.words().map(row => match row[0] {
    'P' => "{row[1..]},-1100,-900"
    'F' => "{row[1..]},-900,-700"
    'X' => "{row[1..]},-9999,-9999"
    else => copy row
  })

  Sent { rows: in_full.join(" "), day, measured: "measured_on_ms=800 measured_off_ms=200" }
}

// `rows` has a space between the rows of the file, and a ~ for a space within one.
pub fn upload(engineer: TestClient, sent: Sent) -> Reply {
  fields = "surveyed_on={sent.day} {sent.cycle} {sent.measured}"
  file = "{sent.columns}\n{sent.rows.replace(" ", "\n").replace("~", " ")}"
  var parts = List<multipart.Part>()
  for field in fields.words() {
    (name, value) = field.cut('=')
    parts.push(:field(name, value else ""))
  }

  if sent.max_step_m is some(step) { parts.push(:field("max_step_m", step)) }
  for name in sent.file_fields { parts.push(:file(name, sent.file_name, "text/csv", file)) }
  form = multipart.encode(parts) catch _ { panic("the names are plain") }
  sender = sent.key.map(key => engineer.with_header("idempotency-key", key)) else engineer
  sender.with_header("content-type", form.content_type)
    .call_with_bytes("POST", "/pipelines/{sent.pipeline}/surveys", form.body)
}

// An upload's status, and then its survey's number or its error's code.
pub fn answer_to(engineer: TestClient, sent: Sent) -> Text {
  reply = upload(engineer, sent)
  detail = if reply.status() == 201 { reply.json_at("number") } else { reply.text_at("error") }
  "{reply.status()} {detail}"
}

pub data Counts { outranked: Int = 0, replaced: Int = 0, replaced_dig: Int = 0, rounded: Int = 0 }

// The counts in the reply to an upload, which has to have been saved.
pub fn counts_in(created: Reply) -> Counts {
  expect created.status() == 201
  Counts {
    outranked: created.int_at("outranked_count"),
    replaced: created.int_at("replaced_count"),
    replaced_dig: created.int_at("replaced_dig_count"),
    rounded: created.int_at("rounded_count"),
  }
}

pub fn withdraw(admin: TestClient, number: Int, reason: Str = "It was the south line.") -> Reply {
  why = json.object().put("reason", reason).finish()
  admin.post("/pipelines/north/surveys/{number}/withdraw", why)
}

// ## Reading the lists

// One line for each item of a reply's list, made of the fields that are named.
pub fn lines_of(reply: Reply, list: Str, fields: Str) -> List<Text> {
  expect reply.status() == 200
  List.filled_by(reply.int_at("{list}.size"), i => {
    fields.words().map(field => reply.json_at("{list}.{i}.{field}").replace(`"`, "")).join(" ")
  })
}

// Follows a list's cursors to its end, and returns each page's lines. `path` has a query.
pub fn pages_of(engineer: TestClient, path: Str, list: Str, fields: Str) -> List<List<Text>> {
  var pages = List<List<Text>>(), cursor = ""
  loop {
    reply = engineer.get("{path}&cursor={cursor}")
    pages.push(lines_of(reply, list, fields))
    if reply.json_at("next") == "null" { return pages }
    expect reply.text_at("next") != cursor
    cursor = reply.text_at("next")
  }
}

pub fn sheet_lines(reply: Reply) -> List<Text> {
  expect reply.status() == 200 and reply.header("content-type").starts_with("text/csv")
  csv.rows(reply.body, ',').map(row => row.join(","))
}

pub fn survey_count(engineer: TestClient, pipeline: Str = "north") -> Int {
  engineer.get("/pipelines/{pipeline}/surveys").int_at("surveys.size")
}

pub fn profile_of(engineer: TestClient, query: Str = "") -> List<Text> {
  lines_of(
    engineer.get("/pipelines/north/profile?{query}"),
    "stations",
    "chainage_m verdict survey",
  )
}

pub fn work_of(engineer: TestClient, query: Str = "") -> List<Text> {
  lines_of(engineer.get("/pipelines/north/work-list?{query}"), "stations", "chainage_m action")
}

pub table StationList | pages: Str                 | sheet: Str {
  profile             | "profile?"                 | "verdicts.csv?"
  work                | "work-list?"               | "work-list.csv?"
  dig                 | "work-list?action=dig&"    | "work-list.csv?action=dig&"
  repeat              | "work-list?action=repeat&" | "work-list.csv?action=repeat&"
}

// Lines of `station_fields`, as a sheet has them.
pub fn as_sheet_lines(stations: [Text]) -> List<Text> {
  stations.map(line => line.replace("null", "").replace(" ", ","))
}

// A whole list, which has to be the same in JSON and in CSV.
pub fn stations_in(
  engineer: TestClient,
  list: StationList,
  fields: Str = station_fields,
) -> List<Text> {
  reply = engineer.get("/pipelines/north/{list.pages}")
  expect sheet_lines(engineer.get("/pipelines/north/{list.sheet}"))[1..]
    == as_sheet_lines(lines_of(reply, "stations", station_fields))
  lines_of(reply, "stations", fields)
}

pub fn chainages_in(engineer: TestClient, list: StationList) -> Text {
  stations_in(engineer, list, "chainage_m").join(" ")
}

pub fn archive_of(
  engineer: TestClient,
  query: Str = "",
  fields: Str = "chainage_m off_mv survey status",
) -> List<Text> {
  lines_of(engineer.get("/pipelines/north/archive?{query}"), "readings", fields)
}
