// These tests run the real server on a simulated network, disk and clock.
import tasks
import server/scenarios {
  Reply, TestClient, anonymous, as_user, kill, move_clock, power_loss, start, wait,
}
import ./model { Model, Peg, Walk, archive_fields, station_fields }
import ./scenes/helpers {
  Sent, answer_to, archive_of, chainages_in, Counts, StationList, as_sheet_lines, stations_in,
  counts_in, disable, lines_of, log_in, login_of, new_engineer, odd_rows, pages_of, profile_of,
  register, restart_for, sheet_lines, survey_count, upload, walked, with_depolarized, with_north,
  withdraw, work_of,
}

pub fn with_server(scene: fn()) {
  scenarios.run(main, settings: ["ADMIN_NAME=chief", "ADMIN_PASSWORD=chief password"], scene)
}

// ## Accounts and pipelines

// Earlier versions gave every admin the same role.
fn add_old_admins() {
  with saved_state.Store = database.open() {
    members.add_admin_from_env("FIRST_NAME", "FIRST_PASSWORD", database, role: 1)
    members.add_admin_from_env("SECOND_NAME", "SECOND_PASSWORD", database, role: 1)
    database.close()
  }
}

fn main_on_old_data() -> u8 {
  add_old_admins() catch _ { return 1 }
  main()
}

// Runs a scene on data in which an earlier version added the admins chief and bea, in that order.
pub fn with_old_admins(scene: fn()) {
  old_admins = [
    "FIRST_NAME=chief",
    "FIRST_PASSWORD=chief password",
    "SECOND_NAME=bea",
    "SECOND_PASSWORD=bea password",
  ]
  scenarios.run(main_on_old_data, settings: old_admins, scene)
}

// ## Retries

test "a late retry saves nothing, and so hides no failure that was found since" with scenarios {
  with_north(ann => {
    first = Sent { ..walked("2026-08-01", "10,-1100,-900"), key: "k1" }
    expect answer_to(ann, first) == "201 1"
    expect answer_to(ann, walked("2026-08-01", "10,-1100,-700")) == "201 2"

    wait(25h)
    expect answer_to(ann, first) == "409 already_done"
    expect upload(ann, first).header("x-key-conflict") == "already_done"

    wait(24h * 360)
    kill()
    start([])
    ann_later = log_in("ann")
    expect answer_to(ann_later, first) == "409 already_done"
    expect survey_count(ann_later) == 2 and chainages_in(ann_later, :dig) == "10.00"
  })
}

// Each form that's sent has a new multipart boundary.
test "another upload under a used key is told that it wasn't saved" with scenarios {
  with_north(ann => {
    expect register(ann, "feet").status() == 201
    first = Sent { ..walked("2026-08-01", "10,-1100,-900"), key: "k1" }
    other_file = Sent { ..first, rows: "20,-1100,-700" }
    expect answer_to(ann, first) == "201 1"
    expect answer_to(ann, walked("2026-08-01", "10,-1100,-700")) == "201 2"

    expect answer_to(ann, first) == "409 already_done"
    for other in [
      other_file,
      Sent { ..first, day: "2026-08-02" },
      Sent { ..first, pipeline: "feet" },
    ] {
      expect answer_to(ann, other) == "409 key_reused"
    }

    expect survey_count(ann) == 2 and survey_count(ann, "feet") == 0
    expect answer_to(new_engineer("bo"), other_file) == "201 3"
  })
}

test "a retry may name its file differently, and order and spell its fields differently"
    with scenarios {
  with_north(ann => {
    first = Sent { rows: "10,-1100,-900", key: "k1" }
    expect answer_to(ann, first) == "201 1"
    for retry in [
      Sent { ..first, file_name: "copy.csv" },
      Sent { ..first, cycle: "cycle_off_ms=200 cycle_on_ms=800.0" },
      Sent { ..first, max_step_m: "5" },
    ] {
      expect answer_to(ann, retry) == "409 already_done"
    }
  })
}

test "a blank key, or a second one, refuses the upload" with scenarios {
  // The test client would leave out an empty header, or a second one of the same name.
  key = each(" ", "k1\r\nidempotency-key: k2")
  with_north(ann => {
    expect answer_to(ann, Sent { rows: "10,-1100,-900", key }) == "400 odd_key"
    expect survey_count(ann) == 0
  })
}

table Sender | login: Str {
  ann        | "ann"
  chief      | "chief"
}

// The last two are longer than a table's keys may be, and differ only at their ends.
table Key    | header: Text? {
  left_out   | none
  short      | "k1"
  long       | "{"k".repeat(9_000)}1"
  other_long | "{"k".repeat(9_000)}2"
}

table Gap | days: Int {
  day     | 1
  weeks   | 40
  year    | 366
}

// How an upload differs from a usual one. The last three are refused.
type Variation =
  | usual
  | pipeline
  | day
  | set_on
  | set_off
  | measured_on
  | measured_off
  | untimed
  | max_step
  | reading
  | hidden_digit
  | remark
  | bad_row
  | future
  | unknown_pipeline

fn varied(variation: Variation, key: Key) -> Sent {
  usual = Sent {
    rows: "10,-1100,-900,a",
    columns: "chainage_m,on_mv,off_mv,remark",
    key: key.header,
  }

  match variation {
    :usual => usual
    :pipeline => Sent { ..usual, pipeline: "north-2" }
    :day => Sent { ..usual, day: "2027-02-11" }
    :set_on => Sent { ..usual, cycle: "cycle_on_ms=801 cycle_off_ms=200" }
    :set_off => Sent { ..usual, cycle: "cycle_on_ms=800 cycle_off_ms=201" }
    :measured_on => Sent { ..usual, measured: "measured_on_ms=802 measured_off_ms=199.5" }
    :measured_off => Sent { ..usual, measured: "measured_on_ms=801 measured_off_ms=199" }
    :untimed => Sent { ..usual, measured: "" }
    :max_step => Sent { ..usual, max_step_m: "0" }
    :reading => Sent { ..usual, rows: "10,-1100,-700,a" }
    :hidden_digit => Sent { ..usual, rows: "10,-1100,-900.001,a" }
    :remark => Sent { ..usual, rows: "10,-1100,-900,b" }
    :bad_row => Sent { ..usual, rows: "10,-1100,oops,a" }
    :future => Sent { ..usual, day: "9999-12-31" }
    :unknown_pipeline => Sent { ..usual, pipeline: "south" }
  }
}

// A plain model of uploads under keys.
data Ledger { used: Map<(Sender, Key), Variation> = Map(), saved: List<Text> = [] }

fn Ledger.count_in(self, pipeline: Str) -> Int { @saved.count(it => it == pipeline) }

fn Ledger.answer(edit self, sender: Sender, key: Key, variation: Variation) -> Text {
  if variation is :bad_row { return "400 bad_request" }
  if @used.get((sender, key)) is some(first) {
    return if first == variation { "409 already_done" } else { "409 key_reused" }
  }

  if variation is :future { return "400 bad_request" }
  if variation is :unknown_pipeline { return "404 not_found" }
  if key is not :left_out { @used[(sender, key)] = variation }
  pipeline = varied(variation, key).pipeline
  @saved.push(pipeline)
  "201 {@count_in(pipeline)}"
}

type KeyStep = send(Sender, Key, Variation) | pause(Gap) | withdraw_last | lose_power
type KeySteps = List<KeyStep> where it.size <= 12

fn expect_ledgers_answers(steps: [KeyStep]) {
  with_north(ann => {
    expect register(ann, "north-2").status() == 201
    var ledger = Ledger {}
    for step in steps {
      match step {
        :send(sender, key, variation) => {
          expect answer_to(log_in(sender.login), varied(variation, key))
            == ledger.answer(sender, key, variation)
        }
        :pause(gap) => wait(24h * gap.days + 1h, jumps: 3)
        :withdraw_last => _ = withdraw(log_in("chief"), ledger.count_in("north"))
        :lose_power => {
          power_loss()
          start([])
        }
      }
    }

    for id in ["north", "north-2"] {
      expect survey_count(log_in("ann"), id) == ledger.count_in(id)
    }
  })
}

test "an engineer's key saves one survey, whatever happens between tries" (steps: KeySteps)
    with scenarios {
  set_time_limit(5m)

  // Drawn steps seldom share a key, so each is used again at the end, for a retry and another
  // upload.
  var all_steps: List<KeyStep> = copy steps
  for step in steps {
    :send(sender, key, _) = step else continue
    all_steps.extend([step, :send(sender, key, :usual)])
  }

  expect_ledgers_answers(all_steps)
}

test "of any two uploads under one key, only a retry of a saved one is already done"
    with scenarios {
  sends = Variation.all.map(variation => KeyStep.send(:ann, :short, variation))
  expect_ledgers_answers([each(sends)] + sends)
}

// ## Against a plain model

type Step = add(Walk) | add_bad_file(Walk) | withdraw(pick: u8) | lose_power
type Steps = List<Step> where it.size <= 8

type SmallPage = Int where 1 <= it <= 4
data Asked { ends: (Peg, Peg), limit: SmallPage }

fn sent_for(walk: Walk) -> Sent {
  Sent {
    rows: walk.rows().join(" "),
    columns: with_depolarized,
    pipeline: walk.pipeline(),
    day: walk.date(),
    measured: walk.timing.fields,
    max_step_m: walk.max_step.sent,
  }
}

fn expect_pages(pages: [List<Text>], lines: [Text], limit: SmallPage) {
  expect pages == if lines.is_empty() { [[]] } else { lines.chunks(limit).map(page => copy page) }
}

table verdicts_in(list: StationList) -> Str {
  :profile => "passed suspect failed unverified"
  :work    => "suspect failed unverified"
  :dig     => "failed"
  :repeat  => "suspect unverified"
}

fn expect_same_lists(ann: TestClient, model: Model, pipeline: Str, asked: Asked) {
  (from, to) = (min(asked.ends.0, asked.ends.1), max(asked.ends.0, asked.ends.1))
  (at, stretch) = ("/pipelines/{pipeline}", "from_m={from}&to_m={to}")
  for list in StationList.all {
    lines = model.stations(pipeline, from, to, verdicts_in(list))
    path = "{at}/{list.pages}{stretch}&limit={asked.limit}"
    expect_pages(pages_of(ann, path, "stations", station_fields), lines, asked.limit)
    expect sheet_lines(ann.get("{at}/{list.sheet}{stretch}"))[1..] == as_sheet_lines(lines)
  }

  for survey in 0..=model.survey_count(pipeline) {
    wanted = if survey == 0 { "" } else { "&survey={survey}" }
    path = "{at}/archive?{stretch}{wanted}&limit={asked.limit}"
    lines = model.archive(pipeline, from, to, if survey == 0 { none } else { survey })
    expect_pages(pages_of(ann, path, "readings", archive_fields), lines, asked.limit)
  }
}

test "every list and sheet agrees with a plain model" (steps: Steps, asked: Asked) with scenarios {
  set_time_limit(5m)
  with_north(ann => {
    expect register(ann, "north-2").status() == 201
    chief = log_in("chief")
    var model = Model {}
    for step in steps {
      match step {
        :add(walk) => {
          before = copy model
          created = upload(ann, sent_for(walk))
          expect created.int_at("number") == model.add(walk)
          replaced = model.replaced_actions(before, walk.pipeline())
          expect counts_in(created) == Counts {
            outranked: model.outranked_count(),
            replaced: replaced.size,
            replaced_dig: replaced.count(it => it == "dig"),
          }
        }
        :add_bad_file(walk) => {
          twice = (walk.rows() + walk.rows()).join(" ")
          expect upload(ann, Sent { ..sent_for(walk), rows: twice }).status() == 400
        }
        :withdraw(pick) => if model.withdraw(pick) is some(survey) {
          path = "/pipelines/{survey.walk.pipeline()}/surveys/{survey.number}/withdraw"
          expect chief.post(path, `{"reason":"A slip."}`).status()
            == if survey.is_withdrawn { 409 } else { 200 }
        }
        :lose_power => {
          power_loss()
          start([])
        }
      }
    }

    for pipeline in ["north", "north-2"] {
      expect_same_lists(ann, model, pipeline, Asked { ends: (-2, 2), limit: 4 })
      expect_same_lists(ann, model, pipeline, asked)
    }
  })
}

// ## Races, faults and strangers

// The three surveys share the station at 0 m. Each has one more that the later ones cover, and one
// that they don't.
fn upload_day(engineer: TestClient, i: Int) -> Reply {
  rows = [0, i + 1, 10 * (i + 1)].map(at => "{at},-1100,-90{i}").join(" ")
  upload(engineer, Sent { rows, day: "2027-02-1{i}" })
}

test "overlapping uploads and a withdrawal give one profile, in any order" with scenarios {
  with_north(ann => {
    _ = upload(ann, Sent { rows: "0,-900,-700 4,-900,-700", day: "2027-02-20" })
    chief = log_in("chief")
    statuses = simulate(only: [], () => tasks.map_index(5, i => {
      (if i < 3 { upload_day(ann, i) } else { withdraw(chief, 1) }).status()
    }))

    expect statuses.sorted() == [200, 201, 201, 201, 409]
    expect stations_in(ann, :profile, "chainage_m off_mv")
      == ["0.00 -902.00", "3.00 -902.00", "10.00 -900.00", "20.00 -901.00", "30.00 -902.00"]
    expect archive_of(ann).size == 11
  })
}

test "whatever fails, an acknowledged survey is kept, and none is half saved" with scenarios {
  with_north(ann => {
    replies = simulate(() => tasks.map_index(3, i => upload_day(ann, i)))

    for i, reply in replies {
      if reply.end is not :status(201) { continue }
      kept = archive_of(ann, "survey={reply.int_at("number")}", "off_mv")
      expect kept == ["-90{i}.00", "-90{i}.00", "-90{i}.00"]
    }

    saved = survey_count(ann)
    expect archive_of(ann).size == 3 * saved
    expect profile_of(ann).size == if saved == 0 { 0 } else { saved + 2 }
  })
}

test "whatever fails, a key saves one survey, and only its retry is already done" with scenarios {
  with_north(ann => {
    offs = ["-900.00", "-900.00", "-700.00"]
    tries = offs.map(off => Sent { rows: "10,-1100,{off}", key: "k1" })
    replies = simulate(() => tasks.map_index(3, i => upload(ann, tries[i])))
    power_loss()
    start([])

    kept = archive_of(ann, fields: "off_mv")
    expect kept.size <= 1
    for i, reply in replies {
      if reply.end is :status(201) { expect kept == [offs[i]] }
      if reply.end is :status(409) {
        expect kept.size == 1
        expect reply.text_at("error")
          == if kept[0] == offs[i] { "already_done" } else { "key_reused" }
      }
    }

    expect answer_to(ann, tries[0]) == match kept.first() {
      none => "201 1"
      some(off) => if off == offs[0] { "409 already_done" } else { "409 key_reused" }
    }
  })
}
