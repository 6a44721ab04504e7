// These tests run the real server on a simulated network, disk and clock.
import tasks
import server/scenarios {
  Reply, TestClient, anonymous, as_user, kill, move_clock, power_loss, start, wait,
}
import ./model { Model, Peg, Walk, archive_fields, station_fields }
import ./scenes/helpers {
  Sent, answer_to, archive_of, chainages_in, Counts, StationList, as_sheet_lines, stations_in,
  counts_in, disable, lines_of, log_in, login_of, new_engineer, odd_rows, pages_of, profile_of,
  register, restart_for, sheet_lines, survey_count, upload, walked, with_depolarized, with_north,
  withdraw, work_of,
}

pub fn with_server(scene: fn()) {
  scenarios.run(main, settings: ["ADMIN_NAME=chief", "ADMIN_PASSWORD=chief password"], scene)
}

// ## Accounts and pipelines

// Earlier versions gave every admin the same role.
fn add_old_admins() {
  with saved_state.Store = database.open() {
    members.add_admin_from_env("FIRST_NAME", "FIRST_PASSWORD", database, role: 1)
    members.add_admin_from_env("SECOND_NAME", "SECOND_PASSWORD", database, role: 1)
    database.close()
  }
}

fn main_on_old_data() -> u8 {
  add_old_admins() catch _ { return 1 }
  main()
}

// Runs a scene on data in which an earlier version added the admins chief and bea, in that order.
pub fn with_old_admins(scene: fn()) {
  old_admins = [
    "FIRST_NAME=chief",
    "FIRST_PASSWORD=chief password",
    "SECOND_NAME=bea",
    "SECOND_PASSWORD=bea password",
  ]
  scenarios.run(main_on_old_data, settings: old_admins, scene)
}

// ## Against a plain model

type Step = add(Walk) | add_bad_file(Walk) | withdraw(pick: u8) | lose_power
type Steps = List<Step> where it.size <= 8

type SmallPage = Int where 1 <= it <= 4
data Asked { ends: (Peg, Peg), limit: SmallPage }

fn sent_for(walk: Walk) -> Sent {
  Sent {
    rows: walk.rows().join(" "),
    columns: with_depolarized,
    pipeline: walk.pipeline(),
    day: walk.date(),
    measured: walk.timing.fields,
    max_step_m: walk.max_step.sent,
  }
}

fn expect_pages(pages: [List<Text>], lines: [Text], limit: SmallPage) {
  expect pages == if lines.is_empty() { [[]] } else { lines.chunks(limit).map(page => copy page) }
}

table verdicts_in(list: StationList) -> Str {
  :profile => "passed suspect failed unverified"
  :work    => "suspect failed unverified"
  :dig     => "failed"
  :repeat  => "suspect unverified"
}

fn expect_same_lists(ann: TestClient, model: Model, pipeline: Str, asked: Asked) {
  (from, to) = (min(asked.ends.0, asked.ends.1), max(asked.ends.0, asked.ends.1))
  (at, stretch) = ("/pipelines/{pipeline}", "from_m={from}&to_m={to}")
  for list in StationList.all {
    lines = model.stations(pipeline, from, to, verdicts_in(list))
    path = "{at}/{list.pages}{stretch}&limit={asked.limit}"
    expect_pages(pages_of(ann, path, "stations", station_fields), lines, asked.limit)
    expect sheet_lines(ann.get("{at}/{list.sheet}{stretch}"))[1..] == as_sheet_lines(lines)
  }

  for survey in 0..=model.survey_count(pipeline) {
    wanted = if survey == 0 { "" } else { "&survey={survey}" }
    path = "{at}/archive?{stretch}{wanted}&limit={asked.limit}"
    lines = model.archive(pipeline, from, to, if survey == 0 { none } else { survey })
    expect_pages(pages_of(ann, path, "readings", archive_fields), lines, asked.limit)
  }
}

test "every list and sheet agrees with a plain model" (steps: Steps, asked: Asked) with scenarios {
  set_time_limit(5m)
  with_north(ann => {
    expect register(ann, "north-2").status() == 201
    chief = log_in("chief")
    var model = Model {}
    for step in steps {
      match step {
        :add(walk) => {
          before = copy model
          created = upload(ann, sent_for(walk))
          expect created.int_at("number") == model.add(walk)
          replaced = model.replaced_actions(before, walk.pipeline())
          expect counts_in(created) == Counts {
            outranked: model.outranked_count(),
            replaced: replaced.size,
            replaced_dig: replaced.count(it => it == "dig"),
          }
        }
        :add_bad_file(walk) => {
          twice = (walk.rows() + walk.rows()).join(" ")
          expect upload(ann, Sent { ..sent_for(walk), rows: twice }).status() == 400
        }
        :withdraw(pick) => if model.withdraw(pick) is some(survey) {
          path = "/pipelines/{survey.walk.pipeline()}/surveys/{survey.number}/withdraw"
          expect chief.post(path, `{"reason":"A slip."}`).status()
            == if survey.is_withdrawn { 409 } else { 200 }
        }
        :lose_power => {
          power_loss()
          start([])
        }
      }
    }

    for pipeline in ["north", "north-2"] {
      expect_same_lists(ann, model, pipeline, Asked { ends: (-2, 2), limit: 4 })
      expect_same_lists(ann, model, pipeline, asked)
    }
  })
}

// ## Races, faults and strangers

// The three surveys share the station at 0 m. Each has one more that the later ones cover, and one
// that they don't.
fn upload_day(engineer: TestClient, i: Int) -> Reply {
  rows = [0, i + 1, 10 * (i + 1)].map(at => "{at},-1100,-90{i}").join(" ")
  upload(engineer, Sent { rows, day: "2027-02-1{i}" })
}

test "overlapping uploads and a withdrawal give one profile, in any order" with scenarios {
  with_north(ann => {
    _ = upload(ann, Sent { rows: "0,-900,-700 4,-900,-700", day: "2027-02-20" })
    chief = log_in("chief")
    statuses = simulate(only: [], () => tasks.map_index(5, i => {
      (if i < 3 { upload_day(ann, i) } else { withdraw(chief, 1) }).status()
    }))

    expect statuses.sorted() == [200, 201, 201, 201, 409]
    expect stations_in(ann, :profile, "chainage_m off_mv")
      == ["0.00 -902.00", "3.00 -902.00", "10.00 -900.00", "20.00 -901.00", "30.00 -902.00"]
    expect archive_of(ann).size == 11
  })
}

test "whatever fails, an acknowledged survey is kept, and none is half saved" with scenarios {
  with_north(ann => {
    replies = simulate(() => tasks.map_index(3, i => upload_day(ann, i)))

    for i, reply in replies {
      if reply.end is not :status(201) { continue }
      kept = archive_of(ann, "survey={reply.int_at("number")}", "off_mv")
      expect kept == ["-90{i}.00", "-90{i}.00", "-90{i}.00"]
    }

    saved = survey_count(ann)
    expect archive_of(ann).size == 3 * saved
    expect profile_of(ann).size == if saved == 0 { 0 } else { saved + 2 }
  })
}

test "whatever fails, a key saves one survey, and only its retry is already done" with scenarios {
  with_north(ann => {
    offs = ["-900.00", "-900.00", "-700.00"]
    tries = offs.map(off => Sent { rows: "10,-1100,{off}", key: "k1" })
    replies = simulate(() => tasks.map_index(3, i => upload(ann, tries[i])))
    power_loss()
    start([])

    kept = archive_of(ann, fields: "off_mv")
    expect kept.size <= 1
    for i, reply in replies {
      if reply.end is :status(201) { expect kept == [offs[i]] }
      if reply.end is :status(409) {
        expect kept.size == 1
        expect reply.text_at("error")
          == if kept[0] == offs[i] { "already_done" } else { "key_reused" }
      }
    }

    expect answer_to(ann, tries[0]) == match kept.first() {
      none => "201 1"
      some(off) => if off == offs[0] { "409 already_done" } else { "409 key_reused" }
    }
  })
}
