// Generated runs of uploads, withdrawals and power failures, compared with the plain model.
import server/scenarios { TestClient, power_loss, start }
import ../model { Model, Peg, Walk, archive_fields, station_fields }
import ./helpers {
  Counts, Sent, StationList, as_sheet_lines, counts_in, log_in, pages_of, register, sheet_lines,
  upload, with_depolarized, with_north, withdraw,
}

with scenarios

type Step = add(Walk) | add_bad_file(Walk) | withdraw(pick: u8) | lose_power
type Steps = List<Step> where it.size <= 8

type SmallPage = Int where 1 <= it <= 4
data Asked { ends: (Peg, Peg), limit: SmallPage }

fn sent_for(walk: Walk) -> Sent {
  Sent {
    rows: walk.rows().join(" "),
    columns: with_depolarized,
    pipeline: walk.pipeline(),
    day: walk.date(),
    measured: walk.timing.fields,
    max_step_m: walk.max_step.sent,
  }
}

fn expect_pages(pages: [List<Text>], lines: [Text], limit: SmallPage) {
  expect pages == if lines.is_empty() { [[]] } else { lines.chunks(limit).map(page => copy page) }
}

table verdicts_in(list: StationList) -> Str {
  :profile => "passed suspect failed unverified"
  :work    => "suspect failed unverified"
  :dig     => "failed"
  :repeat  => "suspect unverified"
}

fn expect_same_lists(ann: TestClient, model: Model, pipeline: Str, asked: Asked) {
  (from, to) = (min(asked.ends.0, asked.ends.1), max(asked.ends.0, asked.ends.1))
  (at, stretch) = ("/pipelines/{pipeline}", "from_m={from}&to_m={to}")
  for list in StationList.all {
    lines = model.stations(pipeline, from, to, verdicts_in(list))
    path = "{at}/{list.pages}{stretch}&limit={asked.limit}"
    expect_pages(pages_of(ann, path, "stations", station_fields), lines, asked.limit)
    expect sheet_lines(ann.get("{at}/{list.sheet}{stretch}"))[1..] == as_sheet_lines(lines)
  }

  for survey in 0..=model.survey_count(pipeline) {
    wanted = if survey == 0 { "" } else { "&survey={survey}" }
    path = "{at}/archive?{stretch}{wanted}&limit={asked.limit}"
    lines = model.archive(pipeline, from, to, if survey == 0 { none } else { survey })
    expect_pages(pages_of(ann, path, "readings", archive_fields), lines, asked.limit)
  }
}

test "every list and sheet agrees with a plain model" (steps: Steps, asked: Asked) {
  set_time_limit(5m)
  with_north(ann => {
    expect register(ann, "north-2").status() == 201
    chief = log_in("chief")
    var model = Model {}
    for step in steps {
      match step {
        :add(walk) => {
          before = copy model
          created = upload(ann, sent_for(walk))
          expect created.int_at("number") == model.add(walk)
          replaced = model.replaced_actions(before, walk.pipeline())
          expect counts_in(created) == Counts {
            outranked: model.outranked_count(),
            replaced: replaced.size,
            replaced_dig: replaced.count(it => it == "dig"),
          }
        }
        :add_bad_file(walk) => {
          twice = (walk.rows() + walk.rows()).join(" ")
          expect upload(ann, Sent { ..sent_for(walk), rows: twice }).status() == 400
        }
        :withdraw(pick) => if model.withdraw(pick) is some(survey) {
          path = "/pipelines/{survey.walk.pipeline()}/surveys/{survey.number}/withdraw"
          expect chief.post(path, `{"reason":"A slip."}`).status()
            == if survey.is_withdrawn { 409 } else { 200 }
        }
        :lose_power => {
          power_loss()
          start([])
        }
      }
    }

    for pipeline in ["north", "north-2"] {
      expect_same_lists(ann, model, pipeline, Asked { ends: (-2, 2), limit: 4 })
      expect_same_lists(ann, model, pipeline, asked)
    }
  })
}
