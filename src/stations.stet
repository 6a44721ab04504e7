// Serving the stations along a pipeline, with their verdicts.
import csv
import json { Json }
import server/http { Request, Response, SignedIn }
import server/sheets
import server/store
import server/verbs { Verbs }
import ./coverage_index { CoverageIndex }
import ./criteria { Action, Outcome, action_for, judge }
import ./station_cursor
import ./pipelines
import ./profile
import ./report { Selection, StationReport }
import ./state { database, State, Station }
import ./stretch { LongPageSize, LongPaging, Stretch }
import ./survey { Chainage, SurveyRank }

pub fn add_routes(edit router: http.Router<Text>) {
  router.with(http.Options { cpu: 10s }, group => {
    group.read("GET /pipelines/:pipeline/profile", profile_page)
    group.read("GET /pipelines/:pipeline/work-list", work_list)
  })

  // A sheet has no pages, so it may hold a whole pipeline.
  router.with(http.Options { cpu: 60s, memory: 2 << 30, priority: :low }, group => {
    group.read("GET /pipelines/:pipeline/verdicts.csv", verdict_sheet)
    group.read("GET /pipelines/:pipeline/work-list.csv", work_sheet)
  })
}

// Whether a list of this stretch has to have a station at this chainage.
spec fn belongs(
  state: State,
  pipeline: Text,
  stretch: Stretch,
  selection: Selection,
  chainage: Chainage,
) -> Bool {
  stretch.contains(chainage)
    and state.latest.row((pipeline, chainage)) is not none
    and is_selected(state, pipeline, selection, chainage)
}

spec fn is_selected(
  state: State,
  pipeline: Text,
  selection: Selection,
  chainage: Chainage,
) -> Bool {
  opaque
  state.latest.row((pipeline, chainage)) is some(latest)
    and profile.is_in_profile(state, pipeline, chainage, latest.survey)
    and report.verdict_at(state, pipeline, chainage) is some(verdict)
    and selection.takes(verdict.outcome)
}

// A reading that calls for digging or a repeat is on that list, unless its survey was withdrawn or
// a later one measured the pipe there: at its chainage, or close enough on both sides.
pub proof fn no_station_leaves_a_list_unmeasured(
  state: State,
  pipeline: Text,
  chainage: Chainage,
  rank: SurveyRank,
) {
  require state.is_valid(), state.stands(pipeline, chainage, rank)
  claim if state.archive.row((pipeline, chainage, rank)) is some(potentials)
      and state.surveys.row((pipeline, rank.number)) is some(survey)
      and action_for(judge(potentials, survey.interruption.timing()).outcome) is some(action) {
    belongs(state, pipeline, Stretch {}, :needing(action), chainage) or any later: SurveyRank {
      later > rank
        and state.withdrawals.row((pipeline, later.number)) is none
        and (state.archive.row((pipeline, chainage, later)) is not none
          or was_measured_around(state, pipeline, chainage, later))
    }
  }

  profile.has_what_is_not_replaced(state, pipeline, chainage, rank)
}

spec fn was_measured_around(
  state: State,
  pipeline: Text,
  chainage: Chainage,
  by: SurveyRank,
) -> Bool {
  state.surveys.row((pipeline, by.number)) is some(survey) and any behind: Chainage {
    any ahead: Chainage {
      behind < chainage < ahead
        and ahead - behind <= survey.max_step_m
        and state.has_judged(pipeline, behind, by)
        and state.has_judged(pipeline, ahead, by)
    }
  }
}

fn along(
  state: State,
  pipeline: Str,
  stretch: Stretch,
  last: Chainage? = none,
) -> store.Iter<(Text, Chainage), Station, store.InMemory> {
  claim if succeeds {
    every key: (Text, Chainage) {
      result.rows_left().get(key)
        == if key.0 == pipeline and stretch.contains(key.1) and is_past(key.1, last) {
          state.latest.row(key)
        } else {
          none
        }
    }
  }

  pipelines.check_registered(state, pipeline)
  stretch.check_direction()
  rows = state.latest.all()
    .under(pipeline)
    .from((pipeline, stretch.from_m))
    .through((pipeline, stretch.to_m))
  if last is some(chainage) { rows.after((pipeline, chainage)) } else { rows }
}

// The report on a chainage's latest reading, if it's in the profile and the list takes it.
fn listed(
  state: State,
  index: CoverageIndex,
  pipeline: Str,
  selection: Selection,
  chainage: Chainage,
  latest: Station,
) -> StationReport? {
  proved require index.is_of(state, pipeline)
  proved require state.latest.row((pipeline, chainage)) == some(latest)
  claim (result is not none) == is_selected(state, pipeline, selection, chainage)
  claim if result is some(found) {
    found.chainage_m == chainage and found.is_true_of(state, pipeline)
  }

  if index.is_covered_later(chainage, latest.survey) { return none }
  found = report.on_station(state, pipeline, chainage, latest)
  if selection.has(found) { found } else { none }
}

spec fn is_past(chainage: Chainage, last: Chainage?) -> Bool {
  if last is some(it) { chainage > it } else { true }
}

spec fn is_rising(stations: [StationReport]) -> Bool {
  every i in 0..stations.size {
    every j in 0..i { stations[j].chainage_m < stations[i].chainage_m }
  }
}

spec fn has_station(stations: [StationReport], chainage: Chainage) -> Bool {
  any station in stations { station.chainage_m == chainage }
}

spec fn ends_before(stations: [StationReport], chainage: Chainage) -> Bool {
  every station in stations { station.chainage_m < chainage }
}

// Returns a list's first stations after `last`, and whether it has more. This doesn't use the
// store's `page`, since a proof can't tell which rows that leaves out.
fn stations_after(
  state: State,
  pipeline: Str,
  stretch: Stretch,
  selection: Selection,
  last: Chainage?,
  limit: LongPageSize,
) -> (List<StationReport>, Bool) {
  claim succeeds == (state.pipelines.has(pipeline) and stretch.from_m <= stretch.to_m)
  claim if succeeds {
    is_rising(result.0) and result.0.size <= limit and if result.1 { result.0.size == limit }
  }

  claim if succeeds {
    every station in result.0 {
      station.is_true_of(state, pipeline)
        and belongs(state, pipeline, stretch, selection, station.chainage_m)
        and is_past(station.chainage_m, last)
    }
  }

  claim if succeeds {
    every chainage: Chainage {
      if belongs(state, pipeline, stretch, selection, chainage) and is_past(chainage, last) {
        has_station(result.0, chainage) or result.1 and ends_before(result.0, chainage)
      }
    }
  }

  index = CoverageIndex.of(state, pipeline)
  var stations = List<StationReport>()
  for row in along(state, pipeline, stretch, last) {
    invariant every chainage: Chainage {
      if _rest.rows_left().has((pipeline, chainage)) { ends_before(stations, chainage) }
    }

    invariant is_rising(stations)
    invariant every station in stations {
      station.is_true_of(state, pipeline)
        and belongs(state, pipeline, stretch, selection, station.chainage_m)
        and is_past(station.chainage_m, last)
    }

    invariant every chainage: Chainage {
      if belongs(state, pipeline, stretch, selection, chainage) and is_past(chainage, last) {
        has_station(stations, chainage) or _rest.rows_left().has((pipeline, chainage))
      }
    }

    chainage_m = row.key().1
    prove row.key().0 == pipeline and stretch.contains(chainage_m) and is_past(chainage_m, last)

    found = listed(state, index, pipeline, selection, chainage_m, row.value()) else continue
    if stations.size == limit { return (stations, true) }
    stations.push(found)
  }

  (stations, false)
}

data StationPage { stations: List<StationReport>, next: Text? }
StationPage is Json { writes_null = true }

fn page_of(
  state: State,
  pipeline: Str,
  stretch: Stretch,
  paging: LongPaging,
  selection: Selection,
) -> StationPage {
  // Each station past the cursor is on this page, or is past the next page's cursor.
  claim if succeeds {
    every chainage: Chainage {
      if belongs(state, pipeline, stretch, selection, chainage)
          and is_past(chainage, station_cursor.read(pipeline, paging.cursor)) {
        has_station(result.stations, chainage)
          or result.next is some(next) and is_past(chainage, station_cursor.read(pipeline, next))
      }
    }
  }

  // No station is on both pages.
  claim if succeeds and result.next is some(next) {
    station_cursor.read(pipeline, next)
      == some(result.stations[result.stations.size - 1].chainage_m)
  }

  claim succeeds == (state.pipelines.has(pipeline) and stretch.from_m <= stretch.to_m)
  claim if succeeds {
    is_rising(result.stations) and result.stations.size <= paging.limit
  }

  claim if succeeds {
    every station in result.stations {
      station.is_true_of(state, pipeline)
        and belongs(state, pipeline, stretch, selection, station.chainage_m)
        and is_past(station.chainage_m, station_cursor.read(pipeline, paging.cursor))
    }
  }

  last = station_cursor.read(pipeline, paging.cursor)
  (stations, has_more) = stations_after(state, pipeline, stretch, selection, last, paging.limit)
  if not has_more { return StationPage { stations, next: none } }

  next = station_cursor.write(pipeline, stations[paging.limit - 1].chainage_m)
  StationPage { stations, next }
}

fn profile_page(
  _: SignedIn<Text>,
  request: Request,
  pipeline: Str,
  stretch: Stretch,
  paging: LongPaging,
) -> Response {
  database.read(request, state => {
    http.json_of(200, page_of(state, pipeline, stretch, paging, :every_station))
  })
}

data Wanted is http.Query { action: Action? }

fn Wanted.selection(self) -> Selection {
  claim every outcome: Outcome {
    result.takes(outcome)
      == (outcome is not :passed and (@action is none or @action == action_for(outcome)))
  }

  if @action is some(action) { :needing(action) } else { :needing_work }
}

fn work_list(
  _: SignedIn<Text>,
  request: Request,
  pipeline: Str,
  stretch: Stretch,
  paging: LongPaging,
  wanted: Wanted,
) -> Response {
  database.read(request, state => {
    http.json_of(200, page_of(state, pipeline, stretch, paging, wanted.selection()))
  })
}

fn sheet_of(state: State, pipeline: Str, stretch: Stretch, selection: Selection) -> csv.Writer {
  claim succeeds == (state.pipelines.has(pipeline) and stretch.from_m <= stretch.to_m)

  // The rows are just the stations that belong, in strictly increasing chainage.
  claim before add_row(_, station) {
    station.is_true_of(state, pipeline)
      and belongs(state, pipeline, stretch, selection, station.chainage_m)
      and every add_row(_, earlier) returned _ { earlier.chainage_m < station.chainage_m }
  }

  claim if succeeds {
    every chainage: Chainage {
      if belongs(state, pipeline, stretch, selection, chainage) {
        any add_row(_, station) returned _ { station.chainage_m == chainage }
      }
    }
  }

  index = CoverageIndex.of(state, pipeline)
  var sheet = csv.Writer.for_people(',')
  sheet.write_header<StationReport>()
  for row in along(state, pipeline, stretch) {
    invariant every chainage: Chainage {
      if belongs(state, pipeline, stretch, selection, chainage) {
        _rest.rows_left().has((pipeline, chainage))
          or any add_row(_, station) returned _ { station.chainage_m == chainage }
      }
    }

    invariant every add_row(_, earlier) returned _ {
      every chainage: Chainage {
        if _rest.rows_left().has((pipeline, chainage)) { earlier.chainage_m < chainage }
      }
    }

    found = listed(state, index, pipeline, selection, row.key().1, row.value()) else continue
    add_row(edit sheet, found)
  }

  sheet
}

fn add_row(edit sheet: csv.Writer, station: StationReport) {
  sheet.write_record(station) catch _ { panic("the header came from the same record") }
}

fn verdict_sheet(_: SignedIn<Text>, request: Request, pipeline: Str, stretch: Stretch) -> Response {
  database.read(request, state => {
    sheets.download("{pipeline}-verdicts.csv", sheet_of(state, pipeline, stretch, :every_station))
  })
}

fn work_sheet(
  _: SignedIn<Text>,
  request: Request,
  pipeline: Str,
  stretch: Stretch,
  wanted: Wanted,
) -> Response {
  name = "{pipeline}-{wanted.action?.name else "work"}-list.csv"
  database.read(request, state => {
    sheets.download(name, sheet_of(state, pipeline, stretch, wanted.selection()))
  })
}
