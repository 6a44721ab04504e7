// Serving every reading that was ever uploaded, including those that have been replaced.
import error
import json { Json }
import system
import time
import server/http { Request, Response, SignedIn }
import server/verbs { Verbs }
import ./coverage_index { CoverageIndex }
import ./criteria { Potential, Potentials, Timing }
import ./pipelines
import ./profile
import ./report
import ./state { database, State }
import ./stretch { LongPaging, Stretch }
import ./survey { Chainage, SurveyRank }

pub fn add_routes(edit router: http.Router<Text>) {
  router.with(http.Options { cpu: 10s }, group => {
    group.read("GET /pipelines/:pipeline/archive", list)
  })
}

type Status = current | replaced | withdrawn

// These go by the archived readings alone, though `mark_of` uses the coverage that was stored.
spec fn true_status(state: State, pipeline: Text, chainage: Chainage, rank: SurveyRank) -> Status {
  if state.withdrawals.row((pipeline, rank.number)) is not none { return :withdrawn }
  if profile.is_replaced(state, pipeline, chainage, rank) { :replaced } else { :current }
}

spec fn is_first_to_replace(
  state: State,
  pipeline: Text,
  chainage: Chainage,
  rank: SurveyRank,
  by: SurveyRank,
) -> Bool {
  profile.replaces(state, pipeline, chainage, rank, by) and every other: SurveyRank {
    if profile.replaces(state, pipeline, chainage, rank, other) { by <= other }
  }
}

// A reading's status, and the survey that replaced it.
fn mark_of(
  state: State,
  index: CoverageIndex,
  pipeline: Str,
  chainage: Chainage,
  rank: SurveyRank,
) -> (Status, SurveyRank?) {
  claim if state.is_valid() and index.is_of(state, pipeline) {
    result.0 == true_status(state, pipeline, chainage, rank)
  }

  claim (result.1 is not none) == (result.0 is :replaced)
  claim if state.is_valid() and index.is_of(state, pipeline) and result.1 is some(by) {
    is_first_to_replace(state, pipeline, chainage, rank, by)
  }

  if state.is_withdrawn(pipeline, rank.number) { return (:withdrawn, none) }
  replacement = index.first_replacement(state, pipeline, chainage, rank)
  (if replacement is none { :current } else { :replaced }, replacement)
}

// It has no verdict, so that a pass which has been replaced can't be mistaken for today's.
data ArchivedReading {
  chainage_m: Chainage,
  on_mv: Potential,
  off_mv: Potential,
  depolarized_mv: Potential?,
  timing: Timing,
  survey: Int,
  surveyed_on: time.Date,
  status: Status,
  replaced_by: Int?,
}

ArchivedReading is Json { writes_null = true }

spec fn ArchivedReading.is_true_of(self, state: State, pipeline: Text) -> Bool {
  opaque
  rank = SurveyRank { surveyed_on: @surveyed_on, number: @survey }
  state.archive.row((pipeline, @chainage_m, rank))
      == some(Potentials { on_mv: @on_mv, off_mv: @off_mv, depolarized_mv: @depolarized_mv })
    and state.surveys.row((pipeline, @survey)) is some(survey)
    and @timing == survey.interruption.timing()
    and @status == true_status(state, pipeline, @chainage_m, rank)
    and (@replaced_by is not none) == (@status is :replaced)
    and if @replaced_by is some(number) {
      any by: SurveyRank {
        by.number == number and is_first_to_replace(state, pipeline, @chainage_m, rank, by)
      }
    }
}

fn view_of(
  state: State,
  index: CoverageIndex,
  pipeline: Str,
  chainage_m: Chainage,
  rank: SurveyRank,
  potentials: Potentials,
) -> ArchivedReading {
  claim if state.is_valid()
      and index.is_of(state, pipeline)
      and state.archive.row((pipeline, chainage_m, rank)) == some(potentials) {
    result.is_true_of(state, pipeline)
  }

  (status, replacement) = mark_of(state, index, pipeline, chainage_m, rank)
  ArchivedReading {
    chainage_m,
    on_mv: potentials.on_mv,
    off_mv: potentials.off_mv,
    depolarized_mv: potentials.depolarized_mv,
    timing: report.timing_of(state, pipeline, rank.number),
    survey: rank.number,
    surveyed_on: rank.surveyed_on,
    status,
    replaced_by: replacement?.number,
  }
}

data Wanted is http.Query { survey: Int? }

fn Wanted.has(self, rank: SurveyRank) -> Bool { @survey is none or @survey == some(rank.number) }

data ReadingPage { readings: List<ArchivedReading>, next: Text? }
ReadingPage is Json { writes_null = true }

// If one survey is wanted, only its own extent has to be searched.
fn narrowed(state: State, pipeline: Str, stretch: Stretch, wanted: Wanted) -> Stretch {
  claim if succeeds {
    result.from_m >= stretch.from_m and result.to_m <= stretch.to_m
  }

  claim if succeeds and state.is_valid() {
    every key: (Text, Chainage, SurveyRank) {
      if key.0 == pipeline and wanted.has(key.2) and state.archive.row(key) is not none {
        result.contains(key.1) == stretch.contains(key.1)
      }
    }
  }

  number = wanted.survey else return stretch
  extent = error.found(state.surveys.get((pipeline, number))).extent
  Stretch { from_m: max(stretch.from_m, extent.from_m), to_m: min(stretch.to_m, extent.to_m) }
}

fn page_of(
  state: State,
  pipeline: Str,
  stretch: Stretch,
  paging: LongPaging,
  wanted: Wanted,
) -> ReadingPage {
  claim if succeeds and state.is_valid() {
    every reading in result.readings { reading.is_true_of(state, pipeline) }
  }

  pipelines.check_registered(state, pipeline)
  stretch.check_direction()
  Stretch { from_m, to_m } = narrowed(state, pipeline, stretch, wanted)
  rows = state.archive.all().under(pipeline).from((pipeline, from_m)).through((pipeline, to_m))
  prove every key: (Text, Chainage, SurveyRank) {
    if rows.plan.rows.get(key) is some(potentials) {
      key.0 == pipeline and state.archive.row(key) == some(potentials)
    }
  }

  page = rows.page(paging.cursor, paging.limit, ((_, chainage, rank), potentials) => {
    if not wanted.has(rank) { return none }
    (chainage, rank, potentials)
  }, max_bytes: system.no_limit)

  prove every (chainage, rank, potentials) in page.items {
    state.archive.row((pipeline, chainage, rank)) == some(potentials)
  }

  index = CoverageIndex.of(state, pipeline)
  var readings = List<ArchivedReading>()
  for (chainage, rank, potentials) in page.items {
    invariant if state.is_valid() {
      every reading in readings { reading.is_true_of(state, pipeline) }
    }

    readings.push(view_of(state, index, pipeline, chainage, rank, potentials))
  }

  ReadingPage { readings, next: page.next }
}

fn list(
  _: SignedIn<Text>,
  request: Request,
  pipeline: Str,
  stretch: Stretch,
  paging: LongPaging,
  wanted: Wanted,
) -> Response {
  database.read(
    request,
    state => http.json_of(200, page_of(state, pipeline, stretch, paging, wanted)),
  )
}
