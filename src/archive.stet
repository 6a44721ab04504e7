// Serving every reading that was ever uploaded, including those that have been replaced.
import error
import json { Json }
import system
import time
import server/http { Request, Response, SignedIn }
import server/verbs { Verbs }
import ./criteria { Potential, Potentials, Timing }
import ./pipelines
import ./report
import ./state { database, State }
import ./stretch { LongPaging, Stretch }
import ./survey { Chainage, SurveyRank }

pub fn add_routes(edit router: http.Router<Text>) {
  router.with(http.Options { cpu: 10s }, group => {
    group.read("GET /pipelines/:pipeline/archive", list)
  })
}

type Status = current | replaced | withdrawn

fn status_of(state: State, pipeline: Str, chainage: Chainage, rank: SurveyRank) -> Status {
  if state.is_withdrawn(pipeline, rank.number) { return :withdrawn }
  if state.profile.get((pipeline, chainage))?.survey == some(rank) { :current } else { :replaced }
}

// It has no verdict, so that a pass which has been replaced can't be mistaken for today's.
data ArchivedReading {
  chainage_m: Chainage,
  on_mv: Potential,
  off_mv: Potential,
  depolarized_mv: Potential?,
  timing: Timing,
  survey: Int,
  surveyed_on: time.Date,
  status: Status,
}

ArchivedReading is Json { writes_null = true }

fn view_of(
  state: State,
  pipeline: Str,
  chainage_m: Chainage,
  rank: SurveyRank,
  potentials: Potentials,
) -> ArchivedReading {
  ArchivedReading {
    chainage_m,
    on_mv: potentials.on_mv,
    off_mv: potentials.off_mv,
    depolarized_mv: potentials.depolarized_mv,
    timing: report.timing_of(state, pipeline, rank.number),
    survey: rank.number,
    surveyed_on: rank.surveyed_on,
    status: status_of(state, pipeline, chainage_m, rank),
  }
}

data Wanted is http.Query { survey: Int? }

data ReadingPage { readings: List<ArchivedReading>, next: Text? }
ReadingPage is Json { writes_null = true }

fn list(
  _: SignedIn<Text>,
  request: Request,
  pipeline: Str,
  stretch: Stretch,
  paging: LongPaging,
  wanted: Wanted,
) -> Response {
  database.read(request, state => {
    pipelines.check_registered(state, pipeline)
    stretch.check_direction()
    var from_m = stretch.from_m, to_m = stretch.to_m
    if wanted.survey is some(number) {
      extent = error.found(state.surveys.get((pipeline, number))).extent
      (from_m, to_m) = (max(from_m, extent.from_m), min(to_m, extent.to_m))
    }

    rows = state.archive.all().under(pipeline).from((pipeline, from_m)).through((pipeline, to_m))
    page = rows.page(paging.cursor, paging.limit, ((_, chainage, rank), potentials) => {
      if wanted.survey is some(number) and number != rank.number { return none }
      view_of(state, pipeline, chainage, rank, potentials)
    }, max_bytes: system.no_limit)

    http.json_of(200, ReadingPage { readings: page.items, next: page.next })
  })
}
