// Which readings are in the profile: the latest at each chainage, unless a later survey covers it.
//
// Covered readings are left out as a list is read, and stay in `State.latest`. One walk may cover
// those of any number of earlier ones, which would be more rows than one change can write.
import ./coverage { Coverage }
import ./state { State }
import ./survey { Chainage, Extent, Reading, Survey, SurveyRank }

data Cover { survey: SurveyRank, extent: Extent, coverage: Frozen<Coverage> }

fn Cover.replaces(self, chainage: Chainage, rank: SurveyRank) -> Bool {
  @extent.from_m <= chainage <= @extent.to_m and @survey > rank and @coverage.has(chainage)
}

// What a pipeline's surveys cover, leaving out those that are withdrawn. It's gathered once for a
// request, which may then ask about a million readings.
pub type Covers { all: List<Cover> }

pub fn Covers.of(state: State, pipeline: Str) -> Covers {
  var all = List<Cover>()
  for row in state.surveys.all().under(pipeline) {
    (number, survey) = (row.key().1, row.value())
    if survey.coverage.spans.is_empty() or state.is_withdrawn(pipeline, number) { continue }
    rank = SurveyRank { surveyed_on: survey.surveyed_on, number }
    all.push(Cover { survey: rank, extent: survey.extent, coverage: survey.coverage })
  }

  Covers { all }
}

// Whether a survey that's later than `rank` covers this chainage.
pub fn Covers.hide(self, chainage: Chainage, rank: SurveyRank) -> Bool {
  @all.any(cover => cover.replaces(chainage, rank))
}

// Whether the profile has this survey's reading at this chainage.
pub fn shows(
  state: State,
  covers: Covers,
  pipeline: Str,
  chainage: Chainage,
  rank: SurveyRank,
) -> Bool {
  state.latest.get((pipeline, chainage))?.survey == some(rank) and not covers.hide(chainage, rank)
}

// The earliest of the surveys that replace this reading, if any does.
pub fn first_replacement(
  state: State,
  covers: Covers,
  pipeline: Str,
  chainage: Chainage,
  rank: SurveyRank,
) -> SurveyRank? {
  var first = state.next_survey_at(pipeline, chainage, rank)
  for cover in covers.all {
    if first is some(it) and it <= cover.survey { continue }
    if cover.replaces(chainage, rank) { first = cover.survey }
  }

  first
}

// How many of a survey's readings aren't in the profile.
pub fn count_outranked(state: State, pipeline: Str, rank: SurveyRank, readings: [Reading]) -> Int {
  covers = Covers.of(state, pipeline)
  readings.count(reading => not shows(state, covers, pipeline, reading.chainage_m, rank))
}

// The chainages of the readings that would leave the profile if this survey were uploaded now.
pub fn displaced_by(
  state: State,
  pipeline: Str,
  survey: Survey,
  readings: [Reading],
) -> List<Chainage> {
  covers = Covers.of(state, pipeline)
  measured = Set.of(readings.map(reading => reading.chainage_m))
  rows = state.latest.all()
    .under(pipeline)
    .from((pipeline, survey.extent.from_m))
    .through((pipeline, survey.extent.to_m))

  var displaced = List<Chainage>()
  for row in rows {
    (chainage, held_by) = (row.key().1, row.value().survey)
    if held_by.surveyed_on > survey.surveyed_on { continue }
    is_walked = survey.coverage.has(chainage) or measured.has(chainage)
    if is_walked and not covers.hide(chainage, held_by) { displaced.push(chainage) }
  }

  displaced
}
