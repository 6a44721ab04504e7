// Which readings are in the profile: the latest at each chainage, unless a later survey covers it.
//
// Covered readings are left out as a list is read, and stay in `State.latest`. One walk may cover
// those of any number of earlier ones, which would be more rows than one change can write.
import ./coverage { Coverage }
import ./state { State }
import ./survey { Chainage, Extent, Reading, Survey, SurveyRank }

data Cover { survey: SurveyRank, extent: Extent, coverage: Frozen<Coverage> }

fn Cover.replaces(self, chainage: Chainage, rank: SurveyRank) -> Bool {
  @extent.from_m <= chainage <= @extent.to_m and @survey > rank and @coverage.has(chainage)
}

// Surveys that begin near each other, and a stretch that takes in all of them. A line may have
// thousands of surveys, and this lets a search pass over most of them.
data Group { from_m: Chainage, to_m: Chainage, covers: List<Cover> }

const group_size = 32

fn grouped(covers: [Cover]) -> List<Group> {
  var groups = List<Group>()
  for cover in covers.sorted_by(cover => cover.extent.from_m) {
    Extent { from_m, to_m, .. } = cover.extent
    if edit groups.last() is some(group) and group.covers.size < group_size {
      group.from_m = min(group.from_m, from_m)
      group.to_m = max(group.to_m, to_m)
      group.covers.push(cover)
    } else {
      groups.push(Group { from_m, to_m, covers: [cover] })
    }
  }

  groups
}

// What a pipeline's surveys cover, leaving out those that are withdrawn. It's gathered once for a
// request, which may then ask about a million readings.
pub type Covers { groups: List<Group> }

pub fn Covers.of(state: State, pipeline: Str) -> Covers {
  var all = List<Cover>()
  for row in state.surveys.all().under(pipeline) {
    (number, survey) = (row.key().1, row.value())
    if survey.coverage.spans.is_empty() or state.is_withdrawn(pipeline, number) { continue }
    rank = SurveyRank { surveyed_on: survey.surveyed_on, number }
    all.push(Cover { survey: rank, extent: survey.extent, coverage: survey.coverage })
  }

  Covers { groups: grouped(all) }
}

// The earliest of the surveys after `rank` that cover this chainage.
fn Covers.first_after(self, chainage: Chainage, rank: SurveyRank) -> SurveyRank? {
  var first: SurveyRank? = none
  for group in @groups {
    if not (group.from_m <= chainage <= group.to_m) { continue }
    for cover in group.covers {
      if cover.replaces(chainage, rank) { first = earlier_of(first, cover.survey) }
    }
  }

  first
}

fn earlier_of(a: SurveyRank?, b: SurveyRank?) -> SurveyRank? {
  if a is some(first) and b is some(second) { min(first, second) } else { a else b }
}

// Whether a survey after `rank` covers this chainage.
pub fn Covers.hide(self, chainage: Chainage, rank: SurveyRank) -> Bool {
  @groups.any(group => {
    group.from_m <= chainage <= group.to_m and group.covers.any(it => it.replaces(chainage, rank))
  })
}

// Whether the profile has this survey's reading at this chainage.
pub fn shows(
  state: State,
  covers: Covers,
  pipeline: Str,
  chainage: Chainage,
  rank: SurveyRank,
) -> Bool {
  state.latest.get((pipeline, chainage))?.survey == some(rank) and not covers.hide(chainage, rank)
}

// The earliest of the surveys that replace this reading, if any does.
pub fn first_replacement(
  state: State,
  covers: Covers,
  pipeline: Str,
  chainage: Chainage,
  rank: SurveyRank,
) -> SurveyRank? {
  earlier_of(state.next_survey_at(pipeline, chainage, rank), covers.first_after(chainage, rank))
}

// How many of a survey's readings aren't in the profile.
pub fn count_outranked(state: State, pipeline: Str, rank: SurveyRank, readings: [Reading]) -> Int {
  covers = Covers.of(state, pipeline)
  readings.count(reading => not shows(state, covers, pipeline, reading.chainage_m, rank))
}

// The chainages of the readings that would leave the profile if this survey were uploaded now.
pub fn displaced_by(
  state: State,
  pipeline: Str,
  survey: Survey,
  readings: [Reading],
) -> List<Chainage> {
  covers = Covers.of(state, pipeline)
  measured = Set.of(readings.map(reading => reading.chainage_m))
  rows = state.latest.all()
    .under(pipeline)
    .from((pipeline, survey.extent.from_m))
    .through((pipeline, survey.extent.to_m))

  var displaced = List<Chainage>()
  for row in rows {
    (chainage, held_by) = (row.key().1, row.value().survey)
    if held_by.surveyed_on > survey.surveyed_on { continue }
    is_walked = survey.coverage.has(chainage) or measured.has(chainage)
    if is_walked and not covers.hide(chainage, held_by) { displaced.push(chainage) }
  }

  displaced
}
