// Which readings are in the profile: the latest at each chainage, unless a later survey covers it.
//
// Covered readings are left out as a list is read, and stay in `State.latest`. One walk may cover
// those of any number of earlier ones, which would be more rows than one change can write.
import time
import ./coverage { Coverage, Span, is_in_span }
import ./state { State, Station }
import ./survey { Chainage, Extent, Reading, Survey, SurveyRank }

// ## The rule

// Whether this survey covers this chainage, and hasn't been withdrawn.
pub spec fn is_covering(state: State, pipeline: Text, chainage: Chainage, by: SurveyRank) -> Bool {
  state.lists_as_covered(pipeline, chainage, by)
    and state.withdrawals.row((pipeline, by.number)) is none
}

pub spec fn is_hidden(state: State, pipeline: Text, chainage: Chainage, rank: SurveyRank) -> Bool {
  opaque
  any by: SurveyRank { by > rank and is_covering(state, pipeline, chainage, by) }
}

// Whether the profile has this survey's reading at this chainage.
pub spec fn is_shown(state: State, pipeline: Text, chainage: Chainage, rank: SurveyRank) -> Bool {
  state.latest.row((pipeline, chainage))?.survey == some(rank)
    and not is_hidden(state, pipeline, chainage, rank)
}

// Whether `by` replaces this survey's reading. This goes by the archived readings alone.
pub spec fn replaces(
  state: State,
  pipeline: Text,
  chainage: Chainage,
  rank: SurveyRank,
  by: SurveyRank,
) -> Bool {
  by > rank
    and state.withdrawals.row((pipeline, by.number)) is none
    and (state.archive.row((pipeline, chainage, by)) is not none
      or state.has_walked(pipeline, chainage, by))
}

pub spec fn is_replaced(
  state: State,
  pipeline: Text,
  chainage: Chainage,
  rank: SurveyRank,
) -> Bool {
  any by: SurveyRank { replaces(state, pipeline, chainage, rank, by) }
}

pub proof fn shows_what_is_not_replaced(
  state: State,
  pipeline: Text,
  chainage: Chainage,
  rank: SurveyRank,
) {
  require state.is_valid()
  claim is_shown(state, pipeline, chainage, rank)
    == (state.stands(pipeline, chainage, rank) and not is_replaced(state, pipeline, chainage, rank))
}

// A survey that's withdrawn leaves no trace in the profile, and nor does the order of events.
pub proof fn only_standing_surveys_matter(
  a: State,
  b: State,
  pipeline: Text,
  chainage: Chainage,
  rank: SurveyRank,
) {
  require a.is_valid(), b.is_valid()
  require every at: Chainage {
    every by: SurveyRank {
      a.stands(pipeline, at, by) == b.stands(pipeline, at, by)
        and if a.stands(pipeline, at, by) {
          a.archive.row((pipeline, at, by)) == b.archive.row((pipeline, at, by))
            and a.surveys.row((pipeline, by.number)) is some(in_a)
            and b.surveys.row((pipeline, by.number)) is some(in_b)
            and in_a.interruption == in_b.interruption
            and in_a.max_step_m == in_b.max_step_m
        }
    }
  }

  claim is_shown(a, pipeline, chainage, rank) == is_shown(b, pipeline, chainage, rank)

  // Each shows what isn't replaced, and the same surveys replace a reading in both.
  shows_what_is_not_replaced(a, pipeline, chainage, rank)
  shows_what_is_not_replaced(b, pipeline, chainage, rank)
  prove every by: SurveyRank {
    replaces(a, pipeline, chainage, rank, by) == replaces(b, pipeline, chainage, rank, by)
  }
}

// ## Finding the surveys that cover a chainage

data Cover { survey: SurveyRank, extent: Extent, coverage: Frozen<Coverage> }

fn Cover.replaces(self, chainage: Chainage, rank: SurveyRank) -> Bool {
  @extent.from_m <= chainage <= @extent.to_m and @survey > rank and @coverage.has(chainage)
}

spec fn Cover.has(self, chainage: Chainage) -> Bool {
  @extent.covers(chainage) and @coverage.has(chainage)
}

spec fn lists(covers: [Cover], chainage: Chainage, by: SurveyRank) -> Bool {
  any cover in covers { cover.survey == by and cover.has(chainage) }
}

// Surveys that begin near each other, and a stretch that takes in all of them. A line may have
// thousands of surveys, and this lets a search pass over most of them.
data Group { from_m: Chainage, to_m: Chainage, covers: List<Cover> }

spec fn Group.lists(self, chainage: Chainage, by: SurveyRank) -> Bool {
  @from_m <= chainage <= @to_m and lists(@covers, chainage, by)
}

spec fn Group.spans_its_covers(self) -> Bool {
  every cover in @covers {
    @from_m <= cover.extent.from_m and cover.extent.to_m <= @to_m
  }
}

spec fn any_lists(groups: [Group], chainage: Chainage, by: SurveyRank) -> Bool {
  any group in groups { group.lists(chainage, by) }
}

const group_size = 32

fn grouped(covers: [Cover]) -> List<Group> {
  claim every chainage: Chainage {
    every by: SurveyRank {
      any_lists(result, chainage, by) == lists(covers, chainage, by)
    }
  }

  in_order = covers.sorted_by(cover => cover.extent.from_m)
  var groups = List<Group>()
  for done, cover in in_order {
    invariant every group in groups { group.spans_its_covers() }
    invariant every chainage: Chainage {
      every by: SurveyRank {
        any_lists(groups, chainage, by) == lists(in_order[..done], chainage, by)
      }
    }

    Extent { from_m, to_m, .. } = cover.extent
    if edit groups.last() is some(group) and group.covers.size < group_size {
      group.from_m = min(group.from_m, from_m)
      group.to_m = max(group.to_m, to_m)
      group.covers.push(cover)
    } else {
      groups.push(Group { from_m, to_m, covers: [cover] })
    }
  }

  groups
}

// What a pipeline's surveys cover, leaving out those that are withdrawn. It's gathered once for a
// request, which may then ask about a million readings.
pub type Covers { groups: List<Group> }

pub spec fn Covers.are_of(self, state: State, pipeline: Text) -> Bool {
  opaque
  every chainage: Chainage {
    every by: SurveyRank {
      any_lists(@groups, chainage, by) == is_covering(state, pipeline, chainage, by)
    }
  }
}

pub fn Covers.of(state: State, pipeline: Str) -> Covers {
  claim result.are_of(state, pipeline)

  var all = List<Cover>()
  for row in state.surveys.all().under(pipeline) {
    invariant every chainage: Chainage {
      every by: SurveyRank {
        lists(all, chainage, by)
          == (is_covering(state, pipeline, chainage, by)
            and not _rest.rows_left().has((pipeline, by.number)))
      }
    }

    (number, survey) = (row.key().1, row.value())
    if survey.coverage.spans.is_empty() or state.is_withdrawn(pipeline, number) { continue }
    rank = SurveyRank { surveyed_on: survey.surveyed_on, number }
    all.push(Cover { survey: rank, extent: survey.extent, coverage: survey.coverage })
  }

  Covers { groups: grouped(all) }
}

// The earliest of the surveys after `rank` that cover this chainage.
fn Covers.first_after(self, chainage: Chainage, rank: SurveyRank) -> SurveyRank? {
  claim if result is some(by) { by > rank and any_lists(@groups, chainage, by) }
  claim every by: SurveyRank {
    if by > rank and any_lists(@groups, chainage, by) { result is some(first) and first <= by }
  }

  var first: SurveyRank? = none
  for i, group in @groups {
    invariant if first is some(by) { by > rank and any_lists(@groups, chainage, by) }

    if not (group.from_m <= chainage <= group.to_m) { continue }
    for j, cover in group.covers {
      invariant every by: SurveyRank {
        if by > rank
            and (any_lists(@groups[..i], chainage, by) or lists(group.covers[..j], chainage, by)) {
          first is some(it) and it <= by
        }
      }

      if cover.replaces(chainage, rank) { first = earlier_of(first, cover.survey) }
    }
  }

  first
}

fn earlier_of(a: SurveyRank?, b: SurveyRank?) -> SurveyRank? {
  if a is some(first) and b is some(second) { min(first, second) } else { a else b }
}

// Whether a survey after `rank` covers this chainage.
pub fn Covers.hide(self, chainage: Chainage, rank: SurveyRank) -> Bool {
  claim every state: State {
    every pipeline: Text {
      if @are_of(state, pipeline) { result == is_hidden(state, pipeline, chainage, rank) }
    }
  }

  @groups.any(group => {
    group.from_m <= chainage <= group.to_m and group.covers.any(it => it.replaces(chainage, rank))
  })
}

// ## What was replaced

// The earliest of the surveys that replace this reading, if any does.
pub fn first_replacement(
  state: State,
  covers: Covers,
  pipeline: Str,
  chainage: Chainage,
  rank: SurveyRank,
) -> SurveyRank? {
  claim if state.is_valid() and covers.are_of(state, pipeline) and result is some(by) {
    replaces(state, pipeline, chainage, rank, by)
  }

  claim if state.is_valid() and covers.are_of(state, pipeline) {
    every by: SurveyRank {
      if replaces(state, pipeline, chainage, rank, by) { result is some(first) and first <= by }
    }
  }

  earlier_of(state.next_survey_at(pipeline, chainage, rank), covers.first_after(chainage, rank))
}

// How many of a survey's readings aren't in the profile.
pub fn count_outranked(state: State, pipeline: Str, rank: SurveyRank, readings: [Reading]) -> Int {
  claim result == readings.count(reading => not is_shown(state, pipeline, reading.chainage_m, rank))

  covers = Covers.of(state, pipeline)
  readings.count(reading => {
    state.latest.get((pipeline, reading.chainage_m))?.survey != some(rank)
      or covers.hide(reading.chainage_m, rank)
  })
}

// Whether the profile has a reading here that's earlier than a new upload which was walked on
// `day`.
spec fn yields_to(state: State, pipeline: Text, chainage: Chainage, day: time.Date) -> Bool {
  state.latest.row((pipeline, chainage)) is some(held)
    and held.survey.surveyed_on <= day
    and not is_hidden(state, pipeline, chainage, held.survey)
}

fn is_yielding(covers: Covers, chainage: Chainage, held: Station, day: time.Date) -> Bool {
  held.survey.surveyed_on <= day and not covers.hide(chainage, held.survey)
}

pub spec fn would_displace(
  state: State,
  pipeline: Text,
  survey: Survey,
  readings: [Reading],
  chainage: Chainage,
) -> Bool {
  yields_to(state, pipeline, chainage, survey.surveyed_on)
    and (survey.covers(chainage) or any reading in readings { reading.chainage_m == chainage })
}

// The chainages of the readings that would leave the profile if this survey were uploaded now. It
// looks only where the survey went, since a spot check's two ends may be a whole line apart.
pub fn displaced_by(
  state: State,
  pipeline: Str,
  survey: Survey,
  readings: [Reading],
) -> Set<Chainage> {
  proved require every at: Chainage { survey.covers(at) == is_in_span(survey.coverage.spans, at) }
  claim every at: Chainage {
    result.has(at) == would_displace(state, pipeline, survey, readings, at)
  }

  covers = Covers.of(state, pipeline)
  var displaced =
    displaced_within(state, covers, pipeline, survey.surveyed_on, survey.coverage.spans)
  for done, reading in readings {
    invariant every at: Chainage {
      displaced.has(at) == would_displace(state, pipeline, survey, readings[..done], at)
    }

    chainage = reading.chainage_m
    held = state.latest.get((pipeline, chainage)) else continue
    if is_yielding(covers, chainage, held, survey.surveyed_on) { displaced.add(chainage) }
  }

  displaced
}

fn displaced_within(
  state: State,
  covers: Covers,
  pipeline: Str,
  day: time.Date,
  spans: [Span],
) -> Set<Chainage> {
  proved require covers.are_of(state, pipeline)
  claim every at: Chainage {
    result.has(at) == (is_in_span(spans, at) and yields_to(state, pipeline, at, day))
  }

  var displaced = Set<Chainage>()
  for done, span in spans {
    invariant every at: Chainage {
      displaced.has(at) == (is_in_span(spans[..done], at) and yields_to(state, pipeline, at, day))
    }

    rows = state.latest.all()
      .under(pipeline)
      .from((pipeline, span.from_m))
      .through((pipeline, span.to_m))
    for row in rows {
      invariant every at: Chainage {
        displaced.has(at)
          == (yields_to(state, pipeline, at, day)
            and (is_in_span(spans[..done], at)
              or span.from_m <= at <= span.to_m and not _rest.rows_left().has((pipeline, at))))
      }

      (chainage, held) = (row.key().1, row.value())
      if is_yielding(covers, chainage, held, day) { displaced.add(chainage) }
    }
  }

  displaced
}

// Whether the profile had a reading at this chainage that it no longer has.
pub spec fn has_left(before: State, after: State, pipeline: Text, chainage: Chainage) -> Bool {
  before.latest.row((pipeline, chainage)) is some(held)
    and is_shown(before, pipeline, chainage, held.survey)
    and not is_shown(after, pipeline, chainage, held.survey)
}

pub proof fn upload_displaces(
  before: State,
  after: State,
  pipeline: Text,
  rank: SurveyRank,
  survey: Survey,
  readings: [Reading],
  chainage: Chainage,
) {
  require before.is_valid(),
    after.is_valid(),
    after.adds_to(before, pipeline, rank, survey, readings)
  require every number: Int {
    if before.surveys.row((pipeline, number)) is not none { number < rank.number }
  }

  claim would_displace(before, pipeline, survey, readings, chainage)
    == has_left(before, after, pipeline, chainage)

  prove before.is_latest(pipeline, chainage, before.latest.row((pipeline, chainage)))
  prove after.is_latest(pipeline, chainage, after.latest.row((pipeline, chainage)))
  prove after.withdrawals.row((pipeline, rank.number)) is none
  prove every by: SurveyRank {
    is_covering(after, pipeline, chainage, by)
      == (is_covering(before, pipeline, chainage, by) or by == rank and survey.covers(chainage))
  }
}
