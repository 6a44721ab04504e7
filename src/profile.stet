// Which readings are in the profile: the latest at each chainage, unless a later survey covers it.
//
// Covered readings are left out as a list is read, and stay in `State.latest`. One walk may cover
// those of any number of earlier ones, which would be more rows than one change can write.
import time
import ./coverage { Coverage, Span, is_in_span }
import ./coverage_index { CoverageIndex }
import ./state { State, Station }
import ./survey { Chainage, Extent, Reading, Survey, SurveyRank }

// ## The rule

// Whether this survey covers this chainage, and hasn't been withdrawn.
pub spec fn is_covering(state: State, pipeline: Text, chainage: Chainage, by: SurveyRank) -> Bool {
  state.lists_as_covered(pipeline, chainage, by)
    and state.withdrawals.row((pipeline, by.number)) is none
}

pub spec fn is_covered_later(
  state: State,
  pipeline: Text,
  chainage: Chainage,
  rank: SurveyRank,
) -> Bool {
  opaque
  any by: SurveyRank { by > rank and is_covering(state, pipeline, chainage, by) }
}

// Whether the profile has this survey's reading at this chainage.
pub spec fn is_shown(state: State, pipeline: Text, chainage: Chainage, rank: SurveyRank) -> Bool {
  state.latest.row((pipeline, chainage))?.survey == some(rank)
    and not is_covered_later(state, pipeline, chainage, rank)
}

// Whether `by` replaces this survey's reading. This goes by the archived readings alone.
pub spec fn replaces(
  state: State,
  pipeline: Text,
  chainage: Chainage,
  rank: SurveyRank,
  by: SurveyRank,
) -> Bool {
  by > rank
    and state.withdrawals.row((pipeline, by.number)) is none
    and (state.archive.row((pipeline, chainage, by)) is not none
      or state.has_walked(pipeline, chainage, by))
}

pub spec fn is_replaced(
  state: State,
  pipeline: Text,
  chainage: Chainage,
  rank: SurveyRank,
) -> Bool {
  any by: SurveyRank { replaces(state, pipeline, chainage, rank, by) }
}

pub proof fn shows_what_is_not_replaced(
  state: State,
  pipeline: Text,
  chainage: Chainage,
  rank: SurveyRank,
) {
  require state.is_valid()
  claim is_shown(state, pipeline, chainage, rank)
    == (state.stands(pipeline, chainage, rank) and not is_replaced(state, pipeline, chainage, rank))
}

// A survey that's withdrawn leaves no trace in the profile, and nor does the order of events.
pub proof fn only_standing_surveys_matter(
  a: State,
  b: State,
  pipeline: Text,
  chainage: Chainage,
  rank: SurveyRank,
) {
  require a.is_valid(), b.is_valid()
  require every at: Chainage {
    every by: SurveyRank {
      a.stands(pipeline, at, by) == b.stands(pipeline, at, by)
        and if a.stands(pipeline, at, by) {
          a.archive.row((pipeline, at, by)) == b.archive.row((pipeline, at, by))
            and a.surveys.row((pipeline, by.number)) is some(in_a)
            and b.surveys.row((pipeline, by.number)) is some(in_b)
            and in_a.interruption == in_b.interruption
            and in_a.max_step_m == in_b.max_step_m
        }
    }
  }

  claim is_shown(a, pipeline, chainage, rank) == is_shown(b, pipeline, chainage, rank)

  // Each shows what isn't replaced, and the same surveys replace a reading in both.
  shows_what_is_not_replaced(a, pipeline, chainage, rank)
  shows_what_is_not_replaced(b, pipeline, chainage, rank)
  prove every by: SurveyRank {
    replaces(a, pipeline, chainage, rank, by) == replaces(b, pipeline, chainage, rank, by)
  }
}

// ## What an upload replaces

// How many of a survey's readings aren't in the profile.
pub fn count_outranked(state: State, pipeline: Str, rank: SurveyRank, readings: [Reading]) -> Int {
  claim result == readings.count(reading => not is_shown(state, pipeline, reading.chainage_m, rank))

  index = CoverageIndex.of(state, pipeline)
  readings.count(reading => {
    state.latest.get((pipeline, reading.chainage_m))?.survey != some(rank)
      or index.is_covered_later(reading.chainage_m, rank)
  })
}

// Whether the profile has a reading here that's earlier than a new upload which was walked on
// `day`.
spec fn yields_to(state: State, pipeline: Text, chainage: Chainage, day: time.Date) -> Bool {
  state.latest.row((pipeline, chainage)) is some(held)
    and held.survey.surveyed_on <= day
    and not is_covered_later(state, pipeline, chainage, held.survey)
}

fn is_yielding(index: CoverageIndex, chainage: Chainage, held: Station, day: time.Date) -> Bool {
  held.survey.surveyed_on <= day and not index.is_covered_later(chainage, held.survey)
}

pub spec fn would_displace(
  state: State,
  pipeline: Text,
  survey: Survey,
  readings: [Reading],
  chainage: Chainage,
) -> Bool {
  yields_to(state, pipeline, chainage, survey.surveyed_on)
    and (survey.covers(chainage) or any reading in readings { reading.chainage_m == chainage })
}

// The chainages of the readings that would leave the profile if this survey were uploaded now. It
// looks only where the survey went, since a spot check's two ends may be a whole line apart.
pub fn displaced_by(
  state: State,
  pipeline: Str,
  survey: Survey,
  readings: [Reading],
) -> Set<Chainage> {
  proved require every at: Chainage { survey.covers(at) == is_in_span(survey.coverage.spans, at) }
  claim every at: Chainage {
    result.has(at) == would_displace(state, pipeline, survey, readings, at)
  }

  index = CoverageIndex.of(state, pipeline)
  var displaced =
    displaced_within(state, index, pipeline, survey.surveyed_on, survey.coverage.spans)
  for done, reading in readings {
    invariant every at: Chainage {
      displaced.has(at) == would_displace(state, pipeline, survey, readings[..done], at)
    }

    chainage = reading.chainage_m
    held = state.latest.get((pipeline, chainage)) else continue
    if is_yielding(index, chainage, held, survey.surveyed_on) { displaced.add(chainage) }
  }

  displaced
}

fn displaced_within(
  state: State,
  index: CoverageIndex,
  pipeline: Str,
  day: time.Date,
  spans: [Span],
) -> Set<Chainage> {
  proved require index.is_of(state, pipeline)
  claim every at: Chainage {
    result.has(at) == (is_in_span(spans, at) and yields_to(state, pipeline, at, day))
  }

  var displaced = Set<Chainage>()
  for done, span in spans {
    invariant every at: Chainage {
      displaced.has(at) == (is_in_span(spans[..done], at) and yields_to(state, pipeline, at, day))
    }

    rows = state.latest.all()
      .under(pipeline)
      .from((pipeline, span.from_m))
      .through((pipeline, span.to_m))
    for row in rows {
      invariant every at: Chainage {
        displaced.has(at)
          == (yields_to(state, pipeline, at, day)
            and (is_in_span(spans[..done], at)
              or span.from_m <= at <= span.to_m and not _rest.rows_left().has((pipeline, at))))
      }

      (chainage, held) = (row.key().1, row.value())
      if is_yielding(index, chainage, held, day) { displaced.add(chainage) }
    }
  }

  displaced
}

// Whether the profile had a reading at this chainage that it no longer has.
pub spec fn has_left(before: State, after: State, pipeline: Text, chainage: Chainage) -> Bool {
  before.latest.row((pipeline, chainage)) is some(held)
    and is_shown(before, pipeline, chainage, held.survey)
    and not is_shown(after, pipeline, chainage, held.survey)
}

pub proof fn upload_displaces(
  before: State,
  after: State,
  pipeline: Text,
  rank: SurveyRank,
  survey: Survey,
  readings: [Reading],
  chainage: Chainage,
) {
  require before.is_valid(),
    after.is_valid(),
    after.adds_to(before, pipeline, rank, survey, readings)
  require every number: Int {
    if before.surveys.row((pipeline, number)) is not none { number < rank.number }
  }

  claim would_displace(before, pipeline, survey, readings, chainage)
    == has_left(before, after, pipeline, chainage)

  prove before.is_latest(pipeline, chainage, before.latest.row((pipeline, chainage)))
  prove after.is_latest(pipeline, chainage, after.latest.row((pipeline, chainage)))
  prove after.withdrawals.row((pipeline, rank.number)) is none
  prove every by: SurveyRank {
    is_covering(after, pipeline, chainage, by)
      == (is_covering(before, pipeline, chainage, by) or by == rank and survey.covers(chainage))
  }
}
