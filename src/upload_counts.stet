// The counts in an upload's reply: the readings that it replaced, and its own that were outranked.
import time
import ./coverage { Span, is_in_span }
import ./coverage_index { CoverageIndex }
import ./profile { is_covered_later, is_covering, is_in_profile }
import ./report
import ./state { State, Station }
import ./survey { Chainage, Reading, Survey, SurveyRank }

// A survey that has just been added. `replaced` has the chainages of the readings that it took out
// of the profile.
pub data Added {
  survey: Survey,
  rank: SurveyRank,
  outranked_count: Int,
  replaced: Set<Chainage>,
  replaced_dig_count: Int,
}

pub spec fn Added.has_true_counts(
  self,
  before: State,
  after: State,
  pipeline: Text,
  readings: [Reading],
) -> Bool {
  @outranked_count
      == readings.count(reading => not is_in_profile(after, pipeline, reading.chainage_m, @rank))
    and @replaced_dig_count
      == @replaced.count(at => report.verdict_at(before, pipeline, at)?.outcome is some(:failed))
    and if before.is_valid() {
      every at: Chainage {
        @replaced.has(at) == is_newly_replaced(before, after, pipeline, at)
      }
    }
}

// Whether the profile had a reading at this chainage that it no longer has.
spec fn is_newly_replaced(before: State, after: State, pipeline: Text, chainage: Chainage) -> Bool {
  before.latest.row((pipeline, chainage)) is some(held)
    and is_in_profile(before, pipeline, chainage, held.survey)
    and not is_in_profile(after, pipeline, chainage, held.survey)
}

// Counting goes on both sides of adding. The readings that the survey replaces have to be found
// while they're still in the profile, and its own are looked for once it's there.
pub fn add_and_count(
  edit state: State,
  pipeline: Str,
  survey: Survey,
  readings: [Reading],
) -> Added {
  proved require survey.fits(readings)
  proved require every at: Chainage { survey.covers(at) == is_in_span(survey.coverage.spans, at) }
  claim result.survey == survey
    and state.adds_to(old state, pipeline, result.rank, survey, readings)
  claim result.has_true_counts(old state, state, pipeline, readings)
  claim if (old state).is_valid() { state.is_valid() }

  replaced = chainages_replaced_by(state, pipeline, survey, readings)
  replaced_dig_count = replaced.count(at => report.calls_for_digging(state, pipeline, at))
  rank = state.add_survey(pipeline, survey, readings)
  prove every at: Chainage {
    if (old state).is_valid() {
      would_replace(old state, pipeline, survey, readings, at)
        == is_newly_replaced(old state, state, pipeline, at)
    }
  } by {
    upload_replaces_as_foreseen(old state, state, pipeline, rank, survey, readings, at)
  }

  outranked_count = count_outranked(state, pipeline, rank, readings)
  Added { survey, rank, outranked_count, replaced, replaced_dig_count }
}

// How many of a survey's readings aren't in the profile.
fn count_outranked(state: State, pipeline: Str, rank: SurveyRank, readings: [Reading]) -> Int {
  claim result
    == readings.count(reading => not is_in_profile(state, pipeline, reading.chainage_m, rank))

  index = CoverageIndex.of(state, pipeline)
  readings.count(reading => {
    state.latest.get((pipeline, reading.chainage_m))?.survey != some(rank)
      or index.is_covered_later(reading.chainage_m, rank)
  })
}

// ## Finding what a survey will replace

// Whether the profile has a reading here that's earlier than a new upload which was walked on
// `day`.
spec fn has_earlier_reading(
  state: State,
  pipeline: Text,
  chainage: Chainage,
  day: time.Date,
) -> Bool {
  state.latest.row((pipeline, chainage)) is some(held)
    and held.survey.surveyed_on <= day
    and not is_covered_later(state, pipeline, chainage, held.survey)
}

fn is_earlier_reading(
  index: CoverageIndex,
  chainage: Chainage,
  held: Station,
  day: time.Date,
) -> Bool {
  held.survey.surveyed_on <= day and not index.is_covered_later(chainage, held.survey)
}

spec fn would_replace(
  state: State,
  pipeline: Text,
  survey: Survey,
  readings: [Reading],
  chainage: Chainage,
) -> Bool {
  has_earlier_reading(state, pipeline, chainage, survey.surveyed_on)
    and (survey.covers(chainage) or any reading in readings { reading.chainage_m == chainage })
}

// The chainages of the readings that this survey would replace if it were uploaded now. It looks
// only where the survey went, since a spot check's two ends may be a whole line apart.
fn chainages_replaced_by(
  state: State,
  pipeline: Str,
  survey: Survey,
  readings: [Reading],
) -> Set<Chainage> {
  proved require every at: Chainage { survey.covers(at) == is_in_span(survey.coverage.spans, at) }
  claim every at: Chainage {
    result.has(at) == would_replace(state, pipeline, survey, readings, at)
  }

  index = CoverageIndex.of(state, pipeline)
  var replaced =
    chainages_replaced_within(state, index, pipeline, survey.surveyed_on, survey.coverage.spans)
  for done, reading in readings {
    invariant every at: Chainage {
      replaced.has(at) == would_replace(state, pipeline, survey, readings[..done], at)
    }

    chainage = reading.chainage_m
    held = state.latest.get((pipeline, chainage)) else continue
    if is_earlier_reading(index, chainage, held, survey.surveyed_on) { replaced.add(chainage) }
  }

  replaced
}

fn chainages_replaced_within(
  state: State,
  index: CoverageIndex,
  pipeline: Str,
  day: time.Date,
  spans: [Span],
) -> Set<Chainage> {
  proved require index.is_of(state, pipeline)
  claim every at: Chainage {
    result.has(at) == (is_in_span(spans, at) and has_earlier_reading(state, pipeline, at, day))
  }

  var replaced = Set<Chainage>()
  for done, span in spans {
    invariant every at: Chainage {
      replaced.has(at)
        == (is_in_span(spans[..done], at) and has_earlier_reading(state, pipeline, at, day))
    }

    rows = state.latest.all()
      .under(pipeline)
      .from((pipeline, span.from_m))
      .through((pipeline, span.to_m))
    for row in rows {
      invariant every at: Chainage {
        replaced.has(at)
          == (has_earlier_reading(state, pipeline, at, day)
            and (is_in_span(spans[..done], at)
              or span.from_m <= at <= span.to_m and not _rest.rows_left().has((pipeline, at))))
      }

      (chainage, held) = (row.key().1, row.value())
      if is_earlier_reading(index, chainage, held, day) { replaced.add(chainage) }
    }
  }

  replaced
}

proof fn upload_replaces_as_foreseen(
  before: State,
  after: State,
  pipeline: Text,
  rank: SurveyRank,
  survey: Survey,
  readings: [Reading],
  chainage: Chainage,
) {
  require before.is_valid(),
    after.is_valid(),
    after.adds_to(before, pipeline, rank, survey, readings)
  require every number: Int {
    if before.surveys.row((pipeline, number)) is not none { number < rank.number }
  }

  claim would_replace(before, pipeline, survey, readings, chainage)
    == is_newly_replaced(before, after, pipeline, chainage)

  prove before.is_latest(pipeline, chainage, before.latest.row((pipeline, chainage)))
  prove after.is_latest(pipeline, chainage, after.latest.row((pipeline, chainage)))
  prove after.withdrawals.row((pipeline, rank.number)) is none
  prove every by: SurveyRank {
    is_covering(after, pipeline, chainage, by)
      == (is_covering(before, pipeline, chainage, by) or by == rank and survey.covers(chainage))
  }
}
