// The rule of replacing, which says which readings are in the profile.
//
// A later survey replaces a reading in one of two ways. If it has a reading at the same chainage,
// that takes the earlier one's place in `State.latest`. If it covers the chainage, the earlier one
// stays in `State.latest`, and is left out as a list is read. One walk may cover the readings of
// any number of earlier ones, which would be more rows than one change can write.
import ./state { State }
import ./survey { Chainage, SurveyRank }

// ## By the archived readings

// Whether `by` replaces this survey's reading.
pub spec fn replaces(
  state: State,
  pipeline: Text,
  chainage: Chainage,
  rank: SurveyRank,
  by: SurveyRank,
) -> Bool {
  by > rank
    and state.withdrawals.row((pipeline, by.number)) is none
    and (state.archive.row((pipeline, chainage, by)) is not none
      or state.has_walked(pipeline, chainage, by))
}

pub spec fn is_replaced(
  state: State,
  pipeline: Text,
  chainage: Chainage,
  rank: SurveyRank,
) -> Bool {
  any by: SurveyRank { replaces(state, pipeline, chainage, rank, by) }
}

// ## By `State.latest` and the stored coverage, as the lists are read

// Whether this survey covers this chainage, and hasn't been withdrawn.
pub spec fn is_covering(state: State, pipeline: Text, chainage: Chainage, by: SurveyRank) -> Bool {
  state.lists_as_covered(pipeline, chainage, by)
    and state.withdrawals.row((pipeline, by.number)) is none
}

pub spec fn is_covered_later(
  state: State,
  pipeline: Text,
  chainage: Chainage,
  rank: SurveyRank,
) -> Bool {
  opaque
  any by: SurveyRank { by > rank and is_covering(state, pipeline, chainage, by) }
}

// Whether the profile has this survey's reading at this chainage.
pub spec fn is_in_profile(
  state: State,
  pipeline: Text,
  chainage: Chainage,
  rank: SurveyRank,
) -> Bool {
  state.latest.row((pipeline, chainage))?.survey == some(rank)
    and not is_covered_later(state, pipeline, chainage, rank)
}

// ## The two agree

pub proof fn has_what_is_not_replaced(
  state: State,
  pipeline: Text,
  chainage: Chainage,
  rank: SurveyRank,
) {
  require state.is_valid()
  claim is_in_profile(state, pipeline, chainage, rank)
    == (state.stands(pipeline, chainage, rank) and not is_replaced(state, pipeline, chainage, rank))
}

// A survey that's withdrawn leaves no trace in the profile, and nor does the order of events.
pub proof fn only_standing_surveys_matter(
  a: State,
  b: State,
  pipeline: Text,
  chainage: Chainage,
  rank: SurveyRank,
) {
  require a.is_valid(), b.is_valid()
  require every at: Chainage {
    every by: SurveyRank {
      a.stands(pipeline, at, by) == b.stands(pipeline, at, by)
        and if a.stands(pipeline, at, by) {
          a.archive.row((pipeline, at, by)) == b.archive.row((pipeline, at, by))
            and a.surveys.row((pipeline, by.number)) is some(in_a)
            and b.surveys.row((pipeline, by.number)) is some(in_b)
            and in_a.interruption == in_b.interruption
            and in_a.max_step_m == in_b.max_step_m
        }
    }
  }

  claim is_in_profile(a, pipeline, chainage, rank) == is_in_profile(b, pipeline, chainage, rank)

  // Each has what isn't replaced, and the same surveys replace a reading in both.
  has_what_is_not_replaced(a, pipeline, chainage, rank)
  has_what_is_not_replaced(b, pipeline, chainage, rank)
  prove every by: SurveyRank {
    replaces(a, pipeline, chainage, rank, by) == replaces(b, pipeline, chainage, rank, by)
  }
}
