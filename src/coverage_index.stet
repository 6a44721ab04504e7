// An index of the pipe that a pipeline's surveys cover, for finding those that replace a reading.
// Its answers are proved against the rule in profile.stet.
import ./coverage { Coverage }
import ./profile
import ./state { State }
import ./survey { Chainage, Extent, SurveyRank }

// One survey, and the pipe that it covers.
data Entry { survey: SurveyRank, extent: Extent, coverage: Frozen<Coverage> }

// Whether this survey is later than `rank`, and covers this chainage.
fn Entry.covers_later(self, chainage: Chainage, rank: SurveyRank) -> Bool {
  @extent.from_m <= chainage <= @extent.to_m and @survey > rank and @coverage.has(chainage)
}

spec fn Entry.covers(self, chainage: Chainage) -> Bool {
  @extent.contains(chainage) and @coverage.has(chainage)
}

spec fn lists(entries: [Entry], chainage: Chainage, by: SurveyRank) -> Bool {
  any entry in entries { entry.survey == by and entry.covers(chainage) }
}

// Surveys that begin near each other, and a stretch that takes in all of them. A line may have
// thousands of surveys, and this lets a search pass over most of them.
data Group { from_m: Chainage, to_m: Chainage, entries: List<Entry> }

spec fn Group.lists(self, chainage: Chainage, by: SurveyRank) -> Bool {
  @from_m <= chainage <= @to_m and lists(@entries, chainage, by)
}

spec fn Group.spans_its_entries(self) -> Bool {
  every entry in @entries {
    @from_m <= entry.extent.from_m and entry.extent.to_m <= @to_m
  }
}

spec fn any_lists(groups: [Group], chainage: Chainage, by: SurveyRank) -> Bool {
  any group in groups { group.lists(chainage, by) }
}

const group_size = 32

fn grouped(entries: [Entry]) -> List<Group> {
  claim every chainage: Chainage {
    every by: SurveyRank {
      any_lists(result, chainage, by) == lists(entries, chainage, by)
    }
  }

  in_order = entries.sorted_by(entry => entry.extent.from_m)
  var groups = List<Group>()
  for done, entry in in_order {
    invariant every group in groups { group.spans_its_entries() }
    invariant every chainage: Chainage {
      every by: SurveyRank {
        any_lists(groups, chainage, by) == lists(in_order[..done], chainage, by)
      }
    }

    Extent { from_m, to_m, .. } = entry.extent
    if edit groups.last() is some(group) and group.entries.size < group_size {
      group.from_m = min(group.from_m, from_m)
      group.to_m = max(group.to_m, to_m)
      group.entries.push(entry)
    } else {
      groups.push(Group { from_m, to_m, entries: [entry] })
    }
  }

  groups
}

// What a pipeline's surveys cover, leaving out those that are withdrawn. It's gathered once for a
// request, which may then ask about a million readings.
pub type CoverageIndex { groups: List<Group> }

pub spec fn CoverageIndex.is_of(self, state: State, pipeline: Text) -> Bool {
  opaque
  every chainage: Chainage {
    every by: SurveyRank {
      any_lists(@groups, chainage, by) == profile.is_covering(state, pipeline, chainage, by)
    }
  }
}

pub fn CoverageIndex.of(state: State, pipeline: Str) -> CoverageIndex {
  claim result.is_of(state, pipeline)

  var all = List<Entry>()
  for row in state.surveys.all().under(pipeline) {
    invariant every chainage: Chainage {
      every by: SurveyRank {
        lists(all, chainage, by)
          == (profile.is_covering(state, pipeline, chainage, by)
            and not _rest.rows_left().has((pipeline, by.number)))
      }
    }

    (number, survey) = (row.key().1, row.value())
    if survey.coverage.spans.is_empty() or state.is_withdrawn(pipeline, number) { continue }
    rank = SurveyRank { surveyed_on: survey.surveyed_on, number }
    all.push(Entry { survey: rank, extent: survey.extent, coverage: survey.coverage })
  }

  CoverageIndex { groups: grouped(all) }
}

// The earliest of the surveys after `rank` that cover this chainage.
fn CoverageIndex.first_covering(self, chainage: Chainage, rank: SurveyRank) -> SurveyRank? {
  claim if result is some(by) { by > rank and any_lists(@groups, chainage, by) }
  claim every by: SurveyRank {
    if by > rank and any_lists(@groups, chainage, by) { result is some(first) and first <= by }
  }

  var first: SurveyRank? = none
  for i, group in @groups {
    invariant if first is some(by) { by > rank and any_lists(@groups, chainage, by) }

    if not (group.from_m <= chainage <= group.to_m) { continue }
    for j, entry in group.entries {
      invariant every by: SurveyRank {
        if by > rank
            and (any_lists(@groups[..i], chainage, by) or lists(group.entries[..j], chainage, by)) {
          first is some(it) and it <= by
        }
      }

      if entry.covers_later(chainage, rank) { first = earlier_of(first, entry.survey) }
    }
  }

  first
}

fn earlier_of(a: SurveyRank?, b: SurveyRank?) -> SurveyRank? {
  if a is some(first) and b is some(second) { min(first, second) } else { a else b }
}

// Whether a survey after `rank` covers this chainage.
pub fn CoverageIndex.is_covered_later(self, chainage: Chainage, rank: SurveyRank) -> Bool {
  claim every state: State {
    every pipeline: Text {
      if @is_of(state, pipeline) {
        result == profile.is_covered_later(state, pipeline, chainage, rank)
      }
    }
  }

  @groups.any(group => {
    group.from_m <= chainage <= group.to_m
      and group.entries.any(it => it.covers_later(chainage, rank))
  })
}

// The earliest of the surveys that replace this reading, if any does.
pub fn CoverageIndex.first_replacement(
  self,
  state: State,
  pipeline: Str,
  chainage: Chainage,
  rank: SurveyRank,
) -> SurveyRank? {
  claim if state.is_valid() and @is_of(state, pipeline) and result is some(by) {
    profile.replaces(state, pipeline, chainage, rank, by)
  }

  claim if state.is_valid() and @is_of(state, pipeline) {
    every by: SurveyRank {
      if profile.replaces(state, pipeline, chainage, rank, by) {
        result is some(first) and first <= by
      }
    }
  }

  earlier_of(state.next_survey_at(pipeline, chainage, rank), @first_covering(chainage, rank))
}
