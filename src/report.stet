// What's reported about a station. Every reply that has a verdict gets it from here.
import csv
import json { Json }
import time
import ./criteria {
  Action, Criterion, Outcome, Potential, Potentials, Timing, Verdict, action_for, judge,
}
import ./state { State, Station }
import ./survey { Chainage, SurveyRank }

pub data StationReport {
  chainage_m: Chainage,
  on_mv: Potential,
  off_mv: Potential,
  depolarized_mv: Potential?,
  verdict: Outcome,
  criterion: Criterion,
  timing: Timing,
  action: Action?,
  survey: Int,
  surveyed_on: time.Date,
}

pub StationReport is Json { writes_null = true }
pub StationReport is csv.Csv

pub fn timing_of(state: State, pipeline: Str, number: Int) -> Timing {
  survey = state.surveys.get((pipeline, number)) else panic("a reading's survey is never removed")
  survey.interruption.timing()
}

// The verdict on a chainage's latest reading, worked out from the tables. It's none if there's
// none.
pub spec fn verdict_at(state: State, pipeline: Text, chainage: Chainage) -> Verdict? {
  station = try state.latest.row((pipeline, chainage))
  survey = try state.surveys.row((pipeline, station.survey.number))
  judge(station.potentials, survey.interruption.timing())
}

// Whether this has the latest reading at its chainage, and that reading's verdict and action.
pub spec fn StationReport.is_true_of(self, state: State, pipeline: Text) -> Bool {
  opaque
  potentials = Potentials { on_mv: @on_mv, off_mv: @off_mv, depolarized_mv: @depolarized_mv }
  rank = SurveyRank { surveyed_on: @surveyed_on, number: @survey }
  state.latest.row((pipeline, @chainage_m)) == some(Station { survey: rank, potentials })
    and state.surveys.row((pipeline, @survey)) is some(survey)
    and @timing == survey.interruption.timing()
    and verdict_at(state, pipeline, @chainage_m)
      == some(Verdict { outcome: @verdict, criterion: @criterion })
    and @action == action_for(@verdict)
}

// Verdicts aren't stored, so a change to the criteria applies to the old surveys too.
pub fn on_station(
  state: State,
  pipeline: Str,
  chainage_m: Chainage,
  station: Station,
) -> StationReport {
  claim result.chainage_m == chainage_m and result.survey == station.survey.number
  claim result.on_mv == station.potentials.on_mv and result.off_mv == station.potentials.off_mv
  claim result.depolarized_mv == station.potentials.depolarized_mv

  // The timing is that of the survey which took this reading, and the verdict follows from the
  // figures that are shown beside it.
  claim state.surveys.row((pipeline, result.survey)) is some(survey)
    and result.timing == survey.interruption.timing()
  claim (result.verdict is :unverified) == (result.timing is not :verified)
  claim (result.verdict is :passed | :suspect and result.criterion is :instant_off_850_mv)
    == (result.timing is :verified and result.off_mv <= -850)
  claim Verdict { outcome: result.verdict, criterion: result.criterion }
    == judge(station.potentials, result.timing)
  claim (result.action is some(:dig)) == (result.verdict is :failed)
  claim (result.action is some(:repeat)) == (result.verdict is :unverified | :suspect)

  // Figures that can't be right never pass, and are always on the dig list or the repeat list.
  claim if result.off_mv < -3_000 or result.on_mv > result.off_mv + 20 {
    result.verdict is not :passed
      and (Selection.needing(:dig).has(result) or Selection.needing(:repeat).has(result))
  }

  claim if state.latest.row((pipeline, chainage_m)) == some(station) {
    result.is_true_of(state, pipeline)
  }

  // The work list is just the stations that didn't pass.
  claim Selection.needing_work.has(result) == (result.verdict is not :passed)
  claim Selection.needing(:dig).has(result) == (result.verdict is :failed)
  claim Selection.needing(:repeat).has(result) == (result.verdict is :unverified | :suspect)

  timing = timing_of(state, pipeline, station.survey.number)
  verdict = judge(station.potentials, timing)
  StationReport {
    chainage_m,
    on_mv: station.potentials.on_mv,
    off_mv: station.potentials.off_mv,
    depolarized_mv: station.potentials.depolarized_mv,
    verdict: verdict.outcome,
    criterion: verdict.criterion,
    timing,
    action: action_for(verdict.outcome),
    survey: station.survey.number,
    surveyed_on: station.survey.surveyed_on,
  }
}

// Whether this chainage's latest reading calls for digging.
pub fn calls_for_digging(state: State, pipeline: Str, chainage: Chainage) -> Bool {
  claim result == (verdict_at(state, pipeline, chainage)?.outcome is some(:failed))

  station = state.latest.get((pipeline, chainage)) else return false
  on_station(state, pipeline, chainage, station).action is some(:dig)
}

// Which stations go in a list.
pub type Selection = every_station | needing_work | needing(Action)

pub spec fn Selection.takes(self, outcome: Outcome) -> Bool {
  match self {
    :every_station => true
    :needing_work => outcome is not :passed
    :needing(:dig) => outcome is :failed
    :needing(:repeat) => outcome is :unverified | :suspect
  }
}

pub fn Selection.has(self, station: StationReport) -> Bool {
  match self {
    :every_station => true
    :needing_work => station.action is not none
    :needing(action) => station.action == some(action)
  }
}
