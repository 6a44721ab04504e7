// The stored data, and the rules that every change to it has to pass.
import server/saved_state { Tx }
import server/store
import ./criteria { Potentials }
import ./survey { Chainage, Reading, Survey, SurveyRank, Withdrawal }

// Engineers have the role 0.
pub const admin_role = 1

// Ids appear in paths and in the names of downloads, so each has only one spelling.
pub type PipelineId = Text
  where 1 <= it.size <= 64 and it.bytes.all(byte => byte is 'a'..='z' | '0'..='9' | '-'),
    "must be 1 to 64 lower-case letters, digits and hyphens"

pub type PipelineName = Text where 1 <= it.size <= 200
pub data Pipeline { name: PipelineName }

// The reading that stands for a station. It's a copy of one in the archive, so that a long profile
// is read in one pass.
pub data Station { survey: SurveyRank, potentials: Potentials }

// Every key begins with the pipeline's id. The profile's key is what keeps it in strictly
// increasing chainage, with one reading for each station.
pub type State {
  pub pipelines: store.Table<Text, Pipeline> = store.Table(),
  pub readonly surveys: store.Table<(Text, Int), Survey> = store.Table(),
  pub readonly withdrawals: store.Table<(Text, Int), Withdrawal> = store.Table(),
  pub readonly archive: store.Table<(Text, Chainage, SurveyRank), Potentials> = store.Table(),
  pub readonly profile: store.Table<(Text, Chainage), Station> = store.Table(),
}

pub State is store.Tables

pub const database = saved_state.Database<State>.new()

// Archives a survey, and puts its readings in the profile wherever no later survey has one. Returns
// its number. No two of the readings may have the same chainage.
pub fn State.add_survey(edit self, pipeline: Str, take survey: Survey, readings: [Reading]) -> Int {
  number = @surveys.count_under(pipeline) + 1
  rank = SurveyRank { surveyed_on: survey.surveyed_on, number }
  @surveys.insert((pipeline, number), survey)

  for reading in readings {
    Reading { chainage_m, potentials } = reading
    @archive.insert((pipeline, chainage_m, rank), potentials)
    if @profile.get((pipeline, chainage_m)) is some(current) and current.survey > rank { continue }
    @profile.put((pipeline, chainage_m), Station { survey: rank, potentials })
  }

  number
}

pub fn State.is_withdrawn(self, pipeline: Str, number: Int) -> Bool {
  @withdrawals.has((pipeline, number))
}

// Takes a survey's readings out of the profile, and brings back those that it had replaced. The
// survey must exist, and not have been withdrawn already.
pub fn State.withdraw(edit self, pipeline: Str, number: Int, take withdrawal: Withdrawal) {
  @withdrawals.insert((pipeline, number), withdrawal)

  for chainage in @chainages_showing(pipeline, number) {
    if @latest_reading(pipeline, chainage) is some(station) {
      @profile.put((pipeline, chainage), station)
    } else {
      @profile.remove((pipeline, chainage))
    }
  }
}

fn State.chainages_showing(self, pipeline: Str, number: Int) -> List<Chainage> {
  var found = List<Chainage>()
  for row in @profile.all().under(pipeline) {
    if row.value().survey.number == number { found.push(row.key().1) }
  }

  found
}

// The archive's latest reading at a station, leaving out the surveys that have been withdrawn.
fn State.latest_reading(self, pipeline: Str, chainage: Chainage) -> Station? {
  for row in @archive.all().under((pipeline, chainage)).reversed() {
    survey = row.key().2
    if not @is_withdrawn(pipeline, survey.number) {
      return Station { survey, potentials: row.value() }
    }
  }

  none
}

pub State is saved_state.Stored {
  keeps_members = true

  fn rules(before: State, after: State, edit tx: Tx) {
    // A new table won't compile until it's listed here.
    State { pipelines, surveys, withdrawals, archive, profile } = after

    pipelines_stay = pipelines.all_changes(before.pipelines, (id, _, _) => pipelines.has(id))
    tx.guard_rule("a pipeline is never removed", pipelines_stay)

    surveys_stay = surveys.all_old_rows(before.surveys, _ => false)
    tx.guard_rule("a survey's date and timing never change", surveys_stay)

    readings_stay = archive.all_old_rows(before.archive, _ => false)
    tx.guard_rule("an archived reading is never changed or removed", readings_stay)

    withdrawals_stay = withdrawals.all_old_rows(before.withdrawals, _ => false)
    tx.guard_rule("a withdrawal is final", withdrawals_stay)

    only_admin_withdraws =
      withdrawals.all_changes(before.withdrawals, (_, _, _) => tx.role >= admin_role)
    tx.guard_rule("only an admin withdraws a survey", only_admin_withdraws)

    stations_are_archived = profile.all_changes(before.profile, ((id, chainage), _, station) => {
      shown = station else return true
      archive.get((id, chainage, shown.survey)) == some(shown.potentials)
    })

    tx.guard_rule("a station shows a reading that's in the archive", stations_are_archived)

    only_later_replaces = profile.all_changes(before.profile, ((id, _), earlier, later) => {
      replaced = earlier else return true
      after.is_withdrawn(id, replaced.survey.number)
        or later is some(it) and it.survey > replaced.survey
    })

    tx.guard_rule("a reading stands until it's withdrawn or surveyed again", only_later_replaces)
  }
}
