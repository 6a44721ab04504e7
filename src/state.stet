// The stored data, and the rules that every change to it has to pass.
import server/saved_state { Tx }
import server/store
import ./coverage { bridges, is_covered }
import ./criteria { Potentials, judge }
import ./survey { Chainage, Reading, Survey, SurveyRank, Withdrawal, have_distinct_chainages }

// Engineers have the role 0, and admins have this or more.
pub const admin_role = 1

// Ids appear in paths and in the names of downloads, so each has only one spelling.
pub type PipelineId = Text
  where 1 <= it.size <= 64 and it.bytes.all(byte => byte is 'a'..='z' | '0'..='9' | '-'),
    "must be 1 to 64 lower-case letters, digits and hyphens"

pub type PipelineName = Text where 1 <= it.size <= 200
pub data Pipeline { name: PipelineName }

// The latest reading at a chainage, of those that aren't withdrawn. It's a copy of one in the
// archive, so that a long profile is read in one pass.
pub data Station { survey: SurveyRank, potentials: Potentials }

// An engineer's id, and an Idempotency-Key of theirs.
pub type UploadKey = (Text, Text)

// The survey that was saved under a key, and the SHA-256 of its file.
pub data KeyUse { pipeline: Text, number: Int, file_hash: [u8; 32] }

// Every key but an UploadKey begins with the pipeline's id. The profile is read from `latest`,
// whose key is what keeps it in strictly increasing chainage, with one reading for each station.
pub type State {
  pub pipelines: store.Table<Text, Pipeline> = store.Table(),
  pub readonly surveys: store.Table<(Text, Int), Survey> = store.Table(),
  pub readonly withdrawals: store.Table<(Text, Int), Withdrawal> = store.Table(),
  pub readonly archive: store.Table<(Text, Chainage, SurveyRank), Potentials> = store.Table(),
  pub readonly latest: store.Table<(Text, Chainage), Station> = store.Table(),
  pub readonly upload_keys: store.Table<UploadKey, KeyUse> = store.Table(),
}

// `latest` was the whole profile until a survey could cover other readings. Existing data folders
// have it under that name.
pub State is store.Tables { latest as "profile" }

pub const database = saved_state.Database<State>.new()

// ## What's proved of the tables

spec fn State.keeps_archive_of(self, earlier: State) -> Bool {
  every key: (Text, Chainage, SurveyRank) {
    if earlier.archive.row(key) is some(potentials) { @archive.row(key) == some(potentials) }
  }
}

// Whether this survey has a reading at this station, and hasn't been withdrawn.
pub spec fn State.stands(self, pipeline: Text, chainage: Chainage, rank: SurveyRank) -> Bool {
  @archive.row((pipeline, chainage, rank)) is not none
    and @withdrawals.row((pipeline, rank.number)) is none
}

// Whether `station` is the latest reading that stands at this chainage, or none if none does.
pub spec fn State.is_latest(self, pipeline: Text, chainage: Chainage, station: Station?) -> Bool {
  match station {
    some(it) => @stands(pipeline, chainage, it.survey)
      and @archive.row((pipeline, chainage, it.survey)) == some(it.potentials)
      and every rank: SurveyRank {
        if @stands(pipeline, chainage, rank) { rank <= it.survey }
      }
    none => every rank: SurveyRank { not @stands(pipeline, chainage, rank) }
  }
}

spec fn State.shows_latest_readings(self) -> Bool {
  every pipeline: Text {
    every chainage: Chainage {
      @is_latest(pipeline, chainage, @latest.row((pipeline, chainage)))
    }
  }
}

spec fn State.withdraws_only_surveys(self) -> Bool {
  every key: (Text, Int) {
    if @withdrawals.row(key) is not none { @surveys.row(key) is not none }
  }
}

spec fn State.knows_survey_of_each_reading(self) -> Bool {
  every key: (Text, Chainage, SurveyRank) {
    if @archive.row(key) is not none {
      @surveys.row((key.0, key.2.number)) is some(survey)
        and survey.surveyed_on == key.2.surveyed_on
        and survey.extent.contains(key.1)
    }
  }
}

// So a new survey is later than all the others that were walked on its day.
spec fn State.numbers_surveys_in_order(self) -> Bool {
  every key: (Text, Int) {
    if @surveys.row(key) is not none { key.1 <= @surveys.count_in(:under(key.0)) }
  }
}

// Whether the archive has a passed or failed reading of this survey's at this chainage.
pub spec fn State.has_judged(self, pipeline: Text, chainage: Chainage, rank: SurveyRank) -> Bool {
  @archive.row((pipeline, chainage, rank)) is some(potentials)
    and @surveys.row((pipeline, rank.number)) is some(survey)
    and judge(potentials, survey.interruption.timing()).outcome is :passed | :failed
}

// Whether it has such readings on both sides of this chainage, at most its `max_step_m` apart.
pub spec fn State.has_walked(self, pipeline: Text, chainage: Chainage, rank: SurveyRank) -> Bool {
  @surveys.row((pipeline, rank.number)) is some(survey) and any from_m: Chainage {
    any to_m: Chainage {
      @has_judged(pipeline, from_m, rank)
        and @has_judged(pipeline, to_m, rank)
        and bridges(from_m, to_m, survey.max_step_m, chainage)
    }
  }
}

// The same, going by the coverage that's stored with the survey.
pub spec fn State.lists_as_covered(
  self,
  pipeline: Text,
  chainage: Chainage,
  rank: SurveyRank,
) -> Bool {
  @surveys.row((pipeline, rank.number)) is some(survey)
    and survey.surveyed_on == rank.surveyed_on
    and survey.covers(chainage)
}

spec fn State.has_true_coverage(self) -> Bool {
  opaque
  every key: (Text, Chainage, SurveyRank) {
    @lists_as_covered(key.0, key.1, key.2) == @has_walked(key.0, key.1, key.2)
  }
}

pub spec fn State.is_valid(self) -> Bool {
  @shows_latest_readings()
    and @withdraws_only_surveys()
    and @knows_survey_of_each_reading()
    and @numbers_surveys_in_order()
    and @has_true_coverage()
}

pub proof fn new_state_is_valid() { claim State {}.is_valid() }

// ## Changes

// Archives a survey, and puts its readings in `latest` wherever no later survey has one. Returns
// its rank, which has its number.
pub fn State.add_survey(
  edit self,
  pipeline: Str,
  take survey: Survey,
  readings: [Reading],
) -> SurveyRank {
  proved require survey.fits(readings)
  claim @adds_to(old self, pipeline, result, old survey, readings)
  claim if (old self).is_valid() { @is_valid() }
  claim if (old self).is_valid() {
    every number: Int {
      if (old @surveys).row((pipeline, number)) is not none { number < result.number }
    }
  }

  number = @surveys.count_under(pipeline) + 1
  rank = SurveyRank { surveyed_on: survey.surveyed_on, number }
  @surveys.insert((pipeline, number), survey)

  for reading in readings {
    invariant if (old self).is_valid() { @shows_latest_readings() }

    Reading { chainage_m, potentials } = reading
    @archive.insert((pipeline, chainage_m, rank), potentials)
    if @latest.get((pipeline, chainage_m)) is some(current) and current.survey >= rank { continue }
    @latest.put((pipeline, chainage_m), Station { survey: rank, potentials })
  }

  prove if (old self).is_valid() { @has_true_coverage() } by {
    coverage_stays_true(old self, self, pipeline, rank, old survey, readings)
  }

  rank
}

// Whether this state is `before` with one more survey. Each of that survey's readings is archived,
// and nothing else is.
pub spec fn State.adds_to(
  self,
  before: State,
  pipeline: Text,
  rank: SurveyRank,
  survey: Survey,
  readings: [Reading],
) -> Bool {
  before.surveys.row((pipeline, rank.number)) is none
    and @surveys.differs_only_at(before.surveys, (pipeline, rank.number))
    and @surveys.row((pipeline, rank.number)) == some(survey)
    and survey.surveyed_on == rank.surveyed_on
    and identical(@withdrawals, before.withdrawals)
    and @keeps_archive_of(before)
    and (every reading in readings {
      @archive.row((pipeline, reading.chainage_m, rank)) == some(reading.potentials)
    })
    and every key: (Text, Chainage, SurveyRank) {
      if @archive.row(key) is some(potentials) and before.archive.row(key) is none {
        key.0 == pipeline
          and key.2 == rank
          and readings.has(Reading { chainage_m: key.1, potentials })
      }
    }
}

proof fn coverage_stays_true(
  before: State,
  after: State,
  pipeline: Text,
  rank: SurveyRank,
  survey: Survey,
  readings: [Reading],
) {
  require before.has_true_coverage(), before.knows_survey_of_each_reading()
  require after.adds_to(before, pipeline, rank, survey, readings)
  require every chainage: Chainage {
    survey.covers(chainage)
      == is_covered(readings, survey.interruption.timing(), survey.max_step_m, chainage)
  }

  claim after.has_true_coverage()

  prove every key: (Text, Chainage, SurveyRank) {
    after.lists_as_covered(key.0, key.1, key.2) == after.has_walked(key.0, key.1, key.2)
  } by {
    if key.0 != pipeline or key.2 != rank {
      prove after.has_walked(key.0, key.1, key.2) == before.has_walked(key.0, key.1, key.2)
    }
  }
}

// Records which survey was saved under a key. The key must not have been used already.
pub fn State.use_key(edit self, take key: UploadKey, take key_use: KeyUse) {
  @upload_keys.insert(key, key_use)
}

pub fn State.is_withdrawn(self, pipeline: Str, number: Int) -> Bool {
  @withdrawals.has((pipeline, number))
}

// Takes a survey's readings out of `latest`, and brings back those that it had replaced. The
// survey must not have been withdrawn already.
pub fn State.withdraw(edit self, pipeline: Str, number: Int, take withdrawal: Withdrawal) {
  require @surveys.has((pipeline, number))
  claim @withdrawals.row((pipeline, number)) == some(old withdrawal)
  claim @is_withdrawn(pipeline, number)
  claim @withdrawals.differs_only_at(old @withdrawals, (pipeline, number))
  claim if (old self).is_valid() { @is_valid() }

  @withdrawals.insert((pipeline, number), withdrawal)

  chainages = @chainages_showing(pipeline, number)
  for done, chainage in chainages {
    invariant if (old self).is_valid() {
      every id: Text {
        every at: Chainage {
          @is_latest(id, at, @latest.row((id, at))) or id == pipeline and chainages[done..].has(at)
        }
      }
    }

    if @latest_reading(pipeline, chainage) is some(station) {
      @latest.put((pipeline, chainage), station)
    } else {
      @latest.remove((pipeline, chainage))
    }
  }
}

fn State.chainages_showing(self, pipeline: Str, number: Int) -> List<Chainage> {
  claim every chainage: Chainage {
    result.has(chainage) == (@latest.row((pipeline, chainage))?.survey.number == some(number))
  }

  var found = List<Chainage>()
  for row in @latest.all().under(pipeline) {
    invariant every chainage: Chainage {
      found.has(chainage)
        == (@latest.row((pipeline, chainage))?.survey.number == some(number)
          and _rest.rows_left().get((pipeline, chainage)) is none)
    }

    if row.value().survey.number == number { found.push(row.key().1) }
  }

  found
}

fn State.latest_reading(self, pipeline: Str, chainage: Chainage) -> Station? {
  claim @is_latest(pipeline, chainage, result)

  for row in @archive.all().under((pipeline, chainage)).reversed() {
    invariant every rank: SurveyRank {
      if @stands(pipeline, chainage, rank) {
        _rest.rows_left().get((pipeline, chainage, rank)) is not none
      }
    }

    survey = row.key().2
    if not @is_withdrawn(pipeline, survey.number) {
      return Station { survey, potentials: row.value() }
    }
  }

  none
}

// The earliest survey after `rank` that has a reading at this chainage, and isn't withdrawn.
pub fn State.next_survey_at(
  self,
  pipeline: Str,
  chainage: Chainage,
  rank: SurveyRank,
) -> SurveyRank? {
  claim if result is some(next) { next > rank and @stands(pipeline, chainage, next) }
  claim every later: SurveyRank {
    if later > rank and @stands(pipeline, chainage, later) {
      result is some(next) and next <= later
    }
  }

  for row in @archive.all().under((pipeline, chainage)) {
    invariant every later: SurveyRank {
      if later > rank and @stands(pipeline, chainage, later) {
        _rest.rows_left().get((pipeline, chainage, later)) is not none
      }
    }

    survey = row.key().2
    if survey > rank and not @is_withdrawn(pipeline, survey.number) { return survey }
  }

  none
}

// ## Rules

pub State is saved_state.Stored {
  keeps_members = true

  fn rules(before: State, after: State, edit tx: Tx) {
    // A new table won't compile until it's listed here.
    State { pipelines, surveys, withdrawals, archive, latest, upload_keys } = after

    pipelines_stay = pipelines.all_changes(before.pipelines, (id, _, _) => pipelines.has(id))
    kept_pipelines_stay = tx.keeps_rule("a pipeline is never removed", pipelines_stay)
    proved require kept_pipelines_stay

    surveys_stay = surveys.all_old_rows(before.surveys, _ => false)
    kept_surveys_stay = tx.keeps_rule("a survey's date and timing never change", surveys_stay)
    proved require kept_surveys_stay

    readings_stay = archive.all_old_rows(before.archive, _ => false)
    kept_readings_stay =
      tx.keeps_rule("an archived reading is never changed or removed", readings_stay)
    proved require kept_readings_stay

    // Otherwise a reading could borrow the verified timing of an earlier survey.
    readings_come_with_survey = archive.all_changes(before.archive, ((id, _, rank), _, _) => {
      surveys.has((id, rank.number)) and not before.surveys.has((id, rank.number))
    })

    kept_readings_come_with_survey =
      tx.keeps_rule("a reading is archived only along with its survey", readings_come_with_survey)
    proved require kept_readings_come_with_survey

    withdrawals_stay = withdrawals.all_old_rows(before.withdrawals, _ => false)
    kept_withdrawals_stay = tx.keeps_rule("a withdrawal is final", withdrawals_stay)
    proved require kept_withdrawals_stay

    only_admin_withdraws =
      withdrawals.all_changes(before.withdrawals, (_, _, _) => tx.role >= admin_role)
    kept_only_admin_withdraws =
      tx.keeps_rule("only an admin withdraws a survey", only_admin_withdraws)
    proved require kept_only_admin_withdraws

    keys_stay = upload_keys.all_old_rows(before.upload_keys, _ => false)
    kept_keys_stay = tx.keeps_rule("an upload's key is never forgotten or used again", keys_stay)
    proved require kept_keys_stay

    keys_come_with_survey = upload_keys.all_changes(before.upload_keys, (_, _, row) => {
      row is some(used)
        and surveys.has((used.pipeline, used.number))
        and not before.surveys.has((used.pipeline, used.number))
    })

    kept_keys_come_with_survey =
      tx.keeps_rule("a key is used up only along with its survey", keys_come_with_survey)
    proved require kept_keys_come_with_survey

    stations_are_archived = latest.all_changes(before.latest, ((id, chainage), _, station) => {
      shown = station else return true
      archive.get((id, chainage, shown.survey)) == some(shown.potentials)
    })

    tx.guard_rule("a station shows a reading that's in the archive", stations_are_archived)

    only_later_replaces = latest.all_changes(before.latest, ((id, _), earlier, later) => {
      replaced = earlier else return true
      after.is_withdrawn(id, replaced.survey.number)
        or later is some(it) and it.survey > replaced.survey
    })

    tx.guard_rule("a reading stands until it's withdrawn or surveyed again", only_later_replaces)

    // Every change leaves each station with its latest reading. The `if` lets the tests break
    // rules.
    if not tx.skips_proof {
      proved require if before.is_valid() { after.is_valid() }
    }
  }
}
