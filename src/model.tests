// A slow, plain version of the service, which scenes/against_model.tests compares it with. It's
// written from README.md, and imports none of the service's code, so that no slip can be in both.

// There are few of each, so that surveys often share a day and some stations, and sit on a limit.
pub type Peg = Int where -2 <= it <= 2
pub type Day = Int where 1 <= it <= 3

// How far the on reading is above the off reading.
pub table On | above_off_mv: Int {
  usual      | -300
  at_limit   | 20
  too_high   | 21
}

pub table Off | mv: Int {
  too_low     | -3_001
  lowest      | -3_000
  good        | -900
  at_limit    | -850
  just_short  | -849
  poor        | -750
}

pub table Depolarized | mv: Int? {
  left_blank          | none
  far                 | -650
  near                | -651
  highest             | -200
  too_high            | -199
  zero                | 0
}

// The interrupter is set to 800 ms on and 200 ms off.
pub table Measured | fields: Str                              | shown: Str {
  on_time          | "measured_on_ms=801 measured_off_ms=199" | "verified"
  at_edge          | "measured_on_ms=760 measured_off_ms=210" | "verified"
  late             | "measured_on_ms=800 measured_off_ms=211" | "out_of_tolerance"
  skipped          | ""                                       | "not_measured"
}

pub table MaxStep | sent: Str | cm: Int {
  blank           | ""        | 500
  zero            | "0"       | 0
  under_two       | "1.99"    | 199
  two             | "2"       | 200
  three           | "3"       | 300
}

pub data Taken { on: On, off: Off, depolarized: Depolarized }
pub type Pegs = Map<Peg, Taken> where not it.is_empty()
pub data Walk { is_north_2: Bool, day: Day, timing: Measured, max_step: MaxStep, pegs: Pegs }

pub fn Walk.pipeline(self) -> Str {
  if @is_north_2 { "north-2" } else { "north" }
}

pub fn Walk.date(self) -> Text { "2027-02-0{@day}" }

fn Taken.on_mv(self) -> Int { @off.mv + @on.above_off_mv }

pub fn Walk.rows(self) -> List<Text> {
  @pegs.map((peg, taken) => {
    "{peg},{taken.on_mv()},{taken.off.mv},{taken.depolarized.mv.map(mv => "{mv}") else ""}"
  })
}

// Whether this peg is between two neighbours, among the passed and failed readings, that are close
// enough together.
fn Walk.covers(self, peg: Peg) -> Bool {
  judged = @pegs.keys().filter(at => row_for(@pegs[at], @timing).0 is "passed" | "failed")
  behind = judged.filter(at => at < peg).max() else return false
  ahead = judged.filter(at => at > peg).min() else return false
  (ahead - behind) * 100 <= @max_step.cm
}

pub data Filed { walk: Walk, number: Int, is_withdrawn: Bool = false }
pub data Model { surveys: List<Filed> = [] }

pub fn Model.survey_count(self, pipeline: Str) -> Int {
  @surveys.count(survey => survey.walk.pipeline() == pipeline)
}

// Returns the survey's number.
pub fn Model.add(edit self, walk: Walk) -> Int {
  number = @survey_count(walk.pipeline()) + 1
  @surveys.push(Filed { walk, number })
  number
}

// Withdraws one of the surveys, if there are any, and returns it as it was before.
pub fn Model.withdraw(edit self, pick: u8) -> Filed? {
  if @surveys.is_empty() { return none }
  at = Int(pick) % @surveys.size
  before = copy @surveys[at]
  @surveys[at].is_withdrawn = true
  before
}

// The surveys that measured a station, from the first that was walked to the last.
fn Model.history(self, pipeline: Str, peg: Peg) -> List<Filed> {
  @surveys
    .filter(survey => survey.walk.pipeline() == pipeline and survey.walk.pegs.has(peg))
    .sorted_by(survey => survey.walk.day)
}

// The surveys that replace this one's reading at a peg, from the earliest to the latest.
fn Model.replacing(self, survey: Filed, peg: Peg) -> List<Filed> {
  @surveys
    .filter(other => other.walk.pipeline() == survey.walk.pipeline() and not other.is_withdrawn)
    .filter(other => (other.walk.day, other.number) > (survey.walk.day, survey.number))
    .filter(other => other.walk.pegs.has(peg) or other.walk.covers(peg))
    .sorted_by(other => other.walk.day)
}

fn Model.standing(self, pipeline: Str, peg: Peg) -> Filed? {
  @history(pipeline, peg)
    .filter(survey => not survey.is_withdrawn and @replacing(survey, peg).is_empty())
    .first()
}

// How many of the readings of the survey that was added last aren't in the profile.
pub fn Model.outranked_count(self) -> Int {
  Filed { walk, number, .. } = @surveys[@surveys.size - 1]
  walk.pegs.count((peg, _) => @standing(walk.pipeline(), peg)?.number != some(number))
}

// The action of each reading that was in the profile of `before`, and isn't in this one's.
pub fn Model.replaced_actions(self, before: Model, pipeline: Str) -> List<Text> {
  var actions = List<Text>()
  for peg in -2..=2 {
    Filed { walk, number, .. } = before.standing(pipeline, peg) else continue
    if @standing(pipeline, peg)?.number != some(number) {
      actions.push(row_for(walk.pegs[peg], walk.timing).2)
    }
  }

  actions
}

// README.md's table: the verdict, the criterion and the action.
fn row_for(taken: Taken, timing: Measured) -> (Str, Str, Str) {
  if timing.shown != "verified" { return ("unverified", "instant_off_850_mv", "repeat") }
  if taken.off.mv <= -850 { return pass_for(taken, "instant_off_850_mv") }
  depolarized = taken.depolarized.mv else return ("failed", "instant_off_850_mv", "dig")
  is_polarized = depolarized <= -200 and taken.off.mv <= depolarized - 100
  if is_polarized { return pass_for(taken, "polarization_100_mv") }
  ("failed", "polarization_100_mv", "dig")
}

fn pass_for(taken: Taken, criterion: Str) -> (Str, Str, Str) {
  is_suspect = taken.off.mv < -3_000 or taken.on.above_off_mv > 20
  if is_suspect { ("suspect", criterion, "repeat") } else { ("passed", criterion, "null") }
}

fn figures(peg: Peg, taken: Taken) -> Text {
  depolarized = taken.depolarized.mv.map(mv => "{mv}.00") else "null"
  "{peg}.00 {taken.on_mv()}.00 {taken.off.mv}.00 {depolarized}"
}

pub const station_fields =
  "chainage_m on_mv off_mv depolarized_mv verdict criterion timing action survey surveyed_on"

// A line of `station_fields` for each station that has one of the verdicts.
pub fn Model.stations(self, pipeline: Str, from: Peg, to: Peg, verdicts: Str) -> List<Text> {
  var lines = List<Text>()
  for peg in from..=to {
    Filed { walk, number, .. } = @standing(pipeline, peg) else continue
    (verdict, criterion, action) = row_for(walk.pegs[peg], walk.timing)
    if not verdicts.words().has(verdict) { continue }
    judged = "{verdict} {criterion} {walk.timing.shown} {action}"
    lines.push("{figures(peg, walk.pegs[peg])} {judged} {number} {walk.date()}")
  }

  lines
}

pub const archive_fields =
  "chainage_m on_mv off_mv depolarized_mv timing survey surveyed_on status replaced_by"

// A line of `archive_fields` for each reading, or for each of one survey's.
pub fn Model.archive(self, pipeline: Str, from: Peg, to: Peg, wanted: Int?) -> List<Text> {
  var lines = List<Text>()
  for peg in from..=to {
    for survey in @history(pipeline, peg) {
      Filed { walk, number, is_withdrawn } = survey
      if wanted is not none and wanted != some(number) { continue }
      is_current = @standing(pipeline, peg)?.number == some(number)
      status = if is_withdrawn { "withdrawn" } else if is_current { "current" } else { "replaced" }
      by = if is_withdrawn { none } else { @replacing(survey, peg).first()?.number }
      source = "{walk.timing.shown} {number} {walk.date()}"
      lines.push(
        "{figures(peg, walk.pegs[peg])} {source} {status} {by.map(it => "{it}") else "null"}"
      )
    }
  }

  lines
}
