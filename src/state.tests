import time
import ./criteria { CycleSettings, Interruption, Potential }
import ./survey { Extent }

fn survey_on(day: Int) -> Survey {
  Survey {
    surveyed_on: time.Date.of(2027, 1, day) else panic("January has that day"),
    interruption: Interruption {
      settings: CycleSettings { on_ms: 800, off_ms: 200 },
      measured: none,
    },
    extent: Extent { from_m: -2, to_m: 2, reading_count: 5 },
    file_name: "day.csv",
    uploaded_by: "ann",
    uploaded_at: Moment.epoch(),
  }
}

fn off_at(off_mv: Potential) -> Potentials { Potentials { on_mv: -1200, off_mv } }

// There are few of each, so that surveys often share a pipeline, a day and some stations.
type Day = Int where 1 <= it <= 3
type Peg = Int where -2 <= it <= 2
data Walk { is_north: Bool, day: Day, offs: Map<Peg, Potential> }

fn Walk.pipeline(self) -> Str {
  if @is_north { "north" } else { "north-2" }
}

fn State.add_walk(edit self, walk: Walk) -> Int {
  readings =
    walk.offs.map((peg, off) => Reading { chainage_m: Chainage(peg), potentials: off_at(off) })
  @add_survey(walk.pipeline(), survey_on(walk.day), readings).number
}

// The plain version: go through the days in order, and let each walk overwrite those before it.
fn expected_latest(walks: [Walk], pipeline: Str) -> List<(Chainage, Potential)> {
  var latest = Map<Peg, Potential>()
  for day in 1..=3 {
    for walk in walks.filter(walk => walk.day == day and walk.pipeline() == pipeline) {
      for peg, off in walk.offs { latest[peg] = off }
    }
  }

  latest.keys().sorted().map(peg => (Chainage(peg), latest[peg]))
}

fn State.offs_along(self, pipeline: Str) -> List<(Chainage, Potential)> {
  @latest.all()
    .under(pipeline)
    .to_list()
    .map(((key, station)) => (key.1, station.potentials.off_mv))
}

fn passes_rules(before: State, after: State, role: Int = admin_role) -> Bool {
  var tx = saved_state.fake_tx("ann", Moment.epoch(), role: role)
  saved_state.run_rules(before, after, edit tx)
  tx.broken_rule is none
}

fn in_error() -> Withdrawal {
  Withdrawal { by: "chief", at: Moment.epoch(), reason: "wrong line" }
}

type Step = add(Walk) | withdraw(pick: u8)

test "each chainage has its latest reading, and the archive has all" (steps: List<Step>) {
  var state = State {}, standing = List<(Int, Walk)>(), reading_count = 0
  for step in steps {
    before = copy state
    match step {
      :add(walk) => {
        standing.push((state.add_walk(walk), walk))
        reading_count += walk.offs.size
      }
      :withdraw(pick) => if not standing.is_empty() {
        (number, walk) = standing.remove(Int(pick) % standing.size)
        state.withdraw(walk.pipeline(), number, in_error())
      }
    }

    expect passes_rules(before, state)
    expect state.archive.size() == reading_count
    walks = standing.map(((_, walk)) => walk)
    for id in ["north", "north-2"] { expect state.offs_along(id) == expected_latest(walks, id) }
  }
}

// The routes never break a rule, so only these tests would notice if one were weakened. They start
// from two surveys of the station at 0 m.
fn is_allowed(make_edit: fn(edit State)) -> Bool {
  var before = State {}
  before.pipelines.insert("north", Pipeline { name: "North" })
  _ = before.add_walk(Walk { is_north: true, day: 1, offs: Map.of_pairs([(0, -900)]) })
  _ = before.add_walk(Walk { is_north: true, day: 2, offs: Map.of_pairs([(0, -700)]) })
  var after = copy before
  make_edit(edit after)
  passes_rules(before, after)
}

fn rank_of(number: Int) -> SurveyRank {
  SurveyRank { surveyed_on: survey_on(number).surveyed_on, number }
}

fn use_for(number: Int) -> KeyUse { KeyUse { pipeline: "north", number, file_hash: [0; 32] } }

fn State.show(edit self, number: Int, off_mv: Potential) {
  @latest.put(("north", 0), Station { survey: rank_of(number), potentials: off_at(off_mv) })
}

test "nothing that was archived can be changed or removed" {
  expect is_allowed(_ => {})
  expect not is_allowed(state => state.pipelines.remove("north"))
  expect not is_allowed(state => state.surveys.remove(("north", 1)))
  expect not is_allowed(state => state.surveys.put(("north", 1), survey_on(3)))
  expect not is_allowed(state => state.archive.remove(("north", 0, rank_of(1))))
  expect not is_allowed(state => state.archive.put(("north", 0, rank_of(1)), off_at(-1)))
}

test "a reading is archived only along with its survey" {
  expect is_allowed(state => {
    _ = state.add_walk(Walk { is_north: true, day: 3, offs: Map.of_pairs([(1, -900)]) })
  })

  expect not is_allowed(state => state.archive.put(("north", 1, rank_of(2)), off_at(-900)))
  expect not is_allowed(state => state.archive.put(("north", 1, rank_of(3)), off_at(-900)))
}

test "a key is used up only along with its survey, and stays used" {
  key: UploadKey = ("ann", "k1")
  expect not is_allowed(state => state.upload_keys.put(key, use_for(2)))
  expect not is_allowed(state => state.upload_keys.put(key, use_for(3)))

  walk = Walk { is_north: true, day: 1, offs: Map.of_pairs([(0, -700)]) }
  var used = State {}
  number = used.add_walk(walk)
  used.upload_keys.put(key, use_for(number))
  expect passes_rules(State {}, used)

  var forgotten = copy used, used_again = copy used
  forgotten.upload_keys.remove(key)
  next = used_again.add_walk(walk)
  used_again.upload_keys.put(key, use_for(next))
  expect not passes_rules(used, forgotten) and not passes_rules(used, used_again)
}

test "a failing station can't be dropped, improved or put back to an older reading" {
  expect not is_allowed(state => state.latest.remove(("north", 0)))
  expect not is_allowed(state => state.show(2, -900))
  expect not is_allowed(state => state.show(3, -900))
  expect not is_allowed(state => state.show(1, -900))
}

test "only an admin withdraws a survey, and that's final" {
  var before = State {}
  number = before.add_walk(Walk { is_north: true, day: 1, offs: Map.of_pairs([(0, -700)]) })
  var after = copy before
  after.withdraw("north", number, in_error())
  expect passes_rules(before, after)
  expect not passes_rules(before, after, role: 0)
  expect not passes_rules(after, before)
}
