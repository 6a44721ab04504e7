// Uploads under an Idempotency-Key.
import server/scenarios { as_user, kill, power_loss, start, wait }
import ../main { with_server }
import ./helpers {
  Sent, answer_to, chainages_in, log_in, new_engineer, register, survey_count, upload, walked,
  with_north, withdraw,
}

with scenarios

test "a late retry saves nothing, and so hides no failure that was found since" {
  with_north(ann => {
    first = Sent { ..walked("2026-08-01", "10,-1100,-900"), key: "k1" }
    expect answer_to(ann, first) == "201 1"
    expect answer_to(ann, walked("2026-08-01", "10,-1100,-700")) == "201 2"

    wait(25h)
    expect answer_to(ann, first) == "409 already_done"
    expect upload(ann, first).header("x-key-conflict") == "already_done"

    wait(24h * 360)
    kill()
    start([])
    ann_later = log_in("ann")
    expect answer_to(ann_later, first) == "409 already_done"
    expect survey_count(ann_later) == 2 and chainages_in(ann_later, :dig) == "10.00"
  })
}

// Each form that's sent has a new multipart boundary.
test "another upload under a used key is told that it wasn't saved" {
  with_north(ann => {
    expect register(ann, "feet").status() == 201
    first = Sent { ..walked("2026-08-01", "10,-1100,-900"), key: "k1" }
    other_file = Sent { ..first, rows: "20,-1100,-700" }
    expect answer_to(ann, first) == "201 1"
    expect answer_to(ann, walked("2026-08-01", "10,-1100,-700")) == "201 2"

    expect answer_to(ann, first) == "409 already_done"
    for other in [
      other_file,
      Sent { ..first, day: "2026-08-02" },
      Sent { ..first, pipeline: "feet" },
    ] {
      expect answer_to(ann, other) == "409 key_reused"
    }

    expect survey_count(ann) == 2 and survey_count(ann, "feet") == 0
    expect answer_to(new_engineer("bo"), other_file) == "201 3"
  })
}

test "a retry may name its file differently, and order and spell its fields differently" {
  with_north(ann => {
    first = Sent { rows: "10,-1100,-900", key: "k1" }
    expect answer_to(ann, first) == "201 1"
    for retry in [
      Sent { ..first, file_name: "copy.csv" },
      Sent { ..first, cycle: "cycle_off_ms=200 cycle_on_ms=800.0" },
      Sent { ..first, max_step_m: "5" },
    ] {
      expect answer_to(ann, retry) == "409 already_done"
    }
  })
}

test "a blank key, or a second one, refuses the upload" {
  // The test client would leave out an empty header, or a second one of the same name.
  key = each(" ", "k1\r\nidempotency-key: k2")
  with_north(ann => {
    expect answer_to(ann, Sent { rows: "10,-1100,-900", key }) == "400 odd_key"
    expect survey_count(ann) == 0
  })
}

test "a key is case-sensitive, outlasts a new password, and is apart from other routes' keys" {
  with_server(() => {
    ann = new_engineer("ann")
    expect register(ann.with_header("idempotency-key", "t1"), "tidy").status() == 201
    first = Sent {
      ..walked("2026-09-01", "2,-1100,-700 22,-1100,-700"),
      pipeline: "tidy",
      key: "t1",
    }

    expect answer_to(ann, first) == "201 1"

    change = `{"old_password":"ann password","new_password":"only ann knows"}`
    renewed = as_user("ann").with_login(ann.post("/password", change))
    expect answer_to(renewed, first) == "409 already_done"
    expect answer_to(renewed, Sent { ..first, key: "T1" }) == "201 2"
  })
}

test "a file in volts gets 400 even under a used key, and uses up no new one" {
  with_north(ann => {
    first = Sent { ..walked("2026-09-01", "2,-1100,-700 22,-1100,-700"), key: "t1" }
    expect answer_to(ann, first) == "201 1"
    for key in ["t1", "t2"] {
      expect answer_to(ann, Sent { ..first, rows: "40,-1.1,-0.9", key }) == "400 bad_request"
    }

    expect answer_to(ann, Sent { ..first, rows: "40,-1.1,-900 50,-9999,-900", key: "t2" })
      == "201 2"
  })
}

// ## Against a plain model

table Sender | login: Str {
  ann        | "ann"
  chief      | "chief"
}

// The last two are longer than a table's keys may be, and differ only at their ends.
table Key    | header: Text? {
  left_out   | none
  short      | "k1"
  long       | "{"k".repeat(9_000)}1"
  other_long | "{"k".repeat(9_000)}2"
}

table Gap | days: Int {
  day     | 1
  weeks   | 40
  year    | 366
}

// How an upload differs from a usual one. The last three are refused.
type Variation =
  | usual
  | pipeline
  | day
  | set_on
  | set_off
  | measured_on
  | measured_off
  | untimed
  | max_step
  | reading
  | hidden_digit
  | remark
  | bad_row
  | future
  | unknown_pipeline

fn varied(variation: Variation, key: Key) -> Sent {
  usual = Sent {
    rows: "10,-1100,-900,a",
    columns: "chainage_m,on_mv,off_mv,remark",
    key: key.header,
  }

  match variation {
    :usual => usual
    :pipeline => Sent { ..usual, pipeline: "north-2" }
    :day => Sent { ..usual, day: "2027-02-11" }
    :set_on => Sent { ..usual, cycle: "cycle_on_ms=801 cycle_off_ms=200" }
    :set_off => Sent { ..usual, cycle: "cycle_on_ms=800 cycle_off_ms=201" }
    :measured_on => Sent { ..usual, measured: "measured_on_ms=802 measured_off_ms=199.5" }
    :measured_off => Sent { ..usual, measured: "measured_on_ms=801 measured_off_ms=199" }
    :untimed => Sent { ..usual, measured: "" }
    :max_step => Sent { ..usual, max_step_m: "0" }
    :reading => Sent { ..usual, rows: "10,-1100,-700,a" }
    :hidden_digit => Sent { ..usual, rows: "10,-1100,-900.001,a" }
    :remark => Sent { ..usual, rows: "10,-1100,-900,b" }
    :bad_row => Sent { ..usual, rows: "10,-1100,oops,a" }
    :future => Sent { ..usual, day: "9999-12-31" }
    :unknown_pipeline => Sent { ..usual, pipeline: "south" }
  }
}

// A plain model of uploads under keys.
data Ledger { used: Map<(Sender, Key), Variation> = Map(), saved: List<Text> = [] }

fn Ledger.count_in(self, pipeline: Str) -> Int { @saved.count(it => it == pipeline) }

fn Ledger.answer(edit self, sender: Sender, key: Key, variation: Variation) -> Text {
  if variation is :bad_row { return "400 bad_request" }
  if @used.get((sender, key)) is some(first) {
    return if first == variation { "409 already_done" } else { "409 key_reused" }
  }

  if variation is :future { return "400 bad_request" }
  if variation is :unknown_pipeline { return "404 not_found" }
  if key is not :left_out { @used[(sender, key)] = variation }
  pipeline = varied(variation, key).pipeline
  @saved.push(pipeline)
  "201 {@count_in(pipeline)}"
}

type KeyStep = send(Sender, Key, Variation) | pause(Gap) | withdraw_last | lose_power
type KeySteps = List<KeyStep> where it.size <= 12

fn expect_ledgers_answers(steps: [KeyStep]) {
  with_north(ann => {
    expect register(ann, "north-2").status() == 201
    var ledger = Ledger {}
    for step in steps {
      match step {
        :send(sender, key, variation) => {
          expect answer_to(log_in(sender.login), varied(variation, key))
            == ledger.answer(sender, key, variation)
        }
        :pause(gap) => wait(24h * gap.days + 1h, jumps: 3)
        :withdraw_last => _ = withdraw(log_in("chief"), ledger.count_in("north"))
        :lose_power => {
          power_loss()
          start([])
        }
      }
    }

    for id in ["north", "north-2"] {
      expect survey_count(log_in("ann"), id) == ledger.count_in(id)
    }
  })
}

test "an engineer's key saves one survey, whatever happens between tries" (steps: KeySteps) {
  set_time_limit(5m)

  // Drawn steps seldom share a key, so each is used again at the end, for a retry and another
  // upload.
  var all_steps: List<KeyStep> = copy steps
  for step in steps {
    :send(sender, key, _) = step else continue
    all_steps.extend([step, :send(sender, key, :usual)])
  }

  expect_ledgers_answers(all_steps)
}

test "of any two uploads under one key, only a retry of a saved one is already done" {
  sends = Variation.all.map(variation => KeyStep.send(:ann, :short, variation))
  expect_ledgers_answers([each(sends)] + sends)
}
