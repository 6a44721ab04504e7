const passing = Potentials { on_mv: -1100, off_mv: -900 }
const failing = Potentials { on_mv: -900, off_mv: -700 }
const suspect = Potentials { on_mv: -9999, off_mv: -9999 }

fn spans_of(
  rows: [(Chainage, Potentials)],
  max_step_m: MaxStep,
  timing: Timing = :verified,
) -> Text {
  readings = rows.map(((chainage_m, potentials)) => Reading { chainage_m, potentials })
  Coverage.of(readings, timing, max_step_m).spans.map(it => "{it.from_m}..{it.to_m}").join(" ")
}

test "a step of max_step_m is covered, and one a centimetre wider isn't" {
  expect spans_of([(1, passing), (4, failing), (9, passing), (14.01, passing), (19, failing)], 5)
    == "1.00..9.00 14.01..19.00"
  expect spans_of([(0, passing), (0.01, passing)], 0) == ""
  expect spans_of([(-100_000_000, passing), (100_000_000, passing)], 10) == ""
  expect spans_of([(0, passing)], 10) == ""
}

test "a suspect reading is left out, as if it weren't there" {
  expect spans_of([(9.5, passing), (11, suspect), (13, passing), (15, suspect), (18.5, passing)], 5)
    == "9.50..13.00"
  expect spans_of([(0, suspect), (1, passing), (2, suspect)], 5) == ""
}

test "a survey whose timing is unverified covers nothing" {
  expect spans_of([(0, passing), (1, failing)], 5, each(:not_measured, :out_of_tolerance)) == ""
}

type Peg = Int where -15 <= it <= 15
type Found = passed | failed | suspect

test "a chainage is covered if it's between two conclusive readings that are close enough" (
  found: Map<Peg, Found>,
  max_step_m: MaxStep,
) {
  readings = found.map((peg, kind) => Reading {
    chainage_m: Chainage(peg),
    potentials: match kind {
      :passed => passing
      :failed => failing
      :suspect => suspect
    },
  })

  coverage = Coverage.of(readings, :verified, max_step_m)
  ends = found.keys().filter(peg => found[peg] is not :suspect).map(peg => Chainage(peg))
  for peg in -16..=16 {
    for at in [Chainage(peg) - 0.01, Chainage(peg), Chainage(peg) + 0.01] {
      expect coverage.has(at)
        == ends.any(a => ends.any(b => a < b and a <= at <= b and b - a <= max_step_m))
    }
  }
}
