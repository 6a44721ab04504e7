// Rounds a station's potentials for the archive. Each goes to the nearest hundredth, unless that
// would give the station a pass that rule 1 or 2 in NOTES.md denies to the numbers in its file, or
// lose it one that they earn.
import ./criteria {
  Millivolts, Potential, Potentials, Timing, Verdict, highest_depolarized, instant_off_limit, judge,
  least_polarization, lowest_off, most_on_above_off,
}
import ./logged { Logged }

// A potential's limits apply once it's rounded.
pub type LoggedPotential = Logged where Potential.of(Millivolts.units(it.nearest())) is not none

pub data LoggedPotentials {
  on: LoggedPotential,
  off: LoggedPotential,
  depolarized: LoggedPotential?,
}

pub fn LoggedPotentials.need_rounding(self) -> Bool {
  @on.needs_rounding() or @off.needs_rounding() or @depolarized is some(it) and it.needs_rounding()
}

spec fn is_next_to(stored: Potential, number: Logged) -> Bool {
  number.floor() <= stored.units <= number.ceiling()
}

// Every pass needs this, and so does `minus`.
spec fn LoggedPotentials.have_negative_on_and_off(self) -> Bool {
  @on.ceiling() < 0 and @off.ceiling() < 0
}

// Rules 1 and 2, for the numbers in the file. Their limits are in hundredths here.
spec fn LoggedPotentials.forbid(self, verdict: Verdict) -> Bool {
  verdict.outcome is :passed
    and (verdict.criterion is :instant_off_850_mv and @off.ceiling() > -850_00
      or @off.floor() < -3_000_00
      or not @have_negative_on_and_off()
      or @on.minus(@off).ceiling > 20_00)
}

// Whether the station passes on the numbers in its file.
spec fn LoggedPotentials.earn_pass(self, timing: Timing) -> Bool {
  timing is :verified
    and @have_negative_on_and_off()
    and @off.floor() >= -3_000_00
    and @on.minus(@off).ceiling <= 20_00
    and (@off.ceiling() <= -850_00
      or @depolarized is some(base)
        and base.ceiling() <= -200_00
        and base.minus(@off).floor >= 100_00)
}

// Whether each stored potential is one of the two hundredths around its number in the file.
spec fn LoggedPotentials.are_next_to(self, stored: Potentials) -> Bool {
  is_next_to(stored.on_mv, @on) and is_next_to(stored.off_mv, @off) and match @depolarized {
    some(base) => stored.depolarized_mv is some(it) and is_next_to(it, base)
    none => stored.depolarized_mv is none
  }
}

spec fn LoggedPotentials.has_nearest_depolarized(self, stored: Potentials) -> Bool {
  stored.depolarized_mv.map(it => it.units) == @depolarized.map(it => it.nearest())
}

pub fn LoggedPotentials.rounded(self, timing: Timing) -> Potentials {
  claim never panics

  // Rules 1 and 2: rounding gives no pass that they deny to the numbers in the file.
  claim not @forbid(judge(result, timing))

  // Rule 3: it takes away no pass that those numbers earn.
  claim if @earn_pass(timing) { judge(result, timing).outcome is :passed }

  // Rule 5: each potential moves by less than 0.01, and none is added or dropped.
  claim @are_next_to(result)

  // A potential leaves its nearest hundredth only where the nearest would break rule 1 or 2.
  claim if not @forbid(judge(@nearest(), timing)) {
    result.on_mv.units == @on.nearest()
      and result.off_mv.units == @off.nearest()
      and @has_nearest_depolarized(result)
  }

  // Even then, a depolarized one leaves it only to keep rule 3.
  claim if not @has_nearest_depolarized(result) {
    @earn_pass(timing)
      and judge(Potentials { ..result, depolarized_mv: @nearest().depolarized_mv }, timing).outcome
        is :failed
  }

  nearest = @nearest()
  verdict = judge(nearest, timing)
  if verdict.outcome is not :passed { return nearest }

  is_off_too_low = @off.floor() < lowest_off.units
  is_on_too_high = @on.minus(@off).ceiling > most_on_above_off.units
  is_off_short =
    verdict.criterion is :instant_off_850_mv and @off.ceiling() > instant_off_limit.units

  // These are the rows of the table under "Rounding" in README.md. The first three make the station
  // suspect, so they leave no pass for the last two to take away.
  if is_off_too_low {
    Potentials { ..nearest, off_mv: down(@off) }
  } else if is_on_too_high and @on.nearest() < @on.ceiling() {
    Potentials { ..nearest, on_mv: up(@on) }
  } else if is_on_too_high {
    Potentials { ..nearest, off_mv: down(@off) }
  } else if is_off_short and @depolarized is some(base) and would_lose_polarization(@off, base) {
    Potentials { ..nearest, off_mv: up(@off), depolarized_mv: up(base) }
  } else if is_off_short {
    Potentials { ..nearest, off_mv: up(@off) }
  } else {
    nearest
  }
}

// Whether the file meets the 100 mV criterion, but rounding only its off reading up would miss it.
fn would_lose_polarization(off: Logged, depolarized: Logged) -> Bool {
  depolarized.ceiling() <= highest_depolarized.units
    and depolarized.minus(off).floor >= least_polarization.units
    and depolarized.nearest() - off.ceiling() < least_polarization.units
}

fn LoggedPotentials.nearest(self) -> Potentials {
  Potentials {
    on_mv: potential(@on.nearest()),
    off_mv: potential(@off.nearest()),
    depolarized_mv: @depolarized.map(it => potential(it.nearest())),
  }
}

fn up(number: Logged) -> Potential { potential(number.ceiling()) }
fn down(number: Logged) -> Potential { potential(number.floor()) }
fn potential(hundredths: Int) -> Potential { Potential(Millivolts.units(hundredths)) }
