// Rounds a station's potentials for the archive. Each goes to the nearest hundredth, unless that
// would give the station a pass that rule 1 or 2 in NOTES.md denies to the numbers in its file, or
// lose it one that they earn.
import ./criteria {
  Millivolts, Potential, Potentials, Timing, Verdict, highest_depolarized, instant_off_limit, judge,
  least_polarization, lowest_off, most_on_above_off,
}
import ./logged { Logged }

// A potential's limits apply once it's rounded.
pub type LoggedPotential = Logged where Potential.of(Millivolts.units(it.nearest())) is not none

pub data LoggedPotentials {
  on: LoggedPotential,
  off: LoggedPotential,
  depolarized: LoggedPotential?,
}

pub fn LoggedPotentials.need_rounding(self) -> Bool {
  @on.needs_rounding() or @off.needs_rounding() or @depolarized is some(it) and it.needs_rounding()
}

spec fn is_next_to(stored: Potential, number: Logged) -> Bool {
  number.floor() <= stored.units <= number.ceiling()
}

// Rules 1 and 2, for the numbers in the file. Their limits are in hundredths here.
spec fn LoggedPotentials.forbid(self, verdict: Verdict) -> Bool {
  verdict.outcome is :passed
    and (verdict.criterion is :instant_off_850_mv and @off.ceiling() > -850_00
      or @off.floor() < -3_000_00
      or @on.minus(@off).ceiling > 20_00)
}

// Whether the station passes on the numbers in its file. Only negative ones can be compared.
spec fn LoggedPotentials.earn_pass(self, timing: Timing) -> Bool {
  timing is :verified
    and @on.ceiling() < 0
    and @off.ceiling() < 0
    and @off.floor() >= -3_000_00
    and @on.minus(@off).ceiling <= 20_00
    and (@off.ceiling() <= -850_00
      or @depolarized is some(base)
        and base.ceiling() <= -200_00
        and base.minus(@off).floor >= 100_00)
}

pub fn LoggedPotentials.rounded(self, timing: Timing) -> Potentials {
  claim never panics
  claim not @forbid(judge(result, timing))
  claim if @earn_pass(timing) { judge(result, timing).outcome is :passed }
  claim is_next_to(result.on_mv, @on) and is_next_to(result.off_mv, @off)
  claim (result.depolarized_mv is none) == (@depolarized is none)
  claim if result.depolarized_mv is some(stored) and @depolarized is some(base) {
    is_next_to(stored, base)
  }

  // A depolarized reading leaves its nearest hundredth only to keep a pass that its file earns.
  claim if result.depolarized_mv.map(it => it.units) != @depolarized.map(it => it.nearest()) {
    @earn_pass(timing)
      and judge(Potentials { ..result, depolarized_mv: @nearest().depolarized_mv }, timing).outcome
        is :failed
  }

  claim if not @forbid(judge(@nearest(), timing)) {
    result.on_mv.units == @on.nearest()
      and result.off_mv.units == @off.nearest()
      and result.depolarized_mv.map(it => it.units) == @depolarized.map(it => it.nearest())
  }

  nearest = @nearest()
  verdict = judge(nearest, timing)
  if verdict.outcome is not :passed { return nearest }

  // The first two make the station suspect, so they leave no pass for the third to take away.
  if @off.floor() < lowest_off.units {
    Potentials { ..nearest, off_mv: potential(@off.floor()) }
  } else if @on.minus(@off).ceiling > most_on_above_off.units {
    if @on.ceiling() > @on.nearest() {
      Potentials { ..nearest, on_mv: potential(@on.ceiling()) }
    } else {
      Potentials { ..nearest, off_mv: potential(@off.floor()) }
    }
  } else if verdict.criterion is :instant_off_850_mv and @off.ceiling() > instant_off_limit.units {
    // Raising the off reading takes from the polarization, so the depolarized one may have to
    // follow.
    raised = Potentials { ..nearest, off_mv: potential(@off.ceiling()) }
    if judge(raised, timing).outcome is :failed
        and @depolarized is some(base)
        and is_polarized(@off, base) {
      Potentials { ..raised, depolarized_mv: potential(base.ceiling()) }
    } else {
      raised
    }
  } else {
    nearest
  }
}

fn is_polarized(off: Logged, depolarized: Logged) -> Bool {
  depolarized.ceiling() <= highest_depolarized.units
    and depolarized.minus(off).floor >= least_polarization.units
}

fn LoggedPotentials.nearest(self) -> Potentials {
  Potentials {
    on_mv: potential(@on.nearest()),
    off_mv: potential(@off.nearest()),
    depolarized_mv: @depolarized.map(it => potential(it.nearest())),
  }
}

fn potential(hundredths: Int) -> Potential { Potential(Millivolts.units(hundredths)) }
