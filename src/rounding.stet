// Rounds a station's potentials for the archive. Each goes to the nearest hundredth, unless that
// would give the station a pass that rule 1 or 9 in NOTES.md denies to the numbers in its file.
import ./criteria {
  Millivolts, Potential, Potentials, Timing, instant_off_limit, judge, lowest_off,
  most_on_above_off,
}
import ./logged { Logged }

// A potential's limits apply once it's rounded.
pub type LoggedPotential = Logged where Potential.of(Millivolts.units(it.nearest())) is not none

pub data LoggedPotentials {
  on: LoggedPotential,
  off: LoggedPotential,
  depolarized: LoggedPotential?,
}

pub fn LoggedPotentials.need_rounding(self) -> Bool {
  @on.needs_rounding() or @off.needs_rounding() or @depolarized is some(it) and it.needs_rounding()
}

pub fn LoggedPotentials.rounded(self, timing: Timing) -> Potentials {
  nearest = @nearest()
  verdict = judge(nearest, timing)
  if verdict.outcome is not :passed { return nearest }

  // The first two make the station suspect, so they leave no pass for the third to take away.
  if @off.floor() < lowest_off.units {
    Potentials { ..nearest, off_mv: potential(@off.floor()) }
  } else if @on.is_more_than_above(most_on_above_off.units, @off) {
    if @on.ceiling() > @on.nearest() {
      Potentials { ..nearest, on_mv: potential(@on.ceiling()) }
    } else {
      Potentials { ..nearest, off_mv: potential(@off.floor()) }
    }
  } else if verdict.criterion is :instant_off_850_mv and @off.ceiling() > instant_off_limit.units {
    Potentials { ..nearest, off_mv: potential(@off.ceiling()) }
  } else {
    nearest
  }
}

fn LoggedPotentials.nearest(self) -> Potentials {
  Potentials {
    on_mv: potential(@on.nearest()),
    off_mv: potential(@off.nearest()),
    depolarized_mv: @depolarized.map(it => potential(it.nearest())),
  }
}

fn potential(hundredths: Int) -> Potential { Potential(Millivolts.units(hundredths)) }
