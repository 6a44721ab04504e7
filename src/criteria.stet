// The protection criteria: when timing is verified, a station's verdict, and what it calls for.
// Numbers are exact decimals, so that nothing is rounded across a threshold.

pub type Milliseconds = Decimal(2)
pub type SetTime = Milliseconds where 0 < it <= 3_600_000

// This may be 0, which is what an interrupter that has stuck measures.
pub type MeasuredTime = Milliseconds where 0 <= it <= 3_600_000

pub data CycleSettings { on_ms: SetTime, off_ms: SetTime }
pub data MeasuredCycle { on_ms: MeasuredTime, off_ms: MeasuredTime }
pub data Interruption { settings: CycleSettings, measured: MeasuredCycle? }

pub type Timing = verified | not_measured | out_of_tolerance

const tolerance_percent = 5

fn is_within_tolerance(measured: MeasuredTime, setting: SetTime) -> Bool {
  (measured.units - setting.units).abs() * 100 <= setting.units * tolerance_percent
}

pub fn Interruption.timing(self) -> Timing {
  claim (result is :not_measured) == (@measured is none)
  claim if @measured is some(cycle) {
    (result is :verified)
      == (@settings.on_ms * 95 <= cycle.on_ms * 100 <= @settings.on_ms * 105
        and @settings.off_ms * 95 <= cycle.off_ms * 100 <= @settings.off_ms * 105)
  }

  // If the current never went off, the "off" readings are really on readings.
  claim if @measured is some(cycle) and cycle.off_ms == 0 { result is not :verified }

  measured = @measured else return :not_measured
  is_on_time = is_within_tolerance(measured.on_ms, @settings.on_ms)
    and is_within_tolerance(measured.off_ms, @settings.off_ms)
  if is_on_time { :verified } else { :out_of_tolerance }
}

pub type Millivolts = Decimal(2)
pub type Potential = Millivolts where -100_000 <= it <= 100_000

// Pipe-to-soil potentials at one station. The more negative one is, the better the protection.
pub data Potentials { on_mv: Potential, off_mv: Potential, depolarized_mv: Potential? = none }

pub type Criterion = instant_off_850_mv | polarization_100_mv
pub type Outcome = passed | suspect | failed | unverified
pub data Verdict { outcome: Outcome, criterion: Criterion }

pub const instant_off_limit: Millivolts = -850
pub const least_polarization: Millivolts = 100
pub const highest_depolarized: Millivolts = -200

pub const lowest_off: Millivolts = -3_000
pub const most_on_above_off: Millivolts = 20

// A logger's -9999 for "no reading" isn't plausible, and nor are on and off readings that were
// swapped, since switching the current on makes a pipe more negative.
fn Potentials.is_plausible(self) -> Bool {
  @off_mv >= lowest_off and @on_mv - @off_mv <= most_on_above_off
}

// The on reading never earns a pass, since it includes the voltage drop through the soil.
pub fn judge(potentials: Potentials, timing: Timing) -> Verdict {
  claim (result.outcome is :unverified) == (timing is not :verified)
  claim (result.outcome is :passed | :suspect and result.criterion is :instant_off_850_mv)
    == (timing is :verified and potentials.off_mv <= -850)
  claim (result.criterion is :polarization_100_mv)
    == (timing is :verified and potentials.off_mv > -850 and potentials.depolarized_mv is not none)
  claim if result.criterion is :polarization_100_mv and potentials.depolarized_mv is some(base) {
    (result.outcome is :passed | :suspect) == (base <= -200 and potentials.off_mv <= base - 100)
  }

  claim if result.outcome is :passed | :suspect {
    (result.outcome is :suspect)
      == (potentials.off_mv < -3_000 or potentials.on_mv > potentials.off_mv + 20)
  }

  if timing is not :verified {
    return Verdict { outcome: :unverified, criterion: :instant_off_850_mv }
  }

  if_met: Outcome = if potentials.is_plausible() { :passed } else { :suspect }
  if potentials.off_mv <= instant_off_limit {
    return Verdict { outcome: if_met, criterion: :instant_off_850_mv }
  }

  depolarized = potentials.depolarized_mv
    else return Verdict { outcome: :failed, criterion: :instant_off_850_mv }
  is_polarized =
    depolarized <= highest_depolarized and depolarized - potentials.off_mv >= least_polarization
  Verdict { outcome: if is_polarized { if_met } else { :failed }, criterion: :polarization_100_mv }
}

// Nobody is sent to dig at a station that's better protected than one that passes, and a good on
// reading never excuses a bad off reading. Only figures that can't be right hold back its pass.
pub proof fn better_off_reading_passes_too(passing: Potentials, other: Potentials, timing: Timing) {
  require other.off_mv <= passing.off_mv and other.depolarized_mv == passing.depolarized_mv
  claim if judge(passing, timing).outcome is :passed {
    judge(other, timing).outcome == if other.is_plausible() { :passed } else { :suspect }
  }
}

// An off reading that isn't negative has most likely lost its sign, or is a logger's 0 for "not
// measured". It mustn't keep a station off the dig list.
pub proof fn no_pass_rests_on_a_lost_sign(potentials: Potentials, timing: Timing) {
  claim if potentials.off_mv >= 0 { judge(potentials, timing).outcome is :failed | :unverified }
}

// Nor may a depolarized reading above -200 mV, which has most likely lost its sign, or was written
// in volts, or cut short.
pub proof fn no_pass_rests_on_a_high_depolarized_reading(potentials: Potentials, timing: Timing) {
  claim if potentials.off_mv > -850 and potentials.depolarized_mv is some(base) and base > -200 {
    judge(potentials, timing).outcome is :failed | :unverified
  }
}

pub type Action = dig | repeat

pub table action_for(outcome: Outcome) -> Action? {
  :passed     => none
  :suspect    => :repeat
  :failed     => :dig
  :unverified => :repeat
}

// No station is left without either a pass or some work, and nobody digs on unverified readings.
pub proof fn doubt_leads_to_work(potentials: Potentials, timing: Timing) {
  claim (action_for(judge(potentials, timing).outcome) is none)
    == (judge(potentials, timing).outcome is :passed)
  claim (action_for(judge(potentials, timing).outcome) is some(:repeat))
    == (timing is not :verified or judge(potentials, timing).outcome is :suspect)
}

// Somebody goes back to a station whose off reading is a logger's -9999. They also do if its on and
// off columns were swapped, and the current made a difference of more than 20 mV.
pub proof fn bad_logging_leads_to_work(real: Potentials, timing: Timing) {
  claim action_for(judge(Potentials { ..real, off_mv: -9_999 }, timing).outcome) is not none
  claim if real.on_mv < real.off_mv - 20 {
    swapped = Potentials { ..real, on_mv: real.off_mv, off_mv: real.on_mv }
    action_for(judge(swapped, timing).outcome) is not none
  }
}
