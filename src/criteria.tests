fn timing_of(on_ms: MeasuredTime, off_ms: MeasuredTime) -> Timing {
  settings = CycleSettings { on_ms: 800, off_ms: 200 }
  Interruption { settings, measured: MeasuredCycle { on_ms, off_ms } }.timing()
}

test "timing is verified up to 5% either side of each setting" {
  expect timing_of(760, 210) == :verified
  expect timing_of(840, 190) == :verified
  expect timing_of(759.99, 200) == :out_of_tolerance
  expect timing_of(840.01, 200) == :out_of_tolerance
  expect timing_of(800, 189.99) == :out_of_tolerance
  expect timing_of(800, 210.01) == :out_of_tolerance
  expect timing_of(200, 800) == :out_of_tolerance
}

fn verdict_of(
  off_mv: Potential,
  depolarized_mv: Potential?,
  timing: Timing,
  on_mv: Potential = -1200,
) -> (Outcome, Criterion) {
  verdict = judge(Potentials { on_mv, off_mv, depolarized_mv }, timing)
  (verdict.outcome, verdict.criterion)
}

test "exactly -850 mV passes, and anything above it fails" {
  expect verdict_of(-850, none, :verified) == (:passed, :instant_off_850_mv)
  expect verdict_of(-849.99, none, :verified) == (:failed, :instant_off_850_mv)
  expect verdict_of(900, none, :verified) == (:failed, :instant_off_850_mv)
}

test "a station that misses -850 mV is judged on polarization if that was measured" {
  expect verdict_of(-750, -650, :verified) == (:passed, :polarization_100_mv)
  expect verdict_of(-749.99, -650, :verified) == (:failed, :polarization_100_mv)
  expect verdict_of(-550, -650, :verified) == (:failed, :polarization_100_mv)
  expect verdict_of(-860, -800, :verified) == (:passed, :instant_off_850_mv)
}

test "a depolarized potential above -200 mV earns no pass" {
  expect verdict_of(900, 1000, :verified) == (:failed, :polarization_100_mv)
  expect verdict_of(-600, 650, :verified) == (:failed, :polarization_100_mv)
  expect verdict_of(-300, 0, :verified) == (:failed, :polarization_100_mv)
  expect verdict_of(-300, -0.01, :verified) == (:failed, :polarization_100_mv)
  expect verdict_of(-700, -0.65, :verified) == (:failed, :polarization_100_mv)
  expect verdict_of(-700, -65, :verified) == (:failed, :polarization_100_mv)
  expect verdict_of(-300, -199.99, :verified) == (:failed, :polarization_100_mv)
  expect verdict_of(-300, -200, :verified) == (:passed, :polarization_100_mv)
  expect verdict_of(-900, 0, :verified) == (:passed, :instant_off_850_mv)
}

test "without verified timing, good and bad readings are both unverified" {
  timing: Timing = each(:not_measured, :out_of_tolerance)
  expect verdict_of(-1000, none, timing) == (:unverified, :instant_off_850_mv)
  expect verdict_of(-600, none, timing) == (:unverified, :instant_off_850_mv)
  expect verdict_of(-800, -500, timing) == (:unverified, :instant_off_850_mv)
}

test "figures that can't be right make a pass suspect, and change no other verdict" {
  expect verdict_of(-1100, none, :verified, on_mv: -700) == (:suspect, :instant_off_850_mv)
  expect verdict_of(-9999, -650, :verified) == (:suspect, :instant_off_850_mv)
  expect verdict_of(-750, -650, :verified, on_mv: 0) == (:suspect, :polarization_100_mv)
  expect verdict_of(-750, -700, :verified, on_mv: 0) == (:failed, :polarization_100_mv)
  expect verdict_of(-750, -65, :verified, on_mv: 0) == (:failed, :polarization_100_mv)
  expect verdict_of(-9999, none, :out_of_tolerance) == (:unverified, :instant_off_850_mv)
}
