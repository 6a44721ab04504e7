fn logged_potential(text: Str) -> LoggedPotential {
  LoggedPotential(Logged.read(text) else panic("the test wrote a number"))
}

// `row` has the on and off readings, and perhaps a depolarized one.
fn archived(row: Str, timing: Timing) -> Potentials {
  cells = row.words().list()
  LoggedPotentials {
    on: logged_potential(cells[0]),
    off: logged_potential(cells[1]),
    depolarized: cells.get(2).map(cell => logged_potential(cell)),
  }.rounded(timing)
}

fn summary_of(row: Str, timing: Timing = :verified) -> Text {
  potentials = archived(row, timing)
  verdict = judge(potentials, timing)
  "{potentials.on_mv} {potentials.off_mv} {verdict.outcome.name} {verdict.criterion.name}"
}

test "an off reading just short of -850 mV doesn't pass on that criterion" {
  off = each("-849.995", "-849.999", "-849.{"9".repeat(60)}")
  expect summary_of("-1100 {off}") == "-1100.00 -849.99 failed instant_off_850_mv"
  expect summary_of("-1100 {off} -600") == "-1100.00 -849.99 passed polarization_100_mv"
}

test "figures that are only just impossible still make a station suspect" {
  tiny = "0".repeat(60) + "1"
  for (row, on_and_off) in [
    ("-3200 -3000.004", "-3200.00 -3000.01"),
    ("-100000.004 -3000.{tiny}", "-100000.00 -3000.01"),
    ("-879.996 -900", "-879.99 -900.00"),
    ("-880 -900.004", "-880.00 -900.01"),
    ("-880 -900.{tiny}", "-880.00 -900.01"),
    ("-880.001 -900.0011", "-880.00 -900.01"),
    ("-880.006 -900.007", "-880.00 -900.01"),
    ("-879.996 -900.004", "-879.99 -900.00"),
    ("-829.995 -849.996 -600", "-829.99 -850.00"),
  ] {
    expect summary_of(row) == "{on_and_off} suspect instant_off_850_mv"
  }

  expect summary_of("-679.999 -700 -550") == "-679.99 -700.00 suspect polarization_100_mv"
}

test "a station that has earned its pass keeps it, with the nearest hundredths" {
  for (row, on_and_off) in [
    ("-1100.005 -850.004", "-1100.01 -850.00"),
    ("-3200 -2999.996", "-3200.00 -3000.00"),
    ("-880.0040 -900.004", "-880.00 -900.00"),
    ("-879.996 -899.996", "-880.00 -900.00"),
  ] {
    expect summary_of(row) == "{on_and_off} passed instant_off_850_mv"
  }
}

test "a station that wouldn't pass anyway has the nearest hundredths" {
  expect summary_of("-1100 -849.996", :not_measured)
    == "-1100.00 -850.00 unverified instant_off_850_mv"
  expect summary_of("-700 -849.996") == "-700.00 -850.00 suspect instant_off_850_mv"
  expect summary_of("-679.999 -700") == "-680.00 -700.00 failed instant_off_850_mv"
}

test "polarization is judged on the nearest hundredths" {
  expect summary_of("-900 -699.996 -600") == "-900.00 -700.00 passed polarization_100_mv"
  expect summary_of("-900 -700 -199.996") == "-900.00 -700.00 passed polarization_100_mv"
}

// ## Against exact arithmetic

type Exact = Decimal(4)

fn nearest_to(exact: Exact) -> Potential {
  Potential(Millivolts.from_decimal(exact, :half_up) else panic("it's small"))
}

fn is_close(stored: Potential, exact: Exact) -> Bool {
  (stored.units * 100 - exact.units).abs() < 100
}

fn is_forbidden(verdict: criteria.Verdict, on: Exact, off: Exact) -> Bool {
  verdict.outcome is :passed
    and (off < -3_000 or on > off + 20 or verdict.criterion is :instant_off_850_mv and off > -850)
}

const nudges = [-101, -100, -99, -51, -50, -49, -10, -1, 0, 1, 10, 49, 50, 51, 99, 100, 101]

test "around each limit, a number leaves its nearest hundredth just to stop a forbidden pass" {
  (near_off, on_above_off) = (each(-3_000, -900, -850, -700, 0), each(-300, 20))
  (timing, has_depolarized) = (each(Timing.all), each(false, true))
  for on_nudge in nudges {
    for off_nudge in nudges {
      on = Exact(near_off + on_above_off) + Exact.units(on_nudge)
      off = Exact(near_off) + Exact.units(off_nudge)
      stored = archived("{on} {off} {if has_depolarized { "-599.996" } else { "" }}", timing)
      expect is_close(stored.on_mv, on) and is_close(stored.off_mv, off)
      expect stored.depolarized_mv == if has_depolarized { some(-600) } else { none }
      expect not is_forbidden(judge(stored, timing), on, off)

      nearest = Potentials { ..stored, on_mv: nearest_to(on), off_mv: nearest_to(off) }
      expect (stored != nearest) == is_forbidden(judge(nearest, timing), on, off)
      expect stored.on_mv == nearest.on_mv or stored.off_mv == nearest.off_mv
    }
  }
}

fn passes(on: Exact, off: Exact, depolarized: Exact) -> Bool {
  off >= -3_000
    and on <= off + 20
    and (off <= -850 or depolarized <= -200 and off <= depolarized - 100)
}

test "around each limit, a pass is kept, and a depolarized reading moves only to keep one" {
  (near_off, on_above_off) = (each(-3_000, -850, -700, -300), each(-300, 20))
  timing = each(Timing.verified, Timing.not_measured)
  for on_nudge in nudges {
    for off_nudge in nudges {
      for depolarized_nudge in nudges {
        on = Exact(near_off + on_above_off) + Exact.units(on_nudge)
        off = Exact(near_off) + Exact.units(off_nudge)
        depolarized = Exact(near_off + 100) + Exact.units(depolarized_nudge)
        stored = archived("{on} {off} {depolarized}", timing)
        expect stored.depolarized_mv is some(it) and is_close(it, depolarized)
        expect not is_forbidden(judge(stored, timing), on, off)

        is_earned = timing is :verified and passes(on, off, depolarized)
        if is_earned { expect judge(stored, timing).outcome is :passed }

        unmoved = Potentials { ..stored, depolarized_mv: nearest_to(depolarized) }
        expect (stored != unmoved) == (is_earned and judge(unmoved, timing).outcome is not :passed)
      }
    }
  }
}
