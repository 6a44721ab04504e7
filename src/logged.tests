fn logged(text: Str) -> Logged { Logged.read(text) else panic("the test wrote a number") }

test "a number goes to the nearest hundredth, and a half goes away from zero" {
  for (text, hundredths) in [
    ("1.005", 101),
    ("1.00499999999999999999999", 100),
    ("-912.335", -91_234),
    ("-912.3333", -91_233),
    ("2.2860000000000005", 229),
    ("-0.004", 0),
    ("-.005", -1),
    ("+9.995", 1_000),
    ("50.{"9".repeat(60)}", 5_100),
  ] {
    expect logged(text).nearest() == hundredths and logged(text).needs_rounding()
  }
}

test "a number with two decimal places is as it was, however it's spelled" {
  for (text, hundredths) in [
    ("7", 700),
    ("1.", 100),
    (".5", 50),
    ("+001.500", 150),
    ("-0.000", 0),
    ("-849.99{"0".repeat(60)}", -84_999),
  ] {
    number = logged(text)
    expect not number.needs_rounding()
    expect [number.floor(), number.nearest(), number.ceiling()] == [hundredths; 3]
  }
}

test "anything but a plain number is refused, also past its second decimal place" {
  text = each(
    "",
    "-",
    ".",
    "--1.005",
    "4.0001e1",
    "1.e5",
    "1E2",
    "1,000.005",
    "1 000.005",
    "1.000,5",
    "1.000.000",
    "1.005-",
    "1.00 5",
    "1.0é",
    "1.00é",
    "NaN",
    "92233720368547758.075",
    "-92233720368547758.085",
  )
  expect Logged.read(text) is none
}

type Millionths = Int where -200_000_000_000 <= it <= 200_000_000_000
type SixPlaces = Decimal(6)

fn expect_exact_rounding(millionths: Int) {
  exact = SixPlaces.units(millionths)
  text = exact.text()
  number = logged(text)
  for (hundredths, rounding) in [
    (number.floor(), Round.floor),
    (number.nearest(), Round.half_up),
    (number.ceiling(), Round.ceiling),
  ] {
    expect TwoPlaces.from_decimal(exact, rounding) == some(TwoPlaces.units(hundredths))
  }

  expect number.needs_rounding() == (millionths % 10_000 != 0)
}

test "rounding agrees with exact arithmetic" (millionths: Millionths) {
  expect_exact_rounding(millionths)
}

test "rounding agrees with exact arithmetic at every millionth around zero" {
  for millionths in -20_000..=20_000 { expect_exact_rounding(millionths) }
}

// Digits of unequal length, such as "5" and "05" or "5" and "51", are where text could sort
// wrongly.
const past_hundredths = [0, 1, 500, 4_999, 5_000, 5_100, 9_999, 10_000, 10_001]

test "a difference agrees with exact arithmetic" {
  (a_past, b_past, apart) = (each(past_hundredths), each(past_hundredths), each(-20, 0, 100))
  a = SixPlaces(-850 + apart) - SixPlaces.units(a_past)
  b = SixPlaces(-850) - SixPlaces.units(b_past)
  (a_text, b_text) = (a.text(), b.text())
  Difference { floor, ceiling } = logged(a_text).minus(logged(b_text))
  expect TwoPlaces.from_decimal(a - b, :floor) == some(TwoPlaces.units(floor))
  expect TwoPlaces.from_decimal(a - b, :ceiling) == some(TwoPlaces.units(ceiling))
}
