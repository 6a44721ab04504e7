// A number as a logger wrote it, with any number of decimal places. It's never made a float, in
// which 1.005 would be less than a half.

// A count of hundredths, with room to round it either way.
type Hundredths = Int where Int.min_value() < it < Int.max_value()

// -912.33450 is kept as -91233 hundredths, and the further digits "45", which never end in a zero.
// The sign is needed apart for a number such as -0.005.
pub type Logged { hundredths: Hundredths, is_negative: Bool, further_digits: Str }
  claim if @hundredths < 0 { @is_negative }

type TwoPlaces = Decimal(2)

// Returns none unless the text is digits, with an optional sign and an optional decimal point.
pub fn Logged.read(text: Str) -> Logged? {
  // A spreadsheet writes an exponent, as in 1.23E+05, once it has rounded the number.
  if text.has('e') or text.has('E') { return none }

  head = text.first_bytes(text.find('.').map(point => point + 3) else text.size)
  tail = text[head.size..]
  if not tail.bytes.all(byte => byte.is_digit()) { return none }

  Logged {
    hundredths: try Hundredths.of((try TwoPlaces.read(head)).units),
    is_negative: text.starts_with("-"),
    further_digits: tail.trim_end_chars("0"),
  }
}

pub fn Logged.needs_rounding(self) -> Bool { not @further_digits.is_empty() }

// These three return hundredths. An exact half goes away from zero.
pub fn Logged.nearest(self) -> Int {
  claim @floor() <= result <= @ceiling()

  is_half_or_more = @further_digits.get(0) is some(digit) and digit >= '5'
  if is_half_or_more == @is_negative { @floor() } else { @ceiling() }
}

pub fn Logged.floor(self) -> Int {
  if @needs_rounding() and @is_negative { @hundredths - 1 } else { @hundredths }
}

pub fn Logged.ceiling(self) -> Int {
  claim result == @floor() + if @needs_rounding() { 1 } else { 0 }

  if @needs_rounding() and not @is_negative { @hundredths + 1 } else { @hundredths }
}

// A difference in hundredths, rounded each way. That's enough to compare it exactly with a limit.
pub data Difference { floor: Int, ceiling: Int }

pub fn Logged.minus(self, other: Logged) -> Difference {
  require @is_negative and other.is_negative

  // Further digits take a negative number down by less than a hundredth, so the number with the
  // greater ones loses more. They never end in a zero, and so sort as text just as fractions do.
  whole = @hundredths - other.hundredths
  Difference {
    floor: if @further_digits > other.further_digits { whole - 1 } else { whole },
    ceiling: if @further_digits < other.further_digits { whole + 1 } else { whole },
  }
}
