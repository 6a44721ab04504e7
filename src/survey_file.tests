import ./criteria { Potential }

const header = "chainage_m,on_mv,off_mv\n"

fn contents_of(file: [u8]) -> Contents { read(file, :verified) }
fn readings_in(file: [u8]) -> List<Reading> { contents_of(file).readings }

fn refusal_of(text: Str, limit: Int = 3) -> Text {
  _ = read(text, :verified, limit) catch e { return "{e.status} {e.public_message()}" }
  "accepted"
}

test "a logger's file is read by its column names, whichever way it was walked" {
  file = concat([
    "\u{feff}Remark, OFF_mV ,on_mv,Chainage_m,depolarized_mv\r\n",
    "\"road, north side\",-849.990,-1100,2.5,\r\n,,,,\r\n12",
    [0xb0],
    "C, -780 ,-1000.5,0,-650\r\n",
  ])
  expect readings_in(file) == [
    Reading {
      chainage_m: 0,
      potentials: Potentials { on_mv: -1000.5, off_mv: -780, depolarized_mv: -650 },
    },
    Reading { chainage_m: 2.5, potentials: Potentials { on_mv: -1100, off_mv: -849.99 } },
  ]
}

test "a bad file is refused, and the message says where" {
  expect refusal_of("") == "400 the file has no readings"
  expect refusal_of(header) == "400 the file has no readings"
  expect refusal_of("{header}1,-1100,-900\n2,-1100,-900\n1.0,-1200,-950")
    == "400 lines 2 and 4 have the same chainage"
  expect refusal_of("chainage_m,on_mv\n1,-900").starts_with("400 off_mv")
  expect refusal_of("{header}1,-900").starts_with("400")
}

test "a bad number is refused in any column, and a short row is too" {
  columns = "chainage_m,on_mv,off_mv,depolarized_mv\n"
  for (row, reason) in [
    ("100000000.01,-1100,-900,", "chainage_m: must be -100000000 to 100000000"),
    (" ,-1100,-900,", "chainage_m: is empty"),
    ("1,-11OO,-900,", "on_mv: must be a number, with no exponent or thousands separator"),
    (
      "1,-1100,-900,n/a",
      "depolarized_mv: must be a number, with no exponent or thousands separator",
    ),
    ("1,-1100,-900,-100000.01", "depolarized_mv: must be -100000 to 100000"),
    ("1,-1100,-900", "a row has a different number of cells than the header"),
  ] {
    expect refusal_of("{columns}\n{row}") == "400 {reason}, on line 3"
  }
}

test "a number's limits apply once it's rounded" {
  columns = "chainage_m,on_mv,off_mv,depolarized_mv\n"
  for (sign, factor) in [("", 1), ("-", -1)] {
    row = "{sign}100000000.0049,{sign}100000.0049,{sign}100000.0049,{sign}100000.0049"
    most = Potential(100_000 * factor)
    potentials = Potentials { on_mv: most, off_mv: most, depolarized_mv: most }
    expect readings_in(columns + row)
      == [Reading { chainage_m: Chainage(100_000_000 * factor), potentials }]

    for (beyond, column) in [
      ("{sign}100000000.005,-1100,-900,", "chainage_m"),
      ("1,{sign}100000.005,-900,", "on_mv"),
      ("1,-1100,{sign}100000.005,", "off_mv"),
      ("1,-1100,-900,{sign}100000.005", "depolarized_mv"),
    ] {
      expect refusal_of(columns + beyond).starts_with("400 {column}: must be -100000")
    }
  }
}

test "two chainages that round to the same centimetre refuse the file" {
  expect refusal_of("{header}-0.004,-1100,-900\n2,-1100,-900\n0.004,-1100,-900")
    == "400 lines 2 and 4 have the same chainage"
  expect refusal_of("{header}1.0049,-1100,-900\n1.005,-1100,-900") == "accepted"
}

test "a row counts as rounded once, if any of its four numbers changed" {
  endings = ["", "000", "0001"]
  (chainage, on, off, depolarized) = (each(endings), each(endings), each(endings), each(endings))
  row = "1.25{chainage},-1100.25{on},-900.25{off},-600.25{depolarized},51.123456"
  file =
    "chainage_m,on_mv,off_mv,depolarized_mv,latitude\n{row}\n2,-1100,-849.999,,\n3,-1100,-900,,"
  expect contents_of(file).rounded_count
    == if [chainage, on, off, depolarized].has("0001") { 2 } else { 1 }
}

test "an off reading is never rounded into a pass" {
  expect readings_in("{header}1,-1100,-849.999")[0].potentials.off_mv == -849.99
}

test "an off reading is never guessed or left out" {
  off = each(
    `"-1,000.005"`,
    "-8.5e2",
    "-8.5E+02",
    "",
    "NaN",
    "low",
    "-100000.01",
    "100000.01",
    "-99999999999999999999",
  )
  refusal = refusal_of("{header}0,-1100,-900\n1,-1100,{off}")
  expect refusal.starts_with("400 off_mv") and refusal.contains("line 3")
}

fn left_open_on(line: Int) -> Text {
  "400 a quoted cell that opens on line {line} must close on that line"
}

test "a quote that's still open at the end of its line refuses the file, whatever follows" {
  remark_last = "chainage_m,on_mv,off_mv,remark\n1,-1100,-900,"
  for (file, line) in [
    ("{remark_last}\"\n2,-900,-700,\"\n", 2),
    ("{remark_last}\"\n2,,-700,\"\n", 2),
    ("{remark_last}\"\n2,-900,-7OO,\"\n", 2),
    ("{remark_last}\"\n2,-700,\"\n", 2),
    ("{remark_last}\"\r2,-900,-700,\"\n", 2),
    ("{remark_last}\"valve\n2, -900, -700\nfence\"\n3,-1100,-900,\n", 2),
    ("remark,chainage_m,on_mv,off_mv\r\n\",1,-900,-700\r\n\",2,-1100,-900", 2),
    ("remark, chainage_m, on_mv, off_mv\n\", 1, , -700\n\", 2, -1100, -900\n", 2),
    ("chainage_m,remark,on_mv,off_mv\n1,\",,-700\n2,\",-1100,-900\n", 2),
    ("chainage_m,on_mv,off_mv,\"remark\n1,-900,-700,casing 12\"\n2,-1100,-900,\n", 1),
  ] {
    expect refusal_of(file) == left_open_on(line)
  }
}

test "a quoted cell with any line break is refused, with the line where it opens" {
  gap = each("\n", "\r\n", "\r", "\n\n")
  remark = each(
    "\"valve{gap}pit\"",
    "\"{gap}\"",
    "\"road 12{gap}posts 3, 4, 5 bent\"",
    "\"posts bent:{gap}3{gap}4{gap}5\"",
    "\"valve\n{gap}pit\" north",
    "\"never closed{gap}",
  )
  columns = "chainage_m,on_mv,off_mv"
  expect refusal_of("{columns},{remark}\n1,-1100,-900,") == left_open_on(1)
  expect refusal_of("{columns},remark\n1,-1100,-900,{remark}") == left_open_on(2)
  expect refusal_of("\n{columns},remark\r\n1,-1100,-900,12\"\n\n{remark}") == left_open_on(5)
}

test "a remark may have several numbers, or quotes that don't begin it" {
  remark = each(`"1,2,3"`, `12" casing`, `casing 12"`, `see "A" here`, `"12"" casing"`)
  ending = each("\n", "\r\n")
  lines = ["chainage_m,{remark},on_mv,off_mv,{remark}", "1,{remark},-1100,-701,{remark}"]
  last = "2,{remark},-1100,-702,{remark}"
  expect readings_in(lines.join(ending) + ending + last) == [reading_at(1), reading_at(2)]
}

test "a remark that only looks like a quoted cell is refused" {
  remark = each(`"`, ` "`, `"A" side`, ` "valve, north"`)
  refusal = refusal_of("chainage_m,on_mv,off_mv,remark\n1,-1100,-900,{remark}\n")
  expect refusal.starts_with("400") and refusal.contains("line 2")
}

test "a quote doesn't become part of a number" {
  expect refusal_of("{header}1,-1100,-900\"")
    == "400 off_mv: must be a number, with no exponent or thousands separator, on line 2"
}

test "other columns may have any names, in a logger's own encoding" {
  // These are latitude and altitude, in Russian and in Windows-1251.
  names = concat([[0xd8, 0xe8, 0xf0, 0xee, 0xf2, 0xe0], ",", [0xc2, 0xfb, 0xf1, 0xee, 0xf2, 0xe0]])
  expect readings_in(concat([names, ",{header}55.7,120,1,-1100,-701"])) == [reading_at(1)]
  expect readings_in("note,note,{header},,1,-1100,-701") == [reading_at(1)]
}

test "a blank row is skipped, wherever it is and however many cells it has" {
  blank = each(",,", ",", ",,,,", "  ")
  expect readings_in("{blank}\n{header}1,-1100,-701\n") == [reading_at(1)]
  expect readings_in("{header}1,-1100,-701\n{blank}\n") == [reading_at(1)]
}

test "a file whose columns could be misread is refused" {
  expect refusal_of("chainage_m,on_mv,off_mv,OFF_mV\n1,-1100,-900,-700")
    == "400 two columns have the same name, on line 1"
  expect refusal_of("{header}1,5,-1100,-700")
    == "400 a row has a different number of cells than the header, on line 2"
}

test "the depolarized column has two spellings, and a file may use just one" {
  (name, other) =
    (each("depolarized_mv", " Depolarised_mV"), each("depolarized_mv", "depolarised_mv"))
  contents = contents_of("{name},{header}-550,1,-900,-700")
  expect contents.readings[0].potentials.depolarized_mv == some(-550)
  expect contents.ignored_columns == []
  expect refusal_of("{name},{header}n/a,1,-900,-700").starts_with("400 {name.trim().lower_ascii()}")
  expect refusal_of("chainage_m,on_mv,off_mv,{name},{other}\n5,-900,-700,-550,-550")
    == "400 two columns have the same name, on line 1"
}

test "ignored columns are named in order and as written, but for blank ones" {
  names = `gps,chainage_m, Remark ,,on_mv,"Soil, type", ,depolarized,off_mv,gps,12" Pipe`
  expect contents_of("\u{feff}{names}\n,1,,,-1100,,,,-701,,").ignored_columns
    == ["gps", "Remark", "Soil, type", "depolarized", "gps", `12" Pipe`]
}

test "an ignored column's name is cut to 100 characters" {
  (char, count) = (each("x", "é", "🛠"), each(99, 100, 101))
  expect contents_of("  {char.repeat(count)} ,{header},1,-1100,-701").ignored_columns
    == [char.repeat(min(count, 100))]
}

test "a file may have as many readings as the limit, and no more" {
  three = "{header}1,-1100,-900\n2,-1100,-900\n3,-1100,-900\n"
  expect refusal_of(three) == "accepted"
  expect refusal_of("{three}4,-1100,-900") == "413 a file may have at most 3 readings"
}

test "a file may have 200 columns, and no more" {
  for (count, answer) in [(200, "accepted"), (201, "400")] {
    blanks = ",".repeat(count - 3)
    expect refusal_of("chainage_m,on_mv,off_mv{blanks}\n1,-1100,-900{blanks}").starts_with(answer)
  }
}

test "every reading comes back exactly, in chainage order" (walked: Map<Chainage, Potentials>) {
  if walked.is_empty() { return }
  var text = "chainage_m,on_mv,off_mv,depolarized_mv\n"
  for chainage, it in walked {
    text.add("{chainage},{it.on_mv},{it.off_mv},{it.depolarized_mv.map(mv => mv.text()) else ""}\n")
  }

  small_count = walked.count((_, it) => max(it.on_mv.units.abs(), it.off_mv.units.abs()) <= 10_00)
  if small_count > walked.size - small_count {
    expect refusal_of(text, limit: max_readings) == in_volts
    return
  }

  expect readings_in(text) == walked.keys()
    .sorted()
    .map(chainage_m => Reading { chainage_m, potentials: walked[chainage_m] })
}

test "any bytes are either read or refused as the sender's fault" (rest: List<u8>) {
  _ = contents_of(concat([header, rest])) catch e {
    expect e.status == 400
    return
  }
}

// ## Volts

const in_volts = "400 the potentials look like volts, and must be in millivolts"

type Real = Int where -10_000 <= it <= 10_000
type RealLine = List<(Real, Real)> where not it.is_empty()
type Volts = Decimal(3)

test "no line that's logged in volts is taken for millivolts" (line: RealLine) {
  var text = copy header
  for at, (on_mv, off_mv) in line {
    text.add("{at},{Volts.units(on_mv)},{Volts.units(off_mv)}\n")
  }

  expect refusal_of(text, limit: max_readings) == in_volts
}

table Cell   | text: Str  | is_near_zero: Bool {
  usual      | "-900"     | false
  just_below | "-10.005"  | false
  lowest     | "-10.0049" | true
  zero       | "0"        | true
  highest    | "10.0049"  | true
  just_above | "10.005"   | false
}

test "a file is refused just when over half of its readings have on and off near zero" {
  (on, off, small_count, usual_count) = (each(Cell.all), each(Cell.all), each(0..3), each(0..3))
  cells = List.filled(small_count, "-1,-1") + List.filled(usual_count, "-1100,-900")
  var text = "depolarized_mv,{header}-600,-1,{on.text},{off.text}\n\n"
  for at, row in cells { text.add("-0.5,{at},{row}\n") }

  is_over_half =
    small_count + (if on.is_near_zero and off.is_near_zero { 1 } else { -1 }) > usual_count
  expect refusal_of(text, limit: max_readings) == if is_over_half { in_volts } else { "accepted" }
}

// ## Files as people write them

table Remark   | cell: Str              | is_proper: Bool {
  blank        | ""                     | true
  quoted       | `"road, north side"`   | true
  in_two_lines | "\"road\nposts 3, 4\"" | false
  ditto        | `"`                    | false
  never_closed | `"road`                | false
  in_inches    | `casing 12"`           | true
}

table OnReading | cell: Str? {
  good          | "-1100"
  blank         | ""
  mistyped      | "-11OO"
  left_out      | none
}

table Ending | text: Str {
  lf         | "\n"
  cr_lf      | "\r\n"
  lone_cr    | "\r"
}

data Line { on: OnReading, remark: Remark, ending: Ending }

fn line_with(cells: [Str?], remark: Remark, column: Int) -> Text {
  (cells[..column] + [some(remark.cell)] + cells[column..]).filter_map(cell => cell).join(",")
}

// No two stations have the same off reading, so one can't stand in for another.
fn reading_at(chainage: Int) -> Reading {
  potentials = Potentials { on_mv: -1100, off_mv: Potential(-700 - chainage) }
  Reading { chainage_m: Chainage(chainage), potentials }
}

fn expect_exact_or_refused(column: Int, heading: Remark, lines: [Line]) {
  var text = line_with(["chainage_m", "on_mv", "off_mv"], heading, column) + "\n"
  for chainage, line in lines {
    text.add(line_with(["{chainage}", line.on.cell, "{-700 - chainage}"], line.remark, column))
    text.add(line.ending.text)
  }

  readings = readings_in(text) catch e {
    expect e.status == 400
    expect not heading.is_proper
      or lines.any(line => line.on != :good or not line.remark.is_proper or line.ending == :lone_cr)
    return
  }

  expect readings == List.filled_by(lines.size, chainage => reading_at(chainage))
  expect lines.all(line => line.on == :good)
}

// Drawn files seldom have two stray quotes and nothing else wrong, so this tries every pair of
// lines.
test "each line gives its own station its own reading, or else the file is refused" {
  column = each(0..=3)
  (heading, ending) = (each(Remark.all), each(Ending.all))
  lines = Remark.all.flat_map(remark => OnReading.all.map(on => Line { on, remark, ending }))
  plain = Line { on: :good, remark: :blank, ending: :lf }
  for first in lines {
    for last in lines {
      expect_exact_or_refused(column, heading, [first, Line { ..last, ending: :lf }])
      expect_exact_or_refused(column, heading, [first, plain, last])
    }
  }
}

// Whatever could make two lines run together, or one come apart.
table Scrap  | text: Str {
  quote      | `"`
  comma      | ","
  space      | " "
  word       | "pit"
  lf         | "\n"
  cr         | "\r"
  spaced_row | "2, -1100, -702"
}

const blank_row_bytes = ascii_set(`", `)

// This asks nothing about what a remark may be. It only counts lines, and reads each one alone.
fn expect_a_reading_for_each_line(text: Str) {
  readings = readings_in(text) catch e {
    expect e.status == 400
    return
  }

  lines = text.replace("\r", "\n").lines().filter(line => line.trim_chars(blank_row_bytes) != "")
  expect readings.size == lines.size - 1
  alone = lines[1..].flat_map(line => readings_in("{lines[0]}\n{line}"))
  expect readings == alone.sorted_by(reading => reading.chainage_m)
}

fn expect_no_line_lost_around(remark: Str) {
  expect_a_reading_for_each_line("chainage_m,on_mv,off_mv,{remark}\n1,-1100,-701,\n")
  expect_a_reading_for_each_line("chainage_m,on_mv,off_mv,remark\n1,-1100,-701,{remark}")
  expect_a_reading_for_each_line("remark,chainage_m,on_mv,off_mv\n{remark},1,-1100,-701\n")
}

test "every line of an accepted file is one reading, whatever its remarks are made of" {
  var remarks: List<Text> = [""]
  for _ in 0..5 {
    remarks = remarks.flat_map(remark => Scrap.all.map(scrap => remark + scrap.text))
    for remark in remarks { expect_no_line_lost_around(remark) }
  }
}

test "every line of an accepted file is one reading, in longer remarks too" (scraps: List<Scrap>) {
  remark = scraps.map(scrap => scrap.text).join("")
  expect_no_line_lost_around(remark)
  expect_no_line_lost_around("\"{remark}\"")
}

// There are few of these, so that two columns often have the same name, or the same once it's
// decoded.
type NameByte = u8 where it is 'a' | 'A' | ' ' | 0xd8 | 0xe8
type OtherName = List<NameByte> where it.size <= 2

type Place = Int where 0 <= it <= 4
type Width = Int where 1 <= it <= 6
type Clutter = column(Place, OtherName) | blank_row(Place, Width, has_spaces: Bool)
type Clutters = List<Clutter> where it.size <= 20

test "other columns and blank rows never change what's read" (clutters: Clutters) {
  var rows = "{header}1,-1100,-701\n2,-1100,-702".lines()
    .map(line => line.split(',').map(cell => copy cell.bytes))
  for clutter in clutters {
    :column(place, name) = clutter else continue
    for edit row in rows { row.insert(min(place, row.size), name) }
  }

  for clutter in clutters {
    :blank_row(place, width, has_spaces) = clutter else continue
    cell = if has_spaces { " \t" } else { "" }
    rows.insert(min(place, rows.size), List.filled(width, copy cell.bytes))
  }

  expect readings_in(rows.map(row => row.join(",")).join("\n")) == [reading_at(1), reading_at(2)]
}
