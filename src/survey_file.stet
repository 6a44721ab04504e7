// Reads a survey file, which is CSV with a header row. One bad row refuses the whole file, since
// skipping it would leave a station without a verdict and nobody would know.
import csv
import error
import system
import ./criteria { Potentials, Timing }
import ./logged { Logged }
import ./rounding { LoggedPotential, LoggedPotentials }
import ./survey { Chainage, Metres, Reading, have_distinct_chainages }

// That's 50 km at one reading a metre, which is several days' walking.
pub const max_readings = 50_000

const max_columns = 200

pub data Contents { readings: List<Reading>, rounded_count: Size, ignored_columns: List<Text> }

// Returns at least one reading, in strictly increasing chainage, whichever way the line was walked.
// Rounding needs the survey's timing, since it depends on whether a station would pass.
pub fn read(file: [u8], timing: Timing, limit: Int = max_readings) -> Contents {
  claim if succeeds {
    1 <= result.readings.size <= limit and have_distinct_chainages(result.readings)
  }

  claim if succeeds {
    every i in 0..result.readings.size {
      every j in 0..i {
        result.readings[j].chainage_m < result.readings[i].chainage_m
      }
    }
  }

  // At most half of an accepted file's readings could be in volts.
  claim if succeeds {
    2 * result.readings.count(
      it => -10 <= it.potentials.on_mv <= 10 and -10 <= it.potentials.off_mv <= 10
    ) <= result.readings.size
  }

  // Sorting loses no row, and adds none.
  claim if succeeds {
    any read_rows(_, _, _) returned unsorted { is_permutation(result.readings, unsorted.readings) }
  }

  // The columns that count are ASCII, so a logger's remarks may be in any encoding that extends it.
  contents = read_rows(file.utf8_lossy(), timing, limit) catch e {
    match e {
      csv.ParseError(problem) => fail problem.error()
      error.Error(problem) => fail problem
    }
  }

  error.check(not contents.readings.is_empty(), "the file has no readings")
  readings = contents.readings.sorted_by(reading => reading.chainage_m)
  error.check(
    2 * readings.count(reading => looks_like_volts(reading.potentials)) <= readings.size,
    "the potentials look like volts, and must be in millivolts",
  )
  Contents { ..contents, readings }
}

// A few such readings are ordinary, since a logger may write 0 where it measured nothing.
fn looks_like_volts(potentials: Potentials) -> Bool {
  -10 <= potentials.on_mv <= 10 and -10 <= potentials.off_mv <= 10
}

fn read_rows(text: Str, timing: Timing, limit: Int) -> Contents {
  claim if succeeds {
    result.readings.size <= max(limit, 0) and have_distinct_chainages(result.readings)
  }

  // A named reader would refuse a file for its blank rows, or for the names of its other columns.
  var unread: Str = text, rows = csv.line_reader_with(format)
  if not next_filled_row(edit rows, edit unread) {
    return Contents { readings: [], rounded_count: 0, ignored_columns: [] }
  }

  header = header_in(rows)
  ignored_columns = header.ignored_among(rows.row)

  var readings = List<Reading>(), line_of = Map<Chainage, Int>(), rounded_count = 0
  while next_filled_row(edit rows, edit unread) {
    invariant every reading in readings { line_of.has(reading.chainage_m) }

    if readings.size >= limit {
      fail error.new(413, "a file may have at most {limit} readings")
    }

    (found, was_rounded) = header.reading_in(rows, timing)
    if line_of.get(found.chainage_m) is some(earlier) {
      fail error.bad_request("lines {earlier} and {rows.line} have the same chainage")
    }

    line_of[found.chainage_m] = rows.line
    readings.push(found)
    if was_rounded { rounded_count += 1 }
  }

  Contents { readings, rounded_count, ignored_columns }
}

// ## Rows

const format = csv.Options {
  leniency: csv.Leniency { quotes: :allow_bare },
  max_row_bytes: system.no_limit,
  max_cells: max_columns,
}

// Moves to the next row that isn't blank, and returns false if there's none. Each line is one row.
// CSV would let a quoted cell run on, but two stray quotes would then swallow the rows in between.
fn next_filled_row(edit rows: csv.LineReader, edit unread: Str) -> Bool {
  while not unread.is_empty() {
    line_end = unread.find('\n').map(at => at + 1) else unread.size
    outcome = rows.add_line(unread[..line_end])
    unread = unread[line_end..]

    if outcome is :invalid(kind) { fail csv.ParseError { line: rows.line, kind } }
    if rows.is_mid_row() or outcome is :row and rows.row.any(cell => cell.has('\r')) {
      fail error.bad_request("a quoted cell that opens on line {rows.line} must close on that line")
    }

    if outcome is :row and not rows.row.all(cell => cell.is_blank()) { return true }
  }

  false
}

// ## Columns

// One of the columns that count, and its place in each row.
data Column { name: Text, at: Int }
data Header { width: Int, chainage: Column, on: Column, off: Column, depolarized: Column? }

fn header_in(rows: csv.LineReader) -> Header {
  Header {
    width: rows.row.size,
    chainage: needed_column(rows, "chainage_m"),
    on: needed_column(rows, "on_mv"),
    off: needed_column(rows, "off_mv"),
    depolarized: find_column(rows, ["depolarized_mv", "depolarised_mv"]),
  }
}

fn find_column(rows: csv.LineReader, spellings: [Str]) -> Column? {
  names = rows.row.map(cell => cell.trim().lower_ascii())
  if names.count(name => spellings.has(name)) > 1 {
    fail csv.ParseError { line: rows.line, kind: :duplicate_column }
  }

  at = try names.find_where(name => spellings.has(name))
  Column { name: names[at], at }
}

fn needed_column(rows: csv.LineReader, name: Str) -> Column {
  find_column(rows, [name]) else fail refusal(rows, name, "there's no column with this name")
}

const max_name_chars = 100

// The uploader is told these names, since one may be a misspelling of a column that counts.
fn Header.ignored_among(self, names: [Text]) -> List<Text> {
  var ignored = List<Text>()
  for at, name in names {
    counts = [@chainage.at, @on.at, @off.at].has(at) or @depolarized?.at == some(at)
    if not counts and not name.is_blank() { ignored.push(first_chars(name.trim(), max_name_chars)) }
  }

  ignored
}

fn first_chars(text: Str, count: Int) -> Text {
  var start = ""
  for char in text.chars {
    if start.char_count() == count { break }
    start.push_char(char)
  }

  start
}

fn refusal(rows: csv.LineReader, column: Str, problem: error.Sentence) -> error.Error {
  error.with_field(error.bad_request("{problem}, on line {rows.line}"), column)
}

// ## Cells

// Also says whether rounding changed any of the row's numbers.
fn Header.reading_in(self, rows: csv.LineReader, timing: Timing) -> (Reading, Bool) {
  if rows.row.size != @width {
    fail csv.ParseError { line: rows.line, kind: :wrong_cell_count }
  }

  chainage = @chainage.number_in(rows)
  chainage_m = Chainage.of(Metres.units(chainage.nearest()))
    else fail refusal(rows, @chainage.name, "must be -100000000 to 100000000")
  var potentials = LoggedPotentials {
    on: @on.potential_in(rows),
    off: @off.potential_in(rows),
    depolarized: none,
  }

  if @depolarized is some(column) and column.cell_in(rows) != "" {
    potentials.depolarized = column.potential_in(rows)
  }

  reading = Reading { chainage_m, potentials: potentials.rounded(timing) }
  (reading, chainage.needs_rounding() or potentials.need_rounding())
}

fn Column.potential_in(self, rows: csv.LineReader) -> LoggedPotential {
  LoggedPotential.of(@number_in(rows)) else fail refusal(rows, @name, "must be -100000 to 100000")
}

fn Column.number_in(self, rows: csv.LineReader) -> Logged {
  cell = @cell_in(rows)
  if cell == "" { fail refusal(rows, @name, "is empty") }
  Logged.read(cell)
    else fail refusal(rows, @name, "must be a number, with no exponent or thousands separator")
}

const padding = ascii_set(" \t")

fn Column.cell_in(self, rows: csv.LineReader) -> Str { rows.row[@at].trim_chars(padding) }
