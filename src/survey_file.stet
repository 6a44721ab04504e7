// Reads a survey file, which is CSV with a header row. One bad row refuses the whole file, since
// skipping it would leave a station without a verdict and nobody would know.
import csv
import error
import ./criteria { Millivolts, Potential, Potentials }
import ./survey { Chainage, Metres, Reading, have_distinct_chainages }

// That's 50 km at one reading a metre, which is several days' walking.
pub const max_readings = 50_000

const max_columns = 200

// Returns at least one reading, in strictly increasing chainage, whichever way the line was walked.
pub fn read(file: [u8], limit: Int = max_readings) -> List<Reading> {
  claim if succeeds {
    1 <= result.size <= limit and have_distinct_chainages(result)
  }

  claim if succeeds {
    every i in 0..result.size {
      every j in 0..i { result[j].chainage_m < result[i].chainage_m }
    }
  }

  // Sorting loses no row, and adds none.
  claim if succeeds {
    any read_rows(_, _) returned rows { is_permutation(result, rows) }
  }

  // The columns that count are ASCII, so a logger's remarks may be in any encoding that extends it.
  readings = read_rows(file.utf8_lossy(), limit) catch e {
    match e {
      csv.ParseError(problem) => fail problem.error()
      error.Error(problem) => fail problem
    }
  }

  error.check(not readings.is_empty(), "the file has no readings")
  readings.sorted_by(reading => reading.chainage_m)
}

fn read_rows(text: Str, limit: Int) -> List<Reading> {
  claim if succeeds {
    result.size <= max(limit, 0) and have_distinct_chainages(result)
  }

  // `csv.named_reader` would refuse a file for its blank rows, or for the names of its other
  // columns.
  var rows = csv.reader(text, ',')
  rows.max_cells = max_columns
  if not next_filled_row(edit rows) { return [] }
  header = header_in(rows)

  var readings = List<Reading>(), line_of = Map<Chainage, Int>()
  while next_filled_row(edit rows) {
    invariant every reading in readings { line_of.has(reading.chainage_m) }

    if readings.size >= limit {
      fail error.new(413, "a file may have at most {limit} readings")
    }

    found = header.reading_in(rows)
    if line_of.get(found.chainage_m) is some(earlier) {
      fail error.bad_request("lines {earlier} and {rows.line} have the same chainage")
    }

    line_of[found.chainage_m] = rows.line
    readings.push(found)
  }

  readings
}

// ## Rows

// Moves to the next row that isn't blank, and returns false if there's none.
fn next_filled_row(edit rows: csv.Reader) -> Bool {
  while rows.next() {
    // To CSV, two stray quotes, such as ditto marks, are one cell that holds the rows between them.
    if rows.row.any(cell => could_hold_row(cell)) {
      fail error.bad_request("a quoted cell on line {rows.line} runs on over other rows")
    }

    if not rows.row.all(cell => cell.is_blank()) { return true }
  }

  false
}

// This goes by commas and not by numbers, since a swallowed row may be a bad one. A row with a
// remark has at least three, and one that's short of cells is still unlike prose, which puts a
// space after each.
fn could_hold_row(cell: Str) -> Bool {
  if not cell.has('\n') and not cell.has('\r') { return false }
  commas = cell.count(",")
  commas >= 3 or commas > cell.count(", ")
}

// ## Columns

// One of the columns that count, and its place in each row.
data Column { name: Text, at: Int }
data Header { width: Int, chainage: Column, on: Column, off: Column, depolarized: Column? }

fn header_in(rows: csv.Reader) -> Header {
  Header {
    width: rows.row.size,
    chainage: needed_column(rows, "chainage_m"),
    on: needed_column(rows, "on_mv"),
    off: needed_column(rows, "off_mv"),
    depolarized: find_column(rows, "depolarized_mv"),
  }
}

fn find_column(rows: csv.Reader, name: Str) -> Column? {
  names = rows.row.map(cell => cell.trim().lower_ascii())
  if names.count(it => it == name) > 1 {
    fail csv.ParseError { line: rows.line, kind: :duplicate_column }
  }

  Column { name, at: try names.find(name) }
}

fn needed_column(rows: csv.Reader, name: Str) -> Column {
  find_column(rows, name) else fail refusal(rows, name, "there's no column with this name")
}

fn refusal(rows: csv.Reader, column: Str, problem: error.Sentence) -> error.Error {
  error.with_field(error.bad_request("{problem}, on line {rows.line}"), column)
}

// ## Cells

fn Header.reading_in(self, rows: csv.Reader) -> Reading {
  if rows.row.size != @width {
    fail csv.ParseError { line: rows.line, kind: :wrong_cell_count }
  }

  chainage_m = Chainage.of(@chainage.number_in<Metres>(rows))
    else fail refusal(rows, @chainage.name, "must be -100000000 to 100000000")
  var potentials = Potentials { on_mv: @on.potential_in(rows), off_mv: @off.potential_in(rows) }
  if @depolarized is some(column) and column.cell_in(rows) != "" {
    potentials.depolarized_mv = column.potential_in(rows)
  }

  Reading { chainage_m, potentials }
}

fn Column.potential_in(self, rows: csv.Reader) -> Potential {
  Potential.of(@number_in<Millivolts>(rows))
    else fail refusal(rows, @name, "must be -100000 to 100000")
}

fn Column.number_in<D: Decimal>(self, rows: csv.Reader) -> D {
  cell = @cell_in(rows)
  if cell == "" { fail refusal(rows, @name, "is empty") }

  // A spreadsheet writes an exponent, as in 1.23E+05, once it has rounded the number.
  if D.read(cell) is some(number) and not cell.has('e') and not cell.has('E') { return number }
  fail refusal(rows, @name, "must be a number with at most 2 decimal places")
}

const padding = ascii_set(" \t")

fn Column.cell_in(self, rows: csv.Reader) -> Str { rows.row[@at].trim_chars(padding) }
