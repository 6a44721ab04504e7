// Reads a survey file, which is CSV with a header row. One bad row refuses the whole file, since
// skipping it would leave a station without a verdict and nobody would know.
import csv
import error
import ./criteria { Potential, Potentials }
import ./survey { Chainage, Reading, have_distinct_chainages }

// That's 50 km at one reading a metre, which is several days' walking.
pub const max_readings = 50_000

const max_columns = 200

data Row { chainage_m: Chainage, on_mv: Potential, off_mv: Potential, depolarized_mv: Potential? }
Row is csv.Csv

const row_options = csv.RecordOptions { allow_missing: ["depolarized_mv"], trim_cells: true }

// Returns at least one reading, in strictly increasing chainage, whichever way the line was walked.
pub fn read(file: [u8], limit: Int = max_readings) -> List<Reading> {
  claim if succeeds {
    1 <= result.size <= limit and have_distinct_chainages(result)
  }

  claim if succeeds {
    every i in 0..result.size {
      every j in 0..i { result[j].chainage_m < result[i].chainage_m }
    }
  }

  // Sorting loses no row, and adds none.
  claim if succeeds {
    any read_rows(_, _) returned rows { is_permutation(result, rows) }
  }

  // The columns that count are ASCII, so a logger's remarks may be in any encoding that extends it.
  readings = read_rows(file.utf8_lossy(), limit) catch e {
    match e {
      csv.ParseError(problem) => fail problem.error()
      csv.RecordError(problem) => fail problem.error()
      error.Error(problem) => fail problem
    }
  }

  error.check(not readings.is_empty(), "the file has no readings")
  readings.sorted_by(reading => reading.chainage_m)
}

fn read_rows(text: Str, limit: Int) -> List<Reading> {
  claim if succeeds {
    result.size <= max(limit, 0) and have_distinct_chainages(result)
  }

  var rows = csv.named_reader(text, ',', max_columns)
  check_quotes(rows.names, rows.line)
  rows.rename_columns(name => name.trim().lower_ascii())

  var readings = List<Reading>(), line_of = Map<Chainage, Int>()
  while rows.next() {
    invariant every reading in readings { line_of.has(reading.chainage_m) }

    if rows.row.all(cell => cell.is_blank()) { continue }
    if readings.size >= limit {
      fail error.new(413, "a file may have at most {limit} readings")
    }

    check_quotes(rows.row, rows.line)
    Row { chainage_m, on_mv, off_mv, depolarized_mv } = rows.decode<Row>(row_options)
    if line_of.get(chainage_m) is some(earlier) {
      fail error.bad_request("lines {earlier} and {rows.line} have the same chainage")
    }

    line_of[chainage_m] = rows.line
    readings.push(Reading { chainage_m, potentials: Potentials { on_mv, off_mv, depolarized_mv } })
  }

  readings
}

// To CSV, two stray quotes, such as ditto marks in the remarks, are one cell that holds the rows
// between them.
fn check_quotes(cells: [Text], line: Int) {
  if cells.any(cell => could_hold_row(cell)) {
    fail error.bad_request("a quoted cell on line {line} runs on over other rows")
  }
}

// This goes by commas and not by numbers, since a swallowed row may be a bad one. A row with a
// remark has at least three, and one that's short of cells is still unlike prose, which puts a
// space after each.
fn could_hold_row(cell: Str) -> Bool {
  if not cell.has('\n') and not cell.has('\r') { return false }
  commas = cell.count(",")
  commas >= 3 or commas > cell.count(", ")
}
