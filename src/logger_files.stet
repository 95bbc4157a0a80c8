// Reads a field logger's file, which is CSV with the columns `time` and `temperature_c`.
import csv
import ./weather { Celsius, Degrees, Reading }

const max_columns = 1_000
const line_breaks = ascii_set("\r\n")

pub data LoggerFile { readings: List<Reading>, blank_rows: Int }

pub data BadFile { line: Int, reason: Text }

pub fn read(contents: [u8]) -> LoggerFile fails BadFile {
  // Only ASCII matters in our two columns, so the others may be in any encoding.
  text = contents.utf8_lossy()

  // A named reader would refuse other columns that share a name.
  var rows = csv.reader(text, ',')
  rows.max_cells = max_columns
  names = if next_row(edit rows) {
    rows.row.map(name => copy name.trim().lower_ascii())
  } else {
    []
  }

  columns = (only_column(names, "time"), only_column(names, "temperature_c"))
  (some(time_column), some(temperature_column)) = columns else fail BadFile {
    line: rows.line,
    reason: "the header must have the columns time and temperature_c, once each",
  }

  var file = LoggerFile { readings: [], blank_rows: 0 }
  while next_row(edit rows) {
    // This may be the only sign of a decimal comma, or of a row that was cut short.
    if rows.row.size != names.size {
      fail BadFile { line: rows.line, reason: "a row must have as many cells as the header" }
    }

    // A logger leaves this blank when its sensor doesn't answer, which is just a gap.
    cell = rows.row[temperature_column].trim()
    if cell.is_empty() {
      file.blank_rows += 1
      continue
    }

    at = weather.parse_instant(rows.row[time_column].trim())
      else fail BadFile { line: rows.line, reason: "time {weather.instant_rule}" }

    temperature = parse_temperature(cell)
      else fail BadFile { line: rows.line, reason: "temperature_c must be a number from -90 to 70" }
    file.readings.push(Reading { at, temperature })
  }

  file
}

// A row has to be on one line. Otherwise two ditto marks (") in a column of notes would be read as
// one long cell, and the readings between them would be lost.
fn next_row(edit rows: csv.Reader) -> Bool fails BadFile {
  reason = "a cell can't have a line break, so check this row for a quote that isn't closed"
  is_found = rows.next() catch e {
    if e.line > rows.line { fail BadFile { line: rows.line, reason } }
    fail BadFile { line: e.line, reason: e.kind.message().text() }
  }

  if is_found and rows.row.any(cell => cell.find_in(line_breaks) is not none) {
    fail BadFile { line: rows.line, reason }
  }

  is_found
}

// Returns none if there are two, since either might be the one that's meant.
fn only_column(names: [Text], wanted: Str) -> Size? {
  if names.count(name => name == wanted) == 1 { names.find(wanted) } else { none }
}

// Loggers often print more digits than they can measure, so this rounds to a hundredth.
fn parse_temperature(cell: Str) -> Celsius? {
  Celsius.of(try Degrees.from_float(try cell.to_float(), :half_even))
}
