// Writes the sheets that managers download.
import csv
import server/http { Response }
import server/sheets
import ./weather { Date }

// A sheet with a column for each of Row's fields.
pub type Sheet<Row: csv.Csv> { writer: csv.Writer }

pub fn Sheet.new() -> Sheet<Row> {
  // With :words, a block called 3-4 isn't shown as a date.
  var writer = csv.Writer.for_people(',', [:words])
  writer.write_header<Row>()
  Sheet { writer }
}

pub fn Sheet.add(edit self, row: Row) {
  @writer.write_record(row) catch _ { panic("a Row fits its own header") }
}

pub fn Sheet.download(take self, title: Str, from: Date, to: Date) -> Response {
  sheets.download("{title}-{from}-to-{to}.csv", take @writer)
}
