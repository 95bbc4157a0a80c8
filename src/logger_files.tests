import ./samples { reading }

test "the two columns are found by name, and the others are ignored" {
  text = "\u{feff}battery, Temperature_C,Time\r\n3.6, -1.5 ,2026-04-01T05:00:00+02:00\r\n"
  expect read(text).readings == [reading("2026-04-01T03:00:00Z", -1.5)]
}

test "another column may be in Latin-1" {
  contents = concat(["time,temperature_c,soil ", [u8(0xb0)], "C\n2026-04-01T05:00:00Z,4,9\n"])
  expect read(contents).readings == [reading("2026-04-01T05:00:00Z", 4)]
}

test "a blank temperature is a gap, and extra digits are rounded" {
  file = read("time,temperature_c\n2026-04-01T05:00:00Z,\n2026-04-01T06:00:00Z,12.0675\n")
  expect file == LoggerFile { readings: [reading("2026-04-01T06:00:00Z", 12.07)], blank_rows: 1 }
}

test "a bad row is refused with its line" {
  row = each(
    "2026-04-01T06:00:00,3",
    "1969-12-31T23:59:59Z,3",
    "2100-01-01T00:00:00Z,3",
    "2026-02-30T06:00:00Z,3",
    "2026-04-01T06:00:00Z,-99",
    "2026-04-01T06:00:00Z,70.01",
    "2026-04-01T06:00:00Z,NaN",
    "2026-04-01T06:00:00Z,1e300",
    "2026-04-01T06:00:00Z,3,5",
    "2026-04-01T06:00:00Z",
    "\"2026",
  )

  expect read("time,temperature_c\n2026-04-01T05:00:00Z,4\n{row}\n") fails BadFile { line: 3, .. }
}

test "a file without the header is refused" {
  text = each("", "time,temperature_f\n", "2026-04-01T05:00:00Z,4\n", "time,Time,temperature_c\n")
  expect read(text) fails BadFile { line: 1, .. }
}

test "a header with two temperatures is refused, with its line" {
  text = "\n\ntime,temperature_c,temperature_c\n2026-04-01T05:00:00Z,4,-2\n"
  expect read(text) fails BadFile { line: 3, .. }
}

test "any readings are read back as they were written" (rows: List<(u32, Celsius)>) {
  readings = rows.map(((ticks, temperature)) => Reading {
    at: Moment.from_ms(Int(ticks) * 900),
    temperature,
  })

  lines = readings.map(it => "{it.at},{it.temperature}\n")
  expect read("time,temperature_c\n{lines.join("")}").readings == readings
}

test "no bytes cause a panic" (rest: List<u8>) {
  _ = read(concat([each("", "time,temperature_c\n"), rest])) catch _ { return }
}

test "a file has at most 1,000 columns" {
  header = "time,temperature_c" + List.filled_by(998, i => ",probe {i}").join("")
  row = "2026-04-01T05:00:00Z,4" + ",0".repeat(998)
  expect read("{header}\n{row}\n").readings == [reading("2026-04-01T05:00:00Z", 4)]
  expect read("{header},more\n{row},0\n") fails BadFile { line: 1, .. }
}

test "other columns may have the same name, or names that differ only outside UTF-8" {
  flags = "time,flag,temperature_c,Flag\n2026-04-01T05:00:00Z,ok,4,ok\n"
  expect read(flags).readings == [reading("2026-04-01T05:00:00Z", 4)]

  // These are the Greek letters phi and theta, in Windows-1253.
  greek = concat(["time,temperature_c,", [u8(0xf6), ',', 0xe8], "\n2026-04-01T05:00:00Z,4,80,9\n"])
  expect read(greek).readings == [reading("2026-04-01T05:00:00Z", 4)]
}

data OtherColumn { position: u8, heading: List<u8>, cell: List<u8> }

// Any bytes can be a CSV cell once they're quoted.
fn quoted(bytes: [u8]) -> List<u8> { concat(["\"", bytes.replace("\"", "\"\""), "\""]) }

test "whatever other columns a file has, it's read the same, unless they have a line break" (
  others: List<OtherColumn>,
) {
  var header: List<List<u8>> = [quoted("time"), quoted("temperature_c")]
  var row: List<List<u8>> = [quoted("2026-04-01T05:00:00Z"), quoted("-1.5")]
  for other in others.first_items(max_columns - 2) {
    at = Int(other.position) % (header.size + 1)

    // The # keeps it from being one of our two columns.
    header.insert(at, quoted(concat(["#", other.heading])))
    row.insert(at, quoted(other.cell))
  }

  lines = [header.join(","), row.join(",")]
  if lines.find_where(line => line.has('\n') or line.has('\r')) is some(index) {
    expect read(lines.join("\n")) fails BadFile(bad) and bad.line == index + 1
  }

  unbroken = lines.map(line => line.replace("\n", " ").replace("\r", " "))
  expect read(concat([unbroken.join("\n"), "\n"]))
    == LoggerFile { readings: [reading("2026-04-01T05:00:00Z", -1.5)], blank_rows: 0 }
}

test "a line break in any cell is refused, with the line on which its row begins" {
  cut = each("\n", "\r\n", "\r")
  row = each(
    "\"2026-04-01T06:00:00Z{cut}\",3,",
    "2026-04-01T06:00:00Z,\"{cut}\",",
    "2026-04-01T06:00:00Z,3,\"fans{cut}on\"",
    "2026-04-01T06:00:00Z,3,,\"fans{cut}on\"",
  )

  expect read("time,temperature_c,note\n\n{row}\n") fails BadFile(bad)
    and bad.line == 3
    and bad.reason.contains("line break")
}

// What a note is made of. Nothing quotes it, so it may be good CSV or bad.
table Scrap | text: Str {
  quote     | "\""
  comma     | ","
  line_feed | "\n"
  cr        | "\r"
  word      | "fans"
}

test "whatever its notes are, a file is refused or has every line's reading" (
  notes: List<List<Scrap>>,
) {
  is_note_first = each(false, true)
  var text: Text = if is_note_first { "note,time,temperature_c" } else { "time,temperature_c,note" }
  var written = List<Reading>()

  // Few files would be accepted if they had many long notes.
  for hour, scraps in notes.first_items(4) {
    note = scraps.first_items(3).map(scrap => scrap.text).join("")
    at = Moment.epoch() + 1h * hour
    text.add(if is_note_first { "\n{note},{at},-3" } else { "\n{at},-3,{note}" })
    written.push(Reading { at, temperature: -3 })
  }

  file = read(text) catch _ { return }
  expect file.readings == written
}
