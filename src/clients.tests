// Helpers for the tests that run the real server on a simulated network, disk and clock.
import json
import multipart
import server/scenarios { Reply, TestClient, anonymous, as_user, becomes_true }
import ./main
import ./samples { at }

pub fn with_server(scenario: fn()) { scenarios.run(main.main, scenario) }

pub fn sign_up(name: Str) -> TestClient {
  as_user(name).with_login(anonymous().post("/join", "name={name}&password={name}+password", :form))
}

pub fn log_in(name: Str) -> TestClient {
  as_user(name)
    .with_login(anonymous().post("/login", "name={name}&password={name}+password", :form))
}

pub fn add_block(estate: TestClient, name: Str, zone: Str = "UTC") {
  expect estate.put("/blocks/{name}", "\{\"zone\":\"{zone}\"}").status() == 200
}

pub fn estate_with_blocks(
  name: Str,
  blocks: List<Text> = ["north", "south"],
  zone: Str = "UTC",
) -> TestClient {
  estate = sign_up(name)
  for block in blocks { add_block(estate, block, zone) }
  estate
}

// Signs up an estate that has each of these files' blocks, and has uploaded the files.
pub fn estate_with_files(
  name: Str,
  files: [(Text, Text)],
  zone: Str = "Europe/Paris",
) -> TestClient {
  estate = estate_with_blocks(name, files.map(((block, _)) => block), zone)
  expect upload(estate, files).status() == 200
  estate
}

// A logger's file with these rows, of which the last has no line ending.
pub fn file_of(rows: [Text]) -> Text { "time,temperature_c\n" + rows.join("\n") }

// A logger's file, with a row for each hour from `first`. It leaves out the hours that are none.
pub fn logger_file(first: Str, temperatures: [Int?]) -> Text {
  start = at(first)
  var text = "time,temperature_c\n"
  for hour, temperature in temperatures {
    if temperature is some(degrees) { text.add("{start + 1h * hour},{degrees}\n") }
  }

  text
}

pub fn steady(hours: Int, degrees: Int?) -> List<Int?> { List.filled(hours, degrees) }

// Sends a batch, in which each pair is a block and a file.
pub fn upload(estate: TestClient, files: [(Text, Text)], path: Str = "/readings") -> Reply {
  var parts = List<multipart.Part>()
  for (block, text) in files { parts.push(:file(block, "logger.csv", "text/csv", text)) }
  upload_form(estate, parts, path)
}

pub fn upload_form(estate: TestClient, parts: [multipart.Part], path: Str = "/readings") -> Reply {
  form = multipart.encode(parts) catch _ { panic("that's a form") }
  estate.with_header("content-type", form.content_type).call_with_bytes("POST", path, form.body)
}

pub fn ask_for_backfill(estate: TestClient, blocks: List<Text>, from: Str, to: Str) -> Reply {
  estate.post(
    "/backfills",
    json.object().put("blocks", blocks).put("from", from).put("to", to).finish(),
  )
}

pub fn wait_until_done(estate: TestClient, id: Str) {
  expect becomes_true(15m, () => estate.get("/backfills/{id}").text_at("status") == "done")
}

pub fn backfill(estate: TestClient, blocks: List<Text>, from: Str, to: Str) {
  wait_until_done(estate, ask_for_backfill(estate, blocks, from, to).text_at("id"))
}

pub fn remove_readings(estate: TestClient, block: Str, from: Str, to: Str) -> Reply {
  body = json.object().put("block", block).put("from", from).put("to", to).finish()
  estate.call("DELETE", "/readings", body)
}

// These fields of the object at `path` in a reply, without quotes and with spaces between them.
pub fn fields(reply: Reply, path: Str, names: [Text]) -> Text {
  names.map(name => reply.json_at("{path}.{name}")).join(" ").replace("\"", "")
}

// The same, for each item of the list at `path`.
pub fn fields_of_each(reply: Reply, path: Str, names: [Text]) -> List<Text> {
  List.filled_by(reply.int_at("{path}.size"), i => fields(reply, "{path}.{i}", names))
}

// When the night of 2026-04-10 begins in Paris.
pub const evening = "2026-04-09T18:00:00+02:00"

// The first block's status for a night, its hours of each kind, and its lowest reading.
pub fn night_summary(estate: TestClient, date: Str = "2026-04-10") -> Text {
  fields(estate.get("/night?date={date}"), "nights.0", [
    "status", "hours", "estimated_hours", "missing_hours", "frost_hours", "lowest_c", "lowest_at",
  ])
}

// Backfills north, and returns each day's status, its hours of each kind, and its degree days.
pub fn backfilled_days(estate: TestClient, from: Str, to: Str) -> List<Text> {
  backfill(estate, ["north"], from, to)
  fields_of_each(estate.get("/days?from={from}&to={to}"), "days", [
    "status", "hours", "estimated_hours", "missing_hours", "frost_hours", "degree_days",
  ])
}
