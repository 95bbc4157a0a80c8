// Helpers for the tests that run the real server on a simulated network, disk and clock.
import json
import multipart
import time
import server/scenarios { Reply, TestClient, anonymous, as_user, becomes_true }
import ./main

pub fn with_server(scenario: fn()) { scenarios.run(main.main, scenario) }

pub fn sign_up(name: Str) -> TestClient {
  as_user(name).with_login(anonymous().post("/join", "name={name}&password={name}+password", :form))
}

pub fn log_in(name: Str) -> TestClient {
  as_user(name)
    .with_login(anonymous().post("/login", "name={name}&password={name}+password", :form))
}

pub fn add_block(estate: TestClient, name: Str, zone: Str = "UTC") {
  expect estate.put("/blocks/{name}", "\{\"zone\":\"{zone}\"}").status() == 200
}

// A logger's file, with a row for each hour from `first`. It leaves out the hours that are none.
pub fn logger_file(first: Str, temperatures: [Int?]) -> Text {
  start = time.parse(first) else panic("that's a timestamp")
  var text = "time,temperature_c\n"
  for hour, temperature in temperatures {
    if temperature is some(degrees) { text.add("{start + 1h * hour},{degrees}\n") }
  }

  text
}

pub fn steady(hours: Int, degrees: Int?) -> List<Int?> { List.filled(hours, degrees) }

// Sends a batch, in which each pair is a block and a file.
pub fn upload(estate: TestClient, files: [(Text, Text)], path: Str = "/readings") -> Reply {
  var parts = List<multipart.Part>()
  for (block, text) in files { parts.push(:file(block, "logger.csv", "text/csv", text)) }
  form = multipart.encode(parts) catch _ { panic("that's a form") }
  estate.with_header("content-type", form.content_type).call_with_bytes("POST", path, form.body)
}

pub fn ask_for_backfill(estate: TestClient, blocks: List<Text>, from: Str, to: Str) -> Reply {
  estate.post(
    "/backfills",
    json.object().put("blocks", blocks).put("from", from).put("to", to).finish(),
  )
}

pub fn wait_until_done(estate: TestClient, id: Str) {
  expect becomes_true(15m, () => estate.get("/backfills/{id}").text_at("status") == "done")
}

pub fn backfill(estate: TestClient, blocks: List<Text>, from: Str, to: Str) {
  wait_until_done(estate, ask_for_backfill(estate, blocks, from, to).text_at("id"))
}

pub fn remove_readings(estate: TestClient, block: Str, from: Str, to: Str) -> Reply {
  body = json.object().put("block", block).put("from", from).put("to", to).finish()
  estate.call("DELETE", "/readings", body)
}
