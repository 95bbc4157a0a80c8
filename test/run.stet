// Runs the built server at full size, with real sockets and files. It starts in an empty folder,
// with the program's path in PROGRAM, a free port in PORT, and its address in URL.
import exec
import io
import json { Json }
import tasks
import time
import unix
import web
import ./support/served { add_block, check, log_in, send_file, sign_up, start }

data Wanted is Json { blocks: List<Text>, from: Text, to: Text }
data Backfill is Json { id: Text, status: Text }
data Target { name: Text, degree_days: Int }
data Block is Json { zone: Text, targets: List<Target> }
data Unwanted is Json { block: Text, from: Text, to: Text }

const block_count = 40
const days_in_decade = 3_653

// Has readings that are `step` apart. Its days count from the start of 2000 in UTC.
fn logger_file(first_day: Int, days: Int, step: Duration, temperature: Str) -> Text {
  origin = time.parse("2000-01-01T00:00:00Z") else panic("that's a timestamp")
  var file = "time,temperature_c\n", at = origin + 24h * first_day
  while at < origin + 24h * (first_day + days) {
    file.add("{at},{temperature}\n")
    at += step
  }

  file
}

fn upload(
  estate: web.Client,
  block: Str,
  file: Str,
  expected_status: Int = 200,
) -> ignorable web.Response {
  reply = send_file(estate, block, file)
  check(reply.status == expected_status, "a batch got the wrong status")
  reply
}

fn block_names() -> List<Text> { List.filled_by(block_count, i => "block-{i}") }

// Its one batch has the most days that a batch may have, and nearly the most bytes.
fn large_estate() -> web.Client {
  estate = sign_up("ann")
  for block in block_names() { add_block(estate, block) }
  upload(estate, "block-0", logger_file(0, 10_000, 1h, "17.50000"))
  estate
}

// Its valley has eight years of frost.
fn frosty_estate() -> web.Client {
  estate = sign_up("bo")
  add_block(estate, "valley")
  upload(estate, "valley", logger_file(0, 3_000, 1h, "-1"))
  estate
}

// A thousand full days are the most that one batch may add to.
fn check_full_days(estate: web.Client, block: Str) {
  for first_day in 0..1_000 by 200 { upload(estate, block, logger_file(first_day, 200, 1m, "5")) }
  upload(estate, block, logger_file(0, 1_000, 1h, "6"))
  upload(estate, block, logger_file(0, 1_001, 1h, "7"), expected_status: 413)

  // This is nearly the most bytes too, and every row is a conflict.
  reply = upload(estate, block, logger_file(0, 1_000, 5m, "8"))
  check(
    reply.json().at("conflicts").json()
      == "[\{\"block\":\"{block}\",\"instants\":288000,"
        + `"first":"2000-01-01T00:00:00Z","last":"2002-09-26T23:55:00Z"}]`,
    "the largest batch's conflicts are wrong",
  )
}

fn ask(estate: web.Client, wanted: Wanted) -> Text {
  estate.post_json<Backfill>("/backfills", json.encode(wanted)).id
}

fn is_done(estate: web.Client, id: Str) -> Bool {
  estate.get_json<Backfill>("/backfills/{id}").status == "done"
}

fn wait_until_done(estate: web.Client, id: Str) {
  deadline = Clock.monotonic() + 3m
  while not is_done(estate, id) {
    check(Clock.monotonic() < deadline, "a backfill didn't finish")
    _ = tasks.sleep(10ms)
  }
}

// For 40 blocks, this is the most days that a sheet may have.
fn sheet(estate: web.Client) -> Text {
  estate.get("/days.csv?from=2005-01-01&to=2018-09-09").text()
}

// A morning check is made of these three, for the frosty estate.
fn backfill_morning(estate: web.Client) {
  morning = Wanted { blocks: ["valley"], from: "2008-01-02", to: "2008-01-02" }
  wait_until_done(estate, ask(estate, morning))
}

fn check_stored_frost(estate: web.Client) {
  check(sheet(estate).contains("valley,2008-01-02,measured,0.00,24,24,"), "the frost is wrong")
}

fn check_night(estate: web.Client) {
  check(
    estate.get("/night?date=2008-01-02").text().contains(`"frost_hours":15,"lowest_c":-1.00,`),
    "the night is wrong",
  )
}

fn whole_morning_check(estate: web.Client) {
  backfill_morning(estate)
  check_stored_frost(estate)
  check_night(estate)
}

// Makes a morning check after each of the pauses, and panics with `what` if one is too slow.
fn time_mornings<E>(
  pauses: [Duration],
  limit: Duration,
  what: Literal,
  morning_check: fn() fails E,
) {
  for pause in pauses {
    _ = tasks.sleep(pause)
    asked = Clock.monotonic()
    morning_check()
    check(Clock.monotonic() - asked < limit, what)
  }
}

fn decade() -> Wanted {
  Wanted { blocks: block_names(), from: "2008-01-01", to: "2017-12-31" }
}

// Starts a backfill of ten years, and returns its id while it's still running.
fn check_morning_during_decade(estate: web.Client, other: web.Client) -> Text {
  id = ask(estate, decade())
  whole_morning_check(other)
  check(not is_done(estate, id), "the morning check waited for another estate's ten years")
  id
}

// Of the decade's blocks, only block-0 has readings for those years.
fn check_decade_finishes(estate: web.Client, id: Str) {
  wait_until_done(estate, id)
  rows = sheet(estate)
  check(rows.lines().size == 1 + block_count * days_in_decade, "days were lost in the crash")
  check(rows.count(",measured,7.50,0,") == days_in_decade, "the degree days are wrong")
}

fn check_second_decade_is_identical(estate: web.Client) {
  first = sheet(estate)
  wait_until_done(estate, ask(estate, decade()))
  check(sheet(estate) == first, "a second backfill stored different results")
}

// 500 days of each block is the most that a JSON reply may have.
fn check_longest_reply(estate: web.Client) {
  check(
    estate.get("/days?from=2008-01-01&to=2009-05-14").json().at("days").items().count() == 20_000,
    "the longest reply is wrong",
  )
  check(
    estate.send("/days?from=2008-01-01&to=2009-05-15", web.Request {}).status() == 400,
    "a longer reply wasn't refused",
  )
}

fn remove(estate: web.Client, unwanted: Unwanted) -> Int {
  request = web.Request { method: "DELETE", body: :json(json.encode(unwanted)) }
  estate.request("/readings", request).json().at("removed").int()
}

// Removes the most that one request can, while another estate makes its morning check.
fn check_largest_removal(estate: web.Client, other: web.Client) {
  add_block(estate, "dense")
  start_of_2024 = 8_766
  for first_day in 0..366 by 122 {
    upload(estate, "dense", logger_file(start_of_2024 + first_day, 122, 1m, "5"))
  }

  upload(estate, "dense", "time,temperature_c\n2025-01-01T00:00:00Z,5\n2025-01-01T00:01:00Z,5\n")
  year = Unwanted { block: "dense", from: "2024-01-01T00:00:00Z", to: "2025-01-01T00:00:00Z" }
  (removed, _) = tasks.all(
    () => remove(estate, year),
    () => time_mornings(
      [0s],
      5s,
      "the morning check waited for another estate's removal",
      () => backfill_morning(other),
    ),
  )

  check(removed == 527_041, "a year's removal took the wrong number of readings")
  a_minute_on = Unwanted { ..year, from: "2024-01-01T00:01:00Z", to: "2025-01-01T00:01:00Z" }
  check(remove(estate, a_minute_on) == 1, "a year's removal didn't leave one reading")
}

// Asks for the largest night many times at once, while another estate looks at its own.
fn check_largest_night(other: web.Client) {
  estate = sign_up("di")
  file = logger_file(0, 4, 1m, "-2")
  for number in 0..500 {
    add_block(estate, "block-{number}")
    upload(estate, "block-{number}", file)
  }

  (replies, _) = tasks.all(
    () => tasks.map_index(8, _ => estate.get("/night?date=2000-01-03")),
    () => time_mornings(
      [200ms; 5],
      3s,
      "the morning check waited for another estate's nights",
      () => check_night(other),
    ),
  )

  row = `"status":"measured","hours":15,"estimated_hours":0,"missing_hours":0,"frost_hours":15,`
    + `"lowest_c":-2.00,"lowest_at":"2000-01-02T18:00:00+01:00"}`
  for reply in replies {
    check(reply.text().count(row) == 500, "the largest night is wrong")
  }
}

// Asks for the largest season many times at once, while another estate makes its morning check.
fn check_largest_season(other: web.Client) {
  estate = sign_up("cy")
  targets = List.filled_by(10, i => Target { name: "stage-{i}", degree_days: 7_311 + i })
  settings_json = json.encode(Block { zone: "Europe/Paris", targets })
  blocks = List<Text>.filled_by(500, i => "{i.zero_pad(3)}-{"a".repeat(60)}")
  for block in blocks {
    _ = estate.request("/blocks/{block}", web.Request { method: "PUT", body: :json(settings_json) })
  }

  wait_until_done(estate, ask(estate, Wanted { blocks, from: "2024-01-01", to: "2024-12-31" }))
  rows = estate.request("/season.csv?from=2024-01-01&to=2024-12-31", web.Request {
    max_body: 32 << 20,
  }).text()

  check(rows.lines().size == 1 + 500 * 366, "the largest season's sheet has the wrong rows")
  check(
    rows.count(",2024-12-31,incomplete,0.00,20.00,0.00,7320.00") == 500,
    "the largest season's sheet has the wrong totals",
  )

  (replies, _) = tasks.all(
    () => tasks.map_index(32, _ => estate.get("/season?from=2024-01-01&to=2024-12-31")),
    () => time_mornings(
      [200ms; 5],
      3s,
      "the morning check waited for another estate's seasons",
      () => whole_morning_check(other),
    ),
  )

  for reply in replies {
    check(
      reply.text().count(`"total_low":0.00,"total_high":7320.00,`) == 500
        and reply.text().count(`"earliest":"2024-12-31","latest":null`) == 500 * 10,
      "the largest season is wrong",
    )
  }
}

// The last build without seasons wrote this data folder, and gave this reply for it. Its estate has
// five days at 20 degrees, less the readings from 21:00 on the 2nd to 05:00 on the 3rd. The files
// that only reserve disk space are left out.
const old_data = embed "before-seasons/data/"
const old_days: [u8] = embed "before-seasons/days.json"

fn restore_old_data() {
  io.make_folders("data/store")
  for (name, bytes) in old_data {
    path: Path = if name.strip_prefix("store/") is some(inner) {
      "data/store/{inner}"
    } else {
      "data/{name}"
    }

    io.save(path, bytes)
  }
}

fn check_old_data() {
  early = log_in("early")
  check(
    early.get("/days?from=2026-07-01&to=2026-07-05").text().bytes == old_days,
    "the old days have changed",
  )
  check(
    early.get("/season?from=2026-07-01&to=2026-07-05").json().at("blocks").json()
      == `[{"block":"north","total_low":30.00,"total_high":70.00,`
        + `"days":{"measured":3,"estimated":0,"incomplete":0,"outdated":2,"not_backfilled":0},`
        + `"targets":[]}]`,
    "the old data's season is wrong",
  )

  wanted = Wanted { blocks: ["north"], from: "2026-07-01", to: "2026-07-05" }
  wait_until_done(early, ask(early, wanted))
  check(
    early.get("/season?from=2026-07-01&to=2026-07-05")
      .text()
      .contains(`"total_low":46.25,"total_high":53.75,`),
    "a backfill didn't give the old days their ranges",
  )
  check(
    early.get("/days?from=2026-07-01&to=2026-07-05").text().bytes == old_days,
    "a backfill changed the old days",
  )
}

fn check_clean_stop(take server: exec.Child) {
  // On Windows, :term is a kill.
  stopped = exec.stop(server, :term, 10s)
  check(stopped is :exited(0) or Process.system() is :windows, "the server didn't stop cleanly")
}

fn main() {
  restore_old_data()
  var server = start()
  check_old_data()

  (ann, bo) = (large_estate(), frosty_estate())
  check_full_days(ann, "block-1")

  // The server is killed partway through Ann's backfill.
  unfinished = check_morning_during_decade(ann, bo)
  _ = exec.stop(server, :kill, 0s)
  server = start()
  check_decade_finishes(ann, unfinished)
  check_second_decade_is_identical(ann)

  check_longest_reply(ann)
  check_largest_removal(ann, bo)
  check_largest_season(bo)
  check_largest_night(bo)
  check_clean_stop(server)
}
