// Fills an estate's quotas of readings and backfills in the built server. That takes minutes, so
// the gate doesn't run it. README.md says how to.
import exec
import json
import tasks
import web
import /test/support/served { add_block, check, send_file, sign_up, start }

const block_count = 500
const days_per_block = 10_000
const max_backfills = 1_000_000
const callers = 50

// Sends one reading for each of these days since 1970, and returns the status.
fn send_days(estate: web.Client, block: Str, first: Int, count: Int) -> Int {
  var file = "time,temperature_c\n"
  for day in first..first + count { file.add("{Moment.epoch() + 24h * day},5\n") }
  send_file(estate, block, file).status
}

fn remove_first_day(estate: web.Client, block: Str) -> Int? {
  at = "1970-01-01T00:00:00Z"
  body = json.object().put("block", block).put("from", at).put("to", at).finish()
  estate.send("/readings", web.Request { method: "DELETE", body: :json(body) }).status()
}

// Returns the status, after waiting for as long as too many backfills are unfinished.
fn ask(estate: web.Client) -> Int? {
  body = `{"blocks":["0"],"from":"1970-01-01","to":"1970-01-01"}`
  deadline = Clock.monotonic() + 1m
  loop {
    status = estate.send("/backfills", web.Request { method: "POST", body: :json(body) }).status()
    if status != 429 or Clock.monotonic() > deadline { return status }
    _ = tasks.sleep(2ms)
  }
}

fn main() {
  server = start(log: :discard)
  (ann, bo) = (sign_up("ann"), sign_up("bo"))
  add_block(bo, "0", "UTC")

  for block in 0..block_count {
    add_block(ann, "{block}", "UTC")
    check(
      send_days(ann, "{block}", 0, days_per_block) == 200,
      "readings within the quota were refused",
    )
  }

  check(send_days(ann, "0", days_per_block, 1) == 409, "a day over the quota wasn't refused")
  check(send_days(ann, "0", 0, 1) == 200, "a full estate couldn't correct a day")
  check(send_days(bo, "0", 0, 1) == 200, "another estate's readings were refused")
  Console.print("5,000,000 days of readings were accepted, and no more")

  check(remove_first_day(ann, "0") == 200, "a full estate couldn't remove a day")
  check(send_days(ann, "0", days_per_block, 1) == 200, "a removed day still counted")
  check(send_days(ann, "0", 0, 1) == 409, "a removed day made room for two")

  tasks.each_index(callers, _ => {
    for _ in 0..max_backfills / callers {
      check(ask(ann) == 202, "a backfill within the quota was refused")
    }
  })

  check(ask(ann) == 409, "a backfill over the quota wasn't refused")
  check(ask(bo) == 202, "another estate's backfill was refused")
  Console.print("1,000,000 backfills were accepted, and no more")
  _ = exec.stop(server, :term, 30s)
}
