import tasks
import server/scenarios { TestClient, anonymous, kill, set_disk_fault, start, wait }
import ./clients {
  ask_for_backfill, backfill, estate_with_files, fields, logger_file, remove_readings, sign_up,
  steady, upload, wait_until_done, with_server,
}
import ./samples

// What's stored for one of north's days.
fn stored_day(estate: TestClient, date: Str) -> Text {
  reply = estate.get("/days?from={date}&to={date}&block=north")
  fields(reply, "days.0", [
    "status", "degree_days", "frost_hours", "estimated_hours", "missing_hours",
  ])
}

fn day_after_backfill(estate: TestClient, date: Str) -> Text {
  backfill(estate, ["north"], date, date)
  stored_day(estate, date)
}

fn estate_with_broken_sensor() -> TestClient {
  temperatures = steady(10, 20) + steady(4, -40) + steady(10, 20)
  estate_with_files("ann", [("north", logger_file("2026-07-10T00:00:00+02:00", temperatures))])
}

fn remove_broken_hours(estate: TestClient) -> scenarios.Reply {
  remove_readings(estate, "north", "2026-07-10T10:00:00+02:00", "2026-07-10T13:00:00+02:00")
}

const with_broken_hours = "measured 8.33 4 0 0"
const without_broken_hours = "estimated 10.00 0 4 0"

test "removed readings leave a gap, which the next backfill fills" with scenarios {
  with_server(() => {
    ann = estate_with_broken_sensor()
    expect day_after_backfill(ann, "2026-07-10") == with_broken_hours
    reply = remove_broken_hours(ann)
    expect reply.status() == 200 and reply.body == `{"removed":4}`
    expect stored_day(ann, "2026-07-10") == with_broken_hours
    expect day_after_backfill(ann, "2026-07-10") == without_broken_hours
    expect remove_broken_hours(ann).body == `{"removed":0}`
  })
}

test "a removal across midnight outlasts a restart, and its instants can be sent again"
    with scenarios {
  with_server(() => {
    ann = estate_with_files("ann", [
      ("north", logger_file("2026-07-11T00:00:00+02:00", steady(48, 20))),
    ])
    (from, to) = ("2026-07-11T23:00:00+02:00", "2026-07-12T01:00:00+02:00")
    expect remove_readings(ann, "north", from, to).int_at("removed") == 3

    kill()
    start([])
    expect day_after_backfill(ann, "2026-07-11") == "incomplete null 0 0 1"
    expect day_after_backfill(ann, "2026-07-12") == "incomplete null 0 0 2"

    expect upload(ann, [("north", logger_file(from, steady(3, 21)))]).json_at("conflicts") == "[]"
    expect day_after_backfill(ann, "2026-07-11") == "measured 10.04 0 0 0"
    expect day_after_backfill(ann, "2026-07-12") == "measured 10.08 0 0 0"
  })
}

test "removing one instant leaves the next second, other blocks and other estates" with scenarios {
  with_server(() => {
    file = "time,temperature_c\n2026-08-01T08:00:00+02:00,5\n2026-08-01T08:00:01+02:00,5\n"
    ann = estate_with_files("ann", [("north", file), ("west", file)])
    bo = estate_with_files("bo", [("north", file)])
    (first, second) = ("2026-08-01T06:00:00Z", "2026-08-01T06:00:01Z")
    expect remove_readings(ann, "north", first, first).int_at("removed") == 1

    expect remove_readings(ann, "north", second, second).int_at("removed") == 1
    expect remove_readings(ann, "west", first, second).int_at("removed") == 2
    expect remove_readings(bo, "north", first, second).int_at("removed") == 2
  })
}

test "a bad removal is refused, and removes nothing" with scenarios {
  with_server(() => {
    (from, to) = ("2024-01-01T00:00:00Z", "2025-01-01T00:00:00Z")
    ann = estate_with_files("ann", [
      ("north", logger_file(from, [1])),
      ("north", logger_file(to, [1])),
    ])
    for (bad_from, bad_to, field) in [
      (from, "2023-12-31T23:59:59Z", "to"),
      (from, "2025-01-01T00:00:01Z", "to"),
      (from, "2025-01-01T00:00:00.000001Z", "to"),
      (from, "2024-01-02T00:00:00", "to"),
      ("2026-07-10", "2026-07-11T00:00:00Z", "from"),
      ("1970-01-01T00:59:59+01:00", "1970-01-02T00:00:00Z", "from"),
      ("2099-12-31T00:00:00Z", "2100-01-01T00:00:00Z", "to"),
    ] {
      reply = remove_readings(ann, "north", bad_from, bad_to)
      expect reply.status() == 400 and reply.text_at("field") == field
    }

    for body in [
      json.object().put("from", from).put("to", to).finish(),
      json.object().put("block", "north").put("to", to).finish(),
      json.object().put("block", "north").put("from", from).finish(),
      json.object().put("block", "north").put("from", 0).put("to", to).finish(),
      "",
    ] {
      expect ann.call("DELETE", "/readings", body).status() == 400
    }

    expect remove_readings(anonymous(), "north", from, to).status() == 401
    expect remove_readings(ann, "north", from, to).int_at("removed") == 2
  })
}

test "a removal that's repeated with its idempotency key gets its first reply" with scenarios {
  with_server(() => {
    (from, to) = ("2026-04-10T01:00:00+02:00", "2026-04-10T02:00:00+02:00")
    ann = estate_with_files("ann", [("west", logger_file(from, [1, 2]))])
    keyed = ann.with_header("idempotency-key", "fix-1")
    for _ in 0..2 {
      expect remove_readings(keyed, "west", from, to).int_at("removed") == 2
    }

    expect remove_readings(ann, "west", from, to).int_at("removed") == 0
  })
}

test "a removal or a backfill that runs backward is told so before its block is looked for"
    with scenarios {
  with_server(() => {
    ann = sign_up("ann")
    for reply in [
      remove_readings(ann, "nowhere", "2026-04-10T02:00:00+02:00", "2026-04-10T01:00:00+02:00"),
      ask_for_backfill(ann, ["nowhere"], "2026-04-10", "2026-04-09"),
    ] {
      expect reply.status() == 400 and reply.text_at("field") == "to"
      expect reply.text_at("error") != "unknown_block"
    }
  })
}

test "the first and last instants that can be uploaded can be removed" with scenarios {
  with_server(() => {
    at = each("1970-01-01T00:00:00Z", "2100-01-01T00:59:59.999999+01:00")
    ann = estate_with_files("ann", [("north", logger_file(at, [1]))])
    expect remove_readings(ann, "north", at, at).int_at("removed") == 1
  })
}

test "another estate's block is refused just like one that nobody has" with scenarios {
  with_server(() => {
    (ann, bo) = (estate_with_broken_sensor(), sign_up("bo"))
    anns = remove_broken_hours(bo)
    expect anns.status() == 400 and anns.text_at("error") == "unknown_block"

    at = "2026-07-10T10:00:00+02:00"
    for nobodys in ["west", "", "North!", "n".repeat(60_000)] {
      reply = remove_readings(bo, nobodys, at, at)
      expect reply.status() == 400 and reply.body == anns.body
    }

    expect remove_broken_hours(ann).int_at("removed") == 4
  })
}

test "a backfill that races with removals stores nothing stale once they're answered"
    with scenarios {
  with_server(() => {
    ann = estate_with_broken_sensor()
    (id, (counts, when_answered)) = simulate(
      only: [],
      () => tasks.all(
        () => ask_for_backfill(ann, ["north"], "2026-07-10", "2026-07-10").text_at("id"),
        () => {
          counts = tasks.map_index(2, _ => remove_broken_hours(ann).int_at("removed"))
          (counts, ann.get("/days?from=2026-07-10&to=2026-07-10").int_at("days.size"))
        },
      ),
    )

    expect counts.sorted() == [0, 4]
    wait_until_done(ann, id)
    if when_answered == 0 { expect stored_day(ann, "2026-07-10") == without_broken_hours }
  })
}

test "whatever fails, a removal is done whole or not at all, and one that's answered is done"
    with scenarios {
  set_time_limit(5m)
  with_server(() => {
    (from, to) = ("2026-07-10T00:00:00Z", "2026-07-12T23:00:00Z")
    ann = estate_with_files("ann", [("north", logger_file(from, steady(72, -40)))])
    first = simulate(() => remove_readings(ann, "north", from, to))
    left = remove_readings(ann, "north", from, to).int_at("removed")
    expect left == 0 or (left == 72 and first.end is not :status(200))
  })
}

test "an estate that floods the server with removals doesn't hold up a morning check"
    with scenarios {
  with_server(() => {
    start_of_july = "2026-07-01T00:00:00Z"
    ann = estate_with_files("ann", [("north", logger_file(start_of_july, steady(120, 5)))])
    bo = estate_with_files("bo", [("north", logger_file(start_of_july, [5]))])
    first = samples.at(start_of_july)
    set_disk_fault(:slow(100ms))
    (counts, _) = tasks.all(
      () => tasks.map_index(120, hour => {
        at = "{first + 1h * hour}"
        remove_readings(ann, "north", at, at).int_at("removed")
      }),
      () => {
        wait(1s)
        night = logger_file("2027-02-28T00:00:00+01:00", steady(24, -1))
        expect upload(bo.with_timeout(500ms), [("north", night)]).status() == 200
        id = ask_for_backfill(bo.with_timeout(500ms), ["north"], "2027-02-28", "2027-02-28")
          .text_at("id")
        wait(500ms)
        expect bo.get("/backfills/{id}").text_at("status") == "done"
        expect stored_day(bo, "2027-02-28") == "measured 0.00 24 0 0"
      },
    )

    expect counts.all(count => count == 1)
  })
}
