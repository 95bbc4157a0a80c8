import tasks
import server/scenarios { TestClient, anonymous, set_disk_fault }
import ./clients {
  add_block, backfill, backfilled_days, estate_with_files, evening, fields_of_each, logger_file,
  night_summary, remove_readings, sign_up, steady, upload, with_server,
}
import ./samples { at }

const both_days = "from=2026-04-09&to=2026-04-10"

fn send(estate: TestClient, block: Str, file: Str) {
  expect upload(estate, [(block, file)]).status() == 200
}

fn estate_with_north() -> TestClient {
  first = at(evening)
  var file = "time,temperature_c\n2026-04-09T17:59:00+02:00,-9\n2026-04-10T09:00:00+02:00,-9\n"
  for hour, degrees in "6 5 4 2 1 -0.5 -1 -1.5 -2 -2.5 -3 -3 -1 0 3".words().list() {
    file.add("{first + 1h * hour},{degrees}\n")
  }

  estate_with_files("ann", [("north", file)])
}

test "a night is shown in one row, with no backfill" with scenarios {
  with_server(() => {
    ann = estate_with_north()
    expect ann.get("/night?date=2026-04-10").json_at("nights")
      == `[{"block":"north","date":"2026-04-10","status":"measured","hours":15,"estimated_hours":0,`
        + `"missing_hours":0,"frost_hours":8,"lowest_c":-3.00,`
        + `"lowest_at":"2026-04-10T04:00:00+02:00"}]`
    expect ann.get("/days?{both_days}").json_at("days") == "[]"
  })
}

test "a night has the readings and settings as they are now, and leaves stored results alone"
    with scenarios {
  with_server(() => {
    ann = estate_with_north()
    if each(false, true) { backfill(ann, ["north"], "2026-04-09", "2026-04-10") }
    stored = ann.get("/days?{both_days}").body

    reply = remove_readings(ann, "north", "2026-04-10T02:00:00+02:00", "2026-04-10T04:00:00+02:00")
    expect reply.int_at("removed") == 3
    expect night_summary(ann) == "estimated 15 3 0 8 -3.00 2026-04-10T05:00:00+02:00"
    expect ann.put("/blocks/north", `{"zone":"Europe/Paris","frost_c":-2}`).status() == 200
    expect night_summary(ann) == "estimated 15 3 0 3 -3.00 2026-04-10T05:00:00+02:00"

    // In UTC, the same gap begins at midnight.
    add_block(ann, "north", "UTC")
    expect night_summary(ann) == "incomplete 15 0 4 6 -9.00 2026-04-10T07:00:00Z"
    expect ann.get("/days?{both_days}").body == stored
  })
}

test "looking at a night stores nothing, so it works on a full disk" with scenarios {
  with_server(() => {
    ann = estate_with_north()
    blocks = ann.get("/blocks").body
    set_disk_fault(:full)
    expect night_summary(ann) == "measured 15 0 0 8 -3.00 2026-04-10T04:00:00+02:00"
    expect ann.put("/blocks/east", `{"zone":"UTC"}`).status() == 507
    set_disk_fault(:ok)
    expect ann.get("/blocks").body == blocks
      and ann.get("/days?{both_days}").json_at("days") == "[]"
  })
}

test "a short dip is the lowest, though it makes no frost hour" with scenarios {
  with_server(() => {
    file = logger_file(evening, steady(15, 2)) + "2026-04-10T05:20:00+02:00,-1"
    ann = estate_with_files("ann", [("east", file)])
    expect night_summary(ann) == "measured 15 0 0 0 -1.00 2026-04-10T05:20:00+02:00"
  })
}

test "a gap is filled from the afternoon, and is missing if nothing follows it" with scenarios {
  with_server(() => {
    temperatures = steady(1, 5) + steady(3, none) + steady(11, -3)
    ann = estate_with_files("ann", [
      ("west", logger_file("2026-04-09T16:00:00+02:00", temperatures)),
    ])
    expect night_summary(ann) == "incomplete 15 2 2 12 -3.00 2026-04-09T20:00:00+02:00"
  })
}

test "a gap that spans midnight isn't filled" with scenarios {
  with_server(() => {
    temperatures = steady(5, -2) + steady(2, none) + steady(8, -2)
    ann = estate_with_files("ann", [("north", logger_file(evening, temperatures))])
    expect night_summary(ann) == "incomplete 15 0 2 13 -2.00 {evening}"
  })
}

test "a night has 14 or 16 hours when the clocks change" with scenarios {
  with_server(() => {
    ann = estate_with_files("ann", [
      ("hill", logger_file("2026-03-28T00:00:00+01:00", steady(47, -1))),
    ])
    send(ann, "hill", logger_file("2026-10-24T00:00:00+02:00", steady(49, -1)))
    send(ann, "hill", logger_file("2026-10-25T01:30:00Z", [-5]))
    expect night_summary(ann, "2026-03-29") == "measured 14 0 0 14 -1.00 2026-03-28T18:00:00+01:00"
    expect night_summary(ann, "2026-10-25") == "measured 16 0 0 16 -5.00 2026-10-25T02:30:00+01:00"
  })
}

test "where clocks went back across midnight, the repeated stretch is part of the new day"
    with scenarios {
  with_server(() => {
    // At 00:01 on the 7th, St. John's went back to 23:01 on the 6th.
    file = logger_file("2010-11-06T00:00:00Z", steady(27, 3) + steady(1, -2) + steady(44, 3))
    ann = estate_with_files("ann", [("north", file)], "America/St_Johns")
    expect backfilled_days(ann, "2010-11-06", "2010-11-07")
      == ["measured 24 0 0 0 0.00", "measured 25 0 0 1 0.00"]
    expect night_summary(ann, "2010-11-07") == "measured 16 0 0 1 -2.00 2010-11-06T23:30:00-03:30"

    // This gap's neighbors show the 6th and the 7th.
    reply = remove_readings(ann, "north", "2010-11-07T04:00:00Z", "2010-11-07T05:00:00Z")
    expect reply.int_at("removed") == 2
    expect backfilled_days(ann, "2010-11-06", "2010-11-07")
      == ["measured 24 0 0 0 0.00", "incomplete 25 0 2 1 null"]
    expect night_summary(ann, "2010-11-07") == "incomplete 16 0 2 1 -2.00 2010-11-06T23:30:00-03:30"
  })
}

test "a reading from a repeated hour counts in that hour, and in no other" with scenarios {
  with_server(() => {
    // At 02:00 on the 5th, Casey went back to 23:00 on the 4th.
    file = logger_file("2010-03-03T00:00:00Z", steady(39, -3) + steady(1, 5) + steady(56, -3))
    ann = estate_with_files("ann", [("north", file)], "Antarctica/Casey")
    expect backfilled_days(ann, "2010-03-04", "2010-03-05")
      == ["measured 24 0 0 24 0.00", "measured 27 0 0 26 0.00"]
    expect night_summary(ann, "2010-03-05") == "measured 18 0 0 17 -3.00 2010-03-04T18:00:00+11:00"
  })
}

test "a neighbor is found at either end of its day, in the furthest zones" with scenarios {
  with_server(() => {
    (zone_name, offset) = each(("Pacific/Kiritimati", "+14:00"), ("Etc/GMT+12", "-12:00"))
    day = steady(1, -1) + steady(22, none) + steady(1, -1)
    file = logger_file("2026-04-09T00:00:00{offset}", day + day)
    ann = estate_with_files("ann", [("north", file)], zone_name)
    expect night_summary(ann) == "estimated 15 13 0 15 -1.00 2026-04-09T23:00:00{offset}"
  })
}

test "the lowest reading's time is exact, on the first date and the last" with scenarios {
  with_server(() => {
    (zone_name, date, sent, shown) = each(
      ("UTC", "1970-01-02", "1970-01-01T18:00:00Z", "1970-01-01T18:00:00Z"),
      ("Africa/Monrovia", "1970-01-02", "1970-01-02T05:00:00Z", "1970-01-02T04:16:00-00:44"),
      ("Asia/Kolkata", "2099-12-31", "2099-12-31T00:00:00.25Z", "2099-12-31T05:30:00.25+05:30"),
    )

    ann = estate_with_files("ann", [("north", "time,temperature_c\n{sent},-1\n")], zone_name)
    expect night_summary(ann, date) == "incomplete 15 0 14 1 -1.00 {shown}"
    expect remove_readings(ann, "north", shown, shown).int_at("removed") == 1
  })
}

test "blocks come once each, in order of name, even without readings" with scenarios {
  with_server(() => {
    ann = estate_with_north()
    for name in ["west", "east"] { add_block(ann, name, "Europe/Paris") }
    expect night_summary(ann) == "incomplete 15 0 15 null null null"
    for (named, expected) in [
      ("", "east null, north 8, west null"),
      ("&block=west&block=east&block=west", "east null, west null"),
    ] {
      reply = ann.get("/night?date=2026-04-10{named}")
      expect fields_of_each(reply, "nights", ["block", "frost_hours"]).join(", ") == expected
    }

    expect sign_up("bo").get("/night?date=2026-04-10").json_at("nights") == "[]"
  })
}

test "a night is refused for a bad date, a block that isn't one's own, or no token" with scenarios {
  with_server(() => {
    (ann, bo) = (estate_with_north(), sign_up("bo"))
    for query in ["", "?date=", "?date=2026-02-30", "?date=1970-01-01", "?date=2100-01-01"] {
      for estate in [ann, bo] { expect estate.get("/night{query}").status() == 400 }
    }

    others = bo.get("/night?date=2026-04-10&block=north")
    expect others.status() == 400 and others.text_at("error") == "unknown_block"
    expect others.body == bo.get("/night?date=2026-04-10&block=nowhere").body
    expect others.body == bo.get("/days?{both_days}&block=north").body
    expect anonymous().get("/night?date=2026-04-10").status() == 401
  })
}

test "a night that races with an upload has all of it or none" with scenarios {
  with_server(() => {
    ann = estate_with_files("ann", [("north", logger_file(evening, steady(15, 2)))])
    seen = simulate(only: [], () => tasks.map_index(4, i => {
      if i == 0 { send(ann, "north", logger_file(evening, steady(15, -2))) }
      night_summary(ann)
    }))

    (mild, cold) = ("measured 15 0 0 0 2.00 {evening}", "measured 15 0 0 15 -2.00 {evening}")
    expect seen[0] == cold and seen.all(it => it == mild or it == cold)
  })
}
