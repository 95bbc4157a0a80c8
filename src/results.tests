import random
import tasks
import server/scenarios { TestClient, kill, start }
import ./clients {
  add_block, ask_for_backfill, backfill, backfilled_days, estate_with_blocks, estate_with_files,
  fields_of_each, file_of, logger_file, sign_up, steady, upload, wait_until_done, with_server,
}
import ./samples { at }

const four_days = "from=2026-04-01&to=2026-04-04"

// The 1st is whole, the 2nd has a gap at dawn, and a gap spans the midnight that ends the 3rd.
fn estate_with_readings() -> TestClient {
  temperatures = steady(24, 16)
    + steady(4, -2)
    + steady(3, none)
    + steady(17, 14)
    + steady(22, 12)
    + steady(4, none)
    + steady(3, -1)
    + steady(19, 12)
  estate_with_files("ann", [("north", logger_file("2026-04-01T00:00:00+02:00", temperatures))])
}

// Each day's status, degree days and frost hours.
fn summary(estate: TestClient, query: Str = four_days) -> List<Text> {
  fields_of_each(estate.get("/days?{query}"), "days", ["status", "degree_days", "frost_hours"])
}

const expected: List<Text> = [
  "measured 6.00 0", "estimated 2.83 4", "incomplete null 0", "incomplete null 3",
]

test "a backfill stores each day, marked where it's estimated or incomplete" with scenarios {
  with_server(() => {
    ann = estate_with_readings()
    expect summary(ann) == []
    backfill(ann, ["north"], "2026-03-31", "2026-04-05")
    expect summary(ann) == expected
    expect summary(ann, "from=2026-04-05&to=2026-12-31") == ["incomplete null null"]
    expect ann.get("/days?{four_days}").json_at("days.1")
      == `{"block":"north","date":"2026-04-02","status":"estimated","degree_days":2.83,"frost_hours":4,`
        + `"hours":24,"estimated_hours":3,"missing_hours":0,`
        + `"zone":"Europe/Paris","base_c":10.00,"cap_c":30.00,"frost_c":0.00}`
  })
}

test "backfilling again gives an identical sheet, whatever the range, the order or the time"
    with scenarios {
  with_server(() => {
    ann = estate_with_readings()
    backfill(ann, ["north"], "2026-04-01", "2026-04-04")
    first = ann.get("/days.csv?{four_days}").body
    expect first.lines().size == 5

    kill()
    start([])
    expect upload(ann, [("north", logger_file("2026-04-01T00:00:00+02:00", steady(9, 16)))])
        .status()
      == 200
    for day in reverse 1..5 { backfill(ann, ["north"], "2026-04-0{day}", "2026-04-0{day}") }
    expect ann.get("/days.csv?{four_days}").body == first
  })
}

test "late readings and new settings count from the next backfill" with scenarios {
  with_server(() => {
    ann = estate_with_readings()
    backfill(ann, ["north"], "2026-04-01", "2026-04-04")
    expect upload(ann, [("north", logger_file("2026-04-03T22:00:00+02:00", steady(4, -3)))])
        .status()
      == 200
    expect ann.put("/blocks/north", `{"zone":"Europe/Paris","frost_c":-2.5}`).status() == 200
    expect summary(ann) == expected

    backfill(ann, ["north"], "2026-04-03", "2026-04-04")
    expect summary(ann) == expected[..2] + ["measured 1.83 2", "measured 1.58 2"]
  })
}

test "results are by block, and for every block unless some are named" with scenarios {
  with_server(() => {
    ann = estate_with_readings()
    add_block(ann, "north-east")
    backfill(ann, ["north", "north-east"], "2026-04-01", "2026-04-04")
    expect summary(ann).size == 8
    expect summary(ann, "{four_days}&block=north") == expected
    expect ann.get("/days?{four_days}&block=west").text_at("error") == "unknown_block"
    expect ann.get("/days?from=2026-04-02&to=2026-04-01").text_at("field") == "to"

    bo = sign_up("bo")
    add_block(bo, "north")
    expect summary(bo) == []
  })
}

test "when backfills race with a change, the one that follows the change wins" with scenarios {
  with_server(() => {
    ann = estate_with_readings()
    changes_settings = each(false, true)
    ids = simulate(only: [], () => tasks.map_index(3, i => {
      if i == 0 {
        reply = if changes_settings {
          ann.put("/blocks/north", `{"zone":"Europe/Paris","base_c":2}`)
        } else {
          upload(ann, [("north", logger_file("2026-04-01T00:00:00+02:00", steady(24, 24)))])
        }

        expect reply.status() == 200
      }

      ask_for_backfill(ann, ["north"], "2026-04-01", "2026-04-01").text_at("id")
    }))

    for id in ids { wait_until_done(ann, id) }
    expect summary(ann) == ["measured 14.00 0"]
  })
}

test "whatever fails, a backfill that was accepted finishes with the right results" with scenarios {
  set_time_limit(5m)
  with_server(() => {
    ann = estate_with_readings()
    keyed = ann.with_header("idempotency-key", "k")
    first = simulate(() => {
      // It takes two slices.
      reply = ask_for_backfill(keyed, ["north"], "2025-12-24", "2026-04-04")
      scenarios.wait(100ms)
      reply
    })

    id = ask_for_backfill(keyed, ["north"], "2025-12-24", "2026-04-04").text_at("id")
    if first.end is :status(202) { expect first.text_at("id") == id }
    wait_until_done(ann, id)
    expect summary(ann) == expected
    expect summary(ann, "from=2025-01-01&to=2026-12-31").size == 102
  })
}

test "the sheet has a row for each block and day, and leaves what's unknown blank" with scenarios {
  with_server(() => {
    ann = estate_with_readings()
    expect ann.put("/blocks/3-4", `{"zone":"UTC","frost_c":-2}`).status() == 200
    backfill(ann, ["north", "3-4"], "2026-04-01", "2026-04-04")
    reply = ann.get("/days.csv?from=2026-04-02&to=2026-04-03")
    expect reply.header("content-type") == "text/csv; charset=utf-8"
    expect reply.header("content-disposition").contains("days-2026-04-02-to-2026-04-03.csv")
    expect reply.body.split_text("\r\n").list() == [
      "\u{feff}block,date,status,degree_days,frost_hours,hours,estimated_hours,missing_hours,"
        + "zone,base_c,cap_c,frost_c",
      `"'3-4","2026-04-02","incomplete","","","24","0","24","UTC","10.00","30.00","-2.00"`,
      `"'3-4","2026-04-03","incomplete","","","24","0","24","UTC","10.00","30.00","-2.00"`,
      "north,2026-04-02,estimated,2.83,4,24,3,0,Europe/Paris,10.00,30.00,0.00",
      "north,2026-04-03,incomplete,,0,24,0,2,Europe/Paris,10.00,30.00,0.00",
      "",
    ]

    expect ann.get("/days.csv?{four_days}&block=north").body.lines().size == 5
    expect ann.get("/days.csv?{four_days}&block=west").status() == 400

    bo = sign_up("bo")
    add_block(bo, "north")
    expect bo.get("/days.csv?{four_days}").body.lines().size == 1
  })
}

test "both sheets mark a name that's all digits, and not one that has letters" with scenarios {
  with_server(() => {
    names: List<Text> = ["mar12", "007", "block-1"]
    ann = estate_with_blocks("ann", names, "Europe/Paris")
    backfill(ann, names, "2026-04-10", "2026-04-10")
    expect ann.get("/days.csv?from=2026-04-10&to=2026-04-10").body.lines()[1..] == [
      `"'007","2026-04-10","incomplete","","","24","0","24","Europe/Paris","10.00","30.00","0.00"`,
      "block-1,2026-04-10,incomplete,,,24,0,24,Europe/Paris,10.00,30.00,0.00",
      "mar12,2026-04-10,incomplete,,,24,0,24,Europe/Paris,10.00,30.00,0.00",
    ]

    expect ann.get("/season.csv?from=2026-04-10&to=2026-04-10").body.lines()[1..] == [
      `"'007","2026-04-10","incomplete","0.00","20.00","0.00","20.00"`,
      "block-1,2026-04-10,incomplete,0.00,20.00,0.00,20.00",
      "mar12,2026-04-10,incomplete,0.00,20.00,0.00,20.00",
    ]
  })
}

test "where clocks move by half an hour, the day's last hour takes what's left" with scenarios {
  with_server(() => {
    file = logger_file("2026-04-05T00:00:00+11:00", steady(24, 2)) + "2026-04-05T23:45:00+10:30,-4"
    ann = estate_with_files("ann", [("north", file)], "Australia/Lord_Howe")
    expect backfilled_days(ann, "2026-04-05", "2026-04-06")
      == ["measured 24 0 0 1 0.00", "incomplete 24 0 24 null null"]
  })
}

test "a gap over a second midnight is filled if both its neighbors show one date" with scenarios {
  with_server(() => {
    // At 02:00 on the 5th, Casey went back to 23:00 on the 4th.
    file = logger_file("2010-03-04T13:00:00Z", steady(1, -3) + steady(3, none) + steady(23, -3))
    ann = estate_with_files("ann", [("north", file)], "Antarctica/Casey")
    expect backfilled_days(ann, "2010-03-05", "2010-03-05") == ["estimated 27 3 0 27 0.00"]
  })
}

test "batches for the same day that arrive together are all kept" with scenarios {
  with_server(() => {
    ann = sign_up("ann")
    add_block(ann, "north")
    statuses = simulate(only: [], () => tasks.map_index(3, i => {
      file = logger_file("2026-04-01T00:00:00Z", steady(8 * i, none) + steady(8, 13))
      upload(ann, [("north", file)]).status()
    }))

    expect statuses == [200, 200, 200]
    backfill(ann, ["north"], "2026-04-01", "2026-04-01")
    expect summary(ann) == ["measured 3.00 0"]
  })
}

test "a sheet can be asked for 200,000 days, and JSON for 20,000" with scenarios {
  with_server(() => {
    ann = sign_up("ann")
    for i in 0..50 { add_block(ann, "block-{i}") }
    expect ann.get("/days.csv?from=1970-01-01&to=1980-12-13").status() == 200
    expect ann.get("/days.csv?from=1970-01-01&to=1980-12-14").text_at("error") == "too_many_days"
    expect ann.get("/days?from=1970-01-01&to=1971-02-04").status() == 200
    expect ann.get("/days?from=1970-01-01&to=1971-02-05").text_at("error") == "too_many_days"
  })
}

type Minute = Int where 0 <= it < 3 * 24 * 60
type Temperature = Int where -10 <= it <= 45

// This goes through the parts that no proof covers, from the files to the sheet.
test "two estates that send the same readings in different orders get identical sheets" (
  scattered: List<(Minute, Temperature)>,
  seed: u64,
) with scenarios {
  // The clocks go back on the second day. With a reading at each end of them, days are complete.
  midnight = at("2026-10-24T00:00:00+02:00")
  var by_minute = Map.of_pairs([(0, 3), (23 * 60, -1), (24 * 60, -2), (48 * 60, 19)])
  for (minute, degrees) in scattered { by_minute[minute] = degrees }
  rows = by_minute.map((minute, degrees) => "{midnight + 1m * minute},{degrees}")

  with_server(() => {
    (ann, bo) = (sign_up("ann"), sign_up("bo"))
    for estate in [ann, bo] { add_block(estate, "north", "Europe/Paris") }
    expect upload(ann, [("north", file_of(rows))]).status() == 200
    backfill(ann, ["north"], "2026-10-24", "2026-10-26")

    // Bo sends some rows twice, in three batches of up to two files, and backfills as he goes.
    var rng = random.new(seed), shuffled = rows + rows.first_items(3)
    rng.shuffle(edit shuffled)
    for batch in shuffled.chunks(shuffled.size.ceil_div(3)) {
      cut = rng.below(batch.size)
      files: List<(Text, Text)> = [
        ("north", file_of(batch[..cut])),
        ("north", file_of(batch[cut..])),
      ]
      expect upload(bo, files).status() == 200
      backfill(bo, ["north"], "2026-10-24", "2026-10-26")
    }

    sheet = ann.get("/days.csv?from=2026-10-24&to=2026-10-26").body
    expect sheet.lines().size == 4 and sheet.count(",incomplete,") <= 1
    expect bo.get("/days.csv?from=2026-10-24&to=2026-10-26").body == sheet
  })
}

test "of two temperatures for one instant, the one that was sent later is kept" with scenarios {
  with_server(() => {
    ann = sign_up("ann")
    add_block(ann, "north")
    wrong = logger_file("2026-04-01T00:00:00Z", steady(24, -5))
    right = logger_file("2026-04-01T00:00:00Z", steady(24, 15))
    expect upload(ann, [("north", wrong), ("north", right)]).status() == 200
    backfill(ann, ["north"], "2026-04-01", "2026-04-01")
    expect summary(ann) == ["measured 5.00 0"]
  })
}
