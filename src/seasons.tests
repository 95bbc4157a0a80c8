import tasks
import server/scenarios { TestClient, anonymous, kill, start }
import ./clients {
  add_block, backfill, backfilled_days, estate_with_files, fields, fields_of_each, file_of,
  logger_file, remove_readings, sign_up, steady, upload, with_server,
}
import ./samples { at }

const five_days = "from=2026-07-01&to=2026-07-05"
const paths: List<Text> = ["/season", "/season.csv"]
const header = "\u{feff}block,date,status,low,high,total_low,total_high"

fn put_north(estate: TestClient, fields: Str) {
  expect estate.put("/blocks/north", "\{\"zone\":\"Europe/Paris\",{fields}\}").status() == 200
}

fn upload_to_north(estate: TestClient, first: Str, temperatures: [Int?]) {
  expect upload(estate, [("north", logger_file(first, temperatures))]).status() == 200
}

fn backfill_north(estate: TestClient) { backfill(estate, ["north"], "2026-07-01", "2026-07-05") }

fn estate_with_five_days() -> TestClient {
  ann = sign_up("ann")
  put_north(
    ann,
    `"targets":[{"name":"harvest","degree_days":60},{"name":"flowering","degree_days":30},`
      + `{"name":"veraison","degree_days":30.01}]`,
  )
  upload_to_north(ann, "2026-07-01T00:00:00+02:00", steady(120, 20))
  backfill_north(ann)
  ann
}

fn remove_a_night(estate: TestClient) {
  reply = remove_readings(estate, "north", "2026-07-02T21:00:00+02:00", "2026-07-03T05:00:00+02:00")
  expect reply.int_at("removed") == 9
}

fn total(estate: TestClient, query: Str = five_days) -> Text {
  fields(estate.get("/season?{query}"), "blocks.0", ["total_low", "total_high"])
}

fn target_dates(estate: TestClient, index: Int, query: Str = five_days) -> Text {
  fields(estate.get("/season?{query}"), "blocks.0.targets.{index}", ["earliest", "latest"])
}

// The statuses that any dates have, and how many have each.
fn statuses(estate: TestClient, query: Str = five_days) -> Text {
  reply = estate.get("/season?{query}")
  heat.Status.all
    .map(status => "{reply.int_at("blocks.0.days.{status}")} {status}")
    .filter(count => not count.starts_with("0 "))
    .join(", ")
}

test "a whole season has one total, and one date for each target that it reaches" with scenarios {
  with_server(() => {
    ann = estate_with_five_days()
    expect ann.get("/season?{five_days}").json_at("blocks")
      == `[{"block":"north","total_low":50.00,"total_high":50.00,`
        + `"days":{"measured":5,"estimated":0,"incomplete":0,"outdated":0,"not_backfilled":0},`
        + `"targets":[{"name":"harvest","degree_days":60.00,"earliest":null,"latest":null},`
        + `{"name":"flowering","degree_days":30.00,"earliest":"2026-07-03","latest":"2026-07-03"},`
        + `{"name":"veraison","degree_days":30.01,"earliest":"2026-07-04","latest":"2026-07-04"}]}]`

    from_the_2nd = "from=2026-07-02&to=2026-07-05"
    expect total(ann, from_the_2nd) == "40.00 40.00"
    expect target_dates(ann, 1, from_the_2nd) == "2026-07-04 2026-07-04"
  })
}

test "an outage widens the range, late readings narrow it, and new settings outdate it"
    with scenarios {
  with_server(() => {
    ann = estate_with_five_days()
    whole = ann.get("/season?{five_days}").body
    remove_a_night(ann)
    expect ann.get("/season?{five_days}").body == whole
    backfill_north(ann)
    kill()
    start([])
    expect total(ann) == "46.25 53.75" and statuses(ann) == "3 measured, 2 incomplete"
    expect target_dates(ann, 1) == "2026-07-03 2026-07-04"
    for day in [1, 2] {
      expect ann.get("/days?{five_days}").json_at("days.{day}.degree_days") == "null"
    }

    upload_to_north(ann, "2026-07-03T00:00:00+02:00", steady(6, 35))
    expect total(ann) == "46.25 53.75"
    backfill_north(ann)
    expect total(ann) == "51.25 53.75"
    upload_to_north(ann, "2026-07-02T21:00:00+02:00", steady(3, 4))
    backfill_north(ann)
    expect total(ann) == "51.25 51.25"

    put_north(ann, `"frost_c":2`)
    expect total(ann) == "51.25 51.25"
    expect ann.get("/season?{five_days}").json_at("blocks.0.targets") == "[]"
    put_north(ann, `"base_c":5`)
    expect total(ann) == "0.00 125.00" and statuses(ann) == "5 outdated"
    backfill(ann, ["north"], "2026-07-01", "2026-07-01")
    expect total(ann) == "15.00 115.00"
    add_block(ann, "north", "Europe/Paris")
    expect total(ann) == "41.25 61.25" and statuses(ann) == "4 measured, 1 outdated"
    expect statuses(ann, "from=2026-07-01&to=2026-07-01") == "1 outdated"
  })
}

test "a day of 25 hours has its estimates in its range" with scenarios {
  with_server(() => {
    ann = sign_up("ann")
    add_block(ann, "west", "Europe/Paris")
    file = "time,temperature_c\n2026-10-25T01:00:00+02:00,8\n2026-10-25T12:00:00+01:00,32\n"
    expect upload(ann, [("west", file)]).status() == 200
    backfill(ann, ["west"], "2026-10-25", "2026-10-25")
    query = "from=2026-10-25&to=2026-10-25"
    expect statuses(ann, query) == "1 incomplete" and total(ann, query) == "5.20 14.80"
  })
}

test "a date that a zone skipped is measured, and adds nothing" with scenarios {
  with_server(() => {
    file = logger_file("2011-12-29T00:00:00-10:00", steady(48, 20))
    ann = estate_with_files("ann", [("north", file)], "Pacific/Apia")
    expect backfilled_days(ann, "2011-12-29", "2011-12-31")
      == ["measured 24 0 0 0 10.00", "measured 0 0 0 0 0.00", "measured 24 0 0 0 10.00"]
    expect ann.get("/season.csv?from=2011-12-29&to=2011-12-31").body.lines()[1..] == [
      "north,2011-12-29,measured,10.00,10.00,10.00,10.00",
      "north,2011-12-30,measured,0.00,0.00,10.00,10.00",
      "north,2011-12-31,measured,10.00,10.00,20.00,20.00",
    ]
  })
}

test "a season without readings has the widest range, backfilled or not" with scenarios {
  with_server(() => {
    ann = sign_up("ann")
    south = `{"zone":"Pacific/Auckland","targets":[{"name":"harvest","degree_days":1300}]}`
    expect ann.put("/blocks/south", south).status() == 200
    summer = "from=2025-10-01&to=2026-04-30"
    for status in ["not_backfilled", "incomplete"] {
      expect statuses(ann, summer) == "212 {status}" and total(ann, summer) == "0.00 4240.00"
      expect target_dates(ann, 0, summer) == "2025-12-04 null"
      backfill(ann, ["south"], "2025-10-01", "2026-04-30")
    }
  })
}

test "blocks come once each, in order of name, with their own settings" with scenarios {
  with_server(() => {
    ann = estate_with_five_days()
    add_block(ann, "west")
    expect ann.put("/blocks/east", `{"zone":"UTC","cap_c":11}`).status() == 200
    for (named, expected) in [
      ("", "east 5.00, north 50.00, west 100.00"),
      ("&block=north&block=east&block=north", "east 5.00, north 50.00"),
    ] {
      reply = ann.get("/season?{five_days}{named}")
      expect fields_of_each(reply, "blocks", ["block", "total_high"]).join(", ") == expected
    }
  })
}

test "a season is refused as the days are, or if it has over 366 dates" with scenarios {
  with_server(() => {
    path = each(paths)
    (ann, bo) = (sign_up("ann"), sign_up("bo"))
    add_block(ann, "north")
    add_block(bo, "valley")
    for query in [
      "{five_days}&block=valley",
      "{five_days}&block=nowhere",
      "from=1970-01-01&to=2099-12-31&block=nowhere",
      "from=2026-07-02&to=2026-07-01&block=nowhere",
      "from=2026-07-01",
      "from=2099-12-31&to=2100-01-01",
    ] {
      reply = ann.get("{path}?{query}")
      expect reply.status() == 400 and reply.body == ann.get("/days?{query}").body
    }

    others = ann.get("{path}?{five_days}&block=valley")
    expect others.text_at("error") == "unknown_block"
    expect others.body == ann.get("{path}?{five_days}&block=nowhere").body
    expect anonymous().get("{path}?{five_days}").status() == 401

    // test/run.stet asks for the same year of 500 blocks.
    expect ann.get("{path}?from=2024-01-01&to=2024-12-31").status() == 200
    longer = ann.get("{path}?from=2024-01-01&to=2025-01-01")
    expect longer.status() == 400 and longer.text_at("error") == "too_many_days"
  })
}

test "an estate without blocks has an empty season" with scenarios {
  with_server(() => {
    _ = estate_with_five_days()
    bo = sign_up("bo")
    expect bo.get("/season?{five_days}").json_at("blocks") == "[]"
    expect bo.get("/season.csv?{five_days}").body == "{header}\r\n"
  })
}

test "the sheet has each date's range, and the totals through it" with scenarios {
  with_server(() => {
    ann = estate_with_five_days()
    remove_a_night(ann)
    backfill_north(ann)
    kill()
    start([])
    reply = ann.get("/season.csv?{five_days}")
    expect reply.header("content-type") == "text/csv; charset=utf-8"
    expect reply.header("content-disposition").contains("season-2026-07-01-to-2026-07-05.csv")
    expect reply.body.split_text("\r\n").list() == [
      header,
      "north,2026-07-01,measured,10.00,10.00,10.00,10.00",
      "north,2026-07-02,incomplete,8.75,11.25,18.75,21.25",
      "north,2026-07-03,incomplete,7.50,12.50,26.25,33.75",
      "north,2026-07-04,measured,10.00,10.00,36.25,43.75",
      "north,2026-07-05,measured,10.00,10.00,46.25,53.75",
      "",
    ]
  })
}

test "the sheet marks block names, and starts each block's totals afresh" with scenarios {
  with_server(() => {
    ann = estate_with_five_days()
    add_block(ann, "3-4")
    noon = "2026-07-05T12:00:00+02:00"
    expect remove_readings(ann, "north", noon, noon).int_at("removed") == 1
    backfill_north(ann)
    expect ann.get("/season.csv?from=2026-07-05&to=2026-07-06").body.split_text("\r\n").list() == [
      header,
      `"'3-4","2026-07-05","not_backfilled","0.00","20.00","0.00","20.00"`,
      `"'3-4","2026-07-06","not_backfilled","0.00","20.00","0.00","40.00"`,
      "north,2026-07-05,estimated,10.00,10.00,10.00,10.00",
      "north,2026-07-06,not_backfilled,0.00,20.00,10.00,30.00",
      "",
    ]
    expect statuses(ann, "{five_days}&block=north") == "4 measured, 1 estimated"
  })
}

test "a season that races with new settings and a backfill never mixes the two" with scenarios {
  with_server(() => {
    ann = estate_with_five_days()
    seen = simulate(only: [], () => tasks.map_index(4, i => {
      if i == 0 {
        put_north(ann, `"base_c":5`)
        backfill(ann, ["north"], "2026-07-01", "2026-07-02")
      }

      total(ann)
    }))

    expect seen[0] == "30.00 105.00"
    expect seen.all(it => ["50.00 50.00", "0.00 125.00", "30.00 105.00"].has(it))
  })
}

// The clocks go back on the second of these three days.
const day_starts: List<Int> = [0, 24, 49, 73]

type Minute = Int where 0 <= it < 73 * 60
type Temperature = Int where -90 <= it <= 70

// Each date's low, high and running totals, after a backfill with these readings too.
fn ranges_with(estate: TestClient, readings: [(Minute, Temperature)]) -> List<List<F64>> {
  midnight = at("2026-10-24T00:00:00+02:00")
  rows = readings.map(((minute, degrees)) => "{midnight + 1m * minute},{degrees}")
  expect upload(estate, [("north", file_of(rows))]).status() == 200
  backfill(estate, ["north"], "2026-10-24", "2026-10-26")
  estate.get("/season.csv?from=2026-10-24&to=2026-10-26").body
    .lines()[1..]
    .map(row => row.split(',').list()[3..].map(cell => cell.to_float() else panic("it's a number")))
}

// Whether a minute is before its day's first hour with a reading, or after its last.
fn is_missing(minute: Minute, readings: [(Minute, Temperature)]) -> Bool {
  hour = minute / 60
  next = day_starts.find_where(start => start > hour) else panic("it's in one of the days")
  not readings.any(((other, _)) => day_starts[next - 1] <= other / 60 <= hour)
    or not readings.any(((other, _)) => hour <= other / 60 < day_starts[next])
}

test "readings for missing hours only narrow the ranges, until there's one total" (
  early: List<(Minute, Temperature)>,
  late: List<(Minute, Temperature)>,
  last: Temperature,
) with scenarios {
  found = late.filter(((minute, _)) => is_missing(minute, early))
  rest = List<(Minute, Temperature)>
    .filled_by(73, hour => (hour * 60, last))
    .filter(((minute, _)) => is_missing(minute, early + found))
  with_server(() => {
    ann = sign_up("ann")
    add_block(ann, "north", "Europe/Paris")
    var shown = ranges_with(ann, early)
    for readings in [found, rest] {
      narrower = ranges_with(ann, readings)
      for day in 0..3 {
        for low in [0, 2] {
          expect shown[day][low]
            <= narrower[day][low]
            <= narrower[day][low + 1]
            <= shown[day][low + 1]
        }
      }

      shown = narrower
    }

    expect shown[2][2] == shown[2][3]
  })
}
