// The routes that show stored results. A day that hasn't been backfilled has no row.
import csv
import error
import json { Json }
import time
import server/http { Request, Response, SignedIn }
import server/verbs { Verbs }
import ./access { Viewer }
import ./downloads { Sheet }
import ./inputs { RangeQuery }
import ./state { DayResult, State, database }
import ./totals { DegreeDays, Status }
import ./weather { Celsius }

// These count each block's days. A sheet's is a year of the most blocks that an estate can have.
const max_json_days = 20_000
const max_sheet_days = 200_000

pub fn add_routes(edit router: http.Router<Text>) {
  router.read("GET /days", list)

  // With a time limit, a long sheet may go on while its core serves other requests.
  router.with(http.Options { time_limit: 1m }, group => group.read("GET /days.csv", download))
}

data Row {
  block: Text,
  date: time.Date,
  status: Status,
  degree_days: DegreeDays?,
  frost_hours: Int?,
  hours: Int,
  estimated_hours: Int,
  missing_hours: Int,
  zone: Text,
  base_c: Celsius,
  cap_c: Celsius,
  frost_c: Celsius,
}

Row is Json { writes_null = true }
Row is csv.Csv

fn Row.new(block: Str, date: time.Date, day: DayResult) -> Row {
  // What an estate is shown keeps the limits on what's stored.
  claim if result.degree_days is some(warmth) {
    0 <= warmth.units <= result.cap_c.units - result.base_c.units
  }

  claim if result.frost_hours is some(frost) { frost <= result.hours }
  claim (result.status is :incomplete) == (result.degree_days is none)

  // It's shown the figures that were stored, with the settings that they came from.
  spec stored = day.totals
  claim result.block == block and result.date == date and result.status == stored.status()
  claim result.degree_days == stored.degree_days
  claim result.frost_hours == stored.known_frost_hours()
  claim (result.hours, result.estimated_hours, result.missing_hours)
    == (stored.hours, stored.estimated_hours, stored.missing_hours)

  claim result.zone == day.zone
  claim (result.base_c, result.cap_c, result.frost_c)
    == (stored.thresholds.base, stored.thresholds.cap, stored.thresholds.frost)

  Row {
    block,
    date,
    status: day.totals.status(),
    degree_days: day.totals.degree_days,
    frost_hours: day.totals.known_frost_hours(),
    hours: day.totals.hours,
    estimated_hours: day.totals.estimated_hours,
    missing_hours: day.totals.missing_hours,
    zone: day.zone,
    base_c: day.totals.thresholds.base,
    cap_c: day.totals.thresholds.cap,
    frost_c: day.totals.thresholds.frost,
  }
}

// Returns the rows in order of block and then date.
fn find_rows(wanted: RangeQuery, state: State, viewer: Viewer, max_days: Int) -> List<Row> {
  (blocks, dates) = wanted.checked(state, viewer)
  error.check(
    blocks.size * dates.size() <= max_days,
    "That's more than {max_days} days, over all the blocks.",
    code: "too_many_days",
  )

  estate = viewer.estate()
  var rows = List<Row>()
  for block in blocks {
    walk = state.results.all().from((estate, block, dates.from)).through((estate, block, dates.to))
    for stored in walk {
      rows.push(Row(block, stored.key().2, viewer.open(stored.value())))
    }
  }

  rows
}

data DaysReply is Json { days: List<Row> }

fn list(caller: SignedIn<Text>, request: Request, wanted: RangeQuery) -> DaysReply {
  database.read(request, state => {
    DaysReply { days: find_rows(wanted, state, access.viewer_for(caller), max_json_days) }
  })
}

fn download(caller: SignedIn<Text>, request: Request, wanted: RangeQuery) -> Response {
  database.read(request, state => {
    var sheet = Sheet<Row>()
    for row in find_rows(wanted, state, access.viewer_for(caller), max_sheet_days) {
      sheet.add(row)
    }

    sheet.download("days", wanted.from, wanted.to)
  })
}
