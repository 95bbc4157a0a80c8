// The routes that show stored results. A day that hasn't been backfilled has no row.
import csv
import error
import json { Json }
import time
import server/exports
import server/http { Request, SignedIn }
import server/sheets
import server/verbs { Verbs }
import ./access { Viewer }
import ./inputs
import ./state { DayResult, State, database }
import ./totals { DegreeDays, Status }
import ./weather { Celsius, Date, DateRange }

// These count each block's days. A JSON reply is built in memory, and a sheet in a file.
const max_json_days = 20_000
const max_sheet_days = 2_000_000

pub fn add_routes(edit router: http.Router<Text>) {
  router.read("GET /days", list)

  // The longest sheet takes about 10 s, and other requests get their turns meanwhile.
  router.with(
    http.Options { ..exports.long, cpu: 60s },
    group => group.stream("GET /days.csv", download),
  )
}

data Row {
  block: Text,
  date: time.Date,
  status: Status,
  degree_days: DegreeDays?,
  frost_hours: Int?,
  hours: Int,
  estimated_hours: Int,
  missing_hours: Int,
  zone: Text,
  base_c: Celsius,
  cap_c: Celsius,
  frost_c: Celsius,
}

Row is Json { writes_null = true }
Row is csv.Csv

fn Row.new(block: Str, date: time.Date, day: DayResult) -> Row {
  // What an estate is shown keeps the limits on what's stored.
  claim if result.degree_days is some(warmth) {
    0 <= warmth.units <= result.cap_c.units - result.base_c.units
  }

  claim if result.frost_hours is some(frost) { frost <= result.hours }
  claim (result.status is :incomplete) == (result.degree_days is none)

  Row {
    block,
    date,
    status: day.totals.status(),
    degree_days: day.totals.degree_days,
    frost_hours: day.totals.known_frost_hours(),
    hours: day.totals.hours,
    estimated_hours: day.totals.estimated_hours,
    missing_hours: day.totals.missing_hours,
    zone: day.zone,
    base_c: day.totals.thresholds.base,
    cap_c: day.totals.thresholds.cap,
    frost_c: day.totals.thresholds.frost,
  }
}

data Wanted is http.Query { from: Date, to: Date, block: List<Text> = [] }

// The blocks that were named, or else all of the estate's.
fn Wanted.blocks(self, state: State, viewer: Viewer) -> List<Text> {
  if not @block.is_empty() { return inputs.blocks(state, viewer, @block) }
  state.blocks.all().under(viewer.estate()).keys().map(((_, name)) => name)
}

fn check_size(blocks: [Text], dates: DateRange, max_days: Int) {
  error.check(
    blocks.size * dates.size() <= max_days,
    "That's more than {max_days} days, over all the blocks.",
    code: "too_many_days",
  )
}

data DaysReply is Json { days: List<Row> }

fn list(caller: SignedIn<Text>, request: Request, wanted: Wanted) -> DaysReply {
  dates = inputs.date_range(wanted.from, wanted.to)
  database.read(request, state => {
    viewer = access.viewer_for(caller)
    estate = viewer.estate()
    blocks = wanted.blocks(state, viewer)
    check_size(blocks, dates, max_json_days)

    var days = List<Row>()
    for block in blocks {
      walk =
        state.results.all().from((estate, block, dates.from)).through((estate, block, dates.to))
      for stored in walk {
        days.push(Row(block, stored.key().2, viewer.open(stored.value())))
      }
    }

    DaysReply { days }
  })
}

// The sheet shows the results as they were at one moment, even while a backfill is running.
fn download(caller: SignedIn<Text>, edit out: http.Stream, wanted: Wanted) {
  dates = inputs.date_range(wanted.from, wanted.to)

  // so that a block called 3-4 isn't shown as a date
  var sheet = csv.Writer.for_people(',', [:words])
  sheet.write_header<Row>()
  sheets.send(
    database.upload_folder().path,
    caller.id,
    exports.File { name: "days-{dates.from}-to-{dates.to}.csv" },
    take sheet,
    database.state(),
    (state, rows) => {
      viewer = access.viewer_for(caller)
      estate = viewer.estate()
      blocks = wanted.blocks(state, viewer)
      check_size(blocks, dates, max_sheet_days)
      for block in blocks {
        walk =
          state.results.all().from((estate, block, dates.from)).through((estate, block, dates.to))
        rows.of(walk, ((_, _, date), stored, cells) => {
          cells.write_record(Row(block, date, viewer.open(stored))) catch _ {
            panic("a Row fits its own header")
          }
        })
      }
    },
    () => database.members().get(caller.id) is some(member) and not member.disabled,
    edit out,
  )
}
