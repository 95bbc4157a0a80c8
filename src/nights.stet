// The route that shows a night's frost. It needs no backfill, and stores nothing.
import json { Json }
import time
import tzdata
import zone { Zone }
import server/http { Request, SignedIn }
import server/verbs { Verbs }
import ./access { Viewer }
import ./frost { Night }
import ./inputs
import ./readings
import ./state { State, database }
import ./totals { Status }
import ./weather { Celsius, DateRange, Morning }

pub fn add_routes(edit router: http.Router<Text>) {
  // With a time limit, a large estate's night may go on while its core serves other requests.
  router.with(http.Options { time_limit: 1m }, group => group.read("GET /night", show))
}

data Row {
  block: Text,
  date: time.Date,
  status: Status,
  hours: Int,
  estimated_hours: Int,
  missing_hours: Int,
  frost_hours: Int?,
  lowest_c: Celsius?,
  lowest_at: Text?,
}

Row is Json { writes_null = true }

fn Row.new(block: Str, date: Morning, night: Night, local: Zone) -> Row {
  claim if result.frost_hours is some(count) { count <= result.hours - result.missing_hours }
  claim (result.lowest_at is none) == (result.lowest_c is none)

  // It's shown the figures that were worked out.
  spec figures = night.totals
  claim result.block == block and result.date == date and result.status == figures.status()
  claim (result.hours, result.estimated_hours, result.missing_hours)
    == (figures.hours, figures.estimated_hours, figures.missing_hours)

  claim result.frost_hours == figures.known_frost_hours()
  claim result.lowest_c == night.lowest?.temperature

  Row {
    block,
    date,
    status: night.totals.status(),
    hours: night.totals.hours,
    estimated_hours: night.totals.estimated_hours,
    missing_hours: night.totals.missing_hours,
    frost_hours: night.totals.known_frost_hours(),
    lowest_c: night.lowest?.temperature,
    lowest_at: night.lowest.map(reading => local_timestamp(reading.at, local)),
  }
}

// RFC 3339 has no seconds in an offset. Dropping them here leaves the instant exact.
fn local_timestamp(at: Moment, local: Zone) -> Text {
  minutes = time.Offset.of(local.offset_at(at).seconds / 60)
    else panic("no zone is a whole day away from UTC")
  time.Timestamp.of(at).format_with_offset(minutes)
}

fn row_for(state: State, viewer: Viewer, name: Str, date: Morning) -> Row {
  settings = access.block(state, viewer, name).settings
  local = tzdata.load(settings.zone) else panic("a block's zone was checked when it was saved")
  both_days = DateRange { from: weather.evening_before(date), to: date }
  nearby = readings.near(state, viewer, name, both_days).all()
  Row(name, date, frost.work_out(nearby, local, date, settings.thresholds), local)
}

data NightQuery is http.Query { date: Morning, block: List<Text> = [] }
data NightsReply is Json { nights: List<Row> }

fn show(caller: SignedIn<Text>, request: Request, wanted: NightQuery) -> NightsReply {
  database.read(request, state => {
    viewer = access.viewer_for(caller)
    blocks = inputs.blocks_or_all(state, viewer, wanted.block)
    NightsReply { nights: blocks.map(name => row_for(state, viewer, name, wanted.date)) }
  })
}
