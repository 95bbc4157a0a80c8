// The routes that show a season's heat totals. They store nothing.
import csv
import error
import json { Json }
import server/http { Request, Response, SignedIn }
import server/verbs { Verbs }
import ./access { Viewer }
import ./downloads { Sheet }
import ./heat { Day, Status }
import ./inputs { RangeQuery }
import ./state { State, Target, database }
import ./totals { DegreeDays }
import ./weather { Date, DateRange }

const max_dates = 366

pub fn add_routes(edit router: http.Router<Text>) {
  // With a time limit, a large estate's season may go on while its core serves other requests.
  router.with(http.Options { time_limit: 1m }, group => {
    group.read("GET /season", show)
    group.read("GET /season.csv", download)
  })
}

fn blocks_and_dates(wanted: RangeQuery, state: State, viewer: Viewer) -> (List<Text>, DateRange) {
  (blocks, dates) = wanted.checked(state, viewer)
  error.check(dates.size() <= max_dates, "That's more than 366 dates.", code: "too_many_days")
  (blocks, dates)
}

data DayCounts {
  measured: Int,
  estimated: Int,
  incomplete: Int,
  outdated: Int,
  not_backfilled: Int,
}

data TargetDates { name: Text, degree_days: DegreeDays, earliest: Date?, latest: Date? }
TargetDates is Json { writes_null = true }

data Summary {
  block: Text,
  total_low: DegreeDays,
  total_high: DegreeDays,
  days: DayCounts,
  targets: List<TargetDates>,
}

fn Summary.new(block: Str, days: [Day], targets: [Target]) -> Summary {
  claim result.block == block
  claim if heat.are_added_up(days) {
    result.total_low.units == days.sum(day => day.gain.range.low.units)
      and result.total_high.units == days.sum(day => day.gain.range.high.units)
  }

  // Each date is counted under just one status.
  spec counts = result.days
  claim counts.measured
      + counts.estimated
      + counts.incomplete
      + counts.outdated
      + counts.not_backfilled
    == days.size

  claim result.targets.size == targets.size and every index, shown in result.targets {
    shown.name == targets[index].name
      and shown.degree_days == targets[index].degree_days
      and heat.is_earliest(shown.earliest, days, shown.degree_days)
      and heat.is_latest(shown.latest, days, shown.degree_days)
  }

  total = days.last()?.total else panic("a season has at least one date")
  Summary {
    block,
    total_low: total.low,
    total_high: total.high,
    days: DayCounts {
      measured: days.count(day => day.gain.status is :measured),
      estimated: days.count(day => day.gain.status is :estimated),
      incomplete: days.count(day => day.gain.status is :incomplete),
      outdated: days.count(day => day.gain.status is :outdated),
      not_backfilled: days.count(day => day.gain.status is :not_backfilled),
    },
    targets: targets.map(target => TargetDates {
      name: target.name,
      degree_days: target.degree_days,
      earliest: heat.earliest(days, target.degree_days),
      latest: heat.latest(days, target.degree_days),
    }),
  }
}

data SeasonReply is Json { blocks: List<Summary> }

fn show(caller: SignedIn<Text>, request: Request, wanted: RangeQuery) -> SeasonReply {
  database.read(request, state => {
    viewer = access.viewer_for(caller)
    (blocks, dates) = blocks_and_dates(wanted, state, viewer)
    SeasonReply {
      blocks: blocks.map(name => {
        targets = access.block(state, viewer, name).targets
        Summary(name, heat.season(state, viewer, name, dates), targets)
      }),
    }
  })
}

data Row {
  block: Text,
  date: Date,
  status: Status,
  low: DegreeDays,
  high: DegreeDays,
  total_low: DegreeDays,
  total_high: DegreeDays,
}

Row is csv.Csv

fn Row.new(block: Str, day: Day) -> Row {
  Row {
    block,
    date: day.date,
    status: day.gain.status,
    low: day.gain.range.low,
    high: day.gain.range.high,
    total_low: day.total.low,
    total_high: day.total.high,
  }
}

fn download(caller: SignedIn<Text>, request: Request, wanted: RangeQuery) -> Response {
  database.read(request, state => {
    viewer = access.viewer_for(caller)
    (blocks, dates) = blocks_and_dates(wanted, state, viewer)
    var sheet = Sheet<Row>()
    for name in blocks {
      for day in heat.season(state, viewer, name, dates) { sheet.add(Row(name, day)) }
    }

    sheet.download("season", dates.from, dates.to)
  })
}
