// The routes that show a season's heat totals. They store nothing.
import error
import json { Json }
import server/http { Request, SignedIn }
import server/verbs { Verbs }
import ./access { Viewer }
import ./heat { Day }
import ./inputs { Query }
import ./state { State, Target, database }
import ./totals { DegreeDays }
import ./weather { Date, DateRange }

const max_dates = 366

pub fn add_routes(edit router: http.Router<Text>) {
  // With a time limit, a large estate's season may go on while its core serves other requests.
  router.with(http.Options { time_limit: 1m }, group => group.read("GET /season", show))
}

// Returns the blocks and the dates. It refuses a query in the same order as GET /days does.
fn checked(wanted: Query, state: State, viewer: Viewer) -> (List<Text>, DateRange) {
  dates = inputs.date_range(wanted.from, wanted.to)
  blocks = wanted.blocks(state, viewer)
  error.check(dates.size() <= max_dates, "That's more than 366 dates.", code: "too_many_days")
  (blocks, dates)
}

data DayCounts {
  measured: Int,
  estimated: Int,
  incomplete: Int,
  outdated: Int,
  not_backfilled: Int,
}

data TargetDates { name: Text, degree_days: DegreeDays, earliest: Date?, latest: Date? }
TargetDates is Json { writes_null = true }

data Summary {
  block: Text,
  total_low: DegreeDays,
  total_high: DegreeDays,
  days: DayCounts,
  targets: List<TargetDates>,
}

fn Summary.new(block: Str, days: [Day], targets: [Target]) -> Summary {
  total = days.last()?.total else panic("a season has at least one date")
  Summary {
    block,
    total_low: total.low,
    total_high: total.high,
    days: DayCounts {
      measured: days.count(day => day.gain.status is :measured),
      estimated: days.count(day => day.gain.status is :estimated),
      incomplete: days.count(day => day.gain.status is :incomplete),
      outdated: days.count(day => day.gain.status is :outdated),
      not_backfilled: days.count(day => day.gain.status is :not_backfilled),
    },
    targets: targets.map(target => TargetDates {
      name: target.name,
      degree_days: target.degree_days,
      earliest: heat.earliest(days, target.degree_days),
      latest: heat.latest(days, target.degree_days),
    }),
  }
}

data SeasonReply is Json { blocks: List<Summary> }

fn show(caller: SignedIn<Text>, request: Request, wanted: Query) -> SeasonReply {
  database.read(request, state => {
    viewer = access.viewer_for(caller)
    (blocks, dates) = checked(wanted, state, viewer)
    SeasonReply {
      blocks: blocks.map(name => {
        targets = access.block(state, viewer, name).targets
        Summary(name, heat.season(state, viewer, name, dates), targets)
      }),
    }
  })
}
