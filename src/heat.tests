import time
import server/private_rows { Private }
import ./hours { Hour }
import ./samples { put_block, usual, viewer }
import ./weather { Thresholds }

const paris = Settings { zone: "Europe/Paris", thresholds: usual }

fn result_of(hours: [Hour], settings: Settings = paris) -> DayResult {
  DayResult { zone: settings.zone, totals: totals.add_up(hours, settings.thresholds) }
}

fn gain(status: Status, low: DegreeDays, high: DegreeDays) -> Gain {
  Gain { status, range: Range { low, high } }
}

test "a date has its stored result's status and range" {
  expect gain_of(result_of([:measured(14)]), paris) == gain(:measured, 4, 4)
  expect gain_of(result_of([:measured(14), :estimated(16)]), paris) == gain(:estimated, 5, 5)
  expect gain_of(result_of([:measured(14), :missing]), paris) == gain(:incomplete, 2, 12)
  expect gain_of(result_of([]), paris) == gain(:measured, 0, 0)
  expect gain_of(none, paris) == gain(:not_backfilled, 0, 20)
}

test "a result for another zone's name, base or cap is outdated, and has the present range" {
  stored = result_of([each(Hour.measured(14), Hour.estimated(14), Hour.missing)])
  (zone, thresholds, high) = each(
    ("Europe/Monaco", usual, DegreeDays(20)),
    ("Europe/Paris", Thresholds { ..usual, base: -2.5 }, DegreeDays(32.5)),
    ("Europe/Paris", Thresholds { ..usual, cap: 10.01 }, DegreeDays(0.01)),
    ("Europe/Paris", Thresholds { ..usual, base: 11, cap: 31 }, DegreeDays(20)),
  )

  expect gain_of(stored, Settings { zone, thresholds }) == gain(:outdated, 0, high)
}

test "a new frost threshold outdates nothing" {
  settings = Settings { ..paris, thresholds: Thresholds { ..usual, frost: 2 } }
  expect gain_of(result_of([:measured(14)]), settings) == gain(:measured, 4, 4)
}

fn july(day: Int) -> Date { time.Date.of(2026, 7, day) else panic("that's a date") }

// North has no result for the 3rd. The rows on each side of its season mustn't count.
fn four_days() -> List<Day> {
  var state = State {}
  put_block(edit state, "ann", "north", paris.zone)
  for (estate, block, day, hour) in [
    ("ann", "north", 1, Hour.measured(30)),
    ("ann", "north", 2, Hour.measured(15)),
    ("ann", "north-east", 3, Hour.measured(30)),
    ("bo", "north", 3, Hour.measured(30)),
    ("ann", "north", 4, Hour.measured(0)),
    ("ann", "north", 5, Hour.measured(17)),
    ("ann", "north", 6, Hour.measured(30)),
  ] {
    state.results.put((estate, block, july(day)), Private(estate, result_of([hour])))
  }

  season(state, viewer("ann"), "north", DateRange { from: july(2), to: july(5) })
}

test "a season has each of its dates once, with running totals" {
  expect four_days().map(day => "{day.date} {day.gain.status} {day.total.low} {day.total.high}")
    == [
      "2026-07-02 measured 5.00 5.00",
      "2026-07-03 not_backfilled 5.00 25.00",
      "2026-07-04 measured 5.00 25.00",
      "2026-07-05 measured 12.00 32.00",
    ]
}

test "a target is reached on the first date that the total comes to it" {
  days = four_days()
  expect earliest(days, 5) == july(2) and latest(days, 5) == july(2)
  expect earliest(days, 5.01) == july(3) and latest(days, 5.01) == july(5)
  expect earliest(days, 25) == july(3) and latest(days, 25) is none
  expect earliest(days, 32) == july(5) and earliest(days, 32.01) is none
}
