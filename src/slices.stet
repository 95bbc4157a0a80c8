// Does a backfill a slice at a time. A slice is worked out from a snapshot of the store, and then
// saved along with the backfill's progress, so a restart loses at most that slice.
import time
import tzdata
import server/private_rows { Private }
import ./access { Viewer }
import ./days
import ./readings
import ./state { Backfill, DayResult, DayKey, State }
import ./weather { Date, DateRange }

// This bounds how long one estate holds a worker, or the store.
const days_per_slice = 100

data WorkedDay { block: Text, date: Date, result: DayResult }

// `revisions` says what each block's revision was when its days were worked out.
pub type Slice { days: List<WorkedDay> = [], revisions: List<(Text, Int)> = [] }

// Works out the days that come next. A backfill goes through each block's dates in turn.
pub fn next(state: State, viewer: Viewer, id: Str) -> Slice {
  backfill = access.backfill(state, viewer, id)
  end = min(backfill.days_done + days_per_slice, backfill.day_count())
  var slice = Slice {}, at = backfill.days_done
  while at < end {
    (block_index, day_index) = (at / backfill.dates.size(), at % backfill.dates.size())
    count = min(end - at, backfill.dates.size() - day_index)
    dates = DateRange {
      from: backfill.dates.nth(day_index),
      to: backfill.dates.nth(day_index + count - 1),
    }

    slice.add_days(state, viewer, backfill.blocks[block_index], dates)
    at += count
  }

  slice
}

fn Slice.add_days(edit self, state: State, viewer: Viewer, name: Str, dates: DateRange) {
  block = access.block(state, viewer, name)
  local =
    tzdata.load(block.settings.zone) else panic("a block's zone was checked when it was saved")
  @revisions.push((name, block.revision))
  nearby = readings.near(state, viewer, name, dates)
  for index in 0..dates.size() {
    date = dates.nth(index)
    totals = days.work_out(nearby.around(date), local, date, block.settings.thresholds)
    @days.push(WorkedDay {
      block: name,
      date,
      result: DayResult { zone: block.settings.zone, totals },
    })
  }
}

// Stores what `next` returned for this backfill, and returns the backfill as it now is.
pub fn save(edit state: State, viewer: Viewer, id: Str, take worked: Slice) -> Backfill {
  // If a block has changed meanwhile, another backfill may already have stored newer results. Doing
  // the slice again here can't be overtaken, however often readings arrive.
  is_current = worked.revisions.all(
    ((name, revision)) => access.block(state, viewer, name).revision == revision
  )
  slice = if is_current { worked } else { next(state, viewer, id) }

  estate = viewer.estate()
  for day in slice.days {
    invariant every key: DayKey {
      identical(state.results.row(key), (old state).results.row(key))
        or (key.0 == estate and state.results.row(key) is some(row) and row.owner == estate)
    }

    state.results.put((estate, day.block, day.date), Private(estate, day.result))
  }

  var backfill = access.backfill(state, viewer, id)
  backfill.days_done += slice.days.size
  state.backfills.put((estate, id), Private(estate, backfill))
  backfill
}
