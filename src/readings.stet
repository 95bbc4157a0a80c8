// Keeps each block's readings, in a row for each UTC date.
import error
import time
import zone { Zone }
import server/private_rows { Private }
import ./access { Viewer }
import ./conflicts { Conflicts, is_counted }
import ./days
import ./state { DayOfReadings, DayKey, State, is_newer }
import ./weather { Date, DateRange, Period, Reading }

// Readings that have just arrived, by block and UTC date, in the order that they were sent.
pub type Batch = Map<(Text, time.Date), List<Reading>>

spec fn listed(batch: Batch, key: (Text, time.Date)) -> [Reading] { batch.get(key) else [] }

pub fn add_to_batch(edit batch: Batch, block: Str, readings: [Reading]) {
  // Each reading goes under its own block and date, after those that were sent before it.
  claim every key: (Text, time.Date) {
    listed(batch, key)
      == listed(old batch, key)
        + readings.filter(reading => key.0 == block and key.1 == time.date(reading.at))
  }

  for done, reading in readings {
    invariant every key: (Text, time.Date) {
      listed(batch, key)
        == listed(old batch, key)
          + readings[..done].filter(it => key.0 == block and key.1 == time.date(it.at))
    }

    batch.get_or_insert((block, time.date(reading.at)), []).push(reading)
  }
}

// The readings that one of the viewer's blocks has for a UTC date.
spec fn stored_on(state: State, viewer: Viewer, block: Str, date: time.Date) -> [Reading] {
  claim result.size <= 1_440

  viewer.sees(state.readings.row((viewer.estate(), block, date))) else []
}

// How many readings a batch's days may hold in all, with its own. Each of those days is rewritten
// whole, while other writers wait. This is two full days for each of an estate's 500 blocks.
const max_rewritten = 1_440_000

// Returns the batch's conflicts. Call this in a change, since it may fail after it has saved part
// of the batch.
pub fn save(edit state: State, viewer: Viewer, batch: Batch) -> Conflicts {
  // The batch's readings are merged into their own days, and no other day changes.
  claim if succeeds {
    every key: DayKey {
      if key.0 == viewer.estate() and batch.has((key.1, key.2)) {
        is_row_for(
          stored_on(state, viewer, key.1, key.2),
          stored_on(old state, viewer, key.1, key.2) + listed(batch, (key.1, key.2)),
        )
      } else {
        identical(state.readings.row(key), (old state).readings.row(key))
      }
    }
  }

  // It returns the batch's conflicts, and no other instants.
  claim if succeeds {
    every block: Text {
      every at: Moment {
        is_counted(result, block, at) == any date: time.Date {
          is_conflict(stored_on(old state, viewer, block, date), listed(batch, (block, date)), at)
        }
      }
    }
  }

  // No stored temperature is changed without its instant being counted.
  claim if succeeds {
    every key: (Text, time.Date) {
      (block, date) = key
      every at: Moment {
        if latest_at(stored_on(old state, viewer, block, date), at) is some(was) {
          stored_on(state, viewer, block, date).has(was) or is_counted(result, block, at)
        }
      }
    }
  }

  // Other estates wait for this, so its work is bounded, even if the batch is refused in the end.
  claim before merged(_, _) {
    merged.calls.sum(call => call.result?.readings.size else 0) <= 1_440_000
  }

  claim if succeeds {
    merged.calls.sum(call => call.result?.readings.size else 0) <= 1_440_000
  }

  estate = viewer.estate()
  var rewritten = 0, conflicts = Conflicts()
  for (block, date), arriving in batch {
    invariant merged.calls.sum(call => call.result?.readings.size else 0)
      == rewritten
      <= max_rewritten
    invariant every key: DayKey {
      if key.0 == estate and batch.has((key.1, key.2)) and not _rest.has((key.1, key.2)) {
        state.readings.row(key)?.owner == estate
          and is_row_for(
            stored_on(state, viewer, key.1, key.2),
            stored_on(old state, viewer, key.1, key.2) + listed(batch, (key.1, key.2)),
          )
      } else {
        identical(state.readings.row(key), (old state).readings.row(key))
      }
    }

    invariant every name: Text {
      every at: Moment {
        is_counted(conflicts, name, at) == any done: time.Date {
          not _rest.has((name, done))
            and is_conflict(
              stored_on(old state, viewer, name, done),
              listed(batch, (name, done)),
              at,
            )
        }
      }
    }

    merge = merged(on_date(state, viewer, block, date), arriving)
    conflicts.get_or_insert(block, Set()).extend(merge.conflicts)
    day = DayOfReadings.of(take merge.readings) else fail error.conflict(
      "A block can have at most 1,440 readings in a day.",
      code: "too_many_readings",
    )

    rewritten += day.size
    if rewritten > max_rewritten {
      fail error.new(
        413,
        "The days that a batch adds to can hold at most 1,440,000 readings in all. Split it up.",
        code: "days_too_full",
      )
    }

    state.readings.put((estate, block, date), Private(estate, day))
  }

  names = Set.of(batch.map((key, _) => key.0))
  prove every key, _ in batch { names.has(key.0) }
  for name in names {
    invariant every key: (Text, Text) {
      if key.0 == estate and names.has(key.1) and not _rest.has(key.1) {
        is_newer(viewer, (old state).blocks.row(key), state.blocks.row(key))
          and state.blocks.row(key)?.owner == estate
      } else {
        identical(state.blocks.row(key), (old state).blocks.row(key))
      }
    }

    raise_revision(edit state, viewer, name)
  }

  conflicts
}

spec fn outside(readings: [Reading], period: Period) -> [Reading] {
  readings.filter(reading => reading.at < period.from or period.to < reading.at)
}

// Whether a day has lost just its readings of this period. If they were all it had, its row is
// gone.
spec fn is_cleared(
  before: State,
  after: State,
  viewer: Viewer,
  key: DayKey,
  period: Period,
) -> Bool {
  kept = stored_on(after, viewer, key.1, key.2)
  kept == outside(stored_on(before, viewer, key.1, key.2), period)
    and (identical(after.readings.row(key), before.readings.row(key))
      or after.readings.row(key)?.owner == if kept.is_empty() { none } else { some(key.0) })
}

// How many readings a block has in a period on one of its UTC dates, counting those from 0.
spec fn lost_on(state: State, viewer: Viewer, block: Str, period: Period, index: Int) -> Int {
  date = time.date(period.from).plus_days(index) else return 0
  stored_on(state, viewer, block, date).count(reading => period.from <= reading.at <= period.to)
}

// Removes a block's readings for a period, and returns how many there were.
pub fn remove(edit state: State, viewer: Viewer, block: Str, period: Period) -> Int {
  claim succeeds == ((old state).blocks.row((viewer.estate(), block)) is not none)
  claim if fails { identical(state, old state) }

  // The block loses the period's readings, and no other day or block changes.
  claim if succeeds {
    every key: DayKey {
      if key.0 == viewer.estate()
          and key.1 == block
          and 0 <= time.days_between(time.date(period.from), key.2) < period.utc_dates().size() {
        is_cleared(old state, state, viewer, key, period)
      } else {
        identical(state.readings.row(key), (old state).readings.row(key))
      }
    }
  }

  claim if succeeds {
    result == range_list(0, period.utc_dates().size())
      .sum(index => lost_on(old state, viewer, block, period, index))
  }

  // Stored results wait for a backfill.
  claim identical(state.results, (old state).results)

  estate = viewer.estate()
  error.check(
    state.blocks.has((estate, block)),
    "That isn't one of your blocks.",
    code: "unknown_block",
  )

  dates = period.utc_dates()
  var removed = 0
  for index in 0..dates.size() {
    invariant every key: DayKey {
      if key.0 == estate and key.1 == block and 0 <= time.days_between(dates.from, key.2) < index {
        is_cleared(old state, state, viewer, key, period)
      } else {
        identical(state.readings.row(key), (old state).readings.row(key))
      }
    }

    invariant removed
      == range_list(0, index).sum(done => lost_on(old state, viewer, block, period, done))
    invariant removed > 0 or (removed == 0 and identical(state.readings, (old state).readings))

    removed += remove_on(edit state, viewer, block, dates.nth(index), period)
  }

  if removed > 0 { raise_revision(edit state, viewer, block) }
  removed
}

fn remove_on(
  edit state: State,
  viewer: Viewer,
  block: Str,
  date: time.Date,
  period: Period,
) -> Int {
  claim result
    == stored_on(old state, viewer, block, date).count(it => period.from <= it.at <= period.to)
  claim if result == 0 { identical(state.readings, (old state).readings) }
  claim every key: DayKey {
    if key == (viewer.estate(), block, date) {
      is_cleared(old state, state, viewer, key, period)
    } else {
      identical(state.readings.row(key), (old state).readings.row(key))
    }
  }

  estate = viewer.estate()
  stored = on_date(state, viewer, block, date)
  kept = stored.filter(reading => not period.has(reading.at))
  if kept.size == stored.size { return 0 }

  // An empty row would still count toward the estate's quota.
  if kept.is_empty() {
    state.readings.remove((estate, block, date))
  } else {
    state.readings.put((estate, block, date), Private<DayOfReadings>(estate, kept))
  }

  stored.size - kept.size
}

fn raise_revision(edit state: State, viewer: Viewer, name: Str) {
  estate = viewer.estate()
  var block = access.block(state, viewer, name)
  block.revision += 1
  state.blocks.put((estate, name), Private(estate, block))
}

// One block's readings for some dates, by UTC date.
pub type Nearby { by_date: Map<time.Date, DayOfReadings> }

spec fn Nearby.on(self, date: time.Date) -> [Reading] {
  claim result.size <= 1_440

  @by_date.get(date) else []
}

// What one of the viewer's blocks has for the UTC dates on each side of `date`, and for that date.
pub spec fn stored_around(state: State, viewer: Viewer, block: Str, date: Date) -> [Reading] {
  claim result.size <= 3 * 1_440

  stored_on(state, viewer, block, shifted(date, -1))
    + stored_on(state, viewer, block, date)
    + stored_on(state, viewer, block, shifted(date, 1))
}

pub spec fn Nearby.held_around(self, date: Date) -> [Reading] {
  claim result.size <= 3 * 1_440

  @on(shifted(date, -1)) + @on(date) + @on(shifted(date, 1))
}

// Whether this has just what's stored around each of these dates.
pub spec fn Nearby.is_exact(
  self,
  state: State,
  viewer: Viewer,
  block: Str,
  dates: DateRange,
) -> Bool {
  every index in 0..dates.size() {
    @held_around(dates.nth(index)) == stored_around(state, viewer, block, dates.nth(index))
  }
}

pub fn near(state: State, viewer: Viewer, block: Str, dates: DateRange) -> Nearby {
  // The prover doesn't know which keys lie between two dates. It can prove this of a `get` for each
  // date, but that makes a backfill 10% to 30% slower.
  tested claim result.is_exact(state, viewer, block, dates)

  estate = viewer.estate()
  rows = state.readings.all()
    .from((estate, block, shifted(dates.from, -1)))
    .through((estate, block, shifted(dates.to, 1)))
  var by_date = Map<time.Date, DayOfReadings>()
  for row in rows { by_date[row.key().2] = viewer.open(row.value()) }
  Nearby { by_date }
}

// Returns every reading that could be on `date` in some zone.
pub fn Nearby.around(self, date: Date) -> List<Reading> {
  claim result == @held_around(date)

  var found = List<Reading>()
  for offset in -1..=1 {
    found.extend(@by_date.get(shifted(date, offset)) else continue)
  }

  found
}

// Returns every reading that could be on any of the dates in some zone.
pub fn Nearby.all(self) -> List<Reading> { @by_date.values().flat_map(day => day) }

// No zone is a whole day away from UTC, so a local day is within the UTC dates on each side of it.
pub proof fn three_dates_suffice(at: Moment, local: Zone, date: Date) {
  require days.is_in_day(at, local, date), Date.of(time.date(at)) is not none
  require local.offset_at(at).seconds.abs() <= 24 * 3600
  require local.offset_at(local.start_of_day(date)).seconds.abs() <= 24 * 3600

  claim time.date(at) == shifted(date, -1)
    or time.date(at) == date
    or time.date(at) == shifted(date, 1)

  start = local.start_of_day(date)
  prove local.to_local(at).date.day_number() <= date.day_number()
  prove time.date(at).day_number() <= date.day_number() + 1
  prove time.date(start).day_number() >= date.day_number() - 1
  prove time.date(at).day_number() >= date.day_number() - 1
}

fn shifted(date: Date, days: Int) -> time.Date {
  require -1 <= days <= 1

  claim never panics
  claim time.days_between(date, result) == days

  date.plus_days(days) else panic("a Date is far from both ends of the calendar")
}

fn on_date(state: State, viewer: Viewer, block: Str, date: time.Date) -> List<Reading> {
  claim result == stored_on(state, viewer, block, date)

  viewer.open(state.readings.get((viewer.estate(), block, date)) else return [])
}

// The last of these readings that's of this instant.
spec fn latest_at(readings: [Reading], at: Moment) -> Reading? {
  claim if result is some(found) { found.at == at and readings.has(found) }
  claim (result is none) == readings.all(reading => reading.at != at)

  last = try readings.last()
  if last.at == at { last } else { latest_at(readings[..readings.size - 1], at) }
}

// Whether `row` has the last reading that was sent for each instant and no others, in time order.
spec fn is_row_for(row: [Reading], sent: [Reading]) -> Bool {
  row.strictly_sorted((a, b) => a.at < b.at)
    and every reading: Reading { row.has(reading) == (latest_at(sent, reading.at) == reading) }
}

// Whether an instant is given a temperature, and has another too, either stored or arriving.
spec fn is_conflict(stored: [Reading], arriving: [Reading], at: Moment) -> Bool {
  any given in arriving {
    given.at == at
      and (arriving.any(other => other.at == at and other.temperature != given.temperature)
        or (latest_at(stored, at) is some(was) and was.temperature != given.temperature))
  }
}

// `conflicts` has an instant once for each time that its temperature changed.
data Merged { readings: List<Reading>, conflicts: List<Moment> }

// A later reading replaces an earlier one of the same instant, so a file can safely be sent again.
fn merged(stored: [Reading], arriving: [Reading]) -> Merged {
  claim is_row_for(result.readings, stored + arriving)
  claim every at: Moment {
    result.conflicts.has(at) == is_conflict(stored, arriving, at)
  }

  claim every at: Moment {
    if latest_at(stored, at) is some(was) { result.readings.has(was) or result.conflicts.has(at) }
  }

  var latest = Map<Moment, Reading>(), conflicts = List<Moment>()
  for done, reading in stored {
    invariant every at: Moment { latest.get(at) == latest_at(stored[..done], at) }

    latest[reading.at] = reading
  }

  for done, reading in arriving {
    invariant every at: Moment { latest.get(at) == latest_at(stored + arriving[..done], at) }
    invariant every at: Moment {
      conflicts.has(at) == is_conflict(stored, arriving[..done], at)
    }

    invariant every at: Moment {
      latest.get(at) == (latest_at(arriving[..done], at) else latest_at(stored, at))
    }

    if latest.put(reading.at, reading) is some(replaced) and replaced != reading {
      conflicts.push(reading.at)
    }
  }

  Merged { readings: latest.values().sorted_by(reading => reading.at), conflicts }
}

// So however a day's readings are split into batches, its row is the row for all of them.
pub proof fn batches_add_up(
  sent: [Reading],
  stored: [Reading],
  arriving: [Reading],
  saved: [Reading],
) {
  require is_row_for(stored, sent), is_row_for(saved, stored + arriving)

  claim is_row_for(saved, sent + arriving)

  // The stored row stands in for all that was sent, with or without the new batch after it.
  prove every at: Moment { latest_at(stored, at) == latest_at(sent, at) }
  prove every at: Moment {
    latest_at(stored + arriving, at) == latest_at(sent + arriving, at)
  } by {
    latest_of_both(stored, arriving, at)
    latest_of_both(sent, arriving, at)  // The other side splits in the same way.
  }
}

proof fn latest_of_both(earlier: [Reading], later: [Reading], at: Moment) {
  claim latest_at(earlier + later, at) == (latest_at(later, at) else latest_at(earlier, at))

  if not later.is_empty() { latest_of_both(earlier, later[..later.size - 1], at) }
}

// The same readings make the same row, in whatever order and however often they were sent. Only a
// correction, which is a second temperature for one instant, makes the order matter.
pub proof fn arrival_is_ignored(a: [Reading], sent_a: [Reading], b: [Reading], sent_b: [Reading]) {
  require is_row_for(a, sent_a), is_row_for(b, sent_b)
  require every reading: Reading { sent_a.has(reading) == sent_b.has(reading) }
  require every one in sent_a {
    every other in sent_a { one.at != other.at or one == other }
  }

  claim a == b

  // Both rows have the same readings, and there's only one way to sort those.
  prove every at: Moment { latest_at(sent_a, at) == latest_at(sent_b, at) }

  same_members_sorted(a, b, (x, y) => x.at < y.at)
}

// A removal goes through every UTC date that one of its readings could be kept under.
pub proof fn no_date_is_missed(period: Period, at: Moment) {
  require period.from <= at <= period.to

  claim 0 <= time.days_between(time.date(period.from), time.date(at)) < period.utc_dates().size()
}

// What a removal leaves of a day is the row that it would have if those readings had never been
// sent.
pub proof fn removed_as_if_never_sent(row: [Reading], sent: [Reading], period: Period) {
  require is_row_for(row, sent)

  claim is_row_for(outside(row, period), outside(sent, period))

  prove every at: Moment {
    latest_at(outside(sent, period), at)
      == if period.from <= at <= period.to { none } else { latest_at(sent, at) }
  } by {
    latest_outside(sent, period, at)
  }
}

proof fn latest_outside(sent: [Reading], period: Period, at: Moment) {
  claim latest_at(outside(sent, period), at)
    == if period.from <= at <= period.to { none } else { latest_at(sent, at) }

  if not sent.is_empty() { latest_outside(sent[..sent.size - 1], period, at) }
}

test "merging keeps one reading for each instant, which is the last to arrive" (
  stored: List<Reading>,
  arriving: List<Reading>,
) {
  once = merged(stored, arriving).readings
  all = stored + arriving
  expect all.all(
    it => once.filter(kept => kept.at == it.at)
      == [all.last_where(last => last.at == it.at) else it]
  )
  expect once.all(kept => all.has(kept))
  expect merged(once, arriving).readings == once
}
