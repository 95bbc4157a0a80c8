// Removes a block's readings for a period.
part of readings

spec fn outside(readings: [Reading], period: Period) -> [Reading] {
  readings.filter(reading => reading.at < period.from or period.to < reading.at)
}

// Whether a day has lost just its readings of this period. If they were all it had, its row is
// gone.
spec fn is_cleared(
  before: State,
  after: State,
  viewer: Viewer,
  key: DayKey,
  period: Period,
) -> Bool {
  kept = stored_on(after, viewer, key.1, key.2)
  kept == outside(stored_on(before, viewer, key.1, key.2), period)
    and (identical(after.readings.row(key), before.readings.row(key))
      or after.readings.row(key)?.owner == if kept.is_empty() { none } else { some(key.0) })
}

// How many readings a block has in a period on one of its UTC dates, counting those from 0.
spec fn lost_on(state: State, viewer: Viewer, block: Str, period: Period, index: Int) -> Int {
  date = time.date(period.from).plus_days(index) else return 0
  stored_on(state, viewer, block, date).count(reading => period.from <= reading.at <= period.to)
}

// Removes a block's readings for a period, and returns how many there were.
pub fn remove(edit state: State, viewer: Viewer, block: Str, period: Period) -> Int {
  claim succeeds == ((old state).blocks.row((viewer.estate(), block)) is not none)
  claim if fails { identical(state, old state) }

  // The block loses the period's readings, and no other day or block changes.
  claim if succeeds {
    every key: DayKey {
      if key.0 == viewer.estate()
          and key.1 == block
          and 0 <= time.days_between(time.date(period.from), key.2) < period.utc_dates().size() {
        is_cleared(old state, state, viewer, key, period)
      } else {
        identical(state.readings.row(key), (old state).readings.row(key))
      }
    }
  }

  claim if succeeds {
    result == range_list(0, period.utc_dates().size())
      .sum(index => lost_on(old state, viewer, block, period, index))
  }

  // Stored results wait for a backfill.
  claim identical(state.results, (old state).results)

  estate = viewer.estate()
  error.check(
    state.blocks.has((estate, block)),
    "That isn't one of your blocks.",
    code: "unknown_block",
  )

  dates = period.utc_dates()
  var removed = 0
  for index in 0..dates.size() {
    invariant every key: DayKey {
      if key.0 == estate and key.1 == block and 0 <= time.days_between(dates.from, key.2) < index {
        is_cleared(old state, state, viewer, key, period)
      } else {
        identical(state.readings.row(key), (old state).readings.row(key))
      }
    }

    invariant removed
      == range_list(0, index).sum(done => lost_on(old state, viewer, block, period, done))
    invariant removed > 0 or (removed == 0 and identical(state.readings, (old state).readings))

    removed += remove_on(edit state, viewer, block, dates.nth(index), period)
  }

  if removed > 0 { raise_revision(edit state, viewer, block) }
  removed
}

fn remove_on(
  edit state: State,
  viewer: Viewer,
  block: Str,
  date: time.Date,
  period: Period,
) -> Int {
  claim result
    == stored_on(old state, viewer, block, date).count(it => period.from <= it.at <= period.to)
  claim if result == 0 { identical(state.readings, (old state).readings) }
  claim every key: DayKey {
    if key == (viewer.estate(), block, date) {
      is_cleared(old state, state, viewer, key, period)
    } else {
      identical(state.readings.row(key), (old state).readings.row(key))
    }
  }

  estate = viewer.estate()
  stored = on_date(state, viewer, block, date)
  kept = stored.filter(reading => not period.has(reading.at))
  if kept.size == stored.size { return 0 }

  // An empty row would still count toward the estate's quota.
  if kept.is_empty() {
    state.readings.remove((estate, block, date))
  } else {
    state.readings.put((estate, block, date), Private<DayOfReadings>(estate, kept))
  }

  stored.size - kept.size
}

// A removal goes through every UTC date that one of its readings could be kept under.
pub proof fn no_date_is_missed(period: Period, at: Moment) {
  require period.from <= at <= period.to

  claim 0 <= time.days_between(time.date(period.from), time.date(at)) < period.utc_dates().size()
}

// What a removal leaves of a day is the row that it would have if those readings had never been
// sent.
pub proof fn removed_as_if_never_sent(row: [Reading], sent: [Reading], period: Period) {
  require is_row_for(row, sent)

  claim is_row_for(outside(row, period), outside(sent, period))

  prove every at: Moment {
    latest_at(outside(sent, period), at)
      == if period.from <= at <= period.to { none } else { latest_at(sent, at) }
  } by {
    latest_outside(sent, period, at)
  }
}

proof fn latest_outside(sent: [Reading], period: Period, at: Moment) {
  claim latest_at(outside(sent, period), at)
    == if period.from <= at <= period.to { none } else { latest_at(sent, at) }

  if not sent.is_empty() { latest_outside(sent[..sent.size - 1], period, at) }
}
