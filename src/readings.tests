import tzdata
import ./samples { at, nth_date, put_block, viewer }
import ./weather { Celsius, Instant }

// The names are each other's prefixes, and the days cross the start of 1970, a year or a month.
test "the readings near some dates are all of that block's, and no other's" (
  gaps: List<u8>,
  length: u8,
) {
  first = each(0, 363, 20_026)
  var state = State {}, row_number = 0
  for estate in ["an", "ann", "anna"] {
    for block in ["n", "no", "no-2"] {
      for day in first - 3..first + 9 {
        row_number += 1
        if gaps.any(gap => gap % 12 == row_number % 12) and block == "no" { continue }
        reading = Reading {
          at: nth_date(day).start_of_day(),
          temperature: Celsius.units(row_number),
        }

        state.readings.put((estate, block, nth_date(day)), Private<DayOfReadings>(estate, [
          reading,
        ]))
      }
    }
  }

  last = first + length % 6
  nearby = near(state, viewer("ann"), "no", DateRange { from: nth_date(first), to: nth_date(last) })
  for day in first..=last {
    expect nearby.around(nth_date(day))
      == [day - 1, day, day + 1].flat_map(it => on_date(state, viewer("ann"), "no", nth_date(it)))
  }
}

// `three_dates_suffice` relies on this, and the type of a zone doesn't promise it.
test "no zone is ever a whole day away from UTC" {
  end = at("2100-01-02T00:00:00Z")
  for name in tzdata.names() {
    local = tzdata.load(name) else panic("it's listed")
    var change = Moment.epoch()
    while change < end {
      expect local.offset_at(change).seconds.abs() < 24 * 3600
      change = local.next_change(change) else break
    }
  }
}

test "merging keeps one reading for each instant, which is the last to arrive" (
  stored: List<Reading>,
  arriving: List<Reading>,
) {
  once = merged(stored, arriving).readings
  all = stored + arriving
  expect all.all(
    it => once.filter(kept => kept.at == it.at)
      == [all.last_where(last => last.at == it.at) else it]
  )
  expect once.all(kept => all.has(kept))
  expect merged(once, arriving).readings == once
}

// One a minute, from the start of a day.
fn minutes(day: Int, count: Int) -> List<Reading> {
  start = nth_date(day).start_of_day()
  List.filled_by(count, minute => Reading { at: start + 1m * minute, temperature: 5 })
}

// Every estate's writes wait for `save`, which goes through the whole of each day that it adds to.
test "a small batch can't make every estate wait while years of full days are rewritten" {
  var state = State {}, batch = Batch()
  put_block(edit state, "ann", "north")
  for day in 0..1_001 {
    full = Private<DayOfReadings>("ann", minutes(day, 1_440))
    state.readings.put(("ann", "north", nth_date(day)), full)
    add_to_batch(edit batch, "north", minutes(day, 1))
  }

  expect save(edit state, viewer("ann"), batch) fails error.Error { status: 413, .. }
}

test "a batch may fill two days of each of 500 blocks, and may then be sent again" {
  var state = State {}, batch = Batch()
  for number in 0..500 {
    name = "block-{number}"
    put_block(edit state, "ann", name)
    for day in 0..2 {
      nearly_full = Private<DayOfReadings>("ann", minutes(day, 1_440)[1..])
      state.readings.put(("ann", name, nth_date(day)), nearly_full)
      add_to_batch(edit batch, name, minutes(day, 1))
    }
  }

  for _ in 0..2 { _ = save(edit state, viewer("ann"), batch) }
  expect on_date(state, viewer("ann"), "block-499", nth_date(1)) == minutes(1, 1_440)

  add_to_batch(edit batch, "block-0", minutes(2, 1))
  expect save(edit state, viewer("ann"), batch) fails error.Error { status: 413, .. }
}

fn revision_of(state: State, name: Str) -> Int { access.block(state, viewer("ann"), name).revision }

// These are on four UTC dates, and at both ends of each.
type Tick = Int where 0 <= it < 16

fn at_tick(tick: Tick) -> Instant {
  Moment.epoch() + 24h * (tick / 4) + [0s, 1us, 12h, 24h - 1us][tick % 4]
}

// North gets readings at these ticks, and west at all of them.
fn state_with(ticks: [Tick]) -> State {
  var state = State {}, batch = Batch()
  for name in ["north", "west"] { put_block(edit state, "ann", name) }
  for tick in ticks {
    add_to_batch(edit batch, "north", [Reading { at: at_tick(tick), temperature: 5 }])
  }

  for tick in 0..16 {
    add_to_batch(edit batch, "west", [Reading { at: at_tick(tick), temperature: 6 }])
  }

  _ = save(edit state, viewer("ann"), batch)
  state
}

// A day's row is what counts toward the quota, so this also shows that an emptied day doesn't.
test "a removal leaves just the rows that there would be if its readings had never been sent" (
  sent: List<Tick>,
  one_end: Tick,
  other_end: Tick,
) {
  (first, last) = (min(one_end, other_end), max(one_end, other_end))
  var state = state_with(sent)
  revision = revision_of(state, "north")
  period = Period { from: at_tick(first), to: at_tick(last) }
  removed = remove(edit state, viewer("ann"), "north", period)

  expect removed == Set.of(sent).count(tick => first <= tick <= last)
  never_sent = state_with(sent.filter(tick => tick < first or tick > last))
  expect state.readings.all().to_list() == never_sent.readings.all().to_list()
  expect (revision_of(state, "north") > revision) == (removed > 0)
}
