// Finds the readings that could be on some local dates, whatever the block's zone.
part of readings

// One block's readings for some dates, by UTC date.
pub type Nearby { by_date: Map<time.Date, DayOfReadings> }

spec fn Nearby.on(self, date: time.Date) -> [Reading] {
  claim result.size <= 1_440

  @by_date.get(date) else []
}

// What one of the viewer's blocks has for the UTC dates on each side of `date`, and for that date.
pub spec fn stored_around(state: State, viewer: Viewer, block: Str, date: Date) -> [Reading] {
  claim result.size <= 3 * 1_440

  stored_on(state, viewer, block, shifted(date, -1))
    + stored_on(state, viewer, block, date)
    + stored_on(state, viewer, block, shifted(date, 1))
}

pub spec fn Nearby.held_around(self, date: Date) -> [Reading] {
  claim result.size <= 3 * 1_440

  @on(shifted(date, -1)) + @on(date) + @on(shifted(date, 1))
}

// Whether this has just what's stored around each of these dates.
pub spec fn Nearby.is_exact(
  self,
  state: State,
  viewer: Viewer,
  block: Str,
  dates: DateRange,
) -> Bool {
  every index in 0..dates.size() {
    @held_around(dates.nth(index)) == stored_around(state, viewer, block, dates.nth(index))
  }
}

pub fn near(state: State, viewer: Viewer, block: Str, dates: DateRange) -> Nearby {
  // The prover doesn't know which keys lie between two dates. It can prove this of a `get` for each
  // date, but that makes a backfill 10% to 30% slower.
  tested claim result.is_exact(state, viewer, block, dates)

  estate = viewer.estate()
  rows = state.readings.all()
    .from((estate, block, shifted(dates.from, -1)))
    .through((estate, block, shifted(dates.to, 1)))
  var by_date = Map<time.Date, DayOfReadings>()
  for row in rows { by_date[row.key().2] = viewer.open(row.value()) }
  Nearby { by_date }
}

// Returns every reading that could be on `date` in some zone.
pub fn Nearby.around(self, date: Date) -> List<Reading> {
  claim result == @held_around(date)

  var found = List<Reading>()
  for offset in -1..=1 {
    found.extend(@by_date.get(shifted(date, offset)) else continue)
  }

  found
}

// Returns every reading that could be on any of the dates in some zone.
pub fn Nearby.all(self) -> List<Reading> { @by_date.values().flat_map(day => day) }

// No zone is a whole day away from UTC, so a local day is within the UTC dates on each side of it.
pub proof fn three_dates_suffice(at: Moment, local: Zone, date: Date) {
  require days.is_in_day(at, local, date), Date.of(time.date(at)) is not none
  require local.offset_at(at).seconds.abs() <= 24 * 3600
  require local.offset_at(local.start_of_day(date)).seconds.abs() <= 24 * 3600

  claim time.date(at) == shifted(date, -1)
    or time.date(at) == date
    or time.date(at) == shifted(date, 1)

  start = local.start_of_day(date)
  prove local.to_local(at).date.day_number() <= date.day_number()
  prove time.date(at).day_number() <= date.day_number() + 1
  prove time.date(start).day_number() >= date.day_number() - 1
  prove time.date(at).day_number() >= date.day_number() - 1
}

fn shifted(date: Date, days: Int) -> time.Date {
  require -1 <= days <= 1

  claim never panics
  claim time.days_between(date, result) == days

  date.plus_days(days) else panic("a Date is far from both ends of the calendar")
}
