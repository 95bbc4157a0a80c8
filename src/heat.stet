// Adds up a block's stored results over a season, with a range wherever they aren't known.
import ./access { Viewer }
import ./state { DayResult, Settings, State }
import ./totals { DegreeDays, Range }
import ./weather { Date, DateRange }

pub type Status = measured | estimated | incomplete | outdated | not_backfilled

// What one date adds to its season.
pub data Gain { status: Status, range: Range }

// `total` runs from the season's first date through this one.
pub data Day { date: Date, gain: Gain, total: Range }

fn gain_of(stored: DayResult?, settings: Settings) -> Gain {
  widest = Range {
    low: 0,
    high: DegreeDays.units(settings.thresholds.cap.units - settings.thresholds.base.units),
  }

  day = stored else return Gain { status: :not_backfilled, range: widest }
  range = current_range(day, settings) else return Gain { status: :outdated, range: widest }
  status: Status = match day.totals.status() {
    :measured => :measured
    :estimated => :estimated
    :incomplete => :incomplete
  }

  Gain { status, range }
}

// Returns none if the result is outdated. The frost threshold has no bearing on heat.
fn current_range(day: DayResult, settings: Settings) -> Range? {
  (used, present) = (day.totals.thresholds, settings.thresholds)
  is_current = day.zone == settings.zone and used.base == present.base and used.cap == present.cap
  if is_current { day.totals.range() } else { none }
}

// Returns each of the dates, in order, for one of the viewer's blocks.
pub fn season(state: State, viewer: Viewer, name: Str, dates: DateRange) -> List<Day> {
  settings = access.block(state, viewer, name).settings
  var days = List<Day>(), total = Range { low: 0, high: 0 }
  for index in 0..dates.size() {
    date = dates.nth(index)
    stored = state.results.get((viewer.estate(), name, date)).map(row => viewer.open(row))
    gain = gain_of(stored, settings)
    total = Range { low: total.low + gain.range.low, high: total.high + gain.range.high }
    days.push(Day { date, gain, total })
  }

  days
}

// The first date by which the target may have been reached.
pub fn earliest(days: [Day], target: DegreeDays) -> Date? {
  days.first_where(day => day.total.high >= target)?.date
}

// The first date by which it has been reached, whatever the missing hours were.
pub fn latest(days: [Day], target: DegreeDays) -> Date? {
  days.first_where(day => day.total.low >= target)?.date
}
