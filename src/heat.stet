// Adds up a block's stored results over a season, with a range wherever they aren't known.
import time
import ./access { Viewer }
import ./state { DayResult, Settings, State }
import ./totals { DegreeDays, Range }
import ./weather { Date, DateRange }

pub type Status = measured | estimated | incomplete | outdated | not_backfilled

// What one date adds to its season.
pub data Gain { status: Status, range: Range }

// `total` runs from the season's first date through this one.
pub data Day { date: Date, gain: Gain, total: Range }

// These say what a season's figures are, for claims. They share no code with what they check.
spec fn is_outdated(day: DayResult, settings: Settings) -> Bool {
  day.zone != settings.zone
    or day.totals.thresholds.base != settings.thresholds.base
    or day.totals.thresholds.cap != settings.thresholds.cap
    or (day.totals.missing_hours > 0 and day.totals.incomplete_range is none)
}

spec fn Gain.is_for(self, stored: DayResult?, settings: Settings) -> Bool {
  is_widest = @range.low == 0
    and @range.high.units == settings.thresholds.cap.units - settings.thresholds.base.units
  day = stored else return @status is :not_backfilled and is_widest
  if is_outdated(day, settings) { return @status is :outdated and is_widest }
  known = day.totals.degree_days
    else return @status is :incomplete and day.totals.incomplete_range == @range
  @range.low == known
    and @range.high == known
    and if day.totals.estimated_hours > 0 { @status is :estimated } else { @status is :measured }
}

// Whether each day's totals are the sums of the lows and of the highs through that day.
pub spec fn are_added_up(days: [Day]) -> Bool {
  every index in 0..days.size {
    days[index].total.low.units == days[..index + 1].sum(day => day.gain.range.low.units)
      and days[index].total.high.units == days[..index + 1].sum(day => day.gain.range.high.units)
  }
}

// Whether `date` is that of the first day on which the highs come to `target`, or none if none is.
pub spec fn is_earliest(date: Date?, days: [Day], target: DegreeDays) -> Bool {
  found = date else return every day in days { day.total.high < target }
  any index in 0..days.size {
    days[index].date == found
      and days[index].total.high >= target
      and every before in 0..index { days[before].total.high < target }
  }
}

// The same, for the lows.
pub spec fn is_latest(date: Date?, days: [Day], target: DegreeDays) -> Bool {
  found = date else return every day in days { day.total.low < target }
  any index in 0..days.size {
    days[index].date == found
      and days[index].total.low >= target
      and every before in 0..index { days[before].total.low < target }
  }
}

fn gain_of(stored: DayResult?, settings: Settings) -> Gain {
  claim result.is_for(stored, settings)

  // So backfilling a date that was outdated, or had no result, can only narrow its range.
  claim 0
    <= result.range.low.units
    <= result.range.high.units
    <= settings.thresholds.cap.units - settings.thresholds.base.units

  widest = Range {
    low: 0,
    high: DegreeDays.units(settings.thresholds.cap.units - settings.thresholds.base.units),
  }

  day = stored else return Gain { status: :not_backfilled, range: widest }
  range = current_range(day, settings) else return Gain { status: :outdated, range: widest }
  status: Status = match day.totals.status() {
    :measured => :measured
    :estimated => :estimated
    :incomplete => :incomplete
  }

  Gain { status, range }
}

// Returns none if the result is outdated. The frost threshold has no bearing on heat.
fn current_range(day: DayResult, settings: Settings) -> Range? {
  (used, present) = (day.totals.thresholds, settings.thresholds)
  is_current = day.zone == settings.zone and used.base == present.base and used.cap == present.cap
  if is_current { day.totals.range() } else { none }
}

// Returns each of the dates, in order, for one of the viewer's blocks.
pub fn season(state: State, viewer: Viewer, name: Str, dates: DateRange) -> List<Day> {
  // Each date counts once, by its own result, and only if that's for the block's present settings.
  claim if succeeds {
    viewer.sees(state.blocks.row((viewer.estate(), name))) is some(block)
      and result.size == dates.size()
      and every index, day in result {
        time.days_between(dates.from, day.date) == index
          and day.gain.is_for(
            viewer.sees(state.results.row((viewer.estate(), name, day.date))),
            block.settings,
          )
      }
  }

  claim if succeeds { are_added_up(result) }

  settings = access.block(state, viewer, name).settings
  var days = List<Day>(), total = Range { low: 0, high: 0 }
  for index in 0..dates.size() {
    invariant days.size == index and are_added_up(days)
    invariant total.low.units == days.sum(day => day.gain.range.low.units)
    invariant total.high.units == days.sum(day => day.gain.range.high.units)
    invariant every done, day in days {
      time.days_between(dates.from, day.date) == done
        and day.gain.is_for(
          viewer.sees(state.results.row((viewer.estate(), name, day.date))),
          settings,
        )
    }

    date = dates.nth(index)
    stored = state.results.get((viewer.estate(), name, date)).map(row => viewer.open(row))
    gain = gain_of(stored, settings)
    total = Range { low: total.low + gain.range.low, high: total.high + gain.range.high }
    days.push(Day { date, gain, total })
  }

  days
}

// The first date by which the target may have been reached.
pub fn earliest(days: [Day], target: DegreeDays) -> Date? {
  claim is_earliest(result, days, target)

  days.first_where(day => day.total.high >= target)?.date
}

// The first date by which it has been reached, whatever the missing hours were.
pub fn latest(days: [Day], target: DegreeDays) -> Date? {
  claim is_latest(result, days, target)

  days.first_where(day => day.total.low >= target)?.date
}

// If no date's range has widened, then no total's has.
pub proof fn totals_narrow(before: [Day], after: [Day]) {
  require after.size == before.size, are_added_up(before), are_added_up(after)
  require every index in 0..before.size {
    after[index].gain.range.is_within(before[index].gain.range)
  }

  claim every index in 0..before.size { after[index].total.is_within(before[index].total) }
}
