// Adds up the hours of a day or a night into degree days and frost hours.
import server/store
import ./hours { Hour }
import ./weather { Celsius, Thresholds }

pub type DegreeDays = Decimal(2)

pub type Status = measured | estimated | incomplete

// The least and the most that some degree days can be.
pub data Range { low: DegreeDays, high: DegreeDays }

pub spec fn Range.is_within(self, wider: Range) -> Bool { wider.low <= @low <= @high <= wider.high }

// The figures for a day or a night. A day's are stored, and a night's are only shown, without their
// degree days. Only this module can make one, so all of them keep the claims below.
pub type Totals {
  pub readonly thresholds: Thresholds,
  pub readonly hours: Size,
  pub readonly estimated_hours: Size,
  pub readonly missing_hours: Size,
  pub readonly degree_days: DegreeDays?,
  pub readonly frost_hours: Size,

  // Only incomplete totals have this, and not if they were stored before there were seasons.
  pub readonly incomplete_range: Range? = none,
}
  // Degree days are between zero and the cap minus the base.
  claim if @degree_days is some(warmth) {
    0 <= warmth.units <= @thresholds.cap.units - @thresholds.base.units
  }
  // There are degree days exactly when no hour is missing.
  claim (@degree_days is none) == (@missing_hours > 0)
  // Frost hours never exceed the hours, even leaving out the missing ones.
  claim @frost_hours <= @hours - @missing_hours
  // A range keeps the same limits as degree days.
  claim if @incomplete_range is some(range) {
    0 <= range.low.units <= range.high.units <= @thresholds.cap.units - @thresholds.base.units
  }

pub Totals is store.Row

pub fn Totals.status(self) -> Status {
  claim (result is :incomplete) == (@missing_hours > 0)
  claim (result is :measured) == (@missing_hours == 0 and @estimated_hours == 0)

  if @missing_hours > 0 {
    :incomplete
  } else if @estimated_hours > 0 {
    :estimated
  } else {
    :measured
  }
}

// Returns none if every hour is missing, so that a dead logger isn't taken for a mild night.
pub fn Totals.known_frost_hours(self) -> Size? {
  claim (result is none) == (0 < @hours == @missing_hours)
  claim if result is some(frost) { frost == @frost_hours }

  if @missing_hours > 0 and @missing_hours == @hours { none } else { @frost_hours }
}

// Returns none for an incomplete day that was stored without a range.
pub fn Totals.range(self) -> Range? {
  warmth = @degree_days else return @incomplete_range
  Range { low: warmth, high: warmth }
}

// These say what the figures are, for claims. They share no code with what they check.
spec fn exact_warmth(hour: Hour, thresholds: Thresholds, if_missing: Celsius) -> Int {
  temperature = match hour {
    :measured(t) | :estimated(t) => t
    :missing => if_missing
  }

  max(min(temperature, thresholds.cap).units - thresholds.base.units, 0)
}

spec fn is_frost_hour(hour: Hour, thresholds: Thresholds) -> Bool {
  match hour {
    :measured(t) | :estimated(t) => t < thresholds.frost
    :missing => false
  }
}

// Whether `average` is `total / count` to the nearest whole number, or the even one in a tie.
spec fn is_nearest(average: Int, total: Int, count: Int) -> Bool {
  twice_the_error = 2 * (average * count - total)
  -count <= twice_the_error <= count and (-count < twice_the_error < count or average % 2 == 0)
}

spec fn is_average_warmth(
  average: DegreeDays,
  hours: [Hour],
  thresholds: Thresholds,
  if_missing: Celsius,
) -> Bool {
  if hours.is_empty() { return average == 0 }
  is_nearest(
    average.units,
    hours.sum(hour => exact_warmth(hour, thresholds, if_missing)),
    hours.size,
  )
}

// Whether every one of these figures is right for these hours.
pub spec fn Totals.are_for(self, hours: [Hour], thresholds: Thresholds) -> Bool {
  @thresholds == thresholds
    and @hours == hours.size
    and @estimated_hours == hours.count(hour => hour is :estimated(_))
    and @missing_hours == hours.count(hour => hour is :missing)
    and @frost_hours == hours.count(hour => is_frost_hour(hour, thresholds))
    and if @degree_days is some(average) {
      @missing_hours == 0
        and is_average_warmth(average, hours, thresholds, thresholds.base)
        and @incomplete_range is none
    } else {
      @missing_hours > 0
        and @incomplete_range is some(range)
        and is_average_warmth(range.low, hours, thresholds, thresholds.base)
        and is_average_warmth(range.high, hours, thresholds, thresholds.cap)
    }
}

// How far an hour is above the base, up to the cap, in hundredths of a degree.
fn warmth(temperature: Celsius, thresholds: Thresholds) -> Int {
  temperature.units.clamp(thresholds.base.units, thresholds.cap.units) - thresholds.base.units
}

// The average warmth of the hours, to the nearest hundredth. So a day of 25 hours can't gain more
// than any other.
fn degree_days(hours: [Hour], thresholds: Thresholds, if_missing: Celsius) -> DegreeDays {
  claim 0 <= result.units <= thresholds.cap.units - thresholds.base.units
  claim is_average_warmth(result, hours, thresholds, if_missing)

  if hours.is_empty() { return 0 }  // A zone that crosses the date line may skip a whole day.
  total = hours.sum(hour => warmth(hour.temperature() else if_missing, thresholds))
  DegreeDays.units(total).div(hours.size, :half_even)
}

pub fn add_up(hours: [Hour], thresholds: Thresholds) -> Totals {
  claim result.are_for(hours, thresholds)
  claim (result.status() is :incomplete) == hours.any(hour => hour is :missing)
  claim (result.status() is :measured) == hours.all(hour => hour is :measured(_))

  // No frost is overlooked, and hours that stayed cold don't seem to ripen anything.
  claim if hours.any(hour => is_frost_hour(hour, thresholds)) {
    result.known_frost_hours() is some(frost) and frost > 0
  }

  claim if hours.all(hour => hour is :measured(t) and t <= thresholds.base) {
    result.degree_days == 0
  }

  missing_hours = hours.count(hour => hour is :missing)
  low = degree_days(hours, thresholds, if_missing: thresholds.base)
  Totals {
    thresholds,
    hours: hours.size,
    estimated_hours: hours.count(hour => hour is :estimated(_)),
    missing_hours,
    degree_days: if missing_hours == 0 { low } else { none },
    frost_hours: hours.count(hour => hour.temperature() is some(t) and t < thresholds.frost),
    incomplete_range: if missing_hours == 0 {
      none
    } else {
      Range { low, high: degree_days(hours, thresholds, if_missing: thresholds.cap) }
    },
  }
}

// Whatever its missing hours turn out to be, a day's low doesn't fall and its high doesn't rise.
pub proof fn filling_narrows(before: [Hour], after: [Hour], thresholds: Thresholds) {
  require hours.keeps_known(before, after)

  claim add_up(before, thresholds).range() is some(wider)
    and add_up(after, thresholds).range() is some(narrower)
    and narrower.is_within(wider)

  Thresholds { base, cap, .. } = thresholds
  warmth_narrows(before, after, thresholds)
  if before.is_empty() { return }
  (low, high) = (total_warmth(after, thresholds, base), total_warmth(after, thresholds, cap))
  rounding_keeps_order(total_warmth(before, thresholds, base), low, before.size)
  rounding_keeps_order(low, high, before.size)
  rounding_keeps_order(high, total_warmth(before, thresholds, cap), before.size)
}

spec fn total_warmth(hours: [Hour], thresholds: Thresholds, if_missing: Celsius) -> Int {
  hours.sum(hour => exact_warmth(hour, thresholds, if_missing))
}

proof fn warmth_narrows(before: [Hour], after: [Hour], thresholds: Thresholds) {
  require hours.keeps_known(before, after)

  claim total_warmth(before, thresholds, thresholds.base)
    <= total_warmth(after, thresholds, thresholds.base)
    <= total_warmth(after, thresholds, thresholds.cap)
    <= total_warmth(before, thresholds, thresholds.cap)

  if not before.is_empty() {
    warmth_narrows(before[..before.size - 1], after[..after.size - 1], thresholds)
  }
}

proof fn rounding_keeps_order(lesser: Int, greater: Int, count: Int) {
  require lesser <= greater, count > 0

  claim every a: Int {
    every b: Int {
      if is_nearest(a, lesser, count) and is_nearest(b, greater, count) { a <= b }
    }
  }
}
