// Adds up a day's hours into degree days and frost hours.
import server/store
import ./hours { Hour }
import ./weather { Thresholds }

pub type DegreeDays = Decimal(2)

pub type Status = measured | estimated | incomplete

// Only this module can make one, so every stored day keeps the claims below.
pub type Totals {
  pub readonly thresholds: Thresholds,
  pub readonly hours: Size,
  pub readonly estimated_hours: Size,
  pub readonly missing_hours: Size,
  pub readonly degree_days: DegreeDays?,
  pub readonly frost_hours: Size,
}
  // Degree days are between zero and the cap minus the base.
  claim if @degree_days is some(warmth) {
    0 <= warmth.units <= @thresholds.cap.units - @thresholds.base.units
  }
  // An incomplete day has no degree days, and every other day has.
  claim (@degree_days is none) == (@missing_hours > 0)
  // Frost hours never exceed the day's hours, even leaving out the missing ones.
  claim @frost_hours <= @hours - @missing_hours

pub Totals is store.Row

pub fn Totals.status(self) -> Status {
  claim (result is :incomplete) == (@missing_hours > 0)
  claim (result is :measured) == (@missing_hours == 0 and @estimated_hours == 0)

  if @missing_hours > 0 {
    :incomplete
  } else if @estimated_hours > 0 {
    :estimated
  } else {
    :measured
  }
}

// Returns none if every hour is missing, so that a dead logger isn't taken for a mild night.
pub fn Totals.known_frost_hours(self) -> Size? {
  if @missing_hours > 0 and @missing_hours == @hours { none } else { @frost_hours }
}

// How far an hour is above the base, up to the cap, in hundredths of a degree.
fn warmth(hour: Hour, thresholds: Thresholds) -> Int {
  temperature = hour.temperature() else return 0
  temperature.units.clamp(thresholds.base.units, thresholds.cap.units) - thresholds.base.units
}

// The average warmth of the hours, to the nearest hundredth. So a day of 25 hours can't gain more
// than any other.
fn degree_days(hours: [Hour], thresholds: Thresholds) -> DegreeDays {
  claim 0 <= result.units <= thresholds.cap.units - thresholds.base.units

  if hours.is_empty() { return 0 }  // A zone that crosses the date line may skip a whole day.
  DegreeDays.units(hours.sum(hour => warmth(hour, thresholds))).div(hours.size, :half_even)
}

pub fn add_up(hours: [Hour], thresholds: Thresholds) -> Totals {
  claim result.thresholds == thresholds and result.hours == hours.size
  claim (result.status() is :incomplete) == hours.any(hour => hour is :missing)
  claim (result.status() is :measured) == hours.all(hour => hour is :measured(_))

  missing_hours = hours.count(hour => hour is :missing)
  Totals {
    thresholds,
    hours: hours.size,
    estimated_hours: hours.count(hour => hour is :estimated(_)),
    missing_hours,
    degree_days: if missing_hours == 0 { degree_days(hours, thresholds) } else { none },
    frost_hours: hours.count(hour => hour.temperature() is some(t) and t < thresholds.frost),
  }
}
