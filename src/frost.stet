// Works out how cold one night got, and for how long, from a block's readings.
import time
import zone { Zone }
import ./days { TimedHour }
import ./totals { Totals }
import ./weather { Date, Morning, Reading, Thresholds }

// `lowest` is the earliest of the night's coldest readings.
pub data Night { totals: Totals, lowest: Reading? }

// Whether the block's clock is from six hours before the morning's date until nine hours into it.
spec fn shows_night(at: Moment, local: Zone, morning: Morning) -> Bool {
  clock = local.to_local(at)
  -6 <= 24 * time.days_between(morning, clock.date) + clock.time.hour < 9
}

// Whether an instant is in one of a date's hours, and that hour begins in the night.
spec fn is_in_night_on(date: Date, at: Moment, local: Zone, morning: Morning) -> Bool {
  any hour in 0..days.length(local, date) {
    days.is_in_hour(at, local, date, hour, days.length(local, date))
      and shows_night(local.start_of_day(date) + 1h * hour, local, morning)
  }
}

spec fn is_in_night(at: Moment, local: Zone, morning: Morning) -> Bool {
  is_in_night_on(weather.evening_before(morning), at, local, morning)
    or is_in_night_on(morning, at, local, morning)
}

// Whether the block's clock is at or after 18:00 the evening before, and before 09:00.
fn is_at_night(at: Moment, local: Zone, morning: Morning) -> Bool {
  claim result == shows_night(at, local, morning)

  clock = local.to_local(at)
  (clock.date == weather.evening_before(morning) and clock.time.hour >= 18)
    or (clock.date == morning and clock.time.hour < 9)
}

// The readings may be in any order, and may include other days'.
pub fn work_out(readings: [Reading], local: Zone, morning: Morning, thresholds: Thresholds) -> Night
    uses nothing {
  spec before_midnight = days.timed_hours(readings, local, weather.evening_before(morning))
  spec after_midnight = days.timed_hours(readings, local, morning)

  // Its figures are those of the two days' hours that begin in the night.
  claim result.totals.are_for(
    (before_midnight + after_midnight)
      .filter(timed => shows_night(timed.begins, local, morning))
      .map(timed => timed.hour),
    thresholds,
  )

  // No reading in the night is colder than the lowest, or as cold and earlier.
  claim every reading in readings {
    if is_in_night(reading.at, local, morning) {
      result.lowest is some(lowest)
        and lowest.temperature <= reading.temperature
        and (lowest.temperature < reading.temperature or lowest.at <= reading.at)
    }
  }

  // The lowest is a real reading from the night, and never a mean, an estimate or a neighbor.
  claim if result.lowest is some(lowest) {
    readings.has(lowest) and is_in_night(lowest.at, local, morning)
  }

  // A night that was silent on either side of midnight is never passed off as complete.
  claim every side in [before_midnight.last(), after_midnight.first()] {
    if side is some(timed) and shows_night(timed.begins, local, morning) {
      not timed.readings.is_empty() or result.totals.status() is :incomplete
    }
  }

  night = part_on(weather.evening_before(morning), readings, local, morning)
    + part_on(morning, readings, local, morning)
  Night {
    totals: totals.add_up(night.map(timed => timed.hour), thresholds),
    lowest: lowest_in(night),
  }
}

// Returns those of one date's hours that begin in the night. The whole day's gaps are filled first,
// since a neighbor may be outside the night, and without the other day's hours, since no estimate
// may cross midnight.
fn part_on(date: Date, readings: [Reading], local: Zone, morning: Morning) -> List<TimedHour> {
  spec day = days.timed_hours(readings, local, date)
  claim result == day.filter(timed => shows_night(timed.begins, local, morning))
  claim every reading: Reading {
    is_among(reading, result)
      == (readings.has(reading) and is_in_night_on(date, reading.at, local, morning))
  }

  claim every side in [day.first(), day.last()] {
    if side is some(timed) and shows_night(timed.begins, local, morning) {
      not timed.readings.is_empty() or result.any(it => it.hour is :missing)
    }
  }

  days.timed_hours(readings, local, date).filter(timed => is_at_night(timed.begins, local, morning))
}

spec fn is_among(reading: Reading, night: [TimedHour]) -> Bool {
  any timed in night { timed.readings.has(reading) }
}

fn lowest_in(night: [TimedHour]) -> Reading? {
  claim if result is some(lowest) { is_among(lowest, night) }
  claim every reading: Reading {
    if is_among(reading, night) {
      result is some(lowest)
        and lowest.temperature <= reading.temperature
        and (lowest.temperature < reading.temperature or lowest.at <= reading.at)
    }
  }

  night.flat_map(timed => timed.readings).min_by(reading => (reading.temperature, reading.at))
}
