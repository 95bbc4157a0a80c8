// Works out one local calendar day from a block's readings.
import time
import zone { Zone }
import ./hours { Hour }
import ./totals { Totals }
import ./weather { Celsius, Date, Reading, Thresholds }

spec fn is_in_first_hour(at: Moment, local: Zone, date: Date) -> Bool {
  local.to_local(at).date == date and at - local.start_of_day(date) < 1h
}

spec fn is_in_last_hour(at: Moment, local: Zone, date: Date, hour_count: Size) -> Bool {
  local.to_local(at).date == date and at - local.start_of_day(date) >= 1h * (hour_count - 1)
}

// Whether an instant is in one of a local day's hours, counting from 0. The last hour has whatever
// is left of the day.
pub spec fn is_in_hour(at: Moment, local: Zone, date: Date, hour: Int, hour_count: Int) -> Bool {
  since_midnight = (at - local.start_of_day(date)).seconds()
  local.to_local(at).date == date
    and 3600 * hour <= since_midnight
    and (since_midnight < 3600 * (hour + 1) or hour == hour_count - 1)
}

// How many whole hours there are from one midnight to the next.
pub spec fn length(local: Zone, date: Date) -> Int {
  next = date.plus_days(1) else return 0
  (local.start_of_day(next) - local.start_of_day(date)).seconds() / 3600
}

// Whether `average` is the readings' mean, rounded down to a hundredth, or none if there are none.
spec fn is_mean(average: Celsius?, readings: [Reading]) -> Bool {
  temperature = average else return readings.is_empty()
  total = readings.sum(reading => reading.temperature.units)
  temperature.units * readings.size <= total < (temperature.units + 1) * readings.size
}

// Returns the totals for `date`. The readings may be in any order, and may include other days'.
pub fn work_out(readings: [Reading], local: Zone, date: Date, thresholds: Thresholds) -> Totals
    uses nothing {
  // Its figures are those of the day's hourly means, once their gaps have been filled.
  claim result.are_for(hours.fill_gaps(hourly_means(readings, local, date)), thresholds)

  // Frost hours never exceed the time from this midnight to the next.
  claim if date.plus_days(1) is some(next) {
    1h * result.frost_hours <= local.start_of_day(next) - local.start_of_day(date)
  }

  // A day is incomplete exactly when it has no reading in its first hour, or none in its last.
  claim if result.hours >= 2 {
    (result.status() is not :incomplete)
      == (readings.any(reading => is_in_first_hour(reading.at, local, date))
        and readings.any(reading => is_in_last_hour(reading.at, local, date, result.hours)))
  }

  totals.add_up(hours.fill_gaps(hourly_means(readings, local, date)), thresholds)
}

// One of a day's hours, with the readings that were taken in it.
pub data TimedHour { begins: Moment, hour: Hour, readings: List<Reading> }

// Returns the hours that `work_out` adds up, in order.
pub fn timed_hours(readings: [Reading], local: Zone, date: Date) -> List<TimedHour> {
  claim result.size == length(local, date)
  claim result.map(timed => timed.hour) == hours.fill_gaps(hourly_means(readings, local, date))
  claim every index, timed in result {
    timed.begins == local.start_of_day(date) + 1h * index and every reading: Reading {
      timed.readings.has(reading)
        == (readings.has(reading) and is_in_hour(reading.at, local, date, index, result.size))
    }
  }

  // A reading counts in the hour in which it was taken, so that's never missing or estimated.
  claim every timed in result {
    every reading in readings {
      if timed.begins <= reading.at < timed.begins + 1h {
        timed.readings.has(reading) and timed.hour is :measured(_)
      }
    }
  }

  // It counts in no other, though the last hour may be longer, until the next day begins.
  claim every index, timed in result {
    every reading in timed.readings {
      timed.begins <= reading.at
        and (reading.at < timed.begins + 1h or index == result.size - 1)
        and date.plus_days(1) is some(next)
        and reading.at < local.start_of_day(next)
    }
  }

  // An hour next to midnight is never estimated.
  claim every index, timed in result {
    if (index == 0 or index == result.size - 1) and timed.readings.is_empty() {
      timed.hour is :missing
    }
  }

  filled = hours.fill_gaps(hourly_means(readings, local, date))
  own = readings.filter(reading => local.to_local(reading.at).date == date)
  start = local.start_of_day(date)
  List.filled_by(filled.size, index => TimedHour {
    begins: start + 1h * index,
    hour: filled[index],
    readings: own.filter(reading => hour_of(reading.at, start, filled.size) == index),
  })
}

// Returns the temperature of each of the day's hours, or none for an hour that has no reading.
fn hourly_means(readings: [Reading], local: Zone, date: Date) -> List<Celsius?> {
  // There's one for each whole hour from this midnight to the next.
  claim date.plus_days(1) is some(next)
    and result.size == (local.start_of_day(next) - local.start_of_day(date)).seconds() / 3600

  claim every hour in 0..result.size {
    is_mean(
      result[hour],
      readings.filter(reading => is_in_hour(reading.at, local, date, hour, result.size)),
    )
  }

  claim if result.size >= 2 {
    (result[0] is not none) == readings.any(reading => is_in_first_hour(reading.at, local, date))
      and (result[result.size - 1] is not none)
        == readings.any(reading => is_in_last_hour(reading.at, local, date, result.size))
  }

  own = readings.filter(reading => local.to_local(reading.at).date == date)
  start = local.start_of_day(date)
  end = local.start_of_day(date.plus_days(1) else panic("a Date is long before the year 9999"))
  hour_count = Size((end - start).seconds() / 3600)
  prove every hour in 0..hour_count {
    identical(
      own.filter(reading => hour_of(reading.at, start, hour_count) == hour),
      readings.filter(reading => is_in_hour(reading.at, local, date, hour, hour_count)),
    )
  } by {
    same_hour(readings, local, date, hour, hour_count)
  }

  by_hour(own, start, hour_count)
}

// Which of its day's hours an instant is in. Where clocks move by half an hour, the last hour also
// takes the half that's left over.
fn hour_of(at: Moment, start: Moment, hour_count: Size) -> Int {
  min((at - start).seconds() / 3600, hour_count - 1)
}

fn by_hour(readings: [Reading], start: Moment, hour_count: Size) -> List<Celsius?> {
  claim result.size == hour_count
  claim every hour in 0..hour_count {
    (result[hour] is not none)
      == readings.any(reading => hour_of(reading.at, start, hour_count) == hour)
  }

  claim every hour in 0..hour_count {
    is_mean(
      result[hour],
      readings.filter(reading => hour_of(reading.at, start, hour_count) == hour),
    )
  }

  List.filled_by(hour_count, hour => {
    mean(readings.filter(reading => hour_of(reading.at, start, hour_count) == hour))
  })
}

// This rounds down, so that it's below a frost threshold exactly when the true mean is.
fn mean(readings: [Reading]) -> Celsius? {
  claim (result is none) == readings.is_empty()
  claim is_mean(result, readings)

  if readings.is_empty() { return none }
  Celsius.units(readings.sum(reading => reading.temperature.units).floor_div(readings.size))
}

proof fn same_hour(readings: [Reading], local: Zone, date: Date, hour: Int, hour_count: Size) {
  require 0 <= hour < hour_count

  claim identical(
    readings
      .filter(reading => local.to_local(reading.at).date == date)
      .filter(reading => hour_of(reading.at, local.start_of_day(date), hour_count) == hour),
    readings.filter(reading => is_in_hour(reading.at, local, date, hour, hour_count)),
  )

  if readings.last() is some(last) {
    prove is_in_hour(last.at, local, date, hour, hour_count)
      == (local.to_local(last.at).date == date
        and hour_of(last.at, local.start_of_day(date), hour_count) == hour)
    same_hour(readings[..readings.size - 1], local, date, hour, hour_count)
  }
}

// No reading from another day can change anything about this one, so no estimate draws on two days.
pub proof fn other_days_are_ignored(
  a: [Reading],
  b: [Reading],
  local: Zone,
  date: Date,
  thresholds: Thresholds,
) {
  require a.filter(reading => local.to_local(reading.at).date == date)
    == b.filter(reading => local.to_local(reading.at).date == date)

  claim work_out(a, local, date, thresholds) == work_out(b, local, date, thresholds)
  claim timed_hours(a, local, date) == timed_hours(b, local, date)
}

// The same readings give the same day, whatever their order.
pub proof fn order_is_ignored(
  a: [Reading],
  b: [Reading],
  local: Zone,
  date: Date,
  thresholds: Thresholds,
) {
  require is_permutation(a, b)

  claim work_out(a, local, date, thresholds) == work_out(b, local, date, thresholds)

  (from_a, from_b) = (hourly_means(a, local, date), hourly_means(b, local, date))
  prove every hour in 0..from_a.size { from_a[hour] == from_b[hour] } by {
    in_a = a.filter(reading => is_in_hour(reading.at, local, date, hour, from_a.size))
    in_b = b.filter(reading => is_in_hour(reading.at, local, date, hour, from_b.size))
    one_mean(from_a[hour], from_b[hour], in_a, in_b)
  }
}

proof fn one_mean(of_a: Celsius?, of_b: Celsius?, a: [Reading], b: [Reading]) {
  require is_permutation(a, b), is_mean(of_a, a), is_mean(of_b, b)

  claim of_a == of_b
}

// Readings for missing hours, whatever their temperatures, can only narrow a day's range.
pub proof fn late_readings_only_narrow(
  before: [Reading],
  after: [Reading],
  local: Zone,
  date: Date,
  thresholds: Thresholds,
) {
  spec known = hours.fill_gaps(hourly_means(before, local, date))

  require every hour in 0..known.size {
    known[hour] is :missing
      or is_permutation(
        before.filter(reading => is_in_hour(reading.at, local, date, hour, known.size)),
        after.filter(reading => is_in_hour(reading.at, local, date, hour, known.size)),
      )
  }

  claim work_out(before, local, date, thresholds).range() is some(wider)
    and work_out(after, local, date, thresholds).range() is some(narrower)
    and narrower.is_within(wider)

  (was, now) = (hourly_means(before, local, date), hourly_means(after, local, date))
  prove every hour in 0..was.size {
    if known[hour] is not :missing { was[hour] == now[hour] }
  } by {
    in_before = before.filter(reading => is_in_hour(reading.at, local, date, hour, was.size))
    in_after = after.filter(reading => is_in_hour(reading.at, local, date, hour, now.size))
    one_mean(was[hour], now[hour], in_before, in_after)
  }

  hours.known_hours_stay(was, now)
  totals.filling_narrows(hours.fill_gaps(was), hours.fill_gaps(now), thresholds)
}
