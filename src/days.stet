// Works out one local calendar day from a block's readings. What's proved about its results as a
// whole is in days/lemmas.stet.
import time
import zone { Zone }
import ./hours { Hour, Mean }
import ./totals { Totals }
import ./weather { Celsius, Date, Reading, Thresholds }

part days/lemmas, days/steps

// A day runs from the first time that the clock shows its date until the first that it shows the
// next. So where clocks went back across midnight, the repeated stretch is part of the new day.
pub spec fn is_in_day(at: Moment, local: Zone, date: Date) -> Bool {
  date.plus_days(1) is some(next) and local.start_of_day(date) <= at < local.start_of_day(next)
}

spec fn is_in_first_hour(at: Moment, local: Zone, date: Date) -> Bool {
  is_in_day(at, local, date) and at - local.start_of_day(date) < 1h
}

spec fn is_in_last_hour(at: Moment, local: Zone, date: Date, hour_count: Size) -> Bool {
  is_in_day(at, local, date) and at - local.start_of_day(date) >= 1h * (hour_count - 1)
}

// Whether an instant is in one of a local day's hours, counting from 0. The last hour has whatever
// is left of the day.
pub spec fn is_in_hour(at: Moment, local: Zone, date: Date, hour: Int, hour_count: Int) -> Bool {
  since_midnight = (at - local.start_of_day(date)).seconds()
  is_in_day(at, local, date)
    and 3600 * hour <= since_midnight
    and (since_midnight < 3600 * (hour + 1) or hour == hour_count - 1)
}

// How many whole hours there are from one midnight to the next.
pub spec fn length(local: Zone, date: Date) -> Int {
  next = date.plus_days(1) else return 0
  (local.start_of_day(next) - local.start_of_day(date)).seconds() / 3600
}

// Whether `average` is the readings' mean, rounded down to a hundredth, or none if there are none.
spec fn is_mean(average: Mean?, readings: [Reading], local: Zone) -> Bool {
  Mean { temperature, date } = average else return readings.is_empty()
  total = readings.sum(reading => reading.temperature.units)
  temperature.units * readings.size <= total < (temperature.units + 1) * readings.size
    and is_only_date(date, readings, local)
}

// Whether the clock showed `shown` for all the readings, or it's none and the clock showed two
// dates.
spec fn is_only_date(shown: time.Date?, readings: [Reading], local: Zone) -> Bool {
  date = shown else return not show_one_date(readings, readings, local)
  every reading in readings { local.to_local(reading.at).date == date }
}

spec fn show_one_date(earlier: [Reading], later: [Reading], local: Zone) -> Bool {
  every a in earlier {
    every b in later { local.to_local(a.at).date == local.to_local(b.at).date }
  }
}

// Whether the clock showed another date for one of the day's readings.
spec fn any_shows_other_date(readings: [Reading], local: Zone, date: Date) -> Bool {
  readings.any(
    reading => is_in_day(reading.at, local, date) and local.to_local(reading.at).date != date
  )
}

// Returns the totals for `date`. The readings may be in any order, and may include other days'.
pub fn work_out(readings: [Reading], local: Zone, date: Date, thresholds: Thresholds) -> Totals
    uses nothing {
  // Its figures are those of the day's hourly means, once their gaps have been filled.
  claim result.are_for(hours.fill_gaps(hourly_means(readings, local, date)), thresholds)

  // Frost hours never exceed the time from this midnight to the next.
  claim if date.plus_days(1) is some(next) {
    1h * result.frost_hours <= local.start_of_day(next) - local.start_of_day(date)
  }

  // A day is incomplete if it has no reading in its first hour, or none in its last. That's the
  // only way, unless the clock showed another date for one of its readings.
  claim if result.hours >= 2 {
    has_both_ends = readings.any(reading => is_in_first_hour(reading.at, local, date))
      and readings.any(reading => is_in_last_hour(reading.at, local, date, result.hours))
    if result.status() is :incomplete {
      not has_both_ends or any_shows_other_date(readings, local, date)
    } else {
      has_both_ends
    }
  }

  proof one_date_all_day(readings, local, date)
  totals.add_up(hours.fill_gaps(hourly_means(readings, local, date)), thresholds)
}

// One of a day's hours, with the readings that were taken in it.
pub data TimedHour { begins: Moment, hour: Hour, readings: List<Reading> }

// Returns the hours that `work_out` adds up, in order.
pub fn timed_hours(readings: [Reading], local: Zone, date: Date) -> List<TimedHour> {
  claim result.size == length(local, date)
  claim result.map(timed => timed.hour) == hours.fill_gaps(hourly_means(readings, local, date))
  claim every index, timed in result {
    timed.begins == local.start_of_day(date) + 1h * index and every reading: Reading {
      timed.readings.has(reading)
        == (readings.has(reading) and is_in_hour(reading.at, local, date, index, result.size))
    }
  }

  // A reading counts in the hour in which it was taken, so that's never missing or estimated.
  claim every timed in result {
    every reading in readings {
      if timed.begins <= reading.at < timed.begins + 1h {
        timed.readings.has(reading) and timed.hour is :measured(_)
      }
    }
  }

  // It counts in no other, though the last hour may be longer, until the next day begins.
  claim every index, timed in result {
    every reading in timed.readings {
      timed.begins <= reading.at
        and (reading.at < timed.begins + 1h or index == result.size - 1)
        and date.plus_days(1) is some(next)
        and reading.at < local.start_of_day(next)
    }
  }

  // An hour next to midnight is never estimated.
  claim every index, timed in result {
    if (index == 0 or index == result.size - 1) and timed.readings.is_empty() {
      timed.hour is :missing
    }
  }

  taken = by_hour(readings, local, date)
  filled = hours.fill_gaps(means_of(taken, local))
  start = local.start_of_day(date)
  List.filled_by(filled.size, index => TimedHour {
    begins: start + 1h * index,
    hour: filled[index],
    readings: taken[index],
  })
}

// Returns the mean of each of the day's hours, or none for an hour that has no reading.
fn hourly_means(readings: [Reading], local: Zone, date: Date) -> List<Mean?> {
  // There's one for each whole hour from this midnight to the next.
  claim date.plus_days(1) is some(next)
    and result.size == (local.start_of_day(next) - local.start_of_day(date)).seconds() / 3600

  claim every hour in 0..result.size {
    is_mean(
      result[hour],
      readings.filter(reading => is_in_hour(reading.at, local, date, hour, result.size)),
      local,
    )
  }

  claim if result.size >= 2 {
    (result[0] is not none) == readings.any(reading => is_in_first_hour(reading.at, local, date))
      and (result[result.size - 1] is not none)
        == readings.any(reading => is_in_last_hour(reading.at, local, date, result.size))
  }

  means_of(by_hour(readings, local, date), local)
}

// Returns the readings that were taken in each of the day's hours.
fn by_hour(readings: [Reading], local: Zone, date: Date) -> List<List<Reading>> {
  claim result.size == length(local, date)
  claim every hour, taken in result {
    identical(
      taken,
      readings.filter(reading => is_in_hour(reading.at, local, date, hour, result.size)),
    )
  }

  (start, end) = bounds(local, date)
  hour_count = Size((end - start).seconds() / 3600)
  if hour_count == 0 { return [] }
  var taken = List<List<Reading>>.filled(hour_count, [])
  for done, reading in readings {
    invariant taken.size == hour_count and every hour in 0..hour_count {
      identical(
        taken[hour],
        readings[..done].filter(it => is_in_hour(it.at, local, date, hour, hour_count)),
      )
    }

    if start <= reading.at < end { taken[hour_of(reading.at, start, hour_count)].push(reading) }
  }

  taken
}

// When a day begins, and when the next does.
fn bounds(local: Zone, date: Date) -> (Moment, Moment) {
  next = date.plus_days(1) else panic("a Date is long before the year 9999")
  (local.start_of_day(date), local.start_of_day(next))
}

// Which of its day's hours an instant is in. Where clocks move by half an hour, the last hour also
// takes the half that's left over.
fn hour_of(at: Moment, start: Moment, hour_count: Size) -> Int {
  min((at - start).seconds() / 3600, hour_count - 1)
}

fn means_of(taken: [List<Reading>], local: Zone) -> List<Mean?> {
  claim result.size == taken.size
  claim every hour in 0..taken.size { is_mean(result[hour], taken[hour], local) }

  taken.map(readings => mean(readings, local))
}

// This rounds down, so that it's below a frost threshold exactly when the true mean is.
fn mean(readings: [Reading], local: Zone) -> Mean? {
  claim is_mean(result, readings, local)

  date = local.to_local((try readings.first()).at).date
  total = readings.sum(reading => reading.temperature.units)
  Mean {
    temperature: Celsius.units(total.floor_div(readings.size)),
    date: if readings.all(reading => local.to_local(reading.at).date == date) {
      date
    } else {
      none
    },
  }
}
