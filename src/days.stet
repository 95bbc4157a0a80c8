// Works out one local calendar day from a block's readings.
import time
import zone { Zone }
import ./hours
import ./totals { Totals }
import ./weather { Celsius, Date, Reading, Thresholds }

spec fn is_in_first_hour(at: Moment, local: Zone, date: Date) -> Bool {
  local.to_local(at).date == date and at - local.start_of_day(date) < 1h
}

spec fn is_in_last_hour(at: Moment, local: Zone, date: Date, hour_count: Size) -> Bool {
  local.to_local(at).date == date and at - local.start_of_day(date) >= 1h * (hour_count - 1)
}

// Returns the totals for `date`. The readings may be in any order, and may include other days'.
pub fn work_out(readings: [Reading], local: Zone, date: Date, thresholds: Thresholds) -> Totals
    uses nothing {
  claim result.thresholds == thresholds

  // Frost hours never exceed the time from this midnight to the next.
  claim if date.plus_days(1) is some(next) {
    1h * result.frost_hours <= local.start_of_day(next) - local.start_of_day(date)
  }

  // A day is incomplete exactly when it has no reading in its first hour, or none in its last.
  claim if result.hours >= 2 {
    (result.status() is not :incomplete)
      == (readings.any(reading => is_in_first_hour(reading.at, local, date))
        and readings.any(reading => is_in_last_hour(reading.at, local, date, result.hours)))
  }

  own = readings.filter(reading => local.to_local(reading.at).date == date)
  start = local.start_of_day(date)
  end = local.start_of_day(date.plus_days(1) else panic("a Date is long before the year 9999"))
  hour_count = Size((end - start).seconds() / 3600)
  measured = by_hour(own, start, hour_count)
  prove if hour_count >= 2 {
    (measured[0] is not none) == readings.any(reading => is_in_first_hour(reading.at, local, date))
  }

  prove if hour_count >= 2 {
    (measured[hour_count - 1] is not none)
      == readings.any(reading => is_in_last_hour(reading.at, local, date, hour_count))
  }

  totals.add_up(hours.fill_gaps(measured), thresholds)
}

// Which of its day's hours an instant is in. Where clocks move by half an hour, the last hour also
// takes the half that's left over.
fn hour_of(at: Moment, start: Moment, hour_count: Size) -> Int {
  min((at - start).seconds() / 3600, hour_count - 1)
}

// Returns each hour's temperature, or none for an hour that has no reading.
fn by_hour(readings: [Reading], start: Moment, hour_count: Size) -> List<Celsius?> {
  claim result.size == hour_count
  claim every hour in 0..hour_count {
    (result[hour] is not none)
      == readings.any(reading => hour_of(reading.at, start, hour_count) == hour)
  }

  List.filled_by(hour_count, hour => {
    mean(readings.filter(reading => hour_of(reading.at, start, hour_count) == hour))
  })
}

// This rounds down, so that it's below a frost threshold exactly when the true mean is.
fn mean(readings: [Reading]) -> Celsius? {
  claim (result is none) == readings.is_empty()

  if readings.is_empty() { return none }
  Celsius.units(readings.sum(reading => reading.temperature.units).floor_div(readings.size))
}

// No reading from another day can change anything about this one, so no estimate draws on two days.
pub proof fn other_days_are_ignored(
  a: [Reading],
  b: [Reading],
  local: Zone,
  date: Date,
  thresholds: Thresholds,
) {
  require a.filter(reading => local.to_local(reading.at).date == date)
    == b.filter(reading => local.to_local(reading.at).date == date)

  claim work_out(a, local, date, thresholds) == work_out(b, local, date, thresholds)
}
