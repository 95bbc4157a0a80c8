// Facts that the proofs in days.stet and lemmas.stet use along the way.
part of days

// Choosing the day's readings, and then an hour's, finds just those that were taken in that hour.
proof fn same_hour(
  readings: [Reading],
  local: Zone,
  date: Date,
  start: Moment,
  end: Moment,
  hour: Int,
  hour_count: Size,
) {
  require 0 <= hour < hour_count
  require start == local.start_of_day(date),
    date.plus_days(1) is some(next) and end == local.start_of_day(next)

  claim identical(
    readings
      .filter(reading => start <= reading.at < end)
      .filter(reading => hour_of(reading.at, start, hour_count) == hour),
    readings.filter(reading => is_in_hour(reading.at, local, date, hour, hour_count)),
  )

  if readings.last() is some(last) {
    same_hour(readings[..readings.size - 1], local, date, start, end, hour, hour_count)
  }
}

// Where the clock showed the day's own date for all its readings, no gap has a change of date.
proof fn one_date_all_day(readings: [Reading], local: Zone, date: Date) {
  spec means = hourly_means(readings, local, date)

  claim any_shows_other_date(readings, local, date)
    or every at in 0..means.size { not hours.changes_date(means, at) }

  if any_shows_other_date(readings, local, date) { return }
  prove every hour in 0..means.size { means[hour] is none or means[hour]?.date == date } by {
    own = readings.filter(reading => is_in_hour(reading.at, local, date, hour, means.size))
    prove every reading in own { local.to_local(reading.at).date == date }
    prove own.is_empty() or local.to_local(own[0].at).date == date
  }
}

// The mean that a gap is filled from has the date of the readings that its hour lists.
proof fn hour_has_its_mean(readings: [Reading], local: Zone, date: Date, hour: Size) {
  spec day = timed_hours(readings, local, date)
  spec means = hourly_means(readings, local, date)

  require hour < day.size

  claim means.size == day.size
  claim (means[hour] is none) == day[hour].readings.is_empty()
  claim if means[hour] is some(mean) { is_only_date(mean.date, day[hour].readings, local) }

  prove identical(day[hour].readings, by_hour(readings, local, date)[hour])
  prove is_mean(means[hour], day[hour].readings, local)
}

// Comparing two hours' dates is the same as comparing those of all their readings.
proof fn same_only_date(
  a: time.Date?,
  b: time.Date?,
  earlier: [Reading],
  later: [Reading],
  local: Zone,
) {
  require not earlier.is_empty(), not later.is_empty()
  require is_only_date(a, earlier, local), is_only_date(b, later, local)

  claim show_one_date(earlier, later, local) == (a is not none and a == b)
}

// The same readings have the same mean, in any order.
proof fn one_mean(of_a: Mean?, of_b: Mean?, a: [Reading], b: [Reading], local: Zone) {
  require is_permutation(a, b), is_mean(of_a, a, local), is_mean(of_b, b, local)

  claim of_a == of_b
}
