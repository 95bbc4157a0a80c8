// Facts that the proofs in days.stet and lemmas.stet use along the way.
part of days

// Readings that are the same within the day are the same within each of its hours.
proof fn same_hours(a: [Reading], b: [Reading], local: Zone, date: Date) {
  require a.filter(reading => is_in_day(reading.at, local, date))
    == b.filter(reading => is_in_day(reading.at, local, date))

  claim identical(by_hour(a, local, date), by_hour(b, local, date))

  hour_count = length(local, date)
  prove every hour in 0..hour_count {
    identical(
      a.filter(reading => is_in_hour(reading.at, local, date, hour, hour_count)),
      b.filter(reading => is_in_hour(reading.at, local, date, hour, hour_count)),
    )
  } by {
    hour_is_in_day(a, local, date, hour, hour_count)
    hour_is_in_day(b, local, date, hour, hour_count)  // The other side narrows in the same way.
  }
}

// Choosing the day's readings, and then an hour's, finds just those that were taken in that hour.
proof fn hour_is_in_day(readings: [Reading], local: Zone, date: Date, hour: Int, hour_count: Int) {
  claim identical(
    readings
      .filter(reading => is_in_day(reading.at, local, date))
      .filter(reading => is_in_hour(reading.at, local, date, hour, hour_count)),
    readings.filter(reading => is_in_hour(reading.at, local, date, hour, hour_count)),
  )

  if not readings.is_empty() {
    hour_is_in_day(readings[..readings.size - 1], local, date, hour, hour_count)
  }
}

// Where the clock showed the day's own date for all its readings, no gap has a change of date.
proof fn one_date_all_day(readings: [Reading], local: Zone, date: Date) {
  spec means = hourly_means(readings, local, date)

  claim any_shows_other_date(readings, local, date)
    or every at in 0..means.size { not hours.changes_date(means, at) }

  if any_shows_other_date(readings, local, date) { return }
  prove every hour in 0..means.size { means[hour] is none or means[hour]?.date == date } by {
    own = readings.filter(reading => is_in_hour(reading.at, local, date, hour, means.size))
    prove every reading in own { local.to_local(reading.at).date == date }
    prove own.is_empty() or local.to_local(own[0].at).date == date
  }
}

// The mean that a gap is filled from has the date of the readings that its hour lists.
proof fn hour_has_its_mean(readings: [Reading], local: Zone, date: Date, hour: Size) {
  spec day = timed_hours(readings, local, date)
  spec means = hourly_means(readings, local, date)

  require hour < day.size

  claim means.size == day.size
  claim (means[hour] is none) == day[hour].readings.is_empty()
  claim if means[hour] is some(mean) { is_only_date(mean.date, day[hour].readings, local) }

  prove is_mean(means[hour], day[hour].readings, local)
}

// Comparing two hours' dates is the same as comparing those of all their readings.
proof fn same_only_date(
  a: time.Date?,
  b: time.Date?,
  earlier: [Reading],
  later: [Reading],
  local: Zone,
) {
  require not earlier.is_empty(), not later.is_empty()
  require is_only_date(a, earlier, local), is_only_date(b, later, local)

  claim show_one_date(earlier, later, local) == (a is not none and a == b)
}

// The same readings have the same mean, in any order.
proof fn one_mean(of_a: Mean?, of_b: Mean?, a: [Reading], b: [Reading], local: Zone) {
  require is_permutation(a, b), is_mean(of_a, a, local), is_mean(of_b, b, local)

  claim of_a == of_b
}
