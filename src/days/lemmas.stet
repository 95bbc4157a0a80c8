// What's proved of a day beyond its functions' own claims. steps.stet has the smaller facts that
// these rest on.
part of days

// No reading from another day can change anything about this one, so no estimate draws on two days.
pub proof fn other_days_are_ignored(
  a: [Reading],
  b: [Reading],
  local: Zone,
  date: Date,
  thresholds: Thresholds,
) {
  require a.filter(reading => is_in_day(reading.at, local, date))
    == b.filter(reading => is_in_day(reading.at, local, date))

  claim work_out(a, local, date, thresholds) == work_out(b, local, date, thresholds)
  claim timed_hours(a, local, date) == timed_hours(b, local, date)

  same_hours(a, b, local, date)
}

// No estimate draws on readings whose clock showed different dates, and any other gap between two
// measured hours is filled.
pub proof fn estimates_draw_on_one_date(
  readings: [Reading],
  local: Zone,
  date: Date,
  left: Size,
  at: Size,
  right: Size,
) {
  spec day = timed_hours(readings, local, date)

  require left < at < right < day.size
  require not day[left].readings.is_empty(), not day[right].readings.is_empty()
  require every hour in left + 1..right { day[hour].readings.is_empty() }

  claim (day[at].hour is :estimated(_))
    == show_one_date(day[left].readings, day[right].readings, local)

  means = hourly_means(readings, local, date)
  prove every hour in left + 1..right { means[hour] is none } by {
    hour_has_its_mean(readings, local, date, hour)
  }

  hour_has_its_mean(readings, local, date, left)
  hour_has_its_mean(readings, local, date, right)
  same_only_date(
    means[left]?.date,
    means[right]?.date,
    day[left].readings,
    day[right].readings,
    local,
  )
  hours.neighbors_decide(means, left, at, right)
}

// The same readings give the same day, whatever their order.
pub proof fn order_is_ignored(
  a: [Reading],
  b: [Reading],
  local: Zone,
  date: Date,
  thresholds: Thresholds,
) {
  require is_permutation(a, b)

  claim work_out(a, local, date, thresholds) == work_out(b, local, date, thresholds)

  (from_a, from_b) = (hourly_means(a, local, date), hourly_means(b, local, date))
  prove every hour in 0..from_a.size { from_a[hour] == from_b[hour] } by {
    in_a = a.filter(reading => is_in_hour(reading.at, local, date, hour, from_a.size))
    in_b = b.filter(reading => is_in_hour(reading.at, local, date, hour, from_b.size))
    one_mean(from_a[hour], from_b[hour], in_a, in_b, local)
  }
}

// Readings for missing hours, whatever their temperatures, can only narrow a day's range.
pub proof fn late_readings_only_narrow(
  before: [Reading],
  after: [Reading],
  local: Zone,
  date: Date,
  thresholds: Thresholds,
) {
  spec known = hours.fill_gaps(hourly_means(before, local, date))

  require every hour in 0..known.size {
    known[hour] is :missing
      or is_permutation(
        before.filter(reading => is_in_hour(reading.at, local, date, hour, known.size)),
        after.filter(reading => is_in_hour(reading.at, local, date, hour, known.size)),
      )
  }

  claim work_out(before, local, date, thresholds).range() is some(wider)
    and work_out(after, local, date, thresholds).range() is some(narrower)
    and narrower.is_within(wider)

  (was, now) = (hourly_means(before, local, date), hourly_means(after, local, date))
  prove every hour in 0..was.size {
    if known[hour] is not :missing { was[hour] == now[hour] }
  } by {
    in_before = before.filter(reading => is_in_hour(reading.at, local, date, hour, was.size))
    in_after = after.filter(reading => is_in_hour(reading.at, local, date, hour, now.size))
    one_mean(was[hour], now[hour], in_before, in_after, local)
  }

  hours.known_hours_stay(was, now)
  totals.filling_narrows(hours.fill_gaps(was), hours.fill_gaps(now), thresholds)
}
