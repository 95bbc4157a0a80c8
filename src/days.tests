import random
import tzdata
import ./samples { at, hourly, usual }
import ./totals { Range }

fn day_in(zone_name: Str, date: Str, readings: [Reading]) -> Totals {
  local = tzdata.load(zone_name) else panic("that's a zone")
  work_out(readings, local, time.Date.parse(date) else panic("that's a date"), usual)
}

test "a gap across local midnight leaves both days incomplete, and no others" {
  readings =
    hourly("2026-06-01T00:00:00+02:00", 22, 20) + hourly("2026-06-02T03:00:00+02:00", 45, 20)
  expect day_in("Europe/Paris", "2026-06-01", readings).missing_hours == 2
  expect day_in("Europe/Paris", "2026-06-02", readings).missing_hours == 3
  expect day_in("Europe/Paris", "2026-06-03", readings).status() == :measured
}

test "a reading at midnight belongs to the new day, and doesn't fill the old one" {
  readings = hourly("2026-06-01T00:00:00Z", 23, 20) + hourly("2026-06-02T00:00:00Z", 24, 20)
  expect day_in("UTC", "2026-06-01", readings).status() == :incomplete
  expect day_in("UTC", "2026-06-02", readings).status() == :measured
}

test "a gap across midnight UTC is filled where that's the afternoon" {
  readings =
    hourly("2026-06-01T00:00:00-07:00", 15, 20) + hourly("2026-06-01T19:00:00-07:00", 5, 20)
  totals = day_in("America/Los_Angeles", "2026-06-01", readings)
  expect totals.status() == :estimated and totals.estimated_hours == 4 and totals.degree_days == 10
}

test "a day of frost has as many frost hours as its clocks give it" {
  for (zone_name, date, hour_count) in [
    ("Europe/Paris", "2026-03-29", 23),
    ("Europe/Paris", "2026-10-25", 25),
    ("America/Santiago", "2026-09-06", 23),  // Its midnight is skipped.
    ("America/Santiago", "2026-04-04", 25),
    ("Australia/Adelaide", "2026-07-01", 24),
    ("Australia/Lord_Howe", "2026-10-04", 23),  // It has 23.5 hours.
    ("Pacific/Apia", "2011-12-30", 0),
  ] {
    readings = List.filled_by(72, i => Reading {
      at: at("{date}T00:00:00Z") + 1h * (i - 24),
      temperature: -3,
    })

    totals = day_in(zone_name, date, readings)
    expect totals.hours == hour_count and totals.frost_hours == hour_count
    expect totals.status() == :measured
  }
}

test "where clocks went back across midnight, the repeated hour is part of the new day" {
  // At 00:01 on the 7th, St. John's went back to 23:01 on the 6th.
  repeated = [Reading { at: at("2010-11-06T23:30:00-03:30"), temperature: -5 }]
  expect day_in("America/St_Johns", "2010-11-06", repeated).known_frost_hours() is none
  expect day_in("America/St_Johns", "2010-11-07", repeated).frost_hours == 1
}

test "a gap is filled only if the clock showed one date for all its neighbors' readings" {
  // The first two are in the day's first hour, and the gap is its next two.
  (seventh, sixth) = ("2010-11-07T00:00:30-02:30", "2010-11-06T23:30:00-03:30")
  rest = hourly("2010-11-07T02:00:00-03:30", 22, -1)
  for (first_hour, missing) in [
    (hourly(seventh, 1, -1), 0),
    (hourly(sixth, 1, -1), 2),
    (hourly(seventh, 1, -1) + hourly(sixth, 1, -1), 2),
  ] {
    totals = day_in("America/St_Johns", "2010-11-07", first_hour + rest)
    expect totals.missing_hours == missing and totals.estimated_hours == 2 - missing
  }
}

test "an hour with several readings has their mean" {
  start = at("2026-04-01T04:00:00Z")
  first = Reading { at: start, temperature: -1 }
  second = Reading { at: start + 59m, temperature: 1 }
  expect day_in("UTC", "2026-04-01", [first, second]).frost_hours == 0
  expect day_in("UTC", "2026-04-01", [first, Reading { ..second, temperature: 0.99 }]).frost_hours
    == 1
}

test "an incomplete day's range counts its estimates, and all of its 25 hours" {
  readings = hourly("2026-10-25T01:00:00+02:00", 1, 8) + hourly("2026-10-25T12:00:00+01:00", 1, 32)
  expect day_in("Europe/Paris", "2026-10-25", readings).range() == Range { low: 5.2, high: 14.8 }
}

type Temperature = Int where -10 <= it <= 45
type Minute = Int where -120 <= it < 28 * 60

// Where clocks went back across midnight, it was within these minutes.
type EarlyMinute = Int where 0 <= it < 6 * 60

// A plain version in floats, written from the README. It takes minutes since the day began, and
// returns each hour's temperature. The clock showed the day before from `repeated.0` until
// `repeated.1`.
fn model(readings: [(Minute, Temperature)], hour_count: Int, repeated: (Int, Int)) -> List<F64?> {
  var known = List<(Int, F64)>(), temperatures = List<F64?>.filled(hour_count, none)
  for hour in 0..hour_count {
    inside = readings.filter(((minute, _)) => hour * 60 <= minute < hour * 60 + 60)
    if inside.is_empty() { continue }
    average = F64(inside.sum(((_, degrees)) => degrees)) / F64(inside.size)
    if known.last() is some((last_hour, last)) {
      sides = readings.filter(((minute, _)) => last_hour * 60 <= minute < hour * 60 + 60)
      dates = Set.of(sides.map(((minute, _)) => repeated.0 <= minute < repeated.1))
      for gap in last_hour + 1..hour {
        if dates.size > 1 { break }
        temperatures[gap] = last + (average - last) * F64(gap - last_hour) / F64(hour - last_hour)
      }
    }

    temperatures[hour] = average
    known.push((hour, average))
  }

  temperatures
}

test "any day agrees with a plain version, in any order of readings" (
  scattered: List<(Minute, Temperature)>,
  early: List<(EarlyMinute, Temperature)>,
  first: Temperature?,
  last: Temperature?,
  seed: u64,
) {
  (zone_name, date, midnight, hour_count, repeated) = each(
    ("Europe/Paris", "2026-03-29", "2026-03-29T00:00:00+01:00", 23, (0, 0)),
    ("Europe/Paris", "2026-07-14", "2026-07-14T00:00:00+02:00", 24, (0, 0)),
    ("Europe/Paris", "2026-10-25", "2026-10-25T00:00:00+02:00", 25, (0, 0)),
    ("America/St_Johns", "2010-11-06", "2010-11-06T00:00:00-02:30", 24, (0, 0)),
    ("America/St_Johns", "2010-11-07", "2010-11-07T00:00:00-02:30", 25, (1, 60)),
    ("America/Goose_Bay", "1988-10-30", "1988-10-30T00:00:00-02:00", 26, (1, 120)),
    ("Antarctica/Casey", "2010-03-04", "2010-03-04T00:00:00+11:00", 24, (0, 0)),
    ("Antarctica/Casey", "2010-03-05", "2010-03-05T00:00:00+11:00", 27, (120, 180)),
  )

  // Few days would be complete by chance.
  var given = copy scattered
  for (minute, degrees) in early.first_items(3) { given.push((minute, degrees)) }
  if first is some(degrees) { given.push((0, degrees)) }
  if last is some(degrees) { given.push((hour_count * 60 - 1, degrees)) }

  var readings = given.map(((minute, degrees)) => Reading {
    at: at(midnight) + 1m * minute,
    temperature: Celsius(degrees),
  })

  totals = day_in(zone_name, date, readings)
  var rng = random.new(seed)
  rng.shuffle(edit readings)
  expect day_in(zone_name, date, readings) == totals

  known = model(given, hour_count, repeated).filter_map(temperature => temperature)
  expect totals.missing_hours == hour_count - known.size
  inside = given.filter(((minute, _)) => 0 <= minute < hour_count * 60)
  measured_hours = Set.of(inside.map(((minute, _)) => minute / 60)).size
  expect totals.estimated_hours == known.size - measured_hours

  // The program rounds an hour's mean down to a hundredth, and then an estimate.
  expect known.count(t => t < -0.000001) <= totals.frost_hours <= known.count(t => t < 0.01)
  exact = known.sum(t => t.clamp(10.0, 30.0) - 10.0) / F64(hour_count)
  if totals.degree_days is some(degree_days) {
    expect exact - 0.025 <= F64(degree_days) <= exact + 0.0051
  }

  range = totals.range() else panic("a day that was just worked out has a range")
  at_the_cap = exact + 20.0 * F64(hour_count - known.size) / F64(hour_count)
  expect exact - 0.025 <= F64(range.low) <= exact + 0.0051
  expect at_the_cap - 0.025 <= F64(range.high) <= at_the_cap + 0.0051
}
