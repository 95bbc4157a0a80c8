import random
import time
import tzdata
import ./samples { at, hourly, reading, usual }
import ./weather { Celsius }

fn night_in(zone_name: Str, date: Str, readings: [Reading]) -> Night {
  local = tzdata.load(zone_name) else panic("that's a zone")
  work_out(readings, local, time.Date.parse(date) else panic("that's a date"), usual)
}

test "a gap that spans midnight is missing, though it's within the night" {
  (before, after) = each((5, 9), (6, 8), (4, 7))
  readings = hourly("2026-04-09T18:00:00+02:00", before, -2)
    + hourly("2026-04-10T0{9 - after}:00:00+02:00", after, -2)
  figures = night_in("Europe/Paris", "2026-04-10", readings).totals
  expect figures.status() == :incomplete and figures.estimated_hours == 0
  expect figures.missing_hours == 15 - before - after and figures.frost_hours == before + after
}

test "a neighbor outside the night fills a gap, and isn't its lowest" {
  readings = [
    reading("2026-04-09T00:00:00+02:00", -22),
    reading("2026-04-09T23:00:00+02:00", 1),
    reading("2026-04-10T00:00:00+02:00", 3),
    reading("2026-04-10T23:00:00+02:00", -20),
  ]

  // The frost is from 18:00 to 21:59, and from 04:00 on.
  night = night_in("Europe/Paris", "2026-04-10", readings)
  expect night.totals.status() == :estimated and night.totals.estimated_hours == 13
  expect night.totals.frost_hours == 4 + 5 and night.lowest == readings[1]
}

test "neighbors on each side of a silent night fill none of it" {
  readings = [reading("2026-04-09T17:59:59+02:00", -5), reading("2026-04-10T09:00:00+02:00", -5)]
  night = night_in("Europe/Paris", "2026-04-10", readings)
  expect night.totals.missing_hours == 15 and night.totals.known_frost_hours() is none
  expect night.lowest is none
}

test "a night has the hours that begin in it, whatever the clocks do" {
  for (zone_name, date, hour_count, begins, ends) in [
    ("Europe/Paris", "2026-03-29", 14, "2026-03-28T18:00:00+01:00", "2026-03-29T09:00:00+02:00"),
    ("Europe/Paris", "2026-03-30", 15, "2026-03-29T18:00:00+02:00", "2026-03-30T09:00:00+02:00"),
    ("Europe/Paris", "2026-10-25", 16, "2026-10-24T18:00:00+02:00", "2026-10-25T09:00:00+01:00"),
    ("Europe/Paris", "2026-10-26", 15, "2026-10-25T18:00:00+01:00", "2026-10-26T09:00:00+01:00"),
    ("Asia/Kathmandu", "2026-01-01", 15, "2025-12-31T18:00:00+05:45", "2026-01-01T09:00:00+05:45"),

    // These clocks change at midnight, or a minute after it.
    ("Chile/Continental", "2026-09-06", 14, "2026-09-05T22:00:00Z", "2026-09-06T12:00:00Z"),
    ("Chile/Continental", "2026-04-05", 16, "2026-04-04T21:00:00Z", "2026-04-05T13:00:00Z"),
    ("America/St_Johns", "2010-11-07", 16, "2010-11-06T20:30:00Z", "2010-11-07T12:30:00Z"),

    // After a change of half an hour, the rest of that day's hours begin at half past.
    ("Australia/LHI", "2026-10-04", 15, "2026-10-03T18:00:00+10:30", "2026-10-04T09:30:00+11:00"),
    ("Australia/LHI", "2026-10-05", 14, "2026-10-04T18:30:00+11:00", "2026-10-05T09:00:00+11:00"),

    // The 30th was skipped.
    ("Pacific/Apia", "2011-12-30", 6, "2011-12-29T18:00:00-10:00", "2011-12-31T00:00:00+14:00"),
    ("Pacific/Apia", "2011-12-31", 9, "2011-12-31T00:00:00+14:00", "2011-12-31T09:00:00+14:00"),
  ] {
    cold = List.filled_by(4 * 96, i => Reading {
      at: at("{date}T00:00:00Z") - 48h + 15m * i,
      temperature: -1,
    })

    whole = night_in(zone_name, date, cold)
    expect whole.totals.hours == hour_count and whole.totals.frost_hours == hour_count
    expect whole.totals.status() == :measured and whole.lowest?.at == at(begins)

    last = Reading { at: at(ends) - 1us, temperature: -2 }
    outside = [at(begins) - 1us, at(ends)].map(moment => Reading { at: moment, temperature: -9 })
    expect night_in(zone_name, date, cold + outside + [last]).lowest == last
  }
}

type Temperature = Int where -3 <= it <= 3

// These count from the midnight that begins the evening's date.
type Minute = Int where -60 <= it < 52 * 60

// A plain version of one hour in floats, written from the README. Its day is the hours from `first`
// until `end`. The clock showed the evening's date again from `repeated.0` until `repeated.1`.
fn model(
  readings: [(Minute, Temperature)],
  hour: Int,
  first: Int,
  end: Int,
  repeated: (Int, Int),
) -> F64? {
  var known = List<(Int, F64)>()
  for other in first..end {
    inside = readings.filter(((minute, _)) => other * 60 <= minute < other * 60 + 60)
    if inside.is_empty() { continue }
    known.push((other, F64(inside.sum(((_, degrees)) => degrees)) / F64(inside.size)))
  }

  (left, earlier) = try known.last_where(((other, _)) => other <= hour)
  (right, later) = try known.first_where(((other, _)) => other >= hour)
  if left == right { return earlier }
  sides = readings.filter(((minute, _)) => left * 60 <= minute < right * 60 + 60)
  if Set.of(sides.map(((minute, _)) => repeated.0 <= minute < repeated.1)).size > 1 { return none }
  earlier + (later - earlier) * F64(hour - left) / F64(right - left)
}

test "any night agrees with a plain version, in any order of readings" (
  scattered: List<(Minute, Temperature)>,
  before_midnight: Temperature?,
  after_midnight: Temperature?,
  seed: u64,
) {
  (zone_name, date, day_before, extra, repeated) = each(
    ("Europe/Paris", "2026-03-29", "2026-03-28T00:00:00+01:00", -1, (0, 0)),
    ("Europe/Paris", "2026-04-10", "2026-04-09T00:00:00+02:00", 0, (0, 0)),
    ("Europe/Paris", "2026-10-25", "2026-10-24T00:00:00+02:00", 1, (0, 0)),
    ("America/St_Johns", "2010-11-07", "2010-11-06T00:00:00-02:30", 1, (24 * 60 + 1, 25 * 60)),
    ("Antarctica/Casey", "2010-03-05", "2010-03-04T00:00:00+11:00", 3, (26 * 60, 27 * 60)),
  )

  // Few nights would be complete by chance.
  var given = copy scattered
  if before_midnight is some(degrees) { given.push((24 * 60 - 1, degrees)) }
  if after_midnight is some(degrees) { given.push((24 * 60, degrees)) }

  var readings = given.map(((minute, degrees)) => Reading {
    at: at(day_before) + 1m * minute,
    temperature: Celsius(degrees),
  })

  var rng = random.new(seed)
  rng.shuffle(edit readings)
  night = night_in(zone_name, date, readings)

  var known = List<F64>()
  for hour in 18..33 + extra {
    (first, end) = if hour < 24 { (0, 24) } else { (24, 48 + extra) }
    known.push(model(given, hour, first, end, repeated) else continue)
  }

  inside = given.filter(((minute, _)) => 18 * 60 <= minute < (33 + extra) * 60)
  measured_hours = Set.of(inside.map(((minute, _)) => minute / 60)).size
  expect night.totals.hours == 15 + extra
  expect night.totals.missing_hours == 15 + extra - known.size
  expect night.totals.estimated_hours == known.size - measured_hours

  // The program rounds an hour's mean down to a hundredth, and then an estimate.
  expect known.count(t => t < -0.000001) <= night.totals.frost_hours <= known.count(t => t < 0.01)
  expect night.lowest
    == inside
      .map(((minute, degrees)) => (degrees, minute))
      .min()
      .map(((degrees, minute)) => Reading {
        at: at(day_before) + 1m * minute,
        temperature: Celsius(degrees),
      })
}
