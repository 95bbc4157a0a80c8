import ./samples { nth_date, put_block, usual, viewer }
import ./state { Block, DayKey, Settings }
import ./weather { Celsius, DateRange, Period, Reading, Thresholds }

// Counts from 2024-10-04, which is 0.
fn autumn_date(number: Int) -> Date { nth_date(20_000 + number) }

fn with_blocks(names: [Text], zone: Str) -> State {
  var state = State {}
  for name in names { put_block(edit state, "ann", name, zone) }
  state
}

fn add_backfill(edit state: State, id: Str, blocks: [Text], first: Int, last: Int) {
  dates = DateRange { from: autumn_date(first), to: autumn_date(last) }
  state.backfills.put(("ann", id), Private("ann", Backfill { blocks, dates }))
}

// Gives the north block a reading for every hour of three UTC days.
fn add_readings(edit state: State, temperature: Celsius) {
  var batch = readings.Batch()
  start = autumn_date(0).start_of_day()
  readings.add_to_batch(edit batch, "north", List.filled_by(72, hour => Reading {
    at: start + 1h * hour,
    temperature,
  }))

  _ = readings.save(edit state, viewer("ann"), batch)
}

fn step(edit state: State, id: Str) -> Backfill {
  save(edit state, viewer("ann"), id, next(state, viewer("ann"), id))
}

fn stored(state: State, number: Int) -> DayResult {
  viewer("ann")
    .open(state.results.get(("ann", "north", autumn_date(number))) else panic("it wasn't stored"))
}

test "slices cover just the days that were asked for, in every block" {
  day_count = each(1, 33, 34, 100, 101)
  names: List<Text> = ["east", "north", "south"]
  var state = with_blocks(names + ["west"], "UTC"), steps = 1
  add_backfill(edit state, "b", names, 0, day_count - 1)
  while not step(edit state, "b").is_done() { steps += 1 }

  expect steps == (3 * day_count).ceil_div(100)
  expect state.results.all().keys()
    == names.flat_map(name => List<DayKey>.filled_by(day_count, i => ("ann", name, autumn_date(i))))
}

test "a day's readings are found in the zones furthest from UTC" {
  var state = with_blocks(["north"], each("Pacific/Kiritimati", "Etc/GMT+12"))
  add_readings(edit state, 15)
  add_backfill(edit state, "b", ["north"], 1, 1)
  _ = step(edit state, "b")
  expect stored(state, 1).totals.status() == :measured
}

test "a slice that was overtaken by new readings doesn't overwrite newer results" {
  var state = with_blocks(["north"], "UTC")
  add_readings(edit state, 15)
  for id in ["slow", "quick"] { add_backfill(edit state, id, ["north"], 1, 1) }
  overtaken = next(state, viewer("ann"), "slow")

  add_readings(edit state, -2)
  _ = step(edit state, "quick")
  expect save(edit state, viewer("ann"), "slow", overtaken).is_done()
  expect stored(state, 1).totals.frost_hours == 24
}

test "a slice that was worked out before a removal doesn't store what was removed" {
  var state = with_blocks(["north"], "UTC")
  add_readings(edit state, -2)
  add_backfill(edit state, "b", ["north"], 1, 1)
  overtaken = next(state, viewer("ann"), "b")

  // The longer of these leaves the day without a row.
  (hours, start) = (each(4, 24), autumn_date(1).start_of_day())
  period = Period { from: start, to: start + 1h * (hours - 1) }
  expect readings.remove(edit state, viewer("ann"), "north", period) == hours
  expect save(edit state, viewer("ann"), "b", overtaken).is_done()
  expect stored(state, 1).totals.frost_hours == 24 - hours
}

test "a slice that was overtaken by new settings doesn't overwrite newer results" {
  var state = with_blocks(["east", "north"], "UTC")
  add_readings(edit state, 15)

  // The block that changes isn't the slice's first.
  for id in ["slow", "quick"] { add_backfill(edit state, id, ["east", "north"], 1, 1) }
  overtaken = next(state, viewer("ann"), "slow")

  settings = Settings { zone: "UTC", thresholds: Thresholds { ..usual, base: 12 } }
  state.blocks.put(("ann", "north"), Private("ann", Block { settings, revision: 2 }))
  _ = step(edit state, "quick")
  expect save(edit state, viewer("ann"), "slow", overtaken).is_done()
  expect stored(state, 1).totals.degree_days == 3
}

test "backfilling the same readings again stores identical rows, however it's split up" (
  temperatures: List<Celsius?>,
) {
  var state = with_blocks(["north"], "Europe/Paris"), batch = readings.Batch()
  for hour, temperature in temperatures.first_items(72) {
    reading = Reading {
      at: autumn_date(0).start_of_day() + 1h * hour,
      temperature: temperature else continue,
    }

    readings.add_to_batch(edit batch, "north", [reading])
  }

  _ = readings.save(edit state, viewer("ann"), batch)
  add_backfill(edit state, "whole", ["north"], 0, 3)
  _ = step(edit state, "whole")
  first = state.results.all().to_list()
  expect first.size == 4

  _ = readings.save(edit state, viewer("ann"), batch)
  for number in reverse 0..4 {
    add_backfill(edit state, "{number}", ["north"], number, number)
    _ = step(edit state, "{number}")
  }

  expect state.results.all().to_list() == first
}
