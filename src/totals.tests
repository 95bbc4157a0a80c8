import ./samples { usual }

test "each hour adds its warmth above the base, up to the cap" {
  totals = add_up([:measured(4), :measured(16), :measured(30), :measured(41)], usual)
  expect totals.degree_days == 11.5  // (0 + 6 + 20 + 20) / 4
  expect totals.status() == :measured
}

test "a hot day gains the cap minus the base, however long it is" {
  expect add_up(List<Hour>.filled(each(23, 24, 25), :measured(45)), usual).degree_days == 20
}

test "degree days are rounded to the nearest hundredth" {
  expect add_up([:measured(11), :measured(10), :measured(10)], usual).degree_days == 0.33
  expect add_up([:measured(12), :measured(10), :measured(10)], usual).degree_days == 0.67
}

test "a frost hour is below the threshold, and may be an estimate" {
  totals = add_up([:measured(0), :measured(-0.01), :estimated(-1), :measured(-2)], usual)
  expect totals.known_frost_hours() == 3
  expect totals.status() == :estimated and totals.estimated_hours == 1
}

test "an incomplete day has the frost that's known, and no degree days" {
  totals = add_up([:measured(-1), :estimated(5), :measured(11), :missing], usual)
  expect totals.status() == :incomplete and totals.missing_hours == 1
  expect totals.degree_days is none and totals.known_frost_hours() == 1
}

test "a day without readings isn't said to be free of frost" {
  expect add_up([:missing, :missing], usual).known_frost_hours() is none
}

test "a day that the calendar skipped adds nothing" {
  totals = add_up([], usual)
  expect totals.degree_days == 0 and totals.known_frost_hours() == 0
}

test "a complete day's range is just its degree days" {
  expect add_up([:measured(12), :estimated(14)], usual).range() == Range { low: 3, high: 3 }
  expect add_up([], usual).range() == Range { low: 0, high: 0 }
}

test "an incomplete day ranges from its missing hours at the base to them at the cap" {
  expect add_up([:missing, :measured(4), :estimated(18), :measured(32)], usual).range()
    == Range { low: 7, high: 12 }
  expect add_up([:missing, :missing], usual).range() == Range { low: 0, high: 20 }
}

test "each end of a range is rounded by itself" {
  // Adding a rounded 6.67 to the low would give 7.34.
  expect add_up([:measured(12), :measured(10), :missing], usual).range()
    == Range { low: 0.67, high: 7.33 }
}
