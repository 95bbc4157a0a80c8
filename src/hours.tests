fn on_day(day: Int) -> time.Date? { time.Date.of(2010, 11, day) }

// Fills a day on which the clock only showed one date.
fn filled(temperatures: [Celsius?]) -> List<Hour> {
  fill_gaps(temperatures.map(hour => hour.map(temperature => Mean {
    temperature,
    date: on_day(7),
  })))
}

test "a gap is filled along the line between its neighbors" {
  expect filled([10, none, none, 4, none, 5])
    == [:measured(10), :estimated(8), :estimated(6), :measured(4), :estimated(4.5), :measured(5)]
}

test "a gap that reaches either midnight is left missing" {
  expect filled([none, none, 3, none, 5, none])
    == [:missing, :missing, :measured(3), :estimated(4), :measured(5), :missing]
}

test "a day with one reading or none has nothing to fill from" {
  expect filled([none, 7, none]) == [:missing, :measured(7), :missing]
  expect filled([none, none]) == [:missing, :missing]
  expect filled([]) == []
}

test "an estimate that's barely below zero isn't rounded up to it" {
  expect filled([0, none, none, -0.01])[1] == :estimated(-0.01)
  expect filled([-0.01, none, none, 0])[2] == :estimated(-0.01)
}

test "the widest gap between the furthest temperatures is filled" {
  var measured = List<Celsius?>.filled(25, none)
  measured[0] = -90
  measured[24] = 70
  expect filled(measured)[12] == :estimated(-10)
}

test "a gap is left missing unless both its neighbors show the same date" {
  (earlier, later) = each<(time.Date?, time.Date?)>(
    (on_day(6), on_day(7)),
    (on_day(7), on_day(6)),
    (none, on_day(7)),
    (none, none),
  )
  expect fill_gaps([
    Mean { temperature: 1, date: earlier },
    none,
    Mean { temperature: 3, date: later },
  ]) == [:measured(1), :missing, :measured(3)]
}
