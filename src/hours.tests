test "a gap is filled along the line between its neighbors" {
  expect fill_gaps([10, none, none, 4, none, 5])
    == [:measured(10), :estimated(8), :estimated(6), :measured(4), :estimated(4.5), :measured(5)]
}

test "a gap that reaches either midnight is left missing" {
  expect fill_gaps([none, none, 3, none, 5, none])
    == [:missing, :missing, :measured(3), :estimated(4), :measured(5), :missing]
}

test "a day with one reading or none has nothing to fill from" {
  expect fill_gaps([none, 7, none]) == [:missing, :measured(7), :missing]
  expect fill_gaps([none, none]) == [:missing, :missing]
  expect fill_gaps([]) == []
}

test "an estimate that's barely below zero isn't rounded up to it" {
  expect fill_gaps([0, none, none, -0.01])[1] == :estimated(-0.01)
  expect fill_gaps([-0.01, none, none, 0])[2] == :estimated(-0.01)
}

test "the widest gap between the furthest temperatures is filled" {
  var measured = List<Celsius?>.filled(25, none)
  measured[0] = -90
  measured[24] = 70
  expect fill_gaps(measured)[12] == :estimated(-10)
}
