// Fills the gaps in one day's hourly temperatures. Nothing here is given another day's hours.
import time
import ./weather { Celsius }

pub type Hour = measured(Celsius) | estimated(Celsius) | missing

pub fn Hour.temperature(self) -> Celsius? {
  match self {
    :measured(temperature) | :estimated(temperature) => temperature
    :missing => none
  }
}

// What was measured in an hour. `date` is the one that the clock showed for all its readings. That
// may be the day before's, or none, where clocks went back across midnight.
pub data Mean { temperature: Celsius, date: time.Date? }

// Whether the gap that `at` is in runs to the start of the day or to its end.
spec fn reaches_midnight(measured: [Mean?], at: Int) -> Bool {
  (every i in 0..measured.size {
    if i <= at { measured[i] is none }
  })
    or (every i in 0..measured.size {
      if i >= at { measured[i] is none }
    })
}

// Whether `left` and `right` are measured hours with nothing but a gap between them.
spec fn are_neighbors(measured: [Mean?], left: Int, right: Int) -> Bool {
  0 <= left < right < measured.size
    and measured[left] is not none
    and measured[right] is not none
    and every i in left + 1..right { measured[i] is none }
}

spec fn have_same_date(earlier: Mean?, later: Mean?) -> Bool {
  earlier is some(a) and later is some(b) and a.date is not none and a.date == b.date
}

// Whether `at` is in a gap whose neighbors' readings don't all show one date.
pub spec fn changes_date(measured: [Mean?], at: Int) -> Bool {
  any left in 0..at {
    any right in at + 1..measured.size {
      are_neighbors(measured, left, right) and not have_same_date(measured[left], measured[right])
    }
  }
}

// Returns one hour of a day, in which `measured` is none for each hour that has no reading.
fn hour_at(measured: [Mean?], at: Size) -> Hour {
  require at < measured.size

  // What was measured is kept, and nothing else is passed off as measured.
  claim if measured[at] is some(mean) {
    result == :measured(mean.temperature)
  } else {
    result is not :measured(_)
  }

  // A gap is filled unless it reaches midnight, or its neighbors don't show one date.
  claim (result is :missing) == (reaches_midnight(measured, at) or changes_date(measured, at))

  // An estimate is on the line between its neighbors, and is never warmer or colder than both.
  claim every left in 0..at {
    every right in at + 1..measured.size {
      if are_neighbors(measured, left, right)
          and have_same_date(measured[left], measured[right])
          and measured[left]?.temperature is some(a)
          and measured[right]?.temperature is some(b) {
        result is :estimated(t)
          and t.units == a.units + ((b.units - a.units) * (at - left)).floor_div(right - left)
          and min(a, b) <= t <= max(a, b)
      }
    }
  }

  if measured[at] is some(mean) { return :measured(mean.temperature) }
  left = measured[..at].find_last_where(hour => hour is not none) else return :missing
  right = at + (measured[at..].find_where(hour => hour is not none) else return :missing)
  (some(earlier), some(later)) =
    (measured[left], measured[right]) else panic("both were just found")
  if earlier.date is none or earlier.date != later.date { return :missing }

  // Rounding down means that an hour is below a frost threshold exactly when the true line is.
  (from, to) = (earlier.temperature.units, later.temperature.units)
  :estimated(Celsius.units(from + ((to - from) * (at - left)).floor_div(right - left)))
}

pub fn fill_gaps(measured: [Mean?]) -> List<Hour> {
  claim result.size == measured.size
  claim every at in 0..measured.size { result[at] == hour_at(measured, at) }

  // So an hour is left missing exactly when the day's first hour or its last has no reading, or the
  // date changes around a gap.
  claim if not measured.is_empty() {
    result.any(hour => hour is :missing)
      == (measured[0] is none
        or measured[measured.size - 1] is none
        or any at in 0..measured.size { changes_date(measured, at) })
  }

  List.filled_by(measured.size, at => hour_at(measured, at))
}

// A gap between two measured hours is filled exactly when they show one date.
pub proof fn neighbors_decide(measured: [Mean?], left: Size, at: Size, right: Size) {
  require left < at < right, are_neighbors(measured, left, right)

  claim (fill_gaps(measured)[at] is :estimated(_))
    == have_same_date(measured[left], measured[right])
}

// Whether these are the same hours, except perhaps for those that were missing.
pub spec fn keeps_known(before: [Hour], after: [Hour]) -> Bool {
  after.size == before.size
    and every at in 0..before.size { before[at] is :missing or after[at] == before[at] }
}

// Readings for missing hours change no other hour, not even an estimate.
pub proof fn known_hours_stay(before: [Mean?], after: [Mean?]) {
  require after.size == before.size
  require every at in 0..before.size {
    fill_gaps(before)[at] is :missing or after[at] == before[at]
  }

  claim keeps_known(fill_gaps(before), fill_gaps(after))

  prove every at in 0..before.size {
    hour_at(before, at) is :missing or hour_at(after, at) == hour_at(before, at)
  } by {
    known_hour_stays(before, after, at)
  }
}

proof fn known_hour_stays(before: [Mean?], after: [Mean?], at: Size) {
  require at < before.size == after.size
  require every i in 0..before.size {
    reaches_midnight(before, i) or changes_date(before, i) or after[i] == before[i]
  }

  claim hour_at(before, at) is :missing or hour_at(after, at) == hour_at(before, at)

  if hour_at(before, at) is :estimated(_)
      and before[..at].find_last_where(hour => hour is not none) is some(left)
      and before[at..].find_where(hour => hour is not none) is some(gap) {
    // An estimate keeps its neighbors, since no hour between them was missing.
    prove every i in left..at + gap + 1 { after[i] == before[i] }
  }
}
