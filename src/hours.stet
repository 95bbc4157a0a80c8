// Fills the gaps in one day's hourly temperatures. Nothing here is given another day's hours.
import ./weather { Celsius }

pub type Hour = measured(Celsius) | estimated(Celsius) | missing

pub fn Hour.temperature(self) -> Celsius? {
  match self {
    :measured(temperature) | :estimated(temperature) => temperature
    :missing => none
  }
}

// Whether the gap that `at` is in runs to the start of the day or to its end.
spec fn reaches_midnight(measured: [Celsius?], at: Int) -> Bool {
  (every i in 0..measured.size {
    if i <= at { measured[i] is none }
  })
    or (every i in 0..measured.size {
      if i >= at { measured[i] is none }
    })
}

// Whether `left` and `right` are measured hours with nothing but a gap between them.
spec fn are_neighbors(measured: [Celsius?], left: Int, right: Int) -> Bool {
  0 <= left < right < measured.size
    and measured[left] is not none
    and measured[right] is not none
    and every i in left + 1..right { measured[i] is none }
}

// Returns one hour of a day, in which `measured` is none for each hour that has no reading.
fn hour_at(measured: [Celsius?], at: Size) -> Hour {
  require at < measured.size

  // What was measured is kept, and nothing else is passed off as measured.
  claim if measured[at] is some(t) { result == :measured(t) } else { result is not :measured(_) }

  // A gap is filled unless it reaches midnight.
  claim (result is :missing) == reaches_midnight(measured, at)

  // An estimate is on the line between its neighbors, and is never warmer or colder than both.
  claim every left in 0..at {
    every right in at + 1..measured.size {
      if are_neighbors(measured, left, right)
          and measured[left] is some(a)
          and measured[right] is some(b) {
        result is :estimated(t)
          and t.units == a.units + ((b.units - a.units) * (at - left)).floor_div(right - left)
          and min(a, b) <= t <= max(a, b)
      }
    }
  }

  if measured[at] is some(temperature) { return :measured(temperature) }
  left = measured[..at].find_last_where(hour => hour is not none) else return :missing
  right = at + (measured[at..].find_where(hour => hour is not none) else return :missing)
  (some(earlier), some(later)) =
    (measured[left], measured[right]) else panic("both were just found")

  // Rounding down means that an hour is below a frost threshold exactly when the true line is.
  rise = ((later.units - earlier.units) * (at - left)).floor_div(right - left)
  :estimated(Celsius.units(earlier.units + rise))
}

pub fn fill_gaps(measured: [Celsius?]) -> List<Hour> {
  claim result.size == measured.size
  claim every at in 0..measured.size { result[at] == hour_at(measured, at) }

  // So an hour is left missing exactly when the day's first hour or its last has no reading.
  claim if not measured.is_empty() {
    result.any(hour => hour is :missing)
      == (measured[0] is none or measured[measured.size - 1] is none)
  }

  List.filled_by(measured.size, at => hour_at(measured, at))
}

// Whether these are the same hours, except perhaps for those that were missing.
pub spec fn keeps_known(before: [Hour], after: [Hour]) -> Bool {
  after.size == before.size
    and every at in 0..before.size { before[at] is :missing or after[at] == before[at] }
}

// Readings for missing hours change no other hour, not even an estimate.
pub proof fn known_hours_stay(before: [Celsius?], after: [Celsius?]) {
  require after.size == before.size
  require every at in 0..before.size {
    fill_gaps(before)[at] is :missing or after[at] == before[at]
  }

  claim keeps_known(fill_gaps(before), fill_gaps(after))

  prove every at in 0..before.size {
    hour_at(before, at) is :missing or hour_at(after, at) == hour_at(before, at)
  } by {
    known_hour_stays(before, after, at)
  }
}

proof fn known_hour_stays(before: [Celsius?], after: [Celsius?], at: Size) {
  require at < before.size == after.size
  require every i in 0..before.size { reaches_midnight(before, i) or after[i] == before[i] }

  claim hour_at(before, at) is :missing or hour_at(after, at) == hour_at(before, at)

  if before[at] is none
      and before[..at].find_last_where(hour => hour is not none) is some(left)
      and before[at..].find_where(hour => hour is not none) is some(gap) {
    // An estimate keeps its neighbors, since no hour between them was missing.
    prove every i in left..at + gap + 1 { after[i] == before[i] }
  }
}
