// Works out how cold one night got, and for how long, from a block's readings.
import zone { Zone }
import ./days
import ./totals { Totals }
import ./weather { Morning, Reading, Thresholds }

// `lowest` is the earliest of the night's coldest readings.
pub data Night { totals: Totals, lowest: Reading? }

// Whether the block's clock is at or after 18:00 the evening before, and before 09:00.
fn is_at_night(at: Moment, local: Zone, morning: Morning) -> Bool {
  clock = local.to_local(at)
  (clock.date == weather.evening_before(morning) and clock.time.hour >= 18)
    or (clock.date == morning and clock.time.hour < 9)
}

// The readings may be in any order, and may include other days'.
pub fn work_out(readings: [Reading], local: Zone, morning: Morning, thresholds: Thresholds) -> Night
    uses nothing {
  // Each day's gaps are filled by themselves, since no estimate may cross midnight. That comes
  // first, since a gap's neighbor may be outside the night.
  both_days = days.timed_hours(readings, local, weather.evening_before(morning))
    + days.timed_hours(readings, local, morning)
  night = both_days.filter(timed => is_at_night(timed.begins, local, morning))
  Night {
    totals: totals.add_up(night.map(timed => timed.hour), thresholds),
    lowest: night
      .flat_map(timed => timed.readings)
      .min_by(reading => (reading.temperature, reading.at)),
  }
}
