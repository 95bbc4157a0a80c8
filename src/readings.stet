// Keeps each block's readings, in a row for each UTC date. Each of its three jobs has a part in
// readings/, and this file has what they share.
import error
import time
import zone { Zone }
import server/private_rows { Private }
import ./access { Viewer }
import ./conflicts { Conflicts, is_counted }
import ./days
import ./state { DayOfReadings, DayKey, State, is_newer }
import ./weather { Date, DateRange, Period, Reading }

part readings/saving, readings/removing, readings/nearby

// The readings that one of the viewer's blocks has for a UTC date.
spec fn stored_on(state: State, viewer: Viewer, block: Str, date: time.Date) -> [Reading] {
  claim result.size <= 1_440

  viewer.sees(state.readings.row((viewer.estate(), block, date))) else []
}

fn on_date(state: State, viewer: Viewer, block: Str, date: time.Date) -> List<Reading> {
  claim result == stored_on(state, viewer, block, date)

  viewer.open(state.readings.get((viewer.estate(), block, date)) else return [])
}

fn raise_revision(edit state: State, viewer: Viewer, name: Str) {
  estate = viewer.estate()
  state.blocks.put((estate, name), Private(estate, access.block(state, viewer, name).revised()))
}
