// Keeps each block's readings, in a row for each UTC date.
import error
import time
import server/private_rows { Private }
import ./access { Viewer }
import ./state { DayOfReadings, State }
import ./weather { Date, Reading }

// Readings that have just arrived, by block and UTC date, in the order that they were sent.
pub type Batch = Map<(Text, time.Date), List<Reading>>

pub fn add_to_batch(edit batch: Batch, block: Str, readings: [Reading]) {
  for reading in readings {
    batch.get_or_insert((block, time.date(reading.at)), []).push(reading)
  }
}

// Call this in a change, since it may fail after it has saved part of the batch.
pub fn save(edit state: State, viewer: Viewer, batch: Batch) {
  estate = viewer.estate()
  for (block, date), arriving in batch {
    day = DayOfReadings.of(merged(on_date(state, viewer, block, date), arriving))
      else fail error.conflict(
        "A block can have at most 1,440 readings in a day.",
        code: "too_many_readings",
      )

    state.readings.put((estate, block, date), Private(estate, day))
  }

  for name in Set.of(batch.map((key, _) => key.0)) {
    var block = access.block(state, viewer, name)
    block.revision += 1
    state.blocks.put((estate, name), Private(estate, block))
  }
}

// Returns every reading that could be on `date` in some zone, since no zone is a day away from UTC.
pub fn around(state: State, viewer: Viewer, block: Str, date: Date) -> List<Reading> {
  [-1, 0, 1].flat_map(offset => {
    on_date(
      state,
      viewer,
      block,
      date.plus_days(offset) else panic("a Date has days on both sides"),
    )
  })
}

fn on_date(state: State, viewer: Viewer, block: Str, date: time.Date) -> List<Reading> {
  viewer.open(state.readings.get((viewer.estate(), block, date)) else return [])
}

// A later reading replaces an earlier one of the same instant, so a file can safely be sent again.
fn merged(stored: [Reading], arriving: [Reading]) -> List<Reading> {
  var latest = Map<Moment, Reading>()
  for reading in stored { latest[reading.at] = reading }
  for reading in arriving { latest[reading.at] = reading }
  latest.values().sorted_by(reading => reading.at)
}

test "merging keeps one reading for each instant, which is the last to arrive" (
  stored: List<Reading>,
  arriving: List<Reading>,
) {
  once = merged(stored, arriving)
  all = stored + arriving
  expect all.all(
    it => once.filter(kept => kept.at == it.at)
      == [all.last_where(last => last.at == it.at) else it]
  )
  expect once.all(kept => all.has(kept))
  expect merged(once, arriving) == once
}
