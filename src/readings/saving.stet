// Saves a batch of readings, by merging them into their days' rows.
part of readings

// Readings that have just arrived, by block and UTC date, in the order that they were sent.
pub type Batch = Map<(Text, time.Date), List<Reading>>

spec fn listed(batch: Batch, key: (Text, time.Date)) -> [Reading] { batch.get(key) else [] }

pub fn add_to_batch(edit batch: Batch, block: Str, readings: [Reading]) {
  // Each reading goes under its own block and date, after those that were sent before it.
  claim every key: (Text, time.Date) {
    listed(batch, key)
      == listed(old batch, key)
        + readings.filter(reading => key.0 == block and key.1 == time.date(reading.at))
  }

  for done, reading in readings {
    invariant every key: (Text, time.Date) {
      listed(batch, key)
        == listed(old batch, key)
          + readings[..done].filter(it => key.0 == block and key.1 == time.date(it.at))
    }

    batch.get_or_insert((block, time.date(reading.at)), []).push(reading)
  }
}

// The last of these readings that's of this instant.
spec fn latest_at(readings: [Reading], at: Moment) -> Reading? {
  claim if result is some(found) { found.at == at and readings.has(found) }
  claim (result is none) == readings.all(reading => reading.at != at)

  last = try readings.last()
  if last.at == at { last } else { latest_at(readings[..readings.size - 1], at) }
}

// Whether `row` has the last reading that was sent for each instant and no others, in time order.
spec fn is_row_for(row: [Reading], sent: [Reading]) -> Bool {
  row.strictly_sorted((a, b) => a.at < b.at)
    and every reading: Reading { row.has(reading) == (latest_at(sent, reading.at) == reading) }
}

// Whether an instant is given a temperature, and has another too, either stored or arriving.
spec fn is_conflict(stored: [Reading], arriving: [Reading], at: Moment) -> Bool {
  any given in arriving {
    given.at == at
      and (arriving.any(other => other.at == at and other.temperature != given.temperature)
        or (latest_at(stored, at) is some(was) and was.temperature != given.temperature))
  }
}

// How many readings a batch's days may hold in all, with its own. Each of those days is rewritten
// whole, while other writers wait. This is two full days for each of an estate's 500 blocks.
const max_rewritten = 1_440_000

// Returns the batch's conflicts. Call this in a change, since it may fail after it has saved part
// of the batch.
pub fn save(edit state: State, viewer: Viewer, batch: Batch) -> Conflicts {
  // The batch's readings are merged into their own days, and no other day changes.
  claim if succeeds {
    every key: DayKey {
      if key.0 == viewer.estate() and batch.has((key.1, key.2)) {
        is_row_for(
          stored_on(state, viewer, key.1, key.2),
          stored_on(old state, viewer, key.1, key.2) + listed(batch, (key.1, key.2)),
        )
      } else {
        identical(state.readings.row(key), (old state).readings.row(key))
      }
    }
  }

  // It returns the batch's conflicts, and no other instants.
  claim if succeeds {
    every block: Text {
      every at: Moment {
        is_counted(result, block, at) == any date: time.Date {
          is_conflict(stored_on(old state, viewer, block, date), listed(batch, (block, date)), at)
        }
      }
    }
  }

  // No stored temperature is changed without its instant being counted.
  claim if succeeds {
    every key: (Text, time.Date) {
      (block, date) = key
      every at: Moment {
        if latest_at(stored_on(old state, viewer, block, date), at) is some(was) {
          stored_on(state, viewer, block, date).has(was) or is_counted(result, block, at)
        }
      }
    }
  }

  // Other estates wait for this, so its work is bounded, even if the batch is refused in the end.
  claim before merged(_, _) {
    merged.calls.sum(call => call.result?.readings.size else 0) <= 1_440_000
  }

  claim if succeeds {
    merged.calls.sum(call => call.result?.readings.size else 0) <= 1_440_000
  }

  estate = viewer.estate()
  var rewritten = 0, conflicts = Conflicts()
  for (block, date), arriving in batch {
    invariant merged.calls.sum(call => call.result?.readings.size else 0)
      == rewritten
      <= max_rewritten
    invariant every key: DayKey {
      if key.0 == estate and batch.has((key.1, key.2)) and not _rest.has((key.1, key.2)) {
        state.readings.row(key)?.owner == estate
          and is_row_for(
            stored_on(state, viewer, key.1, key.2),
            stored_on(old state, viewer, key.1, key.2) + listed(batch, (key.1, key.2)),
          )
      } else {
        identical(state.readings.row(key), (old state).readings.row(key))
      }
    }

    invariant every name: Text {
      every at: Moment {
        is_counted(conflicts, name, at) == any done: time.Date {
          not _rest.has((name, done))
            and is_conflict(
              stored_on(old state, viewer, name, done),
              listed(batch, (name, done)),
              at,
            )
        }
      }
    }

    merge = merged(on_date(state, viewer, block, date), arriving)
    conflicts.get_or_insert(block, Set()).extend(merge.conflicts)
    day = DayOfReadings.of(take merge.readings) else fail error.conflict(
      "A block can have at most 1,440 readings in a day.",
      code: "too_many_readings",
    )

    rewritten += day.size
    if rewritten > max_rewritten {
      fail error.new(
        413,
        "The days that a batch adds to can hold at most 1,440,000 readings in all. Split it up.",
        code: "days_too_full",
      )
    }

    state.readings.put((estate, block, date), Private(estate, day))
  }

  names = Set.of(batch.map((key, _) => key.0))
  prove every key, _ in batch { names.has(key.0) }
  for name in names {
    invariant every key: (Text, Text) {
      if key.0 == estate and names.has(key.1) and not _rest.has(key.1) {
        is_newer(viewer, (old state).blocks.row(key), state.blocks.row(key))
          and state.blocks.row(key)?.owner == estate
      } else {
        identical(state.blocks.row(key), (old state).blocks.row(key))
      }
    }

    raise_revision(edit state, viewer, name)
  }

  conflicts
}

// `conflicts` has an instant once for each time that its temperature changed.
data Merged { readings: List<Reading>, conflicts: List<Moment> }

// A later reading replaces an earlier one of the same instant, so a file can safely be sent again.
fn merged(stored: [Reading], arriving: [Reading]) -> Merged {
  claim is_row_for(result.readings, stored + arriving)
  claim every at: Moment {
    result.conflicts.has(at) == is_conflict(stored, arriving, at)
  }

  claim every at: Moment {
    if latest_at(stored, at) is some(was) { result.readings.has(was) or result.conflicts.has(at) }
  }

  var latest = Map<Moment, Reading>(), conflicts = List<Moment>()
  for done, reading in stored {
    invariant every at: Moment { latest.get(at) == latest_at(stored[..done], at) }

    latest[reading.at] = reading
  }

  for done, reading in arriving {
    invariant every at: Moment { latest.get(at) == latest_at(stored + arriving[..done], at) }
    invariant every at: Moment {
      conflicts.has(at) == is_conflict(stored, arriving[..done], at)
    }

    invariant every at: Moment {
      latest.get(at) == (latest_at(arriving[..done], at) else latest_at(stored, at))
    }

    if latest.put(reading.at, reading) is some(replaced) and replaced != reading {
      conflicts.push(reading.at)
    }
  }

  Merged { readings: latest.values().sorted_by(reading => reading.at), conflicts }
}

// So however a day's readings are split into batches, its row is the row for all of them.
pub proof fn batches_add_up(
  sent: [Reading],
  stored: [Reading],
  arriving: [Reading],
  saved: [Reading],
) {
  require is_row_for(stored, sent), is_row_for(saved, stored + arriving)

  claim is_row_for(saved, sent + arriving)

  // The stored row stands in for all that was sent, with or without the new batch after it.
  prove every at: Moment { latest_at(stored, at) == latest_at(sent, at) }
  prove every at: Moment {
    latest_at(stored + arriving, at) == latest_at(sent + arriving, at)
  } by {
    latest_of_both(stored, arriving, at)
    latest_of_both(sent, arriving, at)  // The other side splits in the same way.
  }
}

proof fn latest_of_both(earlier: [Reading], later: [Reading], at: Moment) {
  claim latest_at(earlier + later, at) == (latest_at(later, at) else latest_at(earlier, at))

  if not later.is_empty() { latest_of_both(earlier, later[..later.size - 1], at) }
}

// The same readings make the same row, in whatever order and however often they were sent. Only a
// correction, which is a second temperature for one instant, makes the order matter.
pub proof fn arrival_is_ignored(a: [Reading], sent_a: [Reading], b: [Reading], sent_b: [Reading]) {
  require is_row_for(a, sent_a), is_row_for(b, sent_b)
  require every reading: Reading { sent_a.has(reading) == sent_b.has(reading) }
  require every one in sent_a {
    every other in sent_a { one.at != other.at or one == other }
  }

  claim a == b

  // Both rows have the same readings, and there's only one way to sort those.
  prove every at: Moment { latest_at(sent_a, at) == latest_at(sent_b, at) }

  same_members_sorted(a, b, (x, y) => x.at < y.at)
}
