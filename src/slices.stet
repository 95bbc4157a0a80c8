// Does a backfill a slice at a time. A slice is worked out from a snapshot of the store, and then
// saved along with the backfill's progress, so a restart loses at most that slice.
import time
import tzdata
import server/private_rows { Private }
import ./access { Viewer }
import ./days
import ./readings
import ./state { Backfill, DayResult, DayKey, Settings, State, is_newer }
import ./weather { Date, DateRange, Reading }

// This bounds how long one estate holds a worker, or the store.
const days_per_slice = 100

data WorkedDay { block: Text, date: Date, result: DayResult }

// `revisions` says what each block's revision was when its days were worked out.
pub type Slice { days: List<WorkedDay> = [], revisions: List<(Text, Int)> = [] }

// A result depends on nothing else, such as which backfill made it, or when.
spec fn is_result_for(day: DayResult, settings: Settings, date: Date, nearby: [Reading]) -> Bool {
  day.zone == settings.zone
    and nearby.size <= 3 * 1_440
    and tzdata.load(settings.zone) returns _
    and tzdata.load(settings.zone) is some(local)
    and days.work_out(nearby, local, date, settings.thresholds) returns _
    and day.totals == days.work_out(nearby, local, date, settings.thresholds)
}

// Whether this is the result of a block's settings and readings, as they are in `state`.
spec fn is_up_to_date(day: DayResult, state: State, viewer: Viewer, name: Str, date: Date) -> Bool {
  viewer.sees(state.blocks.row((viewer.estate(), name))) is some(block)
    and is_result_for(day, block.settings, date, readings.stored_around(state, viewer, name, date))
}

spec fn WorkedDay.is_right(self, state: State, viewer: Viewer) -> Bool {
  is_up_to_date(@result, state, viewer, @block, @date)
}

// Whether this is the day at `position` in a backfill, counting from 0.
spec fn WorkedDay.is_at(self, backfill: Backfill, position: Int) -> Bool {
  backfill.blocks.get(position / backfill.dates.size()) == @block
    and time.days_between(backfill.dates.from, @date) == position % backfill.dates.size()
}

// Whether these are the backfill's next hundred days, or all that it has left.
spec fn Slice.comes_next(self, backfill: Backfill) -> Bool {
  @days.size == (backfill.day_count() - backfill.days_done).clamp(0, 100)
    and every index, day in @days { day.is_at(backfill, backfill.days_done + index) }
}

// Whether each day is right for `state`, and the slice has its block's revision there.
spec fn Slice.is_fresh(self, state: State, viewer: Viewer) -> Bool {
  (every day in @days { day.is_right(state, viewer) }) and every day in @days {
    viewer.sees(state.blocks.row((viewer.estate(), day.block))) is some(block)
      and @revisions.has((day.block, block.revision))
  }
}

spec fn Slice.is_overtaken(self, state: State, viewer: Viewer) -> Bool {
  any (name, revision) in @revisions {
    viewer.sees(state.blocks.row((viewer.estate(), name))) is some(block)
      and revision < block.revision
  }
}

// Whether `after` has the result that a block's settings and readings in `before` give for `date`.
spec fn is_backfilled(before: State, after: State, viewer: Viewer, name: Str, date: Date) -> Bool {
  viewer.sees(after.results.row((viewer.estate(), name, date))) is some(day)
    and is_up_to_date(day, before, viewer, name, date)
}

// Works out the days that come next. A backfill goes through each block's dates in turn.
pub fn next(state: State, viewer: Viewer, id: Str) -> Slice {
  claim if succeeds {
    viewer.sees(state.backfills.row((viewer.estate(), id))) is some(backfill)
      and result.comes_next(backfill)
  }

  claim if succeeds and every readings.near(_, _, block, range) returned nearby {
    nearby.is_exact(state, viewer, block, range)
  } {
    result.is_fresh(state, viewer)
  }

  backfill = access.backfill(state, viewer, id)
  end = min(backfill.days_done + days_per_slice, backfill.day_count())
  var slice = Slice {}, at = backfill.days_done
  while at < end {
    invariant at == backfill.days_done + slice.days.size and at <= max(end, backfill.days_done)
    invariant every index, day in slice.days { day.is_at(backfill, backfill.days_done + index) }
    invariant every day in slice.days {
      viewer.sees(state.blocks.row((viewer.estate(), day.block))) is some(block)
        and slice.revisions.has((day.block, block.revision))
    }

    invariant if every readings.near(_, _, block, range) returned nearby {
      nearby.is_exact(state, viewer, block, range)
    } {
      every day in slice.days { day.is_right(state, viewer) }
    }

    (block_index, day_index) = (at / backfill.dates.size(), at % backfill.dates.size())
    count = min(end - at, backfill.dates.size() - day_index)
    dates = DateRange {
      from: backfill.dates.nth(day_index),
      to: backfill.dates.nth(day_index + count - 1),
    }

    slice.add_days(state, viewer, backfill.blocks[block_index], dates)

    // These days don't run past the end of their block's dates.
    prove every position in at..at + count {
      position / backfill.dates.size() == block_index
        and position % backfill.dates.size() == day_index + position - at
    }

    prove every position in at..at + count {
      slice.days[position - backfill.days_done].is_at(backfill, position)
    }

    at += count
  }

  slice
}

fn Slice.add_days(edit self, state: State, viewer: Viewer, name: Str, dates: DateRange) {
  claim if succeeds {
    viewer.sees(state.blocks.row((viewer.estate(), name))) is some(block)
      and @revisions == old @revisions + [(name, block.revision)]
  }

  claim if succeeds {
    @days.size == old @days.size + dates.size()
      and @days[..old @days.size] == old @days
      and every index in 0..dates.size() {
        day = @days[old @days.size + index]
        day.block == name and day.date == dates.nth(index)
      }
  }

  claim if succeeds and every readings.near(_, _, block, range) returned nearby {
    nearby.is_exact(state, viewer, block, range)
  } {
    every index in old @days.size..@days.size { @days[index].is_right(state, viewer) }
  }

  block = access.block(state, viewer, name)
  local =
    tzdata.load(block.settings.zone) else panic("a block's zone was checked when it was saved")
  @revisions.push((name, block.revision))
  nearby = readings.near(state, viewer, name, dates)
  for index in 0..dates.size() {
    invariant @days.size == old @days.size + index and @days[..old @days.size] == old @days
    invariant every done in 0..index {
      day = @days[old @days.size + done]
      day.block == name
        and day.date == dates.nth(done)
        and is_result_for(day.result, block.settings, day.date, nearby.held_around(day.date))
    }

    date = dates.nth(index)
    totals = days.work_out(nearby.around(date), local, date, block.settings.thresholds)
    @days.push(WorkedDay {
      block: name,
      date,
      result: DayResult { zone: block.settings.zone, totals },
    })
  }
}

// Stores what `next` returned for this backfill, and returns the backfill as it now is.
pub fn save(edit state: State, viewer: Viewer, id: Str, take worked: Slice) -> Backfill {
  spec asked = viewer.sees((old state).backfills.row((viewer.estate(), id)))
  spec wanted = (old worked).days
  spec is_next = asked is some(backfill) and (old worked).comes_next(backfill)

  // The backfill moves on by this slice's days, and no other day's result changes.
  claim if succeeds and is_next and asked is some(backfill) {
    result == Backfill { ..backfill, days_done: backfill.days_done + wanted.size }
  }

  claim if succeeds {
    viewer.sees(state.backfills.row((viewer.estate(), id))) == result
  }

  claim if succeeds and is_next {
    every key: DayKey {
      identical(state.results.row(key), (old state).results.row(key))
        or wanted.any(day => day.has_key(viewer, key))
    }
  }

  // Each of them gets the result of its settings and readings as they are now.
  claim if succeeds
      and is_next
      and ((old worked).is_fresh(old state, viewer) or (old worked).is_overtaken(old state, viewer))
      and every readings.near(_, _, block, range) returned nearby {
        nearby.is_exact(old state, viewer, block, range)
      } {
    every day in wanted { is_backfilled(old state, state, viewer, day.block, day.date) }
  }

  // If a block has changed meanwhile, another backfill may already have stored newer results. Doing
  // the slice again here can't be overtaken, however often readings arrive.
  is_current = worked.revisions.all(
    ((name, revision)) => access.block(state, viewer, name).revision == revision
  )
  slice = if is_current { worked } else { next(state, viewer, id) }
  prove if is_next {
    slice.days.size == wanted.size and every i in 0..wanted.size {
      slice.days[i].block == wanted[i].block and slice.days[i].date == wanted[i].date
    }
  }

  prove if is_current { not (old worked).is_overtaken(old state, viewer) }
  store_results(edit state, viewer, slice.days)
  prove if slice.is_fresh(old state, viewer) {
    every day in slice.days { is_backfilled(old state, state, viewer, day.block, day.date) }
  }

  estate = viewer.estate()
  var backfill = access.backfill(state, viewer, id)
  backfill.days_done += slice.days.size
  state.backfills.put((estate, id), Private(estate, backfill))
  backfill
}

spec fn WorkedDay.has_key(self, viewer: Viewer, key: DayKey) -> Bool {
  key == (viewer.estate(), @block, @date)
}

fn store_results(edit state: State, viewer: Viewer, worked: [WorkedDay]) {
  claim every key: DayKey {
    if worked.any(day => day.has_key(viewer, key)) {
      worked.any(
        day => day.has_key(viewer, key) and viewer.sees(state.results.row(key)) == day.result
      )
    } else {
      identical(state.results.row(key), (old state).results.row(key))
    }
  }

  estate = viewer.estate()
  for done, day in worked {
    invariant every key: DayKey {
      if worked[..done].any(it => it.has_key(viewer, key)) {
        worked[..done].any(
          it => it.has_key(viewer, key) and viewer.sees(state.results.row(key)) == it.result
        )
      } else {
        identical(state.results.row(key), (old state).results.row(key))
      }
    }

    state.results.put((estate, day.block, day.date), Private(estate, day.result))
  }
}

// Between `next` and `save`, other changes keep the rules on revisions in `State.rules`. So a slice
// stays right until its revisions show that it may not be, which is what `save` needs.
pub proof fn no_change_goes_unseen(slice: Slice, before: State, after: State, viewer: Viewer) {
  require slice.is_fresh(before, viewer) or slice.is_overtaken(before, viewer)
  require every name: Text {
    key = (viewer.estate(), name)
    is_newer(viewer, before.blocks.row(key), after.blocks.row(key))
      or (identical(before.blocks.row(key), after.blocks.row(key)) and every date: time.Date {
        identical(before.readings.row((key.0, name, date)), after.readings.row((key.0, name, date)))
      })
  }

  claim slice.is_fresh(after, viewer) or slice.is_overtaken(after, viewer)
}
