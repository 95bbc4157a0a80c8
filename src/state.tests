// These tests break each rule in `State.rules` on purpose. The routes never do, so nothing else
// would notice if a rule were weakened or removed.

const settings = Settings { zone: "UTC", thresholds: Thresholds { base: 10, cap: 30, frost: 0 } }

// Returns whether the rules let `estate` make this edit, starting from a State in which Ann has one
// block.
fn is_allowed(estate: Str, make_edit: fn(edit State)) -> Bool {
  var before = State {}
  add_block(edit before, "ann", 0)
  var after = copy before, tx = saved_state.fake_tx(estate, Moment.epoch())
  make_edit(edit after)
  saved_state.run_rules(before, after, edit tx)
  tx.broken_rule is none
}

fn add_block(edit state: State, estate: Str, number: Int) {
  state.blocks.put((estate, "{number}"), Private(estate, Block { settings, revision: 0 }))
}

type DiskTable = readings | results | backfills

fn add_row(edit state: State, kind: DiskTable, estate: Str, number: Int) {
  date = time.date(Moment.epoch() + 24h * number)
  match kind {
    :readings => state.readings.put((estate, "0", date), Private<DayOfReadings>(estate, []))
    :results => {
      result = DayResult { zone: "UTC", totals: totals.add_up([], settings.thresholds) }
      state.results.put((estate, "0", date), Private(estate, result))
    }
    :backfills => {
      backfill = Backfill { blocks: ["0"], dates: DateRange { from: date, to: date } }
      state.backfills.put((estate, "{number}"), Private(estate, backfill))
    }
  }
}

test "an estate can change only its own readings, results and backfills" {
  kind = each(DiskTable.all)
  expect is_allowed("ann", state => add_row(edit state, kind, "ann", 0))
  expect not is_allowed("bo", state => add_row(edit state, kind, "ann", 0))
}

test "an estate can change only its own blocks" {
  expect is_allowed("ann", state => state.blocks.remove(("ann", "0")))
  expect not is_allowed("bo", state => state.blocks.remove(("ann", "0")))
  expect not is_allowed("bo", state => add_block(edit state, "ann", 1))

  anns = Private("ann", Block { settings, revision: 0 })
  expect not is_allowed("bo", state => state.blocks.insert(("bo", "1"), anns))
}

test "an estate has at most 500 blocks" {
  expect is_allowed("ann", state => for i in 1..500 { add_block(edit state, "ann", i) })
  expect not is_allowed("ann", state => for i in 1..501 { add_block(edit state, "ann", i) })
}

test "a removed estate's rows are deleted, and nobody else's are" {
  var state = State {}, tx = saved_state.fake_tx("ann", Moment.epoch())
  for estate in ["ann", "bo"] {
    add_block(edit state, estate, 0)
    SliceJobs {}.add(edit tx, estate, NextSlice { estate, backfill: "0" })
    for kind in DiskTable.all {
      for number in 0..1_200 { add_row(edit state, kind, estate, number) }
    }
  }

  while state.remove_estate(edit tx, "ann") {}
  expect SliceJobs {}.count_for(tx, "ann") == 0 and SliceJobs {}.count_for(tx, "bo") == 1
  expect state.blocks.size() == 1 and state.blocks.has(("bo", "0"))
  expect state.readings.size() == 1_200 and state.readings.count_under("bo") == 1_200
  expect state.results.size() == 1_200 and state.results.count_under("bo") == 1_200
  expect state.backfills.size() == 1_200 and state.backfills.count_under("bo") == 1_200
}
