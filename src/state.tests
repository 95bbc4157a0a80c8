// These tests break each rule in `State.rules` on purpose. The routes never do, so nothing else
// would notice if a rule were weakened or removed.
import ./samples { nth_date, put_block, usual }

const settings = Settings { zone: "UTC", thresholds: usual }

const not_own = "an estate can change only its own rows"
const block_not_noted = "a change to a block raises its revision"
const readings_not_noted = "a change to readings raises their block's revision"

// Returns the first rule that stops `estate` from making this edit, or "" if none does. It starts
// from a State in which Ann has block 0, with readings for day 9.
fn refusal(estate: Str, make_edit: fn(edit State)) -> Text {
  var before = State {}
  put_block(edit before, "ann", "0")
  add_row(edit before, :readings, "ann", 9)
  var after = copy before, tx = saved_state.fake_tx(estate, Moment.epoch())
  make_edit(edit after)
  saved_state.run_rules(before, after, edit tx)
  (tx.broken_rule else return "").text()
}

type DiskTable = readings | results | backfills

fn add_row(edit state: State, kind: DiskTable, estate: Str, number: Int) {
  date = nth_date(number)
  match kind {
    :readings => state.readings.put((estate, "0", date), Private<DayOfReadings>(estate, []))
    :results => {
      result = DayResult { zone: "UTC", totals: totals.add_up([], settings.thresholds) }
      state.results.put((estate, "0", date), Private(estate, result))
    }
    :backfills => {
      backfill = Backfill { blocks: ["0"], dates: DateRange { from: date, to: date } }
      state.backfills.put((estate, "{number}"), Private(estate, backfill))
    }
  }
}

test "an estate can change only its own readings, results and backfills" {
  kind = each(DiskTable.all)
  expect refusal("ann", state => {
    add_row(edit state, kind, "ann", 0)
    put_block(edit state, "ann", "0", revision: 1)
  }) == ""

  expect refusal("bo", state => add_row(edit state, kind, "ann", 0)) == not_own
}

test "an estate can change only its own blocks" {
  expect refusal("ann", state => state.blocks.remove(("ann", "0"))) == ""
  expect refusal("bo", state => state.blocks.remove(("ann", "0"))) == not_own
  expect refusal("bo", state => put_block(edit state, "ann", "1")) == not_own

  anns = Private("ann", Block { settings, revision: 0 })
  expect refusal("bo", state => state.blocks.insert(("bo", "1"), anns)) == not_own
}

test "new settings need a higher revision" {
  (revision, expected) = each((1, ""), (0, block_not_noted), (-1, block_not_noted))
  moved = Block { settings: Settings { ..settings, zone: "Europe/Paris" }, revision }
  expect refusal("ann", state => state.blocks.put(("ann", "0"), Private("ann", moved))) == expected
}

test "a block can't be removed by itself" {
  expect refusal("ann", state => {
    state.blocks.remove(("ann", "0"))
    put_block(edit state, "ann", "1")
  }) == block_not_noted
}

type ReadingsEdit = add | correct | remove

test "a change to readings needs a higher revision of the same block" {
  change = each(ReadingsEdit.all)
  (raised_block, expected) = each(("0", ""), ("1", readings_not_noted))
  key: DayKey = ("ann", "0", nth_date(9))
  reading = Reading { at: nth_date(9).start_of_day(), temperature: 4 }
  expect refusal("ann", state => {
    match change {
      :add => add_row(edit state, :readings, "ann", 0)
      :correct => state.readings.put(key, Private<DayOfReadings>("ann", [reading]))
      :remove => state.readings.remove(key)
    }

    put_block(edit state, "ann", raised_block, revision: 1)
  }) == expected
}

test "readings can't be added without their block" {
  expect refusal("bo", state => add_row(edit state, :readings, "bo", 0)) == readings_not_noted
}

test "an estate has at most 500 blocks" {
  expect refusal("ann", state => for i in 1..500 { put_block(edit state, "ann", "{i}") }) == ""
  expect refusal("ann", state => for i in 1..501 { put_block(edit state, "ann", "{i}") })
    == "An estate can have at most 500 blocks."
}

// slow/quotas.stet reaches the last two of these in the built server.
expect estate_quota == Quota { blocks: 500, days_of_readings: 5_000_000, backfills: 1_000_000 }

fn quota_refusal(state: State, estate: Str) -> Text {
  var tx = saved_state.fake_tx(estate, Moment.epoch())
  state.guard_quota(edit tx, Quota { blocks: 2, days_of_readings: 5, backfills: 3 })
  (tx.broken_rule else return "").text()
}

test "an estate can fill its quota but not pass it, whatever other estates have" {
  (kind, limit, message) = each(
    (
      DiskTable.readings,
      5,
      "An estate can have at most 5,000,000 days of readings, over all its blocks.",
    ),
    (DiskTable.backfills, 3, "An estate can ask for at most 1,000,000 backfills."),
  )

  var state = State {}
  for estate in ["ann", "anna"] {
    for number in 0..2 { put_block(edit state, estate, "{number}") }
    for number in 0..limit { add_row(edit state, kind, estate, number) }
    for number in 0..9 { add_row(edit state, :results, estate, number) }
  }

  expect quota_refusal(state, "ann") == ""
  add_row(edit state, kind, "anna", limit)
  expect quota_refusal(state, "anna") == message
  expect quota_refusal(state, "ann") == ""
}

test "days of readings are counted over all of an estate's blocks" {
  var state = State {}
  for number in 0..5 { add_row(edit state, :readings, "ann", number) }
  state.readings.put(("ann", "1", nth_date(0)), Private<DayOfReadings>("ann", []))
  expect quota_refusal(state, "ann").contains("days of readings")
}

test "a removed estate's rows are deleted, and nobody else's are" {
  var state = State {}, tx = saved_state.fake_tx("ann", Moment.epoch())
  for estate in ["ann", "bo"] {
    put_block(edit state, estate, "0")
    SliceJobs {}.add(edit tx, estate, NextSlice { estate, backfill: "0" })
    for kind in DiskTable.all {
      for number in 0..1_200 { add_row(edit state, kind, estate, number) }
    }
  }

  // It takes several changes, and the rules have to let each through.
  loop {
    before = copy state
    if not state.remove_estate(edit tx, "ann") { break }
    saved_state.run_rules(before, state, edit tx)
    expect tx.broken_rule is none
  }

  expect SliceJobs {}.count_for(tx, "ann") == 0 and SliceJobs {}.count_for(tx, "bo") == 1
  expect state.blocks.size() == 1 and state.blocks.has(("bo", "0"))
  expect state.readings.size() == 1_200 and state.readings.count_under("bo") == 1_200
  expect state.results.size() == 1_200 and state.results.count_under("bo") == 1_200
  expect state.backfills.size() == 1_200 and state.backfills.count_under("bo") == 1_200
}
