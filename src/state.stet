// The stored data, and the rules that it follows. Each change is synced to disk before its response
// is sent.
import json { Json }
import time
import server/jobs
import server/private_rows { Private }
import server/saved_state { Tx }
import server/store
import ./access { Viewer }
import ./totals { DegreeDays, Totals }
import ./weather { DateRange, Reading, Thresholds }

// How much one estate may store.
data Quota { blocks: Int, days_of_readings: Int, backfills: Int }

const estate_quota = Quota { blocks: 500, days_of_readings: 5_000_000, backfills: 1_000_000 }

const name_bytes = ascii_set("abcdefghijklmnopqrstuvwxyz0123456789-_")

// The name of a block or a target. A block's is used as it is in paths and forms, so it has nothing
// that would need escaping.
pub type Name = Text
  where 1 <= it.size <= 64 and it.skip(0, name_bytes) == it.size,
    "must be 1 to 64 lower-case letters, digits, - or _"

// What a block's days are worked out with. `zone` is a name that tzdata has.
pub data Settings { zone: Text, thresholds: Thresholds }

pub type TargetHeat = DegreeDays where 0.01 <= it <= 99_999.99

// A heat total that a manager is waiting for, such as the one for harvest.
pub data Target { name: Name, degree_days: TargetHeat }
pub Target is Json

pub type Targets = List<Target> where it.size <= 10, "can have at most 10 targets"

// `State.rules` has any change to a block's settings or readings raise its revision. That's how a
// backfill knows that what it has just worked out is out of date.
pub data Block { settings: Settings, revision: Int, targets: Targets = [] }

// Returns the block with its next revision.
pub fn Block.revised(take self) -> Block { Block { ..self, revision: @revision + 1 } }

// One a minute, in order of time.
pub type DayOfReadings = List<Reading> where it.size <= 1_440

// This says nothing of when it was made, so the same readings always store the same row.
pub data DayResult { zone: Text, totals: Totals }

pub data Backfill { blocks: List<Text>, dates: DateRange, days_done: Size = 0 }

// Each block's days count separately.
pub fn Backfill.day_count(self) -> Int { @blocks.size * @dates.size() }

pub fn Backfill.is_done(self) -> Bool { @days_done == @day_count() }

pub data NextSlice { estate: Text, backfill: Text }
pub NextSlice is Json { is_saved = true }

// Each unfinished backfill has exactly one job here, whose owner is its estate.
pub data SliceJobs {}

pub SliceJobs is jobs.Queue {
  name = "slices"
  Value = NextSlice
}

// An estate, one of its blocks, and a date.
pub type DayKey = (Text, Text, time.Date)

// Every key begins with the estate's id, and every row is private to that estate.
pub type State {
  pub blocks: store.Table<(Text, Text), Private<Block>> = store.Table(),

  // These are by UTC date, so they needn't move when a block's zone is corrected.
  pub readings: store.Table<DayKey, Private<DayOfReadings>, store.OnDisk> = store.Table(),

  // These are by local date.
  pub results: store.Table<DayKey, Private<DayResult>, store.OnDisk> = store.Table(),
  pub backfills: store.Table<(Text, Text), Private<Backfill>, store.OnDisk> = store.Table(),
}

pub State is store.Tables

pub const database = saved_state.Database<State>.new()

// Deletes some of a removed estate's rows, and returns whether there may be more. The library calls
// it as that estate.
pub fn State.remove_estate(edit self, edit tx: Tx, _estate: Str) -> Bool {
  // A new table won't compile until it's listed here.
  State { blocks: _, readings: _, results: _, backfills: _ } = self
  SliceJobs {}.remove_for(edit tx, tx.user_id)
  removed = @blocks.remove_range(:under(tx.user_id)).size
    + @readings.remove_range(:under(tx.user_id), limit: 500).size
    + @results.remove_range(:under(tx.user_id), limit: 500).size
    + @backfills.remove_range(:under(tx.user_id), limit: 500).size
  removed > 0
}

pub State is saved_state.Stored {
  keeps_members = true
  keeps_jobs = true

  // This runs after every change, whichever route or job made it. If a rule is broken, nothing is
  // saved.
  fn rules(before: State, after: State, edit tx: Tx) {
    // A new table won't compile until it's listed here.
    State { blocks, readings, results, backfills } = after
    estate = tx.user_id

    only_own_rows = blocks.all_changes(before.blocks, (key, _, row) => is_own(estate, key.0, row))
      and readings.all_changes(before.readings, (key, _, row) => is_own(estate, key.0, row))
      and results.all_changes(before.results, (key, _, row) => is_own(estate, key.0, row))
      and backfills.all_changes(before.backfills, (key, _, row) => is_own(estate, key.0, row))
    kept = tx.keeps_rule("an estate can change only its own rows", only_own_rows)
    proved require kept

    // A block that was removed and added again could repeat a revision, so blocks only go together.
    viewer = access.writer_for(tx)
    revisions_rise = blocks.all_changes(before.blocks, (_, was, now) => {
      if now is none { blocks.count_under(estate) == 0 } else { is_newer(viewer, was, now) }
    })

    kept_blocks = tx.keeps_rule("a change to a block raises its revision", revisions_rise)
    proved require kept_blocks

    // A removed estate's readings are deleted after its blocks.
    readings_are_noted = readings.all_changes(before.readings, ((owner, name, _), _, row) => {
      block = blocks.get((owner, name))
      (block is none and row is none) or is_newer(viewer, before.blocks.get((owner, name)), block)
    })

    kept_readings =
      tx.keeps_rule("a change to readings raises their block's revision", readings_are_noted)
    proved require kept_readings

    after.guard_quota(edit tx, estate_quota)
  }
}

// The quota is a parameter so that a test can reach a small one.
fn State.guard_quota(self, edit tx: Tx, quota: Quota) {
  tx.guard_rule(
    "an estate has at most 500 blocks",
    @blocks.count_under(tx.user_id) <= quota.blocks,
    message: "An estate can have at most 500 blocks.",
  )

  tx.guard_rule(
    "an estate has at most 5,000,000 days of readings",
    @readings.count_under(tx.user_id) <= quota.days_of_readings,
    message: "An estate can have at most 5,000,000 days of readings, over all its blocks.",
  )

  tx.guard_rule(
    "an estate has at most 1,000,000 backfills",
    @backfills.count_under(tx.user_id) <= quota.backfills,
    message: "An estate can ask for at most 1,000,000 backfills.",
  )
}

// Whether a changed row is under the estate's key and, unless it was removed, is private to it.
fn is_own<T>(estate: Str, key_owner: Str, row: Private<T>?) -> Bool {
  key_owner == estate and if row is some(saved) { saved.owner == estate } else { true }
}

// Whether a block has just been added, or has a higher revision than it had.
pub fn is_newer(viewer: Viewer, was: Private<Block>?, now: Private<Block>?) -> Bool {
  later = now else return false
  earlier = was else return true
  viewer.owns(earlier)
    and viewer.owns(later)
    and viewer.open(earlier).revision < viewer.open(later).revision
}
