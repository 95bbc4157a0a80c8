// The stored data, and the rules that it follows. Each change is synced to disk before its response
// is sent.
import server/private_rows { Private }
import server/saved_state { Tx }
import server/store
import ./weather { Thresholds }

const max_blocks = 500

const name_bytes = ascii_set("abcdefghijklmnopqrstuvwxyz0123456789-_")

// A name is used as it is in paths and forms, so it has nothing that would need escaping.
pub type BlockName = Text
  where 1 <= it.size <= 64 and it.skip(0, name_bytes) == it.size,
    "must be 1 to 64 lower-case letters, digits, - or _"

// What a block's days are worked out with. `zone` is a name that tzdata has.
pub data Settings { zone: Text, thresholds: Thresholds }

pub data Block { settings: Settings }

// Every key begins with the estate's id, and every row is private to that estate.
pub type State { pub blocks: store.Table<(Text, Text), Private<Block>> = store.Table() }
pub State is store.Tables

pub const database = saved_state.Database<State>.new()

// Deletes a removed estate's rows. The library calls it as that estate.
pub fn State.remove_member(edit self, edit tx: Tx, _member_id: Str) {
  State { blocks: _ } = self  // A new table won't compile until it's listed here.
  _ = @blocks.remove_range(:under(tx.user_id))
}

pub State is saved_state.Stored {
  keeps_members = true

  // This runs after every change, whichever route or job made it. If a rule is broken, nothing is
  // saved.
  fn rules(before: State, after: State, edit tx: Tx) {
    State { blocks } = after  // A new table won't compile until it's listed here.
    estate = tx.user_id

    only_own_rows =
      blocks.all_changes(before.blocks, ((owner, _), _, row) => is_own(estate, owner, row))
    tx.guard_rule("an estate can change only its own rows", only_own_rows)

    tx.guard_rule(
      "an estate has at most 500 blocks",
      blocks.count_under(estate) <= max_blocks,
      message: "An estate can have at most 500 blocks.",
    )
  }
}

// Whether a changed row is under the estate's key and, unless it was removed, is private to it.
fn is_own<T>(estate: Str, key_owner: Str, row: Private<T>?) -> Bool {
  key_owner == estate and if row is some(saved) { saved.owner == estate } else { true }
}
