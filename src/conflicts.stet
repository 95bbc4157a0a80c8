// Tells whoever sent a batch which of its instants had more than one temperature.
import json { Json }
import time { Timestamp }

// The instants that had more than one temperature, by block.
pub type Conflicts = Map<Text, Set<Moment>>

pub spec fn is_counted(conflicts: Conflicts, block: Str, at: Moment) -> Bool {
  conflicts.get(block) is some(instants) and instants.has(at)
}

spec fn instants_of(conflicts: Conflicts, block: Str) -> [Moment] {
  instants = conflicts.get(block) else return []
  instants.keys()
}

// A Moment would be written with .000 after its seconds.
pub data BlockConflicts { block: Text, instants: Int, first: Timestamp, last: Timestamp }
pub BlockConflicts is Json

spec fn BlockConflicts.sums_up(self, instants: [Moment]) -> Bool {
  @instants == instants.size
    and (any at in instants {
      @first == Timestamp.of(at) and instants.all(other => at <= other)
    })
    and (any at in instants {
      @last == Timestamp.of(at) and instants.all(other => at >= other)
    })
}

// Returns an entry for each block that has any, in order of name.
pub fn summarize(conflicts: Conflicts) -> List<BlockConflicts> {
  claim result.strictly_sorted((a, b) => a.block < b.block)
  claim every entry in result { entry.sums_up(instants_of(conflicts, entry.block)) }
  claim every block, instants in conflicts {
    instants.is_empty() or result.any(entry => entry.block == block)
  }

  blocks = conflicts.keys().sorted()
  prove blocks.strictly_sorted((a, b) => a < b)
  var entries = List<BlockConflicts>()
  for done, block in blocks {
    invariant every entry in entries {
      blocks[..done].has(entry.block) and entry.sums_up(instants_of(conflicts, entry.block))
    }

    invariant every name in blocks[..done] {
      instants_of(conflicts, name).is_empty() or entries.any(entry => entry.block == name)
    }

    entries.push(for_block(block, conflicts[block].keys()) else continue)
  }

  entries
}

fn for_block(block: Str, instants: [Moment]) -> BlockConflicts? {
  claim (result is none) == instants.is_empty()
  claim if result is some(entry) { entry.block == block and entry.sums_up(instants) }

  BlockConflicts {
    block,
    instants: instants.size,
    first: Timestamp.of(try instants.min()),
    last: Timestamp.of(try instants.max()),
  }
}
