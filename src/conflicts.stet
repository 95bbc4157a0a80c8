// Tells whoever sent a batch which of its instants had more than one temperature.
import json { Json }
import time { Timestamp }

// The instants that had more than one temperature, by block.
pub type Conflicts = Map<Text, Set<Moment>>

// A Moment would be written with .000 after its seconds.
pub data BlockConflicts { block: Text, instants: Int, first: Timestamp, last: Timestamp }
pub BlockConflicts is Json

// Returns an entry for each block that has any, in order of name.
pub fn summarize(conflicts: Conflicts) -> List<BlockConflicts> {
  conflicts.keys().sorted().filter_map(block => for_block(block, conflicts[block].keys()))
}

fn for_block(block: Str, instants: [Moment]) -> BlockConflicts? {
  BlockConflicts {
    block,
    instants: instants.size,
    first: Timestamp.of(try instants.min()),
    last: Timestamp.of(try instants.max()),
  }
}
