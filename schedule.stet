// Says when unused layouts should next be swept away.
//
// A sweep goes through every slot, chain and key. So the next one waits until the tree has grown in
// proportion to those, which keeps both its time and the unused memory in proportion too.

import ./tree { Tree }

// After a sweep there's always room for this many more chains or bytes, whichever run out first. So
// records that are built and deleted one at a time find their transitions still there.
const spare_chains = 256
const spare_bytes = 4 << 20

// How much growth pays for a visit to one slot, chain or key, even a vacant one. It has to be less
// than a new chain or key adds, or each sweep would leave more of them vacant than the last.
const bytes_per_visit = 16

// A sweep is due once the tree has `max_bytes`, or has both `min_bytes` and `max_chains`.
pub type Schedule { min_bytes: Int, max_bytes: Int, max_chains: Int }

// Plans the next sweep of a tree that's new, or has just been swept.
pub fn Schedule.new(tree: Tree, slot_count: Size) -> Schedule {
  claim not result.is_due(tree)

  visits = slot_count + tree.chain_limit() + tree.dictionary.id_limit()
  min_bytes = 2 * tree.dictionary.bytes + bytes_per_visit * visits
  Schedule {
    min_bytes,
    max_bytes: min_bytes + spare_bytes,
    max_chains: tree.chain_count() + spare_chains,
  }
}

pub inline fn Schedule.is_due(self, tree: Tree) -> Bool {
  bytes = tree.dictionary.bytes
  bytes >= @min_bytes and (bytes >= @max_bytes or tree.chain_count() >= @max_chains)
}
