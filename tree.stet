// The shared layouts, and the transitions between them.
//
// A record that's built one key at a time passes through a layout for each prefix of its keys. So
// that n keys don't cost n lists, a layout is the first few keys of a chain, and all the layouts
// along a chain share its keys. Where a record adds a different key than its chain has next,
// another chain forks off.
//
// This file has the types and the lookups, and the parts in tree/ have all that changes them.

part tree/transitions, tree/rewrites, tree/sweep, tree/uses, proofs/tree

import ./contents { are_distinct, are_positions, with_key_renamed, without_items, without_keys }
import ./dictionary { Dictionary, Digest, KeyId }
import ./positions { Positions, absent, is_listed, is_within_table, listing }

// The first `size` keys of a chain. A key's position among them is the position of its value.
pub data Layout { chain: u32, size: u16 }

pub const no_keys = Layout { chain: 0, size: 0 }

pub fn Layout.number(self) -> Int { Int(@chain) * (1 << 16) + @size }

type Chain {
  keys: List<KeyId> = [],
  // The layout that this chain forks from. The chain starts with a copy of that layout's keys, so
  // that a lookup never needs a second chain, but its own layouts are only the longer ones.
  parent: Layout? = none,
  // This saves a lookup in `forks` for each key that's added to a new chain.
  has_had_fork: Bool = false,
}

// The chains that fork, by the number of their parent and their first key after it.
type Forks = Map<(Int, KeyId), u32>

// A chain that was dropped is left empty, and its number waits in `vacant` for the next fork.
pub type Tree {
  pub readonly dictionary: Dictionary,
  positions: Positions,
  chains: List<Chain>,
  vacant: List<u32>,
  forks: Forks,
}
  // The chains and the forks agree, so there's one way to reach each list of keys.
  claim are_linked(@chains, @forks, [])
  claim are_vacant(@chains, @vacant)
  claim are_indexed(@chains, @dictionary, @positions)

pub fn Tree.new() -> Tree {
  claim result.is_within(0)

  Tree {
    dictionary: Dictionary.new(),
    positions: Positions.new(),
    chains: [Chain {}],
    vacant: [],
    forks: Map(),
  }
}

pub fn Tree.key_ids(self, layout: Layout) -> [KeyId] { @chains[layout.chain].keys[..layout.size] }

pub fn Tree.key_at(self, layout: Layout, at: Int) -> Str {
  claim if @has(layout) { @keys(layout).get(at) == result }

  @dictionary.text(@key_ids(layout)[at])
}

// Whether the key has a number, as it does if it's in any layout, even an unused one.
pub fn Tree.has_key(self, key: Str) -> Bool {
  claim result != @dictionary.lacks(key)

  @dictionary.find(key, Digest.of(key)) is not none
}

pub inline fn Tree.position(self, layout: Layout, key: Str) -> Int? {
  claim if @has(layout) { result == @keys(layout).find(key) }

  @position_of_id(layout, try @dictionary.find(key, Digest.of(key)))
}

pub inline fn Tree.position_of_id(self, layout: Layout, key: KeyId) -> Int? {
  claim if @has(layout) and @dictionary.key(key) is some(text) {
    result == @keys(layout).find(text)
  }

  proof same_position(self, layout.chain, key)
  at = @quick_position(layout.chain, key) else @search(layout.chain, key)
  if at < layout.size { Int(at) } else { none }
}

// Returns the key's position in the chain if the table has it, or a number that's beyond the
// chain's end if the table shows that it isn't there.
pub inline fn Tree.quick_position(self, chain: u32, key: KeyId) -> u16? {
  claim if result is some(at) { at == @position_in_chain(chain, key) }

  try @dictionary.column(key).get(chain)
}

fn Tree.search(self, chain: u32, key: KeyId) -> u16 {
  claim result == @position_in_chain(chain, key)

  @positions.search(@dictionary.column(key), chain, @chains[chain].keys, key)
}

pub fn Tree.chain_count(self) -> Int { @chains.size - @vacant.size }

// Every chain's number is below this.
pub fn Tree.chain_limit(self) -> Size { @chains.size }

// Each key that a chain didn't copy from its parent ends one layout, and `no_keys` is one more.
pub fn Tree.layout_count(self) -> Int {
  1 + @chains.sum(chain => chain.keys.size - (chain.parent?.size else 0))
}
