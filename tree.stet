// The shared layouts, and the transitions between them.
//
// A record that's built one key at a time passes through a layout for each prefix of its keys. So
// that n keys don't cost n lists, a layout is the first few keys of a chain, and all the layouts
// along a chain share its keys. Where a record adds a different key than its chain has next,
// another chain forks off.
//
// This file has the types and the lookups, and the parts in tree/ have all that changes them.

part tree/transitions, tree/rewrites, tree/sweep, tree/uses, proofs/tree

import ./contents { are_distinct, are_positions, with_key_renamed, without_items, without_keys }
import ./dictionary { Dictionary, Digest, KeyId }
import ./positions { Positions, absent, is_listed, is_within_table, listing }

// The first `size` keys of a chain. A key's position among them is the position of its value.
pub data Layout { chain: u32, size: u16 }

pub const no_keys = Layout { chain: 0, size: 0 }

pub fn Layout.number(self) -> Int { Int(@chain) * (1 << 16) + @size }

type Chain {
  keys: List<KeyId> = [],
  // The layout that this chain forks from. The chain starts with a copy of that layout's keys, so
  // that a lookup never needs a second chain, but its own layouts are only the longer ones.
  parent: Layout? = none,
  // This saves a lookup in `forks` for each key that's added to a new chain.
  has_had_fork: Bool = false,
}

// The chains that fork, by the number of their parent and their first key after it.
type Forks = Map<(Int, KeyId), u32>

// A chain that was dropped is left empty, and its number waits in `vacant` for the next fork.
pub type Tree {
  pub readonly dictionary: Dictionary,
  positions: Positions,
  chains: List<Chain>,
  vacant: List<u32>,
  forks: Forks,
}
  // The chains and the forks agree, so there's one way to reach each list of keys.
  claim are_linked(@chains, @forks, [])
  claim are_vacant(@chains, @vacant)
  claim are_indexed(@chains, @dictionary, @positions)

pub fn Tree.new() -> Tree {
  claim result.is_within(0)

  Tree {
    dictionary: Dictionary.new(),
    positions: Positions.new(),
    chains: [Chain {}],
    vacant: [],
    forks: Map(),
  }
}

pub fn Tree.key_ids(self, layout: Layout) -> [KeyId] { @chains[layout.chain].keys[..layout.size] }

pub fn Tree.key_at(self, layout: Layout, at: Int) -> Str {
  claim if @has(layout) { @keys(layout).get(at) == result }

  @dictionary.text(@key_ids(layout)[at])
}

// Whether the key has a number, as it does if it's in any layout, even an unused one.
pub fn Tree.has_key(self, key: Str) -> Bool {
  claim result != @dictionary.lacks(key)

  @dictionary.find(key, Digest.of(key)) is not none
}

pub inline fn Tree.position(self, layout: Layout, key: Str) -> Int? {
  claim if @has(layout) { result == @keys(layout).find(key) }

  @position_of_id(layout, try @dictionary.find(key, Digest.of(key)))
}

pub inline fn Tree.position_of_id(self, layout: Layout, key: KeyId) -> Int? {
  claim if @has(layout) and @dictionary.key(key) is some(text) {
    result == @keys(layout).find(text)
  }

  proof same_position(self, layout.chain, key)
  at = @quick_position(layout.chain, key) else @search(layout.chain, key)
  if at < layout.size { Int(at) } else { none }
}

// Returns the key's position in the chain if the table has it, or a number that's beyond the
// chain's end if the table shows that it isn't there.
pub inline fn Tree.quick_position(self, chain: u32, key: KeyId) -> u16? {
  claim if result is some(at) { at == @position_in_chain(chain, key) }

  try @dictionary.column(key).get(chain)
}

fn Tree.search(self, chain: u32, key: KeyId) -> u16 {
  claim result == @position_in_chain(chain, key)

  @positions.search(@dictionary.column(key), chain, @chains[chain].keys, key)
}

pub fn Tree.chain_count(self) -> Int { @chains.size - @vacant.size }

// Every chain's number is below this.
pub fn Tree.chain_limit(self) -> Size { @chains.size }

// Each key that a chain didn't copy from its parent ends one layout, and `no_keys` is one more.
pub fn Tree.layout_count(self) -> Int {
  1 + @chains.sum(chain => chain.keys.size - (chain.parent?.size else 0))
}

// The rest is only for claims.

// Whether this is one of the tree's layouts.
pub spec fn Tree.has(self, layout: Layout) -> Bool { is_layout(@chains, layout) }

pub spec fn Tree.keys(self, layout: Layout) -> [Text] {
  opaque

  claim are_distinct(result) and result.size == if @has(layout) { layout.size } else { 0 }
  claim every at, key in result { @dictionary.key(keys_of(@chains, layout.chain)[at]) == key }

  if not @has(layout) { return [] }
  @chains[layout.chain].keys[..layout.size].map(id => @dictionary.key(id) else "")
}

// Whether `longer` is the layout that adds this new key to `layout`.
pub spec fn Tree.adds_key(self, layout: Layout, key: Text, longer: Layout) -> Bool {
  @has(longer) and @keys(longer) == @keys(layout) + [key] and not @keys(layout).has(key)
}

// Whether `rest` is what's left of `layout` without these keys, which it has at these positions.
pub spec fn Tree.drops_keys(
  self,
  layout: Layout,
  dropped: Set<Text>,
  rest: Layout,
  positions: [Int],
) -> Bool {
  @has(layout)
    and @has(rest)
    and are_positions(positions, layout.size)
    and @keys(rest) == without_keys(@keys(layout), dropped)
    and @keys(rest) == without_items(@keys(layout), positions)
}

// A key's position in a chain, or a number that's beyond the end of any.
pub spec fn Tree.position_in_chain(self, chain: u32, key: KeyId) -> Int {
  keys_of(@chains, chain).find(key) else absent
}

// Whether `at` is the key's position in each of the chain's layouts that has the key, and is beyond
// the end of each that doesn't.
pub spec fn Tree.places(self, chain: u32, key: Text, at: Int) -> Bool {
  every layout: Layout {
    if layout.chain == chain and @has(layout) {
      @keys(layout).find(key) == if at < layout.size { some(at) } else { none }
    }
  }
}

// Whether each key that the dictionary holds is in some layout.
pub spec fn Tree.uses_every_key(self) -> Bool {
  every key: KeyId {
    if @dictionary.has(key) {
      any chain in @chains { chain.keys.has(key) }
    }
  }
}

// Whether no layout has more keys than this.
pub spec fn Tree.is_within(self, max_keys: Int) -> Bool {
  every chain in @chains { chain.keys.size <= max_keys }
}

// Whether no layout has more keys than `size`, unless one did in an earlier tree.
pub spec fn Tree.stays_within(self, earlier: Tree, size: Int) -> Bool {
  every max_keys: u16 {
    if earlier.is_within(max_keys) and size <= max_keys { @is_within(max_keys) }
  }
}

// Whether the layout still has the keys that it had in an earlier tree, if it was in that one.
pub spec fn Tree.keeps(self, layout: Layout, earlier: Tree) -> Bool {
  if earlier.has(layout) { @has(layout) and @keys(layout) == earlier.keys(layout) } else { true }
}

// Whether the tree has each of an earlier one's layouts that lacks this key.
pub spec fn Tree.keeps_those_without(self, key: Text, earlier: Tree) -> Bool {
  every layout: Layout { earlier.keys(layout).has(key) or @keeps(layout, earlier) }
}

// Whether there's a size for each chain, which is 0 or else that of one of its layouts.
pub spec fn Tree.has_sizes(self, sizes: [u16]) -> Bool {
  sizes.size == @chains.size and every chain: u32 {
    if sizes.get(chain) is some(size) { size == 0 or @has(Layout { chain, size }) }
  }
}

// Whether the layout is no longer than the size that's given for its chain.
pub spec fn is_among(layout: Layout, sizes: [u16]) -> Bool {
  sizes.get(layout.chain) is some(size) and layout.size <= size
}

// Whether the tree has all of an earlier one's layouts, and its new ones have at most `size` keys.
pub spec fn Tree.grew_from(self, earlier: Tree, size: Int) -> Bool {
  @stays_within(earlier, size) and every layout: Layout { @keeps(layout, earlier) }
}

// Whether the chains and the forks agree, apart from these orphans, which no fork leads to.
spec fn are_linked(chains: [Chain], forks: Forks, orphans: [u32]) -> Bool {
  0 < chains.size <= 1 << 32
    and chains[0].parent is none
    and (every index in 0..chains.size {
      orphans.has(u32(index)) or follows_parent(chains, forks, index)
    })
    and (every from: Layout, key: KeyId {
      if forks.get((from.number(), key)) is some(index) {
        forks_with(chains, index, from, key) and not orphans.has(index)
      }
    })
    and every orphan in orphans { has_own_start(chains, orphan) }
}

spec fn are_vacant(chains: [Chain], vacant: [u32]) -> Bool {
  vacant.all_distinct(index => index)
    and every index in vacant { 0 < index < chains.size and chains[index].parent is none }
}

spec fn are_indexed(chains: [Chain], dictionary: Dictionary, positions: Positions) -> Bool {
  // A chain's keys are in the dictionary, and it has none of them twice.
  (every chain in chains {
    chain.keys.size <= absent
      and chain.keys.all_distinct(key => key)
      and every key in chain.keys { dictionary.has(key) }
  })
    // A key's count of uses is right, so it's freed with the last chain that has it.
    and (every key: KeyId { dictionary.uses(key) == use_count_of(chains, key) })
    // The positions are those of the chains' keys, with none missing and none left over.
    and (every key: KeyId { is_within_table(dictionary.rows(key), key) })
    and every chain: u32, key: KeyId {
      listed(dictionary, positions, chain, key) == listing(chain, keys_of(chains, chain), key)
    }
}

spec fn keys_of(chains: [Chain], index: Int) -> [KeyId] {
  if chains.get(index) is some(chain) { chain.keys } else { [] }
}

spec fn use_count_of(chains: [Chain], key: KeyId) -> Int {
  chains.count(chain => chain.keys.has(key))
}

spec fn listed(dictionary: Dictionary, positions: Positions, chain: u32, key: KeyId) -> Int? {
  positions.listed(dictionary.rows(key), chain, key)
}

// Whether each number has the key that it had, and no column has grown out of the table.
spec fn has_same_keys(dictionary: Dictionary, earlier: Dictionary) -> Bool {
  every id: KeyId {
    dictionary.key(id) == earlier.key(id)
      and (is_within_table(dictionary.rows(id), id) or not is_within_table(earlier.rows(id), id))
  }
}

spec fn is_layout(chains: [Chain], layout: Layout) -> Bool {
  chain = chains.get(layout.chain) else return false
  layout.size <= chain.keys.size
    and if chain.parent is some(parent) { layout.size > parent.size } else { layout.chain == 0 }
}

spec fn forks_with(chains: [Chain], index: Int, from: Layout, key: KeyId) -> Bool {
  chain = chains.get(index) else return false
  chain.parent == from and chain.keys.get(from.size) == key
}

// A chain has its parent's keys, and then one that its parent's chain doesn't have next, and it's
// listed as the fork with that key. One with no parent is the first, or else is empty.
spec fn follows_parent(chains: [Chain], forks: Forks, index: Int) -> Bool {
  chain = chains.get(index) else return false
  parent = chain.parent else return index == 0 or chain.keys.is_empty()
  if not is_layout(chains, parent) { return false }
  own = chain.keys
  parents = chains[parent.chain].keys
  parent.size < own.size
    and chains[parent.chain].has_had_fork
    and own[..parent.size] == parents[..parent.size]
    and parents.get(parent.size) != own[parent.size]
    and forks.get((parent.number(), own[parent.size])) is some(fork)
    and fork == index
}

// Whether no other chain has a layout with the same keys as this one's first.
spec fn has_own_start(chains: [Chain], index: u32) -> Bool {
  chain = chains.get(index) else return false
  parent = chain.parent else return false
  parent.size < chain.keys.size and every other: Layout {
    if is_layout(chains, other) and other.size == parent.size + 1 and other.chain != index {
      chains[other.chain].keys[..other.size] != chain.keys[..other.size]
    }
  }
}
