// The shared layouts, and the transitions between them.
//
// A record that's built one key at a time passes through a layout for each prefix of its keys. So
// that n keys don't cost n lists, a layout is the first few keys of a chain, and all the layouts
// along a chain share its keys. Where a record adds a different key than its chain has next,
// another chain forks off.

import ./dictionary { Dictionary, Digest, KeyId }
import ./positions { Positions, column_has_only }

// The first `size` keys of a chain. A key's position among them is the position of its value.
pub data Layout { chain: u32, size: u16 }

pub const no_keys = Layout { chain: 0, size: 0 }

pub fn Layout.number(self) -> Int { Int(@chain) * (1 << 16) + @size }

type Chain {
  keys: List<KeyId> = [],
  // The layout that this chain forks from. The chain starts with a copy of that layout's keys, so
  // that a lookup never needs a second chain, but its own layouts are only the longer ones.
  parent: Layout? = none,
  fork_count: u32 = 0,
}

// A chain that was dropped is left empty, and its number waits in `vacant` for the next fork.
pub type Tree {
  pub readonly dictionary: Dictionary,
  positions: Positions,
  chains: List<Chain>,
  vacant: List<u32>,
  // The chains that fork, by the number of their parent and their first key after it.
  forks: Map<(Int, KeyId), u32>,
}

pub fn Tree.new() -> Tree {
  Tree {
    dictionary: Dictionary.new(),
    positions: Positions.new(),
    chains: [Chain {}],
    vacant: [],
    forks: Map(),
  }
}

pub fn Tree.key_ids(self, layout: Layout) -> [KeyId] { @chains[layout.chain].keys[..layout.size] }

pub fn Tree.key_at(self, layout: Layout, at: Int) -> Str { @dictionary.text(@key_ids(layout)[at]) }

pub inline fn Tree.position(self, layout: Layout, key: Str) -> Int? {
  @position_of_id(layout, try @dictionary.find(key, Digest.of(key)))
}

pub inline fn Tree.position_of_id(self, layout: Layout, key: KeyId) -> Int? {
  at = @quick_position(layout.chain, key) else @search(layout.chain, key)
  if at < layout.size { Int(at) } else { none }
}

// Returns the key's position in the chain if the table has it, or a number that's beyond the
// chain's end if the table shows that it isn't there.
pub inline fn Tree.quick_position(self, chain: u32, key: KeyId) -> u16? {
  try @dictionary.column(key).get(chain)
}

fn Tree.search(self, chain: u32, key: KeyId) -> u16 {
  @positions.search(@dictionary.column(key), chain, @chains[chain].keys, key)
}

// Whether the transition that stays on the layout's chain adds this key. It needs no hash.
pub inline fn Tree.is_next_on_chain(self, layout: Layout, key: Str, digest: Digest) -> Bool {
  @chains[layout.chain].keys.get(layout.size) is some(id) and @dictionary.is_id_of(id, key, digest)
}

// Returns a key's number, and gives it one if it's new.
pub fn Tree.key_id(edit self, key: Str) -> KeyId {
  @dictionary.find(key, Digest.of(key)) else @dictionary.add(key)
}

// Returns the layout that has one more key at its end. The layout mustn't have that key already.
pub inline fn Tree.with_key(edit self, layout: Layout, key: KeyId) -> Layout {
  var chain = layout.chain
  if layout.size == @chains[chain].keys.size {
    @extend(chain, key)
  } else if @chains[chain].keys[layout.size] != key {
    chain = @forks.get((layout.number(), key)) else @fork(layout, key)
  }

  Layout { chain, size: layout.size + 1 }
}

fn Tree.extend(edit self, chain: u32, key: KeyId) {
  @positions.add(edit @dictionary.column(key), chain, key, u16(@chains[chain].keys.size))
  @dictionary.add_use(key)
  @chains[chain].keys.push(key)
}

fn Tree.fork(edit self, parent: Layout, key: KeyId) -> u32 {
  var keys = List<KeyId>()
  keys.reserve_exact(Int(parent.size) + 2)
  keys.extend(@key_ids(parent))
  keys.push(key)

  chain = @vacant.pop() else {
    @chains.push(Chain {})
    u32(@chains.size - 1)
  }

  for at, id in keys {
    @positions.add(edit @dictionary.column(id), chain, id, u16(at))
    @dictionary.add_use(id)
  }

  @chains[chain] = Chain { keys, parent }
  @chains[parent.chain].fork_count += 1
  @forks[(parent.number(), key)] = chain
  chain
}

// Returns the layout that has the same keys in the same order, apart from the one at `removed`.
pub fn Tree.without_key(edit self, layout: Layout, removed: Int) -> Layout {
  var rest = Layout { chain: layout.chain, size: u16(removed) }
  while @chains[rest.chain].parent is some(parent) and parent.size >= removed {
    rest.chain = parent.chain
  }

  for at in removed + 1..layout.size { rest = @with_key(rest, @chains[layout.chain].keys[at]) }
  rest
}

// Drops every chain that isn't used and doesn't lead to one that is, apart from the first.
pub fn Tree.drop_unused(edit self, is_used: [Bool]) {
  for index in 1..@chains.size {
    var chain = u32(index)
    while not is_used[chain] and @chains[chain].fork_count == 0 {
      parent = @chains[chain].parent else break
      @drop_leaf(chain, parent)
      chain = parent.chain
    }
  }

  @dictionary.drop_unused()
}

fn Tree.drop_leaf(edit self, chain: u32, parent: Layout) {
  leaf = replace(edit @chains[chain], Chain {})
  for at, key in leaf.keys {
    @positions.remove(edit @dictionary.column(key), chain, key, u16(at))
    @dictionary.remove_use(key)
  }

  @vacant.push(chain)
  @chains[parent.chain].fork_count -= 1
  @forks.swap_remove((parent.number(), leaf.keys[parent.size]))
}

pub fn Tree.chain_count(self) -> Int { @chains.size - @vacant.size }

// Every chain's number is below this.
pub fn Tree.chain_limit(self) -> Size { @chains.size }

// Each key that a chain didn't copy from its parent ends one layout, and `no_keys` is one more.
pub fn Tree.layout_count(self) -> Int {
  1 + @chains.sum(chain => chain.keys.size - (chain.parent?.size else 0))
}

// Whether this is one of the tree's layouts.
pub fn Tree.has(self, layout: Layout) -> Bool { is_layout(@chains, layout) }

// This belongs in a claim on the type, once it's proved. While a type that lends a place has a
// claim that's only tested, the prover won't prove the others.
pub spec fn Tree.is_valid(self) -> Bool {
  @chains.size > 0
    and @chains[0].parent is none
    and every index in 0..@chains.size { follows_parent(@chains, @forks, index) }
    and @forks.size == @chains.count(chain => chain.parent is not none)
    and every index in @vacant { 0 < index < @chains.size and @chains[index].parent is none }
    and @vacant.all_distinct(index => index)
    and every index in 0..@chains.size { @finds_keys_of(u32(index)) }
    and @positions.has_only((chain, at, key) => @has_key_at(chain, at, key))
    and @dictionary.has_only(
      (key, column) => column_has_only(column, (chain, at) => @has_key_at(chain, at, key))
    )
}

spec fn Tree.has_key_at(self, chain: Int, at: u16, key: KeyId) -> Bool {
  @chains.get(chain)?.keys.get(at) == key
}

spec fn Tree.finds_keys_of(self, chain: u32) -> Bool {
  every at, key in @chains[chain].keys { @dictionary.has(key) and @search(chain, key) == at }
}

pub spec fn Tree.keys(self, layout: Layout) -> [Text] {
  if @has(layout) { @key_ids(layout).map(id => copy @dictionary.text(id)) } else { [] }
}

// Whether the layout still has the keys that it had in an earlier tree, if it was in that one.
pub spec fn Tree.keeps(self, layout: Layout, earlier: Tree) -> Bool {
  if earlier.has(layout) { @has(layout) and @keys(layout) == earlier.keys(layout) } else { true }
}

pub spec fn Tree.keeps_layouts_of(self, earlier: Tree) -> Bool {
  every layout: Layout { @keeps(layout, earlier) }
}

fn is_layout(chains: [Chain], layout: Layout) -> Bool {
  chain = chains.get(layout.chain) else return false
  layout.size <= chain.keys.size
    and if chain.parent is some(parent) { layout.size > parent.size } else { layout.chain == 0 }
}

// A chain has its parent's keys, and then a different one than its parent's chain does, and it's
// listed as the fork with that key.
spec fn follows_parent(chains: [Chain], forks: Map<(Int, KeyId), u32>, index: Int) -> Bool {
  chain = chains.get(index) else return false
  parent = chain.parent else return true
  if not is_layout(chains, parent) { return false }
  own = chain.keys
  parents = chains[parent.chain].keys
  parent.size < own.size
    and parent.size < parents.size
    and own[..parent.size] == parents[..parent.size]
    and own[parent.size] != parents[parent.size]
    and forks.get((parent.number(), own[parent.size])) is some(listed)
    and listed == index
}
