// The shared layouts, and the transitions between them.
//
// A record that's built one key at a time passes through a layout for each prefix of its keys. So
// that n keys don't cost n lists, a layout is the first few keys of a chain, and all the layouts
// along a chain share its keys and its hash table. Where a record adds a different key than its
// chain has next, another chain forks off.

// The first `size` keys of a chain. A key's position among them is the position of its value.
pub data Layout { chain: u32, size: u16 }

pub const no_keys = Layout { chain: 0, size: 0 }

pub fn Layout.number(self) -> Int { Int(@chain) * (1 << 16) + @size }

type Chain {
  keys: Set<Text> = Set(),
  // The chains that fork from this one, by how many of its keys they have and then by their next.
  forks: Map<u16, Map<Text, u32>> = Map(),
  // The layout that this chain forks from. The chain starts with a copy of that layout's keys, so
  // that a lookup never needs a second chain, but its own layouts are only the longer ones.
  parent: Layout? = none,
}

// A chain that was dropped is left empty, and its number waits in `vacant` for the next fork.
pub type Tree { chains: List<Chain>, vacant: List<u32> }
  claim @chains.size > 0 and @chains[0].parent is none
  claim every index in 0..@chains.size { follows_parent(@chains, index) }
  claim every from: Layout, key: Text {
    if fork_at(@chains, from, key) is some(index) { forks_with(@chains, index, from, key) }
  }
  claim every index in @vacant { 0 < index < @chains.size and @chains[index].parent is none }
  claim @vacant.all_distinct(index => index)

pub fn Tree.new() -> Tree { Tree { chains: [Chain {}], vacant: [] } }

pub fn Tree.key_at(self, layout: Layout, at: Int) -> Str {
  require 0 <= at < layout.size
  claim if @has(layout) { result == @keys(layout)[at] }

  @chains[layout.chain].keys.key_at(at)
}

pub fn Tree.position(self, layout: Layout, key: Str) -> Int? {
  claim if result is some(at) { 0 <= at < layout.size }
  claim if result is some(at) and @has(layout) { @keys(layout)[at] == key }
  claim every at, other in @keys(layout) {
    if other == key { result == at }
  }

  at = try @chains[layout.chain].keys.position(key)
  if at < layout.size { at } else { none }
}

// Follows the transition that stays on the layout's chain, if that adds this key. It needs no hash.
pub fn Tree.next_on_chain(self, layout: Layout, key: Str) -> Layout? {
  proved require @has(layout)
  claim if result is some(next) { @has(next) and @keys(next) == @keys(layout) + [key] }
  claim if result is not none { not @keys(layout).has(key) }

  keys = @chains[layout.chain].keys
  if layout.size >= keys.size or keys.key_at(layout.size) != key { return none }
  Layout { chain: layout.chain, size: layout.size + 1 }
}

// Follows the transition that adds this key, if there is one yet.
fn Tree.next(self, layout: Layout, key: Str) -> Layout? {
  proved require @has(layout)
  claim if result is some(next) { @has(next) and @keys(next) == @keys(layout) + [key] }

  if @next_on_chain(layout, key) is some(next) { return next }
  forks = try @chains[layout.chain].forks.get(layout.size)
  Layout { chain: try forks.get(key), size: layout.size + 1 }
}

// Returns the layout that has one more key at its end. The layout mustn't have that key already.
pub fn Tree.with_key(edit self, layout: Layout, key: Str) -> Layout {
  proved require @has(layout) and not @keys(layout).has(key)
  claim @has(result) and @keys(result) == (old self).keys(layout) + [key]
  claim @keeps_layouts_of(old self)

  if @next(layout, key) is some(next) { return next }
  if layout.size < @chains[layout.chain].keys.size { return @fork(layout, key) }
  @chains[layout.chain].keys.add(key)
  Layout { chain: layout.chain, size: layout.size + 1 }
}

fn Tree.fork(edit self, parent: Layout, key: Str) -> Layout {
  proved require @has(parent) and not @keys(parent).has(key)
  proved require parent.size < @chains[parent.chain].keys.size and @next(parent, key) is none
  claim @has(result) and @keys(result) == (old self).keys(parent) + [key]
  claim @keeps_layouts_of(old self)

  var keys = Set<Text>()
  for at in 0..parent.size {
    invariant keys.keys() == @keys(parent)[..at]

    keys.add(@key_at(parent, at))
  }

  keys.add(key)

  chain = @vacant.pop() else {
    @chains.push(Chain {})
    u32(@chains.size - 1)
  }

  @chains[chain] = Chain { keys, parent }
  @chains[parent.chain].forks.get_or_insert(parent.size, Map()).set(key, chain)
  Layout { chain, size: parent.size + 1 }
}

// Returns the layout that has the same keys in the same order, apart from the one at `removed`.
pub fn Tree.without_key(edit self, layout: Layout, removed: Int) -> Layout {
  proved require @has(layout) and 0 <= removed < layout.size
  claim @has(result) and @keys(result) == (old self).keys(layout).without(removed)
  claim @keeps_layouts_of(old self)

  spec keys = @keys(layout)
  var rest = no_keys
  for at in 0..layout.size {
    invariant @has(rest) and @keeps_layouts_of(old self)
    invariant @keys(rest) == if at <= removed { keys[..at] } else { keys[..at].without(removed) }

    if at == removed { continue }

    // `with_key` edits the tree that holds the key, so it's given a copy. Asking `next` first saves
    // that copy whenever the transition is already there.
    rest = @next(rest, @key_at(layout, at)) else @with_key(rest, copy @key_at(layout, at))
  }

  rest
}

// Drops every chain that isn't in `used` and doesn't lead to one that is, apart from the first.
pub fn Tree.drop_unused(edit self, used: Set<u32>) {
  claim every layout: Layout {
    if used.has(layout.chain) { @keeps(layout, old self) }
  }

  for index in 1..@chains.size {
    var chain = u32(index)
    while not used.has(chain) and @chains[chain].forks.is_empty() {
      parent = @chains[chain].parent else break
      @drop_leaf(chain, parent)
      chain = parent.chain
    }
  }
}

fn Tree.drop_leaf(edit self, chain: u32, parent: Layout) {
  proved require chain < @chains.size
  proved require @chains[chain].parent == parent and @chains[chain].forks.is_empty()
  claim every layout: Layout { layout.chain == chain or @keeps(layout, old self) }

  leaf = replace(edit @chains[chain], Chain {})
  @vacant.push(chain)

  edit forks = @chains[parent.chain].forks
  forks[parent.size].swap_remove(leaf.keys.key_at(parent.size))
  if forks[parent.size].is_empty() { forks.swap_remove(parent.size) }
}

pub fn Tree.chain_count(self) -> Int { @chains.size - @vacant.size }

// Each key that a chain didn't copy from its parent ends one layout, and `no_keys` is one more.
pub fn Tree.layout_count(self) -> Int {
  1 + @chains.sum(chain => chain.keys.size - (chain.parent?.size else 0))
}

// Whether this is one of the tree's layouts.
pub spec fn Tree.has(self, layout: Layout) -> Bool { is_layout(@chains, layout) }

pub spec fn Tree.keys(self, layout: Layout) -> [Text] {
  claim if @has(layout) { result.size == layout.size }

  if @has(layout) { @chains[layout.chain].keys.keys()[..layout.size] } else { [] }
}

// Whether the layout still has the keys that it had in an earlier tree, if it was in that one.
pub spec fn Tree.keeps(self, layout: Layout, earlier: Tree) -> Bool {
  if earlier.has(layout) { @has(layout) and @keys(layout) == earlier.keys(layout) } else { true }
}

pub spec fn Tree.keeps_layouts_of(self, earlier: Tree) -> Bool {
  every layout: Layout { @keeps(layout, earlier) }
}

spec fn is_layout(chains: [Chain], layout: Layout) -> Bool {
  chain = chains.get(layout.chain) else return false
  layout.size <= chain.keys.size
    and if chain.parent is some(parent) { layout.size > parent.size } else { layout.chain == 0 }
}

spec fn fork_at(chains: [Chain], from: Layout, key: Text) -> u32? {
  chain = try chains.get(from.chain)
  forks = try chain.forks.get(from.size)
  try forks.get(key)
}

spec fn forks_with(chains: [Chain], index: Int, from: Layout, key: Text) -> Bool {
  chain = chains.get(index) else return false
  chain.parent == from and from.size < chain.keys.size and chain.keys.keys()[from.size] == key
}

// A chain has its parent's keys, and then a different one than its parent's chain does, and its
// parent's chain lists it under that key.
spec fn follows_parent(chains: [Chain], index: Int) -> Bool {
  chain = chains.get(index) else return false
  parent = chain.parent else return true
  if not is_layout(chains, parent) { return false }
  own = chain.keys.keys()
  parents = chains[parent.chain].keys.keys()
  parent.size < own.size
    and parent.size < parents.size
    and own[..parent.size] == parents[..parent.size]
    and own[parent.size] != parents[parent.size]
    and fork_at(chains, parent, own[parent.size]) is some(listed)
    and listed == index
}

// The tree has only one layout for a list of keys.
pub proof fn one_layout_for_each_key_list(tree: Tree, a: Layout, b: Layout) {
  require tree.has(a), tree.has(b), tree.keys(a) == tree.keys(b)
  decreases a.size
  claim a == b

  if a.size > 0 {
    one_layout_for_each_key_list(tree, previous(tree, a), previous(tree, b))
  }
}

// The layout that a nonempty one was reached from.
spec fn previous(tree: Tree, layout: Layout) -> Layout {
  if not tree.has(layout) or layout.size == 0 { return layout }
  if tree.chains[layout.chain].parent is some(parent) and parent.size == layout.size - 1 {
    return parent
  }

  Layout { chain: layout.chain, size: layout.size - 1 }
}
