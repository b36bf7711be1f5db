// The shared layouts, and the transitions between them.
//
// A record that's built one key at a time passes through a layout for each prefix of its keys. So
// that n keys don't cost n lists, a layout is the first few keys of a chain, and all the layouts
// along a chain share its keys and its hash table. Where a record adds a different key than its
// chain has next, another chain forks off.

// The first `size` keys of a chain. A key's position among them is the position of its value.
pub data Layout { chain: u32, size: u16 }

pub const no_keys = Layout { chain: 0, size: 0 }

pub fn Layout.number(self) -> Int { Int(@chain) * (1 << 16) + @size }

type Chain {
  keys: Set<Text> = Set(),
  // The chains that fork from this one, by how many of its keys they have and then by their next.
  forks: Map<u16, Map<Text, u32>> = Map(),
  // The layout that this chain forks from. The chain starts with a copy of that layout's keys, so
  // that a lookup never needs a second chain, but its own layouts are only the longer ones.
  parent: Layout? = none,
}

// A chain that was dropped is left empty, and its number waits in `vacant` for the next fork.
pub type Tree { chains: List<Chain>, vacant: List<u32> }

pub fn Tree.new() -> Tree { Tree { chains: [Chain {}], vacant: [] } }

pub fn Tree.key_at(self, layout: Layout, at: Int) -> Str {
  require 0 <= at < layout.size

  @chains[layout.chain].keys.key_at(at)
}

pub fn Tree.position(self, layout: Layout, key: Str) -> Int? {
  at = try @chains[layout.chain].keys.position(key)
  if at < layout.size { at } else { none }
}

// Follows the transition that stays on the layout's chain, if that adds this key. It needs no hash.
pub fn Tree.next_on_chain(self, layout: Layout, key: Str) -> Layout? {
  keys = @chains[layout.chain].keys
  if layout.size >= keys.size or keys.key_at(layout.size) != key { return none }
  Layout { chain: layout.chain, size: layout.size + 1 }
}

// Follows the transition that adds this key, if there is one yet.
fn Tree.next(self, layout: Layout, key: Str) -> Layout? {
  if @next_on_chain(layout, key) is some(next) { return next }
  forks = try @chains[layout.chain].forks.get(layout.size)
  Layout { chain: try forks.get(key), size: layout.size + 1 }
}

// Returns the layout that has one more key at its end. The layout mustn't have that key already.
pub fn Tree.with_key(edit self, layout: Layout, key: Str) -> Layout {
  if @next(layout, key) is some(next) { return next }
  if layout.size < @chains[layout.chain].keys.size { return @fork(layout, key) }
  @chains[layout.chain].keys.add(key)
  Layout { chain: layout.chain, size: layout.size + 1 }
}

fn Tree.fork(edit self, parent: Layout, key: Str) -> Layout {
  var keys = Set<Text>()
  for at in 0..parent.size { keys.add(@key_at(parent, at)) }
  keys.add(key)

  chain = @vacant.pop() else {
    @chains.push(Chain {})
    u32(@chains.size - 1)
  }

  @chains[chain] = Chain { keys, parent }
  @chains[parent.chain].forks.get_or_insert(parent.size, Map()).set(key, chain)
  Layout { chain, size: parent.size + 1 }
}

// Returns the layout that has the same keys in the same order, apart from the one at `removed`.
pub fn Tree.without_key(edit self, layout: Layout, removed: Int) -> Layout {
  var rest = no_keys
  for at in 0..layout.size {
    if at == removed { continue }

    // `with_key` edits the tree that holds the key, so it's given a copy. Asking `next` first saves
    // that copy whenever the transition is already there.
    rest = @next(rest, @key_at(layout, at)) else @with_key(rest, copy @key_at(layout, at))
  }

  rest
}

// Drops every chain that isn't in `used` and doesn't lead to one that is, apart from the first.
pub fn Tree.drop_unused(edit self, used: Set<u32>) {
  for index in 1..@chains.size {
    var chain = u32(index)
    while not used.has(chain) and @chains[chain].forks.is_empty() {
      parent = @chains[chain].parent else break
      @drop_leaf(chain, parent)
      chain = parent.chain
    }
  }
}

fn Tree.drop_leaf(edit self, chain: u32, parent: Layout) {
  leaf = replace(edit @chains[chain], Chain {})
  @vacant.push(chain)

  edit forks = @chains[parent.chain].forks
  forks[parent.size].swap_remove(leaf.keys.key_at(parent.size))
  if forks[parent.size].is_empty() { forks.swap_remove(parent.size) }
}

pub fn Tree.chain_count(self) -> Int { @chains.size - @vacant.size }

// Each key that a chain didn't copy from its parent ends one layout, and `no_keys` is one more.
pub fn Tree.layout_count(self) -> Int {
  1 + @chains.sum(chain => chain.keys.size - (chain.parent?.size else 0))
}
