// The shared layouts, and the transitions between them.
//
// A record that's built one key at a time passes through a layout for each prefix of its keys. So
// that n keys don't cost n lists, a layout is the first few keys of a chain, and all the layouts
// along a chain share its keys. Where a record adds a different key than its chain has next,
// another chain forks off.

part proofs/tree

import ./contents { are_distinct, are_positions, with_key_renamed, without_items, without_keys }
import ./dictionary { Dictionary, Digest, KeyId }
import ./positions { Positions, absent, is_listed, is_within_table, listing }

// The first `size` keys of a chain. A key's position among them is the position of its value.
pub data Layout { chain: u32, size: u16 }

pub const no_keys = Layout { chain: 0, size: 0 }

pub fn Layout.number(self) -> Int { Int(@chain) * (1 << 16) + @size }

type Chain {
  keys: List<KeyId> = [],
  // The layout that this chain forks from. The chain starts with a copy of that layout's keys, so
  // that a lookup never needs a second chain, but its own layouts are only the longer ones.
  parent: Layout? = none,
  fork_count: u32 = 0,
}

// A chain that was dropped is left empty, and its number waits in `vacant` for the next fork.
pub type Tree {
  pub readonly dictionary: Dictionary,
  positions: Positions,
  chains: List<Chain>,
  vacant: List<u32>,
  // The chains that fork, by the number of their parent and their first key after it.
  forks: Map<(Int, KeyId), u32>,
}
  claim 0 < @chains.size <= 1 << 32 and @chains[0].parent is none
  // The chains and the forks agree, so there's one way to reach each list of keys.
  claim every index in 0..@chains.size { follows_parent(@chains, @forks, index) }
  claim every from: Layout, key: KeyId {
    if @forks.get((from.number(), key)) is some(index) { forks_with(@chains, index, from, key) }
  }
  claim every index, chain in @chains { chain.fork_count == fork_count_of(@chains, index) }
  claim every index in @vacant { 0 < index < @chains.size and @chains[index].parent is none }
  claim @vacant.all_distinct(index => index)
  // A chain's keys are in the dictionary, and it has none of them twice.
  claim every chain in @chains {
    chain.keys.size <= absent
      and chain.keys.all_distinct(key => key)
      and every key in chain.keys { @dictionary.has(key) }
  }
  // A key's count of uses is right, so it's freed with the last chain that has it.
  claim every key: KeyId { @dictionary.uses(key) == use_count_of(@chains, key) }
  // The positions are those of the chains' keys, with none missing and none left over.
  claim every key: KeyId { is_within_table(@dictionary.rows(key), key) }
  claim every chain: u32, key: KeyId {
    listed(@dictionary, @positions, chain, key) == listing(chain, keys_of(@chains, chain), key)
  }

pub fn Tree.new() -> Tree {
  claim result.is_within(0)

  Tree {
    dictionary: Dictionary.new(),
    positions: Positions.new(),
    chains: [Chain {}],
    vacant: [],
    forks: Map(),
  }
}

pub fn Tree.key_ids(self, layout: Layout) -> [KeyId] { @chains[layout.chain].keys[..layout.size] }

pub fn Tree.key_at(self, layout: Layout, at: Int) -> Str {
  claim if @has(layout) { @keys(layout).get(at) == result }

  @dictionary.text(@key_ids(layout)[at])
}

pub inline fn Tree.position(self, layout: Layout, key: Str) -> Int? {
  claim if @has(layout) { result == @keys(layout).find(key) }

  @position_of_id(layout, try @dictionary.find(key, Digest.of(key)))
}

pub inline fn Tree.position_of_id(self, layout: Layout, key: KeyId) -> Int? {
  claim if @has(layout) and @dictionary.key(key) is some(text) {
    result == @keys(layout).find(text)
  }

  proof same_position(self, layout.chain, key)
  at = @quick_position(layout.chain, key) else @search(layout.chain, key)
  if at < layout.size { Int(at) } else { none }
}

// Returns the key's position in the chain if the table has it, or a number that's beyond the
// chain's end if the table shows that it isn't there.
pub inline fn Tree.quick_position(self, chain: u32, key: KeyId) -> u16? {
  claim if result is some(at) { at == @position_in_chain(chain, key) }

  try @dictionary.column(key).get(chain)
}

fn Tree.search(self, chain: u32, key: KeyId) -> u16 {
  claim result == @position_in_chain(chain, key)

  @positions.search(@dictionary.column(key), chain, @chains[chain].keys, key)
}

// Whether the transition that stays on the layout's chain adds this key. It needs no hash.
pub inline fn Tree.is_next_on_chain(self, layout: Layout, key: Str, digest: Digest) -> Bool {
  claim if result and @has(layout) and digest == Digest.of(key) {
    layout.size < absent and @adds_key(layout, key, Layout { ..layout, size: layout.size + 1 })
  }

  @chains[layout.chain].keys.get(layout.size) is some(id) and @dictionary.is_id_of(id, key, digest)
}

// Returns a key's number, and gives it one if it's new.
pub fn Tree.key_id(edit self, key: Str) -> KeyId {
  claim @dictionary.numbers(result, key) and @grew_from(old self, 0)

  @dictionary.find(key, Digest.of(key)) else @dictionary.add(key)
}

// Returns the layout that has one more key at its end.
internal inline fn Tree.with_key(edit self, layout: Layout, key: KeyId) -> Layout {
  proved require @has(layout) and @dictionary.key(key) is some(text) and not @keys(layout).has(text)
  claim (old @dictionary).key(key) is some(text) and @adds_key(layout, text, result)
  claim result.size == layout.size + 1 and @grew_from(old self, result.size)
  claim every id: KeyId { @dictionary.key(id) == (old @dictionary).key(id) }

  size = layout.size + 1
  var chain = layout.chain
  if layout.size == @chains[chain].keys.size {
    @extend(chain, key)
  } else if @chains[chain].keys[layout.size] != key {
    chain = @forks.get((layout.number(), key)) else @fork(layout, key)
  }

  Layout { chain, size }
}

fn Tree.extend(edit self, chain: u32, key: KeyId) {
  proved require chain < @chains.size and (chain == 0 or @chains[chain].parent is not none)
  proved require @chains[chain].keys.size < absent
  proved require @dictionary.has(key) and not @chains[chain].keys.has(key)
  claim keys_of(@chains, chain) == keys_of(old @chains, chain) + [key]
  claim @chains.size == old @chains.size and @chains[chain].parent == (old @chains)[chain].parent
  claim every id: KeyId { @dictionary.key(id) == (old @dictionary).key(id) }
  claim @grew_from(old self, keys_of(@chains, chain).size)

  add_use(edit @dictionary, edit @positions, chain, key, u16(@chains[chain].keys.size))
  @chains[chain].keys.push(key)
}

fn Tree.fork(edit self, parent: Layout, key: KeyId) -> u32 {
  proved require @has(parent) and parent.size < @chains[parent.chain].keys.size
  proved require @dictionary.has(key) and not @chains[parent.chain].keys[..=parent.size].has(key)
  proved require not @forks.has((parent.number(), key))
  claim forks_with(@chains, result, parent, key)
  claim every id: KeyId { @dictionary.key(id) == (old @dictionary).key(id) }
  claim @grew_from(old self, parent.size + 1)

  var keys = List<KeyId>()
  keys.reserve_exact(Int(parent.size) + 2)
  keys.extend(@key_ids(parent))
  keys.push(key)

  chain = @vacant.pop() else {
    @chains.push(Chain {})
    u32(@chains.size - 1)
  }

  add_uses(edit @dictionary, edit @positions, chain, keys)
  @chains[chain] = Chain { keys, parent }
  @chains[parent.chain].fork_count += 1
  @forks[(parent.number(), key)] = chain
  chain
}

// Returns the layout that has the same keys in the same order, apart from the one at `removed`.
internal fn Tree.without_key(edit self, layout: Layout, removed: Int) -> Layout {
  proved require @has(layout) and 0 <= removed < layout.size
  claim @has(result) and @keys(result) == (old self).keys(layout).without(removed)
  claim @grew_from(old self, 0)

  spec keys = @keys(layout)
  var rest = Layout { chain: layout.chain, size: u16(removed) }
  while @chains[rest.chain].parent is some(parent) and parent.size >= removed {
    invariant rest.size == removed and rest.chain < @chains.size
    invariant rest.chain == 0 or @chains[rest.chain].parent is not none
    invariant @chains[layout.chain].keys[..removed].is_prefix_of(@chains[rest.chain].keys)

    rest.chain = parent.chain
  }

  for at in removed + 1..layout.size {
    invariant @has(rest) and @keys(rest) == keys[..at].without(removed)
    invariant @grew_from(old self, 0)

    rest = @with_key(rest, @chains[layout.chain].keys[at])
  }

  rest
}

// Returns the layout that's left without these keys, and the positions of those that it had.
internal fn Tree.without_keys(
  edit self,
  layout: Layout,
  dropped: Set<Text>,
) -> (Layout, List<Int>) {
  proved require @has(layout)
  claim @drops_keys(layout, dropped, result.0, result.1) and @grew_from(old self, 0)

  spec keys = @keys(layout)
  var rest = no_keys, positions = List<Int>()
  for at in 0..layout.size {
    invariant @has(rest) and @keys(rest) == without_keys(keys[..at], dropped)
    invariant are_positions(positions, at) and @keys(rest) == without_items(keys[..at], positions)
    invariant @grew_from(old self, 0)

    if dropped.has(@key_at(layout, at)) {
      positions.push(at)
    } else {
      rest = @with_key(rest, @chains[layout.chain].keys[at])
    }
  }

  (rest, positions)
}

// Returns the layout that has this new key in place of the one at `replaced`.
internal fn Tree.with_key_at(edit self, layout: Layout, replaced: Int, key: KeyId) -> Layout {
  proved require @has(layout) and 0 <= replaced < layout.size
  proved require @dictionary.key(key) is some(text) and not @keys(layout).has(text)
  claim (old @dictionary).key(key) is some(text)
    and @keys(result) == (old self).keys(layout).with_item_at(replaced, text)
  claim @has(result) and @grew_from(old self, 0)

  spec keys = @keys(layout).with_item_at(replaced, @dictionary.key(key) else "")
  var renamed = no_keys
  for at in 0..layout.size {
    invariant @has(renamed) and @keys(renamed) == keys[..at]
    invariant @grew_from(old self, 0) and @dictionary.key(key) == (old @dictionary).key(key)

    renamed = @with_key(renamed, if at == replaced { key } else { @chains[layout.chain].keys[at] })
  }

  renamed
}

// Renames a key in all the layouts at once, and leaves their numbers as they are. If the tree
// already has the new key, two layouts might become the same, so it changes nothing and returns
// false.
pub fn Tree.rename_in_place(edit self, key: Str, new_key: Str) -> Bool {
  claim result == (old @dictionary).lacks(new_key) and @stays_within(old self, 0)
  claim result or identical(self, old self)
  claim every layout: Layout {
    if result {
      @has(layout) == (old self).has(layout)
        and not (old self).keys(layout).has(new_key)
        and @keys(layout) == with_key_renamed((old self).keys(layout), key, new_key)
    }
  }

  if @dictionary.find(new_key, Digest.of(new_key)) is not none { return false }
  if @dictionary.find(key, Digest.of(key)) is some(id) { @dictionary.rename(id, new_key) }
  true
}

// Drops every chain that isn't used and doesn't lead to one that is, apart from the first.
pub fn Tree.drop_unused(edit self, is_used: [Bool]) {
  claim @keeps_used(old self, is_used) and @stays_within(old self, 0)

  // What's left is needed.
  claim every index in 1..@chains.size { is_needed_or_vacant(@chains, is_used, index) }
  claim @uses_every_key()

  for index in 1..@chains.size {
    var chain = u32(index)
    while not is_used[chain] and @chains[chain].fork_count == 0 {
      invariant @keeps_used(old self, is_used) and @stays_within(old self, 0)
      invariant every done in 1..=index {
        done == chain or is_needed_or_vacant(@chains, is_used, done)
      }

      parent = @chains[chain].parent else break
      @drop_leaf(chain, parent)
      chain = parent.chain
    }
  }

  @drop_unused_keys()
}

fn Tree.drop_unused_keys(edit self) {
  claim @chains == old @chains and @grew_from(old self, 0)
  claim every key: KeyId { @dictionary.has(key) == (use_count_of(@chains, key) > 0) }

  prove every chain in @chains {
    every key in chain.keys { use_count_of(@chains, key) > 0 }
  }

  @dictionary.drop_unused()
}

fn Tree.drop_leaf(edit self, chain: u32, parent: Layout) {
  proved require chain < @chains.size
  proved require @chains[chain].parent == parent and @chains[chain].fork_count == 0
  claim every layout: Layout { layout.chain == chain or @keeps(layout, old self) }
  claim @stays_within(old self, 0)
  claim @chains.size == old @chains.size and @chains[chain].parent is none
  claim every index, other in @chains {
    index == chain or index == parent.chain or other == (old @chains)[index]
  }

  leaf = replace(edit @chains[chain], Chain {})
  remove_uses(edit @dictionary, edit @positions, chain, leaf.keys)
  @vacant.push(chain)
  @chains[parent.chain].fork_count -= 1
  @forks.swap_remove((parent.number(), leaf.keys[parent.size]))
}

// Notes that a chain has gained a key at this position.
inline fn add_use(
  edit dictionary: Dictionary,
  edit positions: Positions,
  chain: u32,
  key: KeyId,
  at: u16,
) {
  proved require at < absent and dictionary.has(key)
  claim has_same_keys(dictionary, old dictionary)
  claim every id: KeyId {
    dictionary.uses(id) == (old dictionary).uses(id) + Int(id == key)
  }

  claim every index: u32, id: KeyId {
    listed(dictionary, positions, index, id)
      == if index == chain and id == key and is_listed(chain, key, at) {
        some(Int(at))
      } else {
        listed(old dictionary, old positions, index, id)
      }
  }

  positions.add(edit dictionary.column(key), chain, key, at)
  dictionary.add_use(key)
}

// Notes that a chain that was empty now has these keys.
inline fn add_uses(
  edit dictionary: Dictionary,
  edit positions: Positions,
  chain: u32,
  keys: [KeyId],
) {
  proved require keys.size <= absent and keys.all_distinct(key => key)
  proved require every key in keys { dictionary.has(key) }
  proved require every key: KeyId { listed(dictionary, positions, chain, key) is none }
  claim has_same_keys(dictionary, old dictionary)
  claim every key: KeyId {
    dictionary.uses(key) == (old dictionary).uses(key) + Int(keys.has(key))
  }

  claim every index: u32, key: KeyId {
    listed(dictionary, positions, index, key)
      == if index == chain {
        listing(chain, keys, key)
      } else {
        listed(old dictionary, old positions, index, key)
      }
  }

  for at, id in keys {
    invariant has_same_keys(dictionary, old dictionary)
    invariant every key: KeyId {
      dictionary.uses(key) == (old dictionary).uses(key) + Int(keys[..at].has(key))
    }

    invariant every index: u32, key: KeyId {
      listed(dictionary, positions, index, key)
        == if index == chain {
          listing(chain, keys[..at], key)
        } else {
          listed(old dictionary, old positions, index, key)
        }
    }

    add_use(edit dictionary, edit positions, chain, id, u16(at))
  }
}

// Notes that a chain that had these keys is now empty.
inline fn remove_uses(
  edit dictionary: Dictionary,
  edit positions: Positions,
  chain: u32,
  keys: [KeyId],
) {
  proved require keys.size <= absent and keys.all_distinct(key => key)
  proved require every key: KeyId {
    listed(dictionary, positions, chain, key) == listing(chain, keys, key)
  }

  claim has_same_keys(dictionary, old dictionary)
  claim every key: KeyId {
    dictionary.uses(key) == (old dictionary).uses(key) - Int(keys.has(key))
  }

  claim every index: u32, key: KeyId {
    listed(dictionary, positions, index, key)
      == if index == chain { none } else { listed(old dictionary, old positions, index, key) }
  }

  for at, id in keys {
    invariant has_same_keys(dictionary, old dictionary)
    invariant every key: KeyId {
      dictionary.uses(key) == (old dictionary).uses(key) - Int(keys[..at].has(key))
    }

    invariant every index: u32, key: KeyId {
      listed(dictionary, positions, index, key)
        == if index == chain and keys[..at].has(key) {
          none
        } else {
          listed(old dictionary, old positions, index, key)
        }
    }

    positions.remove(edit dictionary.column(id), chain, id, u16(at))
    dictionary.remove_use(id)
  }
}

pub fn Tree.chain_count(self) -> Int { @chains.size - @vacant.size }

// Every chain's number is below this.
pub fn Tree.chain_limit(self) -> Size { @chains.size }

// Each key that a chain didn't copy from its parent ends one layout, and `no_keys` is one more.
pub fn Tree.layout_count(self) -> Int {
  1 + @chains.sum(chain => chain.keys.size - (chain.parent?.size else 0))
}

// The rest is only for claims.

// Whether this is one of the tree's layouts.
pub spec fn Tree.has(self, layout: Layout) -> Bool { is_layout(@chains, layout) }

pub spec fn Tree.keys(self, layout: Layout) -> [Text] {
  opaque

  claim are_distinct(result) and result.size == if @has(layout) { layout.size } else { 0 }
  claim every at, key in result { @dictionary.key(keys_of(@chains, layout.chain)[at]) == key }

  if not @has(layout) { return [] }
  @chains[layout.chain].keys[..layout.size].map(id => @dictionary.key(id) else "")
}

// Whether `longer` is the layout that adds this new key to `layout`.
pub spec fn Tree.adds_key(self, layout: Layout, key: Text, longer: Layout) -> Bool {
  @has(longer) and @keys(longer) == @keys(layout) + [key] and not @keys(layout).has(key)
}

// Whether `rest` is what's left of `layout` without these keys, which it has at these positions.
pub spec fn Tree.drops_keys(
  self,
  layout: Layout,
  dropped: Set<Text>,
  rest: Layout,
  positions: [Int],
) -> Bool {
  @has(layout)
    and @has(rest)
    and are_positions(positions, layout.size)
    and @keys(rest) == without_keys(@keys(layout), dropped)
    and @keys(rest) == without_items(@keys(layout), positions)
}

// A key's position in a chain, or a number that's beyond the end of any.
pub spec fn Tree.position_in_chain(self, chain: u32, key: KeyId) -> Int {
  keys_of(@chains, chain).find(key) else absent
}

// Whether `at` is the key's position in each of the chain's layouts that has the key, and is beyond
// the end of each that doesn't.
pub spec fn Tree.places(self, chain: u32, key: Text, at: Int) -> Bool {
  every layout: Layout {
    if layout.chain == chain and @has(layout) {
      @keys(layout).find(key) == if at < layout.size { some(at) } else { none }
    }
  }
}

// Whether each key that the dictionary holds is in some layout.
pub spec fn Tree.uses_every_key(self) -> Bool {
  every key: KeyId {
    if @dictionary.has(key) {
      any chain in @chains { chain.keys.has(key) }
    }
  }
}

// Whether no layout has more keys than this.
pub spec fn Tree.is_within(self, max_keys: Int) -> Bool {
  every chain in @chains { chain.keys.size <= max_keys }
}

// Whether no layout has more keys than `size`, unless one did in an earlier tree.
pub spec fn Tree.stays_within(self, earlier: Tree, size: Int) -> Bool {
  every max_keys: u16 {
    if earlier.is_within(max_keys) and size <= max_keys { @is_within(max_keys) }
  }
}

// Whether the layout still has the keys that it had in an earlier tree, if it was in that one.
pub spec fn Tree.keeps(self, layout: Layout, earlier: Tree) -> Bool {
  if earlier.has(layout) { @has(layout) and @keys(layout) == earlier.keys(layout) } else { true }
}

// Whether the tree has each of an earlier one's layouts that lacks this key.
pub spec fn Tree.keeps_those_without(self, key: Text, earlier: Tree) -> Bool {
  every layout: Layout { earlier.keys(layout).has(key) or @keeps(layout, earlier) }
}

// Whether the tree has an earlier one's layouts on the chains that are used.
pub spec fn Tree.keeps_used(self, earlier: Tree, is_used: [Bool]) -> Bool {
  every layout: Layout {
    if is_used.get(layout.chain) == true { @keeps(layout, earlier) }
  }
}

// Whether the tree has all of an earlier one's layouts, and its new ones have at most `size` keys.
pub spec fn Tree.grew_from(self, earlier: Tree, size: Int) -> Bool {
  @stays_within(earlier, size) and every layout: Layout { @keeps(layout, earlier) }
}

spec fn is_needed_or_vacant(chains: [Chain], is_used: [Bool], index: Int) -> Bool {
  chain = chains.get(index) else return true
  is_used.get(index) == true or chain.fork_count > 0 or chain.parent is none
}

spec fn keys_of(chains: [Chain], index: Int) -> [KeyId] {
  if chains.get(index) is some(chain) { chain.keys } else { [] }
}

spec fn use_count_of(chains: [Chain], key: KeyId) -> Int {
  chains.count(chain => chain.keys.has(key))
}

spec fn fork_count_of(chains: [Chain], index: Int) -> Int {
  chains.count(chain => chain.parent is some(parent) and parent.chain == index)
}

spec fn listed(dictionary: Dictionary, positions: Positions, chain: u32, key: KeyId) -> Int? {
  positions.listed(dictionary.rows(key), chain, key)
}

// Whether each number has the key that it had, and no column has grown out of the table.
spec fn has_same_keys(dictionary: Dictionary, earlier: Dictionary) -> Bool {
  every id: KeyId {
    dictionary.key(id) == earlier.key(id)
      and (is_within_table(dictionary.rows(id), id) or not is_within_table(earlier.rows(id), id))
  }
}

spec fn is_layout(chains: [Chain], layout: Layout) -> Bool {
  chain = chains.get(layout.chain) else return false
  layout.size <= chain.keys.size
    and if chain.parent is some(parent) { layout.size > parent.size } else { layout.chain == 0 }
}

spec fn forks_with(chains: [Chain], index: Int, from: Layout, key: KeyId) -> Bool {
  chain = chains.get(index) else return false
  chain.parent == from and chain.keys.get(from.size) == key
}

// A chain has its parent's keys, and then a different one than its parent's chain does, and it's
// listed as the fork with that key. One with no parent is the first, or else is empty.
spec fn follows_parent(chains: [Chain], forks: Map<(Int, KeyId), u32>, index: Int) -> Bool {
  chain = chains.get(index) else return false
  parent = chain.parent else return index == 0 or chain.keys.is_empty()
  if not is_layout(chains, parent) { return false }
  own = chain.keys
  parents = chains[parent.chain].keys
  parent.size < own.size
    and parent.size < parents.size
    and own[..parent.size] == parents[..parent.size]
    and own[parent.size] != parents[parent.size]
    and forks.get((parent.number(), own[parent.size])) is some(fork)
    and fork == index
}
