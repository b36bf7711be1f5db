// The shared layouts, and the transitions between them.
//
// A record that's built one key at a time passes through a layout for each prefix of its keys. So
// that n keys don't cost n lists, a layout is the first few keys of a chain, and all the layouts
// along a chain share its keys. Where a record adds a different key than its chain has next,
// another chain forks off.
//
// A sweep cuts each chain back to its longest layout that's in use. A chain that forked from a part
// that's gone is an orphan. It forks again from an earlier layout, and takes over those in between,
// whose keys it already has.

part proofs/tree

import ./contents { are_distinct, are_positions, with_key_renamed, without_items, without_keys }
import ./dictionary { Dictionary, Digest, KeyId }
import ./positions { Positions, absent, is_listed, is_within_table, listing }

// The first `size` keys of a chain. A key's position among them is the position of its value.
pub data Layout { chain: u32, size: u16 }

pub const no_keys = Layout { chain: 0, size: 0 }

pub fn Layout.number(self) -> Int { Int(@chain) * (1 << 16) + @size }

type Chain {
  keys: List<KeyId> = [],
  // The layout that this chain forks from. The chain starts with a copy of that layout's keys, so
  // that a lookup never needs a second chain, but its own layouts are only the longer ones.
  parent: Layout? = none,
  // This saves a lookup in `forks` for each key that's added to a new chain.
  has_had_fork: Bool = false,
}

// The chains that fork, by the number of their parent and their first key after it.
type Forks = Map<(Int, KeyId), u32>

// A chain that was dropped is left empty, and its number waits in `vacant` for the next fork.
pub type Tree {
  pub readonly dictionary: Dictionary,
  positions: Positions,
  chains: List<Chain>,
  vacant: List<u32>,
  forks: Forks,
}
  // The chains and the forks agree, so there's one way to reach each list of keys.
  claim are_linked(@chains, @forks, [])
  claim are_vacant(@chains, @vacant)
  claim are_indexed(@chains, @dictionary, @positions)

pub fn Tree.new() -> Tree {
  claim result.is_within(0)

  Tree {
    dictionary: Dictionary.new(),
    positions: Positions.new(),
    chains: [Chain {}],
    vacant: [],
    forks: Map(),
  }
}

pub fn Tree.key_ids(self, layout: Layout) -> [KeyId] { @chains[layout.chain].keys[..layout.size] }

pub fn Tree.key_at(self, layout: Layout, at: Int) -> Str {
  claim if @has(layout) { @keys(layout).get(at) == result }

  @dictionary.text(@key_ids(layout)[at])
}

// Whether the key has a number, as it does if it's in any layout, even an unused one.
pub fn Tree.has_key(self, key: Str) -> Bool {
  claim result != @dictionary.lacks(key)

  @dictionary.find(key, Digest.of(key)) is not none
}

pub inline fn Tree.position(self, layout: Layout, key: Str) -> Int? {
  claim if @has(layout) { result == @keys(layout).find(key) }

  @position_of_id(layout, try @dictionary.find(key, Digest.of(key)))
}

pub inline fn Tree.position_of_id(self, layout: Layout, key: KeyId) -> Int? {
  claim if @has(layout) and @dictionary.key(key) is some(text) {
    result == @keys(layout).find(text)
  }

  proof same_position(self, layout.chain, key)
  at = @quick_position(layout.chain, key) else @search(layout.chain, key)
  if at < layout.size { Int(at) } else { none }
}

// Returns the key's position in the chain if the table has it, or a number that's beyond the
// chain's end if the table shows that it isn't there.
pub inline fn Tree.quick_position(self, chain: u32, key: KeyId) -> u16? {
  claim if result is some(at) { at == @position_in_chain(chain, key) }

  try @dictionary.column(key).get(chain)
}

fn Tree.search(self, chain: u32, key: KeyId) -> u16 {
  claim result == @position_in_chain(chain, key)

  @positions.search(@dictionary.column(key), chain, @chains[chain].keys, key)
}

// Whether the transition that stays on the layout's chain adds this key. It needs no hash.
pub inline fn Tree.is_next_on_chain(self, layout: Layout, key: Str, digest: Digest) -> Bool {
  claim if result and @has(layout) and digest == Digest.of(key) {
    layout.size < absent and @adds_key(layout, key, Layout { ..layout, size: layout.size + 1 })
  }

  @chains[layout.chain].keys.get(layout.size) is some(id) and @dictionary.is_id_of(id, key, digest)
}

// Returns a key's number, and gives it one if it's new.
pub fn Tree.key_id(edit self, key: Str) -> KeyId {
  claim @dictionary.numbers(result, key) and @grew_from(old self, 0)

  @dictionary.find(key, Digest.of(key)) else @dictionary.add(key)
}

// Returns the layout that has one more key at its end.
internal inline fn Tree.with_key(edit self, layout: Layout, key: KeyId) -> Layout {
  proved require @has(layout) and @dictionary.key(key) is some(text) and not @keys(layout).has(text)
  claim (old @dictionary).key(key) is some(text) and @adds_key(layout, text, result)
  claim result.size == layout.size + 1 and @grew_from(old self, result.size)
  claim every id: KeyId { @dictionary.key(id) == (old @dictionary).key(id) }

  size = layout.size + 1
  if next_chain(@chains, @forks, layout, key) is some(chain) { return Layout { chain, size } }
  if layout.size < @chains[layout.chain].keys.size {
    return Layout { chain: @fork(layout, key), size }
  }

  @extend(layout.chain, key)
  Layout { ..layout, size }
}

// Follows the transition that adds this key, if there is one.
inline fn next_chain(chains: [Chain], forks: Forks, from: Layout, key: KeyId) -> u32? {
  chain = chains[from.chain]
  if chain.keys.get(from.size) == key { return from.chain }
  if not chain.has_had_fork { return none }
  try forks.get((from.number(), key))
}

fn Tree.extend(edit self, chain: u32, key: KeyId) {
  proved require chain < @chains.size and (chain == 0 or @chains[chain].parent is not none)
  proved require @chains[chain].keys.size < absent
  proved require @dictionary.has(key) and not @chains[chain].keys.has(key)
  proved require not @forks.has(
    (Layout { chain, size: u16(@chains[chain].keys.size) }.number(), key)
  )
  claim keys_of(@chains, chain) == keys_of(old @chains, chain) + [key]
  claim @chains.size == old @chains.size and @chains[chain].parent == (old @chains)[chain].parent
  claim every id: KeyId { @dictionary.key(id) == (old @dictionary).key(id) }
  claim @grew_from(old self, keys_of(@chains, chain).size)

  add_use(edit @dictionary, edit @positions, chain, key, u16(@chains[chain].keys.size))
  @chains[chain].keys.push(key)
}

fn Tree.fork(edit self, parent: Layout, key: KeyId) -> u32 {
  proved require @has(parent) and parent.size < @chains[parent.chain].keys.size
  proved require @dictionary.has(key) and not @chains[parent.chain].keys[..=parent.size].has(key)
  proved require not @forks.has((parent.number(), key))
  claim forks_with(@chains, result, parent, key)
  claim every id: KeyId { @dictionary.key(id) == (old @dictionary).key(id) }
  claim @grew_from(old self, parent.size + 1)

  var keys = List<KeyId>()
  keys.reserve_exact(Int(parent.size) + 2)
  keys.extend(@key_ids(parent))
  keys.push(key)

  chain = @vacant.pop() else {
    @chains.push(Chain {})
    u32(@chains.size - 1)
  }

  add_uses(edit @dictionary, edit @positions, chain, keys)
  @chains[chain] = Chain { keys, parent }
  @chains[parent.chain].has_had_fork = true
  @forks[(parent.number(), key)] = chain
  chain
}

// Returns the layout that has the same keys in the same order, apart from the one at `removed`.
internal fn Tree.without_key(edit self, layout: Layout, removed: Int) -> Layout {
  proved require @has(layout) and 0 <= removed < layout.size
  claim @has(result) and @keys(result) == (old self).keys(layout).without(removed)
  claim @grew_from(old self, 0)

  spec keys = @keys(layout)
  var rest = Layout { chain: layout.chain, size: u16(removed) }
  while @chains[rest.chain].parent is some(parent) and parent.size >= removed {
    invariant rest.size == removed and rest.chain < @chains.size
    invariant rest.chain == 0 or @chains[rest.chain].parent is not none
    invariant @chains[layout.chain].keys[..removed].is_prefix_of(@chains[rest.chain].keys)

    rest.chain = parent.chain
  }

  for at in removed + 1..layout.size {
    invariant @has(rest) and @keys(rest) == keys[..at].without(removed)
    invariant @grew_from(old self, 0)

    rest = @with_key(rest, @chains[layout.chain].keys[at])
  }

  rest
}

// Returns the layout that's left without these keys, and the positions of those that it had.
internal fn Tree.without_keys(
  edit self,
  layout: Layout,
  dropped: Set<Text>,
) -> (Layout, List<Int>) {
  proved require @has(layout)
  claim @drops_keys(layout, dropped, result.0, result.1) and @grew_from(old self, 0)

  spec keys = @keys(layout)
  var rest = no_keys, positions = List<Int>()
  for at in 0..layout.size {
    invariant @has(rest) and @keys(rest) == without_keys(keys[..at], dropped)
    invariant are_positions(positions, at) and @keys(rest) == without_items(keys[..at], positions)
    invariant @grew_from(old self, 0)

    if dropped.has(@key_at(layout, at)) {
      positions.push(at)
    } else {
      rest = @with_key(rest, @chains[layout.chain].keys[at])
    }
  }

  (rest, positions)
}

// Returns the layout that has this new key in place of the one at `replaced`.
internal fn Tree.with_key_at(edit self, layout: Layout, replaced: Int, key: KeyId) -> Layout {
  proved require @has(layout) and 0 <= replaced < layout.size
  proved require @dictionary.key(key) is some(text) and not @keys(layout).has(text)
  claim (old @dictionary).key(key) is some(text)
    and @keys(result) == (old self).keys(layout).with_item_at(replaced, text)
  claim @has(result) and @grew_from(old self, 0)

  spec keys = @keys(layout).with_item_at(replaced, @dictionary.key(key) else "")
  var renamed = no_keys
  for at in 0..layout.size {
    invariant @has(renamed) and @keys(renamed) == keys[..at]
    invariant @grew_from(old self, 0) and @dictionary.key(key) == (old @dictionary).key(key)

    renamed = @with_key(renamed, if at == replaced { key } else { @chains[layout.chain].keys[at] })
  }

  renamed
}

// Renames a key in all the layouts at once, and leaves their numbers as they are.
internal fn Tree.rename_key(edit self, key: Str, new_key: Str) {
  proved require @dictionary.lacks(new_key)
  claim @stays_within(old self, 0)
  claim every layout: Layout {
    @has(layout) == (old self).has(layout)
      and not (old self).keys(layout).has(new_key)
      and @keys(layout) == with_key_renamed((old self).keys(layout), key, new_key)
  }

  if @dictionary.find(key, Digest.of(key)) is some(id) { @dictionary.rename(id, new_key) }
}

// Cuts each chain but the first back to its size here, and drops those whose size is 0.
internal fn Tree.drop_unused(edit self, used_sizes: [u16]) {
  proved require @has_sizes(used_sizes)
  claim @stays_within(old self, 0)
  claim every layout: Layout {
    if is_among(layout, used_sizes) { @keeps(layout, old self) }
  }

  // What's left is needed.
  claim every layout: Layout {
    if @has(layout) { layout.chain == 0 or is_among(layout, used_sizes) }
  }

  claim @uses_every_key()

  orphans = unlink(@chains, edit @forks, used_sizes)
  cut_chains(edit @chains, edit @vacant, edit @dictionary, edit @positions, used_sizes)
  proof cuts_keep_links(old self, @chains, @forks, used_sizes, orphans)
  link_orphans(edit @chains, edit @forks, orphans)
  @drop_unused_keys()
}

fn Tree.drop_unused_keys(edit self) {
  claim @chains == old @chains and @grew_from(old self, 0)
  claim every key: KeyId { @dictionary.has(key) == (use_count_of(@chains, key) > 0) }

  prove every chain in @chains {
    every key in chain.keys { use_count_of(@chains, key) > 0 }
  }

  @dictionary.drop_unused()
}

// Removes each fork that a sweep leaves without its chain or its parent, and returns the orphans.
fn unlink(chains: [Chain], edit forks: Forks, used_sizes: [u16]) -> List<u32> {
  proved require used_sizes.size == chains.size and are_linked(chains, forks, [])
  claim every chain: u32 { result.has(chain) == is_orphan(chains, used_sizes, chain) }
  claim is_unlinked_below(forks, old forks, chains, used_sizes, chains.size)
  claim result.all_distinct(chain => chain)

  var orphans = List<u32>()
  for index, chain in chains {
    // Only the forks to the chains before this one have been removed.
    invariant is_unlinked_below(forks, old forks, chains, used_sizes, index)

    parent = chain.parent else continue
    if used_sizes[index] > 0 {
      if parent.chain == 0 or parent.size <= used_sizes[parent.chain] { continue }
      orphans.push(u32(index))
    }

    forks.swap_remove((parent.number(), chain.keys[parent.size]))
  }

  orphans
}

fn cut_chains(
  edit chains: List<Chain>,
  edit vacant: List<u32>,
  edit dictionary: Dictionary,
  edit positions: Positions,
  used_sizes: [u16],
) {
  proved require 0 < chains.size <= 1 << 32 and used_sizes.size == chains.size
  proved require are_vacant(chains, vacant) and are_indexed(chains, dictionary, positions)
  claim are_vacant(chains, vacant) and are_indexed(chains, dictionary, positions)
  claim are_cut_below(chains, old chains, used_sizes, chains.size)
  claim has_same_keys(dictionary, old dictionary)

  for index in 1..chains.size {
    invariant are_vacant(chains, vacant) and are_indexed(chains, dictionary, positions)
    invariant are_cut_below(chains, old chains, used_sizes, index)
    invariant has_same_keys(dictionary, old dictionary)

    size = used_sizes[index]
    edit chain = chains[index]
    if chain.parent is none or size >= chain.keys.size { continue }
    remove_uses(edit dictionary, edit positions, u32(index), chain.keys, size)
    if size == 0 {
      chain = Chain {}
      vacant.push(u32(index))
    } else {
      chain.keys.truncate(size)
      chain.keys.shrink_to_fit()
    }
  }
}

fn link_orphans(edit chains: List<Chain>, edit forks: Forks, take orphans: List<u32>) {
  proved require are_linked(chains, forks, orphans) and orphans.all_distinct(chain => chain)
  claim are_linked(chains, forks, []) and only_gain_layouts(chains, old chains)

  // In any other order, one might take over layouts that are another's.
  orphans.sort_by_int(chain => shared_size(chains, chain))
  for at, orphan in orphans {
    invariant are_linked(chains, forks, orphans[at..]) and only_gain_layouts(chains, old chains)
    invariant every later in orphans[at..] {
      shared_size(chains, later) == shared_size(old chains, later)
    }

    link_orphan(edit chains, edit forks, orphan, proof_only(orphans[at + 1..]))
  }
}

// Has an orphan fork from the longest layout that its keys lead to.
fn link_orphan(
  edit chains: List<Chain>,
  edit forks: Forks,
  orphan: u32,
  others: ProofOnly<List<u32>>,
) {
  proved require are_linked(chains, forks, [orphan] + others) and not others.has(orphan)
  proved require every other in others { shared_size(chains, other) >= shared_size(chains, orphan) }
  claim are_linked(chains, forks, others) and only_gain_layouts(chains, old chains)
  claim every other in others { shared_size(chains, other) == shared_size(old chains, other) }

  var parent = no_keys
  while next_chain(chains, forks, parent, chains[orphan].keys[parent.size]) is some(chain) {
    invariant is_layout(chains, parent) and parent.size <= shared_size(chains, orphan)
    invariant chains[parent.chain].keys[..parent.size] == chains[orphan].keys[..parent.size]

    parent = Layout { chain, size: parent.size + 1 }
  }

  chains[orphan].parent = parent
  chains[parent.chain].has_had_fork = true
  forks[(parent.number(), chains[orphan].keys[parent.size])] = orphan
}

// How many of a chain's keys are its parent's.
fn shared_size(chains: [Chain], chain: u32) -> Int { chains.get(chain)?.parent?.size else 0 }

// Notes that a chain has gained a key at this position.
inline fn add_use(
  edit dictionary: Dictionary,
  edit positions: Positions,
  chain: u32,
  key: KeyId,
  at: u16,
) {
  proved require at < absent and dictionary.has(key)
  claim has_same_keys(dictionary, old dictionary)
  claim every id: KeyId {
    dictionary.uses(id) == (old dictionary).uses(id) + Int(id == key)
  }

  claim every index: u32, id: KeyId {
    listed(dictionary, positions, index, id)
      == if index == chain and id == key and is_listed(chain, key, at) {
        some(Int(at))
      } else {
        listed(old dictionary, old positions, index, id)
      }
  }

  positions.add(edit dictionary.column(key), chain, key, at)
  dictionary.add_use(key)
}

// Notes that a chain that was empty now has these keys.
inline fn add_uses(
  edit dictionary: Dictionary,
  edit positions: Positions,
  chain: u32,
  keys: [KeyId],
) {
  proved require keys.size <= absent and keys.all_distinct(key => key)
  proved require every key in keys { dictionary.has(key) }
  proved require every key: KeyId { listed(dictionary, positions, chain, key) is none }
  claim has_same_keys(dictionary, old dictionary)
  claim every key: KeyId {
    dictionary.uses(key) == (old dictionary).uses(key) + Int(keys.has(key))
  }

  claim every index: u32, key: KeyId {
    listed(dictionary, positions, index, key)
      == if index == chain {
        listing(chain, keys, key)
      } else {
        listed(old dictionary, old positions, index, key)
      }
  }

  for at, id in keys {
    invariant has_same_keys(dictionary, old dictionary)
    invariant every key: KeyId {
      dictionary.uses(key) == (old dictionary).uses(key) + Int(keys[..at].has(key))
    }

    invariant every index: u32, key: KeyId {
      listed(dictionary, positions, index, key)
        == if index == chain {
          listing(chain, keys[..at], key)
        } else {
          listed(old dictionary, old positions, index, key)
        }
    }

    add_use(edit dictionary, edit positions, chain, id, u16(at))
  }
}

// Notes that a chain that had these keys now has only the first `kept` of them.
inline fn remove_uses(
  edit dictionary: Dictionary,
  edit positions: Positions,
  chain: u32,
  keys: [KeyId],
  kept: Size,
) {
  proved require kept <= keys.size <= absent and keys.all_distinct(key => key)
  proved require every key: KeyId {
    listed(dictionary, positions, chain, key) == listing(chain, keys, key)
  }

  claim has_same_keys(dictionary, old dictionary)
  claim every key: KeyId {
    dictionary.uses(key) == (old dictionary).uses(key) - Int(keys[kept..].has(key))
  }

  claim every index: u32, key: KeyId {
    listed(dictionary, positions, index, key)
      == if index == chain {
        listing(chain, keys[..kept], key)
      } else {
        listed(old dictionary, old positions, index, key)
      }
  }

  for at in kept..keys.size {
    invariant has_same_keys(dictionary, old dictionary)
    invariant every key: KeyId {
      dictionary.uses(key) == (old dictionary).uses(key) - Int(keys[kept..at].has(key))
    }

    invariant every index: u32, key: KeyId {
      listed(dictionary, positions, index, key)
        == if index == chain and keys[kept..at].has(key) {
          none
        } else {
          listed(old dictionary, old positions, index, key)
        }
    }

    id = keys[at]
    positions.remove(edit dictionary.column(id), chain, id, u16(at))
    dictionary.remove_use(id)
  }
}

pub fn Tree.chain_count(self) -> Int { @chains.size - @vacant.size }

// Every chain's number is below this.
pub fn Tree.chain_limit(self) -> Size { @chains.size }

// Each key that a chain didn't copy from its parent ends one layout, and `no_keys` is one more.
pub fn Tree.layout_count(self) -> Int {
  1 + @chains.sum(chain => chain.keys.size - (chain.parent?.size else 0))
}

// The rest is only for claims.

// Whether this is one of the tree's layouts.
pub spec fn Tree.has(self, layout: Layout) -> Bool { is_layout(@chains, layout) }

pub spec fn Tree.keys(self, layout: Layout) -> [Text] {
  opaque

  claim are_distinct(result) and result.size == if @has(layout) { layout.size } else { 0 }
  claim every at, key in result { @dictionary.key(keys_of(@chains, layout.chain)[at]) == key }

  if not @has(layout) { return [] }
  @chains[layout.chain].keys[..layout.size].map(id => @dictionary.key(id) else "")
}

// Whether `longer` is the layout that adds this new key to `layout`.
pub spec fn Tree.adds_key(self, layout: Layout, key: Text, longer: Layout) -> Bool {
  @has(longer) and @keys(longer) == @keys(layout) + [key] and not @keys(layout).has(key)
}

// Whether `rest` is what's left of `layout` without these keys, which it has at these positions.
pub spec fn Tree.drops_keys(
  self,
  layout: Layout,
  dropped: Set<Text>,
  rest: Layout,
  positions: [Int],
) -> Bool {
  @has(layout)
    and @has(rest)
    and are_positions(positions, layout.size)
    and @keys(rest) == without_keys(@keys(layout), dropped)
    and @keys(rest) == without_items(@keys(layout), positions)
}

// A key's position in a chain, or a number that's beyond the end of any.
pub spec fn Tree.position_in_chain(self, chain: u32, key: KeyId) -> Int {
  keys_of(@chains, chain).find(key) else absent
}

// Whether `at` is the key's position in each of the chain's layouts that has the key, and is beyond
// the end of each that doesn't.
pub spec fn Tree.places(self, chain: u32, key: Text, at: Int) -> Bool {
  every layout: Layout {
    if layout.chain == chain and @has(layout) {
      @keys(layout).find(key) == if at < layout.size { some(at) } else { none }
    }
  }
}

// Whether each key that the dictionary holds is in some layout.
pub spec fn Tree.uses_every_key(self) -> Bool {
  every key: KeyId {
    if @dictionary.has(key) {
      any chain in @chains { chain.keys.has(key) }
    }
  }
}

// Whether no layout has more keys than this.
pub spec fn Tree.is_within(self, max_keys: Int) -> Bool {
  every chain in @chains { chain.keys.size <= max_keys }
}

// Whether no layout has more keys than `size`, unless one did in an earlier tree.
pub spec fn Tree.stays_within(self, earlier: Tree, size: Int) -> Bool {
  every max_keys: u16 {
    if earlier.is_within(max_keys) and size <= max_keys { @is_within(max_keys) }
  }
}

// Whether the layout still has the keys that it had in an earlier tree, if it was in that one.
pub spec fn Tree.keeps(self, layout: Layout, earlier: Tree) -> Bool {
  if earlier.has(layout) { @has(layout) and @keys(layout) == earlier.keys(layout) } else { true }
}

// Whether the tree has each of an earlier one's layouts that lacks this key.
pub spec fn Tree.keeps_those_without(self, key: Text, earlier: Tree) -> Bool {
  every layout: Layout { earlier.keys(layout).has(key) or @keeps(layout, earlier) }
}

// Whether there's a size for each chain, which is 0 or else that of one of its layouts.
pub spec fn Tree.has_sizes(self, sizes: [u16]) -> Bool {
  sizes.size == @chains.size and every chain: u32 {
    if sizes.get(chain) is some(size) { size == 0 or @has(Layout { chain, size }) }
  }
}

// Whether the layout is no longer than the size that's given for its chain.
pub spec fn is_among(layout: Layout, sizes: [u16]) -> Bool {
  sizes.get(layout.chain) is some(size) and layout.size <= size
}

// Whether the tree has all of an earlier one's layouts, and its new ones have at most `size` keys.
pub spec fn Tree.grew_from(self, earlier: Tree, size: Int) -> Bool {
  @stays_within(earlier, size) and every layout: Layout { @keeps(layout, earlier) }
}

// Whether the chains and the forks agree, apart from these orphans, which no fork leads to.
spec fn are_linked(chains: [Chain], forks: Forks, orphans: [u32]) -> Bool {
  0 < chains.size <= 1 << 32
    and chains[0].parent is none
    and (every index in 0..chains.size {
      orphans.has(u32(index)) or follows_parent(chains, forks, index)
    })
    and (every from: Layout, key: KeyId {
      if forks.get((from.number(), key)) is some(index) {
        forks_with(chains, index, from, key) and not orphans.has(index)
      }
    })
    and every orphan in orphans { has_own_start(chains, orphan) }
}

spec fn are_vacant(chains: [Chain], vacant: [u32]) -> Bool {
  vacant.all_distinct(index => index)
    and every index in vacant { 0 < index < chains.size and chains[index].parent is none }
}

spec fn are_indexed(chains: [Chain], dictionary: Dictionary, positions: Positions) -> Bool {
  // A chain's keys are in the dictionary, and it has none of them twice.
  (every chain in chains {
    chain.keys.size <= absent
      and chain.keys.all_distinct(key => key)
      and every key in chain.keys { dictionary.has(key) }
  })
    // A key's count of uses is right, so it's freed with the last chain that has it.
    and (every key: KeyId { dictionary.uses(key) == use_count_of(chains, key) })
    // The positions are those of the chains' keys, with none missing and none left over.
    and (every key: KeyId { is_within_table(dictionary.rows(key), key) })
    and every chain: u32, key: KeyId {
      listed(dictionary, positions, chain, key) == listing(chain, keys_of(chains, chain), key)
    }
}

spec fn keys_of(chains: [Chain], index: Int) -> [KeyId] {
  if chains.get(index) is some(chain) { chain.keys } else { [] }
}

spec fn use_count_of(chains: [Chain], key: KeyId) -> Int {
  chains.count(chain => chain.keys.has(key))
}

spec fn listed(dictionary: Dictionary, positions: Positions, chain: u32, key: KeyId) -> Int? {
  positions.listed(dictionary.rows(key), chain, key)
}

// Whether each number has the key that it had, and no column has grown out of the table.
spec fn has_same_keys(dictionary: Dictionary, earlier: Dictionary) -> Bool {
  every id: KeyId {
    dictionary.key(id) == earlier.key(id)
      and (is_within_table(dictionary.rows(id), id) or not is_within_table(earlier.rows(id), id))
  }
}

spec fn is_layout(chains: [Chain], layout: Layout) -> Bool {
  chain = chains.get(layout.chain) else return false
  layout.size <= chain.keys.size
    and if chain.parent is some(parent) { layout.size > parent.size } else { layout.chain == 0 }
}

spec fn forks_with(chains: [Chain], index: Int, from: Layout, key: KeyId) -> Bool {
  chain = chains.get(index) else return false
  chain.parent == from and chain.keys.get(from.size) == key
}

// A chain has its parent's keys, and then one that its parent's chain doesn't have next, and it's
// listed as the fork with that key. One with no parent is the first, or else is empty.
spec fn follows_parent(chains: [Chain], forks: Forks, index: Int) -> Bool {
  chain = chains.get(index) else return false
  parent = chain.parent else return index == 0 or chain.keys.is_empty()
  if not is_layout(chains, parent) { return false }
  own = chain.keys
  parents = chains[parent.chain].keys
  parent.size < own.size
    and chains[parent.chain].has_had_fork
    and own[..parent.size] == parents[..parent.size]
    and parents.get(parent.size) != own[parent.size]
    and forks.get((parent.number(), own[parent.size])) is some(fork)
    and fork == index
}

// Whether no other chain has a layout with the same keys as this one's first.
spec fn has_own_start(chains: [Chain], index: u32) -> Bool {
  chain = chains.get(index) else return false
  parent = chain.parent else return false
  parent.size < chain.keys.size and every other: Layout {
    if is_layout(chains, other) and other.size == parent.size + 1 and other.chain != index {
      chains[other.chain].keys[..other.size] != chain.keys[..other.size]
    }
  }
}
