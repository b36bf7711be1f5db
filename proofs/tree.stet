// The terms that the tree's claims use, and their lemmas.

part of tree

// Whether this is one of the tree's layouts.
pub spec fn Tree.has(self, layout: Layout) -> Bool { is_layout(@chains, layout) }

pub spec fn Tree.keys(self, layout: Layout) -> [Text] {
  opaque

  claim are_distinct(result) and result.size == if @has(layout) { layout.size } else { 0 }
  claim every at, key in result { @dictionary.key(keys_of(@chains, layout.chain)[at]) == key }

  if not @has(layout) { return [] }
  @chains[layout.chain].keys[..layout.size].map(id => @dictionary.key(id) else "")
}

// Whether `longer` is the layout that adds this new key to `layout`.
pub spec fn Tree.adds_key(self, layout: Layout, key: Text, longer: Layout) -> Bool {
  @has(longer) and @keys(longer) == @keys(layout) + [key] and not @keys(layout).has(key)
}

// Whether `rest` is what's left of `layout` without these keys, which it has at these positions.
pub spec fn Tree.drops_keys(
  self,
  layout: Layout,
  dropped: Set<Text>,
  rest: Layout,
  positions: [Int],
) -> Bool {
  @has(layout)
    and @has(rest)
    and are_positions(positions, layout.size)
    and @keys(rest) == without_keys(@keys(layout), dropped)
    and @keys(rest) == without_items(@keys(layout), positions)
}

// A key's position in a chain, or a number that's beyond the end of any.
pub spec fn Tree.position_in_chain(self, chain: u32, key: KeyId) -> Int {
  keys_of(@chains, chain).find(key) else absent
}

// Whether `at` is the key's position in each of the chain's layouts that has the key, and is beyond
// the end of each that doesn't.
pub spec fn Tree.places(self, chain: u32, key: Text, at: Int) -> Bool {
  every layout: Layout {
    if layout.chain == chain and @has(layout) {
      @keys(layout).find(key) == if at < layout.size { some(at) } else { none }
    }
  }
}

// Whether each key that the dictionary holds is in some layout.
pub spec fn Tree.uses_every_key(self) -> Bool {
  every key: KeyId {
    if @dictionary.has(key) {
      any chain in @chains { chain.keys.has(key) }
    }
  }
}

// Whether no layout has more keys than this.
pub spec fn Tree.is_within(self, max_keys: Int) -> Bool {
  every chain in @chains { chain.keys.size <= max_keys }
}

// Whether no layout has more keys than `size`, unless one did in an earlier tree.
pub spec fn Tree.stays_within(self, earlier: Tree, size: Int) -> Bool {
  every max_keys: u16 {
    if earlier.is_within(max_keys) and size <= max_keys { @is_within(max_keys) }
  }
}

// Whether the layout still has the keys that it had in an earlier tree, if it was in that one.
pub spec fn Tree.keeps(self, layout: Layout, earlier: Tree) -> Bool {
  if earlier.has(layout) { @has(layout) and @keys(layout) == earlier.keys(layout) } else { true }
}

// Whether the tree has each of an earlier one's layouts that lacks this key.
pub spec fn Tree.keeps_those_without(self, key: Text, earlier: Tree) -> Bool {
  every layout: Layout { earlier.keys(layout).has(key) or @keeps(layout, earlier) }
}

// Whether there's a size for each chain, which is 0 or else that of one of its layouts.
pub spec fn Tree.can_cut_to(self, sizes: [u16]) -> Bool {
  sizes.size == @chains.size and every chain: u32 {
    if sizes.get(chain) is some(size) { size == 0 or @has(Layout { chain, size }) }
  }
}

// Whether the layout is no longer than the size that's given for its chain.
pub spec fn is_among(layout: Layout, sizes: [u16]) -> Bool {
  sizes.get(layout.chain) is some(size) and layout.size <= size
}

// Whether the tree has all of an earlier one's layouts, and its new ones have at most `size` keys.
pub spec fn Tree.grew_from(self, earlier: Tree, size: Int) -> Bool {
  @stays_within(earlier, size) and every layout: Layout { @keeps(layout, earlier) }
}

// Whether the chains and the forks agree, apart from these orphans, which no fork leads to.
spec fn are_linked(chains: [Chain], forks: Forks, orphans: [u32]) -> Bool {
  0 < chains.size <= 1 << 32
    and chains[0].parent is none
    and (every index in 0..chains.size {
      orphans.has(u32(index)) or follows_parent(chains, forks, index)
    })
    and (every from: Layout, key: KeyId {
      if forks.get((from.number(), key)) is some(index) {
        forks_with(chains, index, from, key) and not orphans.has(index)
      }
    })
    and every orphan in orphans { has_own_start(chains, orphan) }
}

spec fn are_vacant(chains: [Chain], vacant: [u32]) -> Bool {
  vacant.all_distinct(index => index)
    and every index in vacant { 0 < index < chains.size and chains[index].parent is none }
}

spec fn are_indexed(chains: [Chain], dictionary: Dictionary, positions: Positions) -> Bool {
  // A chain's keys are in the dictionary, and it has none of them twice.
  (every chain in chains {
    chain.keys.size <= absent
      and chain.keys.all_distinct(key => key)
      and every key in chain.keys { dictionary.has(key) }
  })
    // A key's count of uses is right, so it's freed with the last chain that has it.
    and (every key: KeyId { dictionary.uses(key) == use_count_of(chains, key) })
    // The positions are those of the chains' keys, with none missing and none left over.
    and (every key: KeyId { is_within_table(dictionary.cells(key), key) })
    and every chain: u32, key: KeyId {
      listed(dictionary, positions, chain, key) == listing(chain, keys_of(chains, chain), key)
    }
}

spec fn keys_of(chains: [Chain], index: Int) -> [KeyId] {
  if chains.get(index) is some(chain) { chain.keys } else { [] }
}

spec fn use_count_of(chains: [Chain], key: KeyId) -> Int {
  chains.count(chain => chain.keys.has(key))
}

spec fn listed(dictionary: Dictionary, positions: Positions, chain: u32, key: KeyId) -> Int? {
  positions.listed(dictionary.cells(key), chain, key)
}

// Whether each number has the key that it had, and no column has grown out of the table.
spec fn has_same_keys(dictionary: Dictionary, earlier: Dictionary) -> Bool {
  every id: KeyId {
    dictionary.key(id) == earlier.key(id)
      and (is_within_table(dictionary.cells(id), id) or not is_within_table(earlier.cells(id), id))
  }
}

spec fn is_layout(chains: [Chain], layout: Layout) -> Bool {
  chain = chains.get(layout.chain) else return false
  layout.size <= chain.keys.size
    and if chain.parent is some(parent) { layout.size > parent.size } else { layout.chain == 0 }
}

spec fn forks_with(chains: [Chain], index: Int, from: Layout, key: KeyId) -> Bool {
  chain = chains.get(index) else return false
  chain.parent == from and chain.keys.get(from.size) == key
}

// A chain has its parent's keys, and then one that its parent's chain doesn't have next, and it's
// listed as the fork with that key. One with no parent is the first, or else is empty.
spec fn follows_parent(chains: [Chain], forks: Forks, index: Int) -> Bool {
  chain = chains.get(index) else return false
  parent = chain.parent else return index == 0 or chain.keys.is_empty()
  if not is_layout(chains, parent) { return false }
  own = chain.keys
  parents = chains[parent.chain].keys
  parent.size < own.size
    and chains[parent.chain].has_had_fork
    and own[..parent.size] == parents[..parent.size]
    and parents.get(parent.size) != own[parent.size]
    and forks.get((parent.number(), own[parent.size])) is some(fork)
    and fork == index
}

// Whether no other chain has a layout with the same keys as this one's first.
spec fn has_own_start(chains: [Chain], index: u32) -> Bool {
  chain = chains.get(index) else return false
  parent = chain.parent else return false
  parent.size < chain.keys.size and every other: Layout {
    if is_layout(chains, other) and other.size == parent.size + 1 and other.chain != index {
      chains[other.chain].keys[..other.size] != chain.keys[..other.size]
    }
  }
}

// The layout that a nonempty one was reached from.
spec fn previous(tree: Tree, layout: Layout) -> Layout {
  if not tree.has(layout) or layout.size == 0 { return layout }
  if tree.chains[layout.chain].parent is some(parent) and parent.size == layout.size - 1 {
    return parent
  }

  Layout { chain: layout.chain, size: layout.size - 1 }
}

// Whether a sweep keeps the chain, and not the layout that it forks from.
spec fn is_orphan(chains: [Chain], used_sizes: [u16], chain: u32) -> Bool {
  parent = chains.get(chain)?.parent else return false
  used_sizes.get(chain) != 0 and parent.chain != 0 and not is_among(parent, used_sizes)
}

// Whether the forks are the earlier ones, without those to orphans and unused chains below `limit`.
spec fn is_unlinked_below(
  forks: Forks,
  earlier: Forks,
  chains: [Chain],
  used_sizes: [u16],
  limit: Int,
) -> Bool {
  every from: Layout, key: KeyId {
    before = earlier.get((from.number(), key))
    is_gone = before is some(chain)
      and chain < limit
      and (used_sizes.get(chain) == 0 or is_orphan(chains, used_sizes, chain))
    forks.get((from.number(), key)) == if is_gone { none } else { before }
  }
}

// Whether the chains are the earlier ones, with those below `limit` cut back.
spec fn are_cut_below(chains: [Chain], earlier: [Chain], used_sizes: [u16], limit: Int) -> Bool {
  chains.size == earlier.size and used_sizes.size == chains.size and every index, chain in chains {
    before = earlier[index]
    size = used_sizes[index]
    if 0 < index < limit and before.parent is not none and size < before.keys.size {
      chain.keys == before.keys[..size]
        and if size == 0 {
          chain.parent is none
        } else {
          chain.parent == before.parent and chain.has_had_fork == before.has_had_fork
        }
    } else {
      chain == before
    }
  }
}

// Whether each chain has the keys that it had, and at least the layouts.
spec fn only_gain_layouts(chains: [Chain], earlier: [Chain]) -> Bool {
  chains.size == earlier.size
    and (every index, chain in chains { chain.keys == earlier[index].keys })
    and every layout: Layout {
      if is_layout(earlier, layout) { is_layout(chains, layout) }
    }
}

// The lemmas.

// A key is where its number is.
pub proof fn same_position(tree: Tree, chain: u32, key: KeyId) {
  claim if tree.dictionary.key(key) is some(text) {
    tree.places(chain, text, tree.position_in_chain(chain, key))
  }
}

// The tree has only one layout for a list of keys.
pub proof fn one_layout_for_each_key_list(tree: Tree, a: Layout, b: Layout) {
  require tree.has(a), tree.has(b), tree.keys(a) == tree.keys(b)
  claim a == b

  one_layout_for_each_id_list(tree, a, b)
}

proof fn one_layout_for_each_id_list(tree: Tree, a: Layout, b: Layout) {
  require tree.has(a), tree.has(b)
  require tree.chains[a.chain].keys[..a.size] == tree.chains[b.chain].keys[..b.size]
  decreases a.size
  claim a == b

  if a.size > 0 {
    one_layout_for_each_id_list(tree, previous(tree, a), previous(tree, b))
  }
}

proof fn cuts_keep_links(
  earlier: Tree,
  chains: [Chain],
  forks: Forks,
  used_sizes: [u16],
  orphans: [u32],
) {
  require earlier.can_cut_to(used_sizes)
  require are_cut_below(chains, earlier.chains, used_sizes, chains.size)
  require is_unlinked_below(forks, earlier.forks, earlier.chains, used_sizes, chains.size)
  require every chain: u32 {
    orphans.has(chain) == is_orphan(earlier.chains, used_sizes, chain)
  }

  claim are_linked(chains, forks, orphans)

  prove every orphan in orphans { has_own_start(chains, orphan) } by {
    each_has_own_start(earlier, orphan)
  }
}

proof fn each_has_own_start(tree: Tree, chain: u32) {
  require chain < tree.chains.size and tree.chains[chain].parent is not none
  claim has_own_start(tree.chains, chain)

  prove every other: Layout {
    if tree.has(other)
        and tree.has(Layout { chain, size: other.size })
        and tree.chains[other.chain].keys[..other.size] == tree.chains[chain].keys[..other.size] {
      other.chain == chain
    }
  } by {
    one_layout_for_each_id_list(tree, other, Layout { chain, size: other.size })
  }
}
