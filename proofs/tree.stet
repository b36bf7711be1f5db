// Lemmas about the tree of layouts.

part of tree

// A key is where its number is.
pub proof fn same_position(tree: Tree, chain: u32, key: KeyId) {
  claim if tree.dictionary.key(key) is some(text) {
    tree.places(chain, text, tree.position_in_chain(chain, key))
  }
}

// The tree has only one layout for a list of keys.
pub proof fn one_layout_for_each_key_list(tree: Tree, a: Layout, b: Layout) {
  require tree.has(a), tree.has(b), tree.keys(a) == tree.keys(b)
  claim a == b

  one_layout_for_each_id_list(tree, a, b)
}

proof fn one_layout_for_each_id_list(tree: Tree, a: Layout, b: Layout) {
  require tree.has(a), tree.has(b)
  require tree.chains[a.chain].keys[..a.size] == tree.chains[b.chain].keys[..b.size]
  decreases a.size
  claim a == b

  if a.size > 0 {
    one_layout_for_each_id_list(tree, previous(tree, a), previous(tree, b))
  }
}

// The layout that a nonempty one was reached from.
spec fn previous(tree: Tree, layout: Layout) -> Layout {
  if not tree.has(layout) or layout.size == 0 { return layout }
  if tree.chains[layout.chain].parent is some(parent) and parent.size == layout.size - 1 {
    return parent
  }

  Layout { chain: layout.chain, size: layout.size - 1 }
}

// Whether a sweep keeps the chain, and not the layout that it forks from.
spec fn is_orphan(chains: [Chain], used_sizes: [u16], chain: u32) -> Bool {
  parent = chains.get(chain)?.parent else return false
  used_sizes.get(chain) != 0 and parent.chain != 0 and not is_among(parent, used_sizes)
}

// Whether the forks are the earlier ones, without those to orphans and unused chains below `limit`.
spec fn is_unlinked_below(
  forks: Forks,
  earlier: Forks,
  chains: [Chain],
  used_sizes: [u16],
  limit: Int,
) -> Bool {
  every from: Layout, key: KeyId {
    before = earlier.get((from.number(), key))
    is_gone = before is some(chain)
      and chain < limit
      and (used_sizes.get(chain) == 0 or is_orphan(chains, used_sizes, chain))
    forks.get((from.number(), key)) == if is_gone { none } else { before }
  }
}

// Whether the chains are the earlier ones, with those below `limit` cut back.
spec fn are_cut_below(chains: [Chain], earlier: [Chain], used_sizes: [u16], limit: Int) -> Bool {
  chains.size == earlier.size and used_sizes.size == chains.size and every index, chain in chains {
    before = earlier[index]
    size = used_sizes[index]
    if 0 < index < limit and before.parent is not none and size < before.keys.size {
      chain.keys == before.keys[..size]
        and if size == 0 {
          chain.parent is none
        } else {
          chain.parent == before.parent and chain.has_had_fork == before.has_had_fork
        }
    } else {
      chain == before
    }
  }
}

// Whether each chain has the keys that it had, and at least the layouts.
spec fn only_gain_layouts(chains: [Chain], earlier: [Chain]) -> Bool {
  chains.size == earlier.size
    and (every index, chain in chains { chain.keys == earlier[index].keys })
    and every layout: Layout {
      if is_layout(earlier, layout) { is_layout(chains, layout) }
    }
}

proof fn cuts_keep_links(
  earlier: Tree,
  chains: [Chain],
  forks: Forks,
  used_sizes: [u16],
  orphans: [u32],
) {
  require earlier.has_sizes(used_sizes)
  require are_cut_below(chains, earlier.chains, used_sizes, chains.size)
  require is_unlinked_below(forks, earlier.forks, earlier.chains, used_sizes, chains.size)
  require every chain: u32 {
    orphans.has(chain) == is_orphan(earlier.chains, used_sizes, chain)
  }

  claim are_linked(chains, forks, orphans)

  prove every orphan in orphans { has_own_start(chains, orphan) } by {
    each_has_own_start(earlier, orphan)
  }
}

proof fn each_has_own_start(tree: Tree, chain: u32) {
  require chain < tree.chains.size and tree.chains[chain].parent is not none
  claim has_own_start(tree.chains, chain)

  prove every other: Layout {
    if tree.has(other)
        and tree.has(Layout { chain, size: other.size })
        and tree.chains[other.chain].keys[..other.size] == tree.chains[chain].keys[..other.size] {
      other.chain == chain
    }
  } by {
    one_layout_for_each_id_list(tree, other, Layout { chain, size: other.size })
  }
}
