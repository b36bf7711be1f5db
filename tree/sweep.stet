// Frees the layouts and keys that no record needs.
//
// A sweep cuts each chain back to its longest layout that's in use. A chain that forked from a part
// that's gone is an orphan. It forks again from an earlier layout, and takes over those in between,
// whose keys it already has.

part of tree

// Cuts each chain but the first back to its size here, and drops those whose size is 0.
internal fn Tree.drop_unused(edit self, used_sizes: [u16]) {
  proved require @can_cut_to(used_sizes)
  claim @stays_within(old self, 0)
  claim every layout: Layout {
    if is_among(layout, used_sizes) { @keeps(layout, old self) }
  }

  // What's left is needed.
  claim every layout: Layout {
    if @has(layout) { layout.chain == 0 or is_among(layout, used_sizes) }
  }

  claim @uses_every_key()

  orphans = unlink(@chains, edit @forks, used_sizes)
  cut_chains(edit @chains, edit @vacant, edit @dictionary, edit @positions, used_sizes)
  proof cuts_keep_links(old self, @chains, @forks, used_sizes, orphans)
  link_orphans(edit @chains, edit @forks, orphans)
  @drop_unused_keys()
}

fn Tree.drop_unused_keys(edit self) {
  claim @chains == old @chains and @grew_from(old self, 0)
  claim every key: KeyId { @dictionary.has(key) == (use_count_of(@chains, key) > 0) }

  prove every chain in @chains {
    every key in chain.keys { use_count_of(@chains, key) > 0 }
  }

  @dictionary.drop_unused()
}

// Removes each fork that a sweep leaves without its chain or its parent, and returns the orphans.
fn unlink(chains: [Chain], edit forks: Forks, used_sizes: [u16]) -> List<u32> {
  proved require used_sizes.size == chains.size and are_linked(chains, forks, [])
  claim every chain: u32 { result.has(chain) == is_orphan(chains, used_sizes, chain) }
  claim is_unlinked_below(forks, old forks, chains, used_sizes, chains.size)
  claim result.all_distinct(chain => chain)

  var orphans = List<u32>()
  for index, chain in chains {
    // Only the forks to the chains before this one have been removed.
    invariant is_unlinked_below(forks, old forks, chains, used_sizes, index)

    parent = chain.parent else continue
    if used_sizes[index] > 0 {
      if parent.chain == 0 or parent.size <= used_sizes[parent.chain] { continue }
      orphans.push(u32(index))
    }

    forks.swap_remove((parent.number(), chain.keys[parent.size]))
  }

  orphans
}

fn cut_chains(
  edit chains: List<Chain>,
  edit vacant: List<u32>,
  edit dictionary: Dictionary,
  edit positions: Positions,
  used_sizes: [u16],
) {
  proved require 0 < chains.size <= 1 << 32 and used_sizes.size == chains.size
  proved require are_vacant(chains, vacant) and are_indexed(chains, dictionary, positions)
  claim are_vacant(chains, vacant) and are_indexed(chains, dictionary, positions)
  claim are_cut_below(chains, old chains, used_sizes, chains.size)
  claim has_same_keys(dictionary, old dictionary)

  for index in 1..chains.size {
    invariant are_vacant(chains, vacant) and are_indexed(chains, dictionary, positions)
    invariant are_cut_below(chains, old chains, used_sizes, index)
    invariant has_same_keys(dictionary, old dictionary)

    size = used_sizes[index]
    edit chain = chains[index]
    if chain.parent is none or size >= chain.keys.size { continue }
    remove_uses(edit dictionary, edit positions, u32(index), chain.keys, size)
    if size == 0 {
      chain = Chain {}
      vacant.push(u32(index))
    } else {
      chain.keys.truncate(size)
      chain.keys.shrink_to_fit()
    }
  }
}

fn link_orphans(edit chains: List<Chain>, edit forks: Forks, take orphans: List<u32>) {
  proved require are_linked(chains, forks, orphans) and orphans.all_distinct(chain => chain)
  claim are_linked(chains, forks, []) and only_gain_layouts(chains, old chains)

  // In any other order, one might take over layouts that are another's.
  orphans.sort_by_int(chain => shared_size(chains, chain))
  for at, orphan in orphans {
    invariant are_linked(chains, forks, orphans[at..]) and only_gain_layouts(chains, old chains)
    invariant every later in orphans[at..] {
      shared_size(chains, later) == shared_size(old chains, later)
    }

    link_orphan(edit chains, edit forks, orphan, proof_only(orphans[at + 1..]))
  }
}

// Has an orphan fork from the longest layout that its keys lead to.
fn link_orphan(
  edit chains: List<Chain>,
  edit forks: Forks,
  orphan: u32,
  others: ProofOnly<List<u32>>,
) {
  proved require are_linked(chains, forks, [orphan] + others) and not others.has(orphan)
  proved require every other in others { shared_size(chains, other) >= shared_size(chains, orphan) }
  claim are_linked(chains, forks, others) and only_gain_layouts(chains, old chains)
  claim every other in others { shared_size(chains, other) == shared_size(old chains, other) }

  var parent = no_keys
  while next_chain(chains, forks, parent, chains[orphan].keys[parent.size]) is some(chain) {
    invariant is_layout(chains, parent) and parent.size <= shared_size(chains, orphan)
    invariant chains[parent.chain].keys[..parent.size] == chains[orphan].keys[..parent.size]

    parent = Layout { chain, size: parent.size + 1 }
  }

  chains[orphan].parent = parent
  chains[parent.chain].has_had_fork = true
  forks[(parent.number(), chains[orphan].keys[parent.size])] = orphan
}

// How many of a chain's keys are its parent's.
fn shared_size(chains: [Chain], chain: u32) -> Int { chains.get(chain)?.parent?.size else 0 }
