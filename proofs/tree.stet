// Lemmas about the tree of layouts.

part of tree

// A key is where its number is.
pub proof fn same_position(tree: Tree, chain: u32, key: KeyId) {
  claim if tree.dictionary.key(key) is some(text) {
    tree.places(chain, text, tree.position_in_chain(chain, key))
  }
}

// The tree has only one layout for a list of keys.
pub proof fn one_layout_for_each_key_list(tree: Tree, a: Layout, b: Layout) {
  require tree.has(a), tree.has(b), tree.keys(a) == tree.keys(b)
  claim a == b

  one_layout_for_each_id_list(tree, a, b)
}

proof fn one_layout_for_each_id_list(tree: Tree, a: Layout, b: Layout) {
  require tree.has(a), tree.has(b)
  require tree.chains[a.chain].keys[..a.size] == tree.chains[b.chain].keys[..b.size]
  decreases a.size
  claim a == b

  if a.size > 0 {
    one_layout_for_each_id_list(tree, previous(tree, a), previous(tree, b))
  }
}

// The layout that a nonempty one was reached from.
spec fn previous(tree: Tree, layout: Layout) -> Layout {
  if not tree.has(layout) or layout.size == 0 { return layout }
  if tree.chains[layout.chain].parent is some(parent) and parent.size == layout.size - 1 {
    return parent
  }

  Layout { chain: layout.chain, size: layout.size - 1 }
}
