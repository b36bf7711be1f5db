// The terms that a Renaming's claims use.

part of renaming

pub spec fn Renaming.leads_to(self, tree: Tree, layout: Layout, renamed: Layout) -> Bool {
  tree.has(layout)
    and tree.has(renamed)
    and tree.keys(renamed) == with_key_renamed(tree.keys(layout), @key, @new_key)
}

// Whether all that it remembers is true of this tree.
pub spec fn Renaming.fits(self, tree: Tree) -> Bool {
  every layout: Layout {
    if @layouts.get(layout) is some(renamed) { @leads_to(tree, layout, renamed) }
  }
}

// Whether it's for the same keys as an earlier one, and fits this tree.
pub spec fn Renaming.follows(self, earlier: Renaming, tree: Tree) -> Bool {
  @key == earlier.key and @new_key == earlier.new_key and @fits(tree)
}
