// Gives a key a new name, in one layout after another.

import ./contents { with_key_renamed }
import ./tree { Layout, Tree }

// It remembers what each layout became, so it's only good for one tree, until that's next swept.
pub type Renaming { pub readonly key: Str, pub readonly new_key: Str, layouts: Map<Layout, Layout> }

pub fn Renaming.new(key: Str, new_key: Str) -> Renaming {
  Renaming { key, new_key, layouts: Map() }
}

// Returns the layout that has the new key in place of the old, or none if this one lacks the old.
internal fn Renaming.apply(edit self, edit tree: Tree, layout: Layout) -> Layout? {
  proved require @fits(tree) and tree.has(layout)
  proved require not (tree.keys(layout).has(@key) and tree.keys(layout).has(@new_key))
  claim (result is not none) == (old tree).keys(layout).has(@key)
  claim if result is some(renamed) { @leads_to(tree, layout, renamed) }
  claim @follows(old self, tree) and tree.grew_from(old tree, 0)

  at = try tree.position(layout, @key)
  if @layouts.get(layout) is some(known) { return known }
  renamed = tree.with_key_at(layout, at, tree.key_id(@new_key))
  @layouts[layout] = renamed
  renamed
}

// The rest is only for claims.

pub spec fn Renaming.leads_to(self, tree: Tree, layout: Layout, renamed: Layout) -> Bool {
  tree.has(layout)
    and tree.has(renamed)
    and tree.keys(renamed) == with_key_renamed(tree.keys(layout), @key, @new_key)
}

// Whether all that it remembers is true of this tree.
pub spec fn Renaming.fits(self, tree: Tree) -> Bool {
  every layout: Layout {
    if @layouts.get(layout) is some(renamed) { @leads_to(tree, layout, renamed) }
  }
}

// Whether it's for the same keys as an earlier one, and fits this tree.
pub spec fn Renaming.follows(self, earlier: Renaming, tree: Tree) -> Bool {
  @key == earlier.key and @new_key == earlier.new_key and @fits(tree)
}
