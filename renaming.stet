// Gives a key a new name, in one layout after another.

part proofs/renaming

import ./contents { with_key_renamed }
import ./tree { Layout, Tree }

// It remembers what each layout became, so it's only good for one tree, until that's next swept.
pub type Renaming { pub readonly key: Str, pub readonly new_key: Str, layouts: Map<Layout, Layout> }

pub fn Renaming.new(key: Str, new_key: Str) -> Renaming {
  Renaming { key, new_key, layouts: Map() }
}

// Returns the layout that has the new key in place of the old, or none if this one lacks the old.
internal fn Renaming.apply(edit self, edit tree: Tree, layout: Layout) -> Layout? {
  proved require @fits(tree) and tree.has(layout)
  proved require not (tree.keys(layout).has(@key) and tree.keys(layout).has(@new_key))
  claim (result is not none) == (old tree).keys(layout).has(@key)
  claim if result is some(renamed) { @leads_to(tree, layout, renamed) }
  claim @follows(old self, tree) and tree.grew_from(old tree, 0)

  at = try tree.position(layout, @key)
  if @layouts.get(layout) is some(known) { return known }
  renamed = tree.with_key_at(layout, at, tree.key_id(@new_key))
  @layouts[layout] = renamed
  renamed
}
