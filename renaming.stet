// Gives a key a new name, in one layout after another.

import ./tree { Layout, Tree }

// It remembers what each layout became, so it's only good for one tree, until that's next swept.
pub type Renaming { pub readonly key: Str, pub readonly new_key: Str, layouts: Map<Layout, Layout> }

pub fn Renaming.new(key: Str, new_key: Str) -> Renaming {
  Renaming { key, new_key, layouts: Map() }
}

// Returns the layout that has the new key in place of the old, or none if this one lacks the old.
pub fn Renaming.apply(edit self, edit tree: Tree, layout: Layout) -> Layout? {
  at = try tree.position(layout, @key)
  if @layouts.get(layout) is some(known) { return known }
  renamed = tree.with_key_at(layout, at, tree.key_id(@new_key))
  @layouts[layout] = renamed
  renamed
}
