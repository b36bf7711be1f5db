// The terms that a row's claims use.

part of row

// The same as `of`, which claims can't call, since it takes its values.
pub spec fn Row.holding(layout: Layout, removals: u16, values: [V]) -> Row<V> {
  require values.size == layout.size

  Row { layout, removals, values }
}

pub spec fn Row.contents(self, tree: Tree) -> Contents<V> {
  if tree.has(@layout) { Contents<V>.of(tree.keys(@layout), @values) } else { Contents<V>.empty() }
}
