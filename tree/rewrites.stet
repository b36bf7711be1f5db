// Finds or builds the layout that a record has once some of its keys are removed or renamed.

part of tree

// Returns the layout that has the same keys in the same order, apart from the one at `removed`.
internal fn Tree.without_key(edit self, layout: Layout, removed: Int) -> Layout {
  proved require @has(layout) and 0 <= removed < layout.size
  claim @has(result) and @keys(result) == (old self).keys(layout).without(removed)
  claim @grew_from(old self, 0)

  spec keys = @keys(layout)
  var rest = Layout { chain: layout.chain, size: u16(removed) }
  while @chains[rest.chain].parent is some(parent) and parent.size >= removed {
    invariant rest.size == removed and rest.chain < @chains.size
    invariant rest.chain == 0 or @chains[rest.chain].parent is not none
    invariant @chains[layout.chain].keys[..removed].is_prefix_of(@chains[rest.chain].keys)

    rest.chain = parent.chain
  }

  for at in removed + 1..layout.size {
    invariant @has(rest) and @keys(rest) == keys[..at].without(removed)
    invariant @grew_from(old self, 0)

    rest = @with_key(rest, @chains[layout.chain].keys[at])
  }

  rest
}

// Returns the layout that's left without these keys, and the positions of those that it had.
internal fn Tree.without_keys(
  edit self,
  layout: Layout,
  dropped: Set<Text>,
) -> (Layout, List<Int>) {
  proved require @has(layout)
  claim @drops_keys(layout, dropped, result.0, result.1) and @grew_from(old self, 0)

  spec keys = @keys(layout)
  var rest = no_keys, positions = List<Int>()
  for at in 0..layout.size {
    invariant @has(rest) and @keys(rest) == without_keys(keys[..at], dropped)
    invariant are_positions(positions, at) and @keys(rest) == without_items(keys[..at], positions)
    invariant @grew_from(old self, 0)

    if dropped.has(@key_at(layout, at)) {
      positions.push(at)
    } else {
      rest = @with_key(rest, @chains[layout.chain].keys[at])
    }
  }

  (rest, positions)
}

// Returns the layout that has this new key in place of the one at `replaced`.
internal fn Tree.with_key_at(edit self, layout: Layout, replaced: Int, key: KeyId) -> Layout {
  proved require @has(layout) and 0 <= replaced < layout.size
  proved require @dictionary.key(key) is some(text) and not @keys(layout).has(text)
  claim (old @dictionary).key(key) is some(text)
    and @keys(result) == (old self).keys(layout).with_item_at(replaced, text)
  claim @has(result) and @grew_from(old self, 0)

  spec keys = @keys(layout).with_item_at(replaced, @dictionary.key(key) else "")
  var renamed = no_keys
  for at in 0..layout.size {
    invariant @has(renamed) and @keys(renamed) == keys[..at]
    invariant @grew_from(old self, 0) and @dictionary.key(key) == (old @dictionary).key(key)

    renamed = @with_key(renamed, if at == replaced { key } else { @chains[layout.chain].keys[at] })
  }

  renamed
}

// Renames a key in all the layouts at once, and leaves their numbers as they are.
internal fn Tree.rename_key(edit self, key: Str, new_key: Str) {
  proved require @dictionary.lacks(new_key)
  claim @stays_within(old self, 0)
  claim every layout: Layout {
    @has(layout) == (old self).has(layout)
      and not (old self).keys(layout).has(new_key)
      and @keys(layout) == with_key_renamed((old self).keys(layout), key, new_key)
  }

  if @dictionary.find(key, Digest.of(key)) is some(id) { @dictionary.rename(id, new_key) }
}
