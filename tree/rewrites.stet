// Finds or builds the layout that a record has once some of its keys are removed or renamed.
//
// Each rewrite starts from the prefix that comes before its first change, and then adds the runs of
// keys that stay.

part of tree

// Returns the layout that has the same keys in the same order, apart from the one at `removed`.
internal fn Tree.without_key(edit self, layout: Layout, removed: Int) -> Layout {
  proved require @has(layout) and 0 <= removed < layout.size
  claim @has(result) and @keys(result) == (old self).keys(layout).without(removed)
  claim @grew_from(old self, 0)

  @with_run(@prefix(layout, removed), layout, removed + 1, layout.size)
}

// Returns the layout that's left without these keys, and the positions of those that it had.
internal fn Tree.without_keys(
  edit self,
  layout: Layout,
  dropped: Set<Text>,
) -> (Layout, List<Int>) {
  proved require @has(layout)
  claim @drops_keys(layout, dropped, result.0, result.1) and @grew_from(old self, 0)

  spec keys = @keys(layout)
  positions = @positions_of(layout, dropped)
  var rest = @prefix(layout, positions.first() else layout.size)
  for done, at in positions {
    invariant @has(rest) and @grew_from(old self, 0)
    invariant @keys(rest)
      == without_items(keys[..positions.get(done) else keys.size], positions[..done])
    invariant every key in @keys(rest) { keys[..positions.get(done) else keys.size].has(key) }

    rest = @with_run(rest, layout, at + 1, positions.get(done + 1) else layout.size)
  }

  (rest, positions)
}

// Returns the layout that has this new key in place of the one at `replaced`.
internal fn Tree.with_key_at(edit self, layout: Layout, replaced: Int, key: KeyId) -> Layout {
  proved require @has(layout) and 0 <= replaced < layout.size
  proved require @dictionary.key(key) is some(text) and not @keys(layout).has(text)
  claim (old @dictionary).key(key) is some(text)
    and @keys(result) == (old self).keys(layout).with_item_at(replaced, text)
  claim @has(result) and @grew_from(old self, 0)

  start = @with_key(@prefix(layout, replaced), key)
  @with_run(start, layout, replaced + 1, layout.size)
}

// Renames a key in all the layouts at once, and leaves their numbers as they are.
internal fn Tree.rename_key(edit self, key: Str, new_key: Str) {
  proved require @dictionary.lacks(new_key)
  claim @stays_within(old self, 0)
  claim every layout: Layout {
    @has(layout) == (old self).has(layout)
      and not (old self).keys(layout).has(new_key)
      and @keys(layout) == with_key_renamed((old self).keys(layout), key, new_key)
  }

  if @dictionary.find(key, Digest.of(key)) is some(id) { @dictionary.rename(id, new_key) }
}

// Returns the layout that has just this one's first `size` keys.
inline fn Tree.prefix(self, layout: Layout, size: Int) -> Layout {
  proved require @has(layout) and 0 <= size <= layout.size
  claim @has(result) and @keys(result) == @keys(layout)[..size]

  // A chain only has a copy of its parent's keys. The layouts that end among those belong to an
  // earlier chain, and giving this one's number would make two layouts of one key list.
  var chain = layout.chain
  while @chains[chain].parent is some(parent) and parent.size >= size {
    invariant chain < @chains.size and (chain == 0 or @chains[chain].parent is not none)
    invariant @chains[layout.chain].keys[..size].is_prefix_of(@chains[chain].keys)

    chain = parent.chain
  }

  Layout { chain, size: u16(size) }
}

// Returns the layout that has the keys of `start`, and then those at `from..to` in `source`.
inline fn Tree.with_run(edit self, start: Layout, source: Layout, from: Int, to: Int) -> Layout {
  proved require @has(start) and @has(source) and start.size <= from <= to <= source.size
  proved require every key in @keys(source)[from..to] { not @keys(start).has(key) }
  claim @keys(result) == (old self).keys(start) + (old self).keys(source)[from..to]
  claim @has(result) and @grew_from(old self, 0)

  var longer = start
  for at in from..to {
    invariant @keys(longer) == (old self).keys(start) + (old self).keys(source)[from..at]
    invariant @has(longer) and @grew_from(old self, 0)

    longer = @with_key(longer, @chains[source.chain].keys[at])
  }

  longer
}

// Returns the positions of those of these keys that the layout has, from first to last.
fn Tree.positions_of(self, layout: Layout, wanted: Set<Text>) -> List<Int> {
  proved require @has(layout)
  spec keys = @keys(layout)

  claim are_positions(result, layout.size)
  claim without_items(keys, result) == without_keys(keys, wanted)

  var positions = List<Int>()
  for at in 0..layout.size {
    invariant are_positions(positions, at)
    invariant without_items(keys[..at], positions) == without_keys(keys[..at], wanted)

    if wanted.has(@key_at(layout, at)) { positions.push(at) }
  }

  positions
}
