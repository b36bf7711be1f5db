// A private table with few keys, which is searched from the start.
//
// It takes a third of a hash table's memory, is quicker to build, and is already in order.

part proofs/small_table

import ./contents { Contents, are_distinct }
import ./dictionary
import ./row { Row }
import ./table { Table }
import ./tree { Tree }

// A search or a removal visits every entry, so these keep both short.
const max_keys = 128
const max_key_bytes = 1 << 12

// A text of up to this many bytes has too little room to be worth freeing by itself.
const short_text = 64

pub type SmallTable<V: Owned> {
  // The keys, end to end.
  text: Text,
  ends: List<u16>,
  // A byte of each key's hash, so that a search compares few keys.
  tags: List<u8>,
  values: List<V>,
  // The keys in the order that they were added. `text` and `ends` are proved to spell them.
  order: ProofOnly<List<Text>>,
}
  claim @ends.size == @values.size and @tags.size == @values.size and @order.size == @values.size
  claim are_distinct(@order)
  claim spells(@text.bytes, @ends, @order)
  claim every at, key in @order { @tags[at] == tag(key) }

// Whether a small table can have this many keys, with this many bytes between them.
pub fn can_hold(key_count: Int, key_bytes: Int) -> Bool {
  key_count <= max_keys and key_bytes <= max_key_bytes
}

// Makes a table with room for `capacity` keys, which have `key_bytes` between them.
pub fn SmallTable.new(capacity: Size, key_bytes: Size) -> SmallTable<V> {
  claim identical(result.contents(), Contents<V>.empty())

  var table = SmallTable<V> { text: "", ends: [], tags: [], values: [], order: proof_only([]) }
  table.text.reserve(key_bytes)
  table.ends.reserve_exact(capacity)
  table.tags.reserve_exact(capacity)
  table.values.reserve_exact(capacity)
  table
}

pub fn SmallTable.key_count(self) -> Size { @values.size }

pub fn SmallTable.has_room_for(self, key: Str) -> Bool {
  can_hold(@values.size + 1, @text.size + key.size)
}

pub fn SmallTable.has_room_to_rename(self, key: Str, new_key: Str) -> Bool {
  can_hold(@values.size, @text.size - key.size + new_key.size)
}

fn SmallTable.start(self, at: Int) -> Int {
  if at == 0 { 0 } else { @ends[at - 1] }
}

fn SmallTable.key_at(self, at: Int) -> Str {
  claim @order.get(at) == result

  @text[@start(at)..@ends[at]]
}

pub fn SmallTable.value_at(self, at: Int) -> edit V {
  require 0 <= at < @values.size

  @values[at]
}

pub fn SmallTable.position(self, key: Str) -> Int? {
  claim result == @contents().keys.find(key)

  wanted = tag(key)
  var at = 0
  loop {
    invariant 0 <= at <= @order.size and every i in 0..at { @order[i] != key }

    at += try @tags[at..].find(wanted)
    if @text.bytes[@start(at)..@ends[at]] == key.bytes { return at }
    at += 1
  }
}

// If the key is new, there has to be room for it.
pub fn SmallTable.set(edit self, key: Str, take value: V) -> V? {
  claim identical(result, (old self).contents().get(key))
  claim identical(@contents(), (old self).contents().after_set(key, old value))

  if @position(key) is some(at) { return replace(edit @values[at], value) }
  @add(key, value)
  none
}

// Adds a key that isn't here yet, and that there's room for.
internal fn SmallTable.add(edit self, key: Str, take value: V) {
  proved require not @contents().keys.has(key)
  claim @contents().keys == (old self).contents().keys + [key]
  claim identical(@contents().values, (old self).contents().values + [old value])

  @text.add(key)
  @ends.push(u16(@text.size))
  @tags.push(tag(key))
  @values.push(value)
  @order = proof_only(@order + [key])
}

pub fn SmallTable.remove(edit self, key: Str) -> V? {
  claim identical(result, (old self).contents().get(key))
  claim identical(@contents(), (old self).contents().after_remove(key))

  at = try @position(key)
  @text.replace_range(@start(at), @ends[at], "")
  _ = @ends.remove(at)
  size = u16(key.size)
  for edit end in @ends[at..] { end -= size }
  _ = @tags.remove(at)
  @order = proof_only(@order.without(at))
  @values.remove(at)
}

// Removes a key, and frees the room that the table no longer needs.
pub fn SmallTable.drop_key(edit self, key: Str) {
  claim identical(@contents(), (old self).contents().after_remove(key))

  if @remove(key) is none { return }
  if needs_less_room(@values.size, @values.size + 1) {
    @text.shrink_to_fit()
    @ends.shrink_to_fit()
    @tags.shrink_to_fit()
    @values.shrink_to_fit()
  } else {
    trim_text(edit @text, @text.size + key.size)
  }
}

// If the key is here, there has to be room for its new name.
internal fn SmallTable.rename(edit self, key: Str, new_key: Str) -> Bool {
  proved require not @contents().has_both(key, new_key)
  claim result == (old self).contents().keys.has(key)
  claim identical(@contents(), (old self).contents().after_rename(key, new_key))

  at = @position(key) else return false
  @text.replace_range(@start(at), @ends[at], new_key)
  growth = new_key.size - key.size
  for edit end in @ends[at..] { end = u16(end + growth) }
  trim_text(edit @text, @text.size - growth)
  @tags[at] = tag(new_key)
  @order = proof_only(@order.with_item_at(at, new_key))
  true
}

pub fn SmallTable.each<V: Owned, E>(self, visit: fn(Str, V) fails E) fails E {
  for at, value in @values { visit(@key_at(at), value) }
}

pub fn SmallTable.into_table(take self) -> Table<V> {
  claim identical(result.contents(), (old self).contents())

  spec all = @contents()
  SmallTable { text, ends, values, .. } = take self
  var table = Table<V>.new(), start = 0
  for at, value in take values {
    invariant start == start_of(ends, at)
    invariant table.contents().keys == all.keys[..at]
    invariant identical(table.contents().values, all.values[..at])

    _ = table.set(text[start..ends[at]], value)
    start = ends[at]
  }

  table
}

pub fn SmallTable.into_row(take self, edit tree: Tree) -> Row<V> {
  claim identical(result.contents(tree), (old self).contents()) and result.removals == 0
  claim tree.has(result.layout) and tree.grew_from(old tree, (old self).key_count())

  spec all = @contents()
  SmallTable { text, ends, values, .. } = take self
  var row = Row<V>.new(values.size), start = 0
  for at, value in take values {
    invariant start == start_of(ends, at)
    invariant tree.has(row.layout) and tree.grew_from(old tree, all.keys.size) and row.removals == 0
    invariant row.contents(tree).keys == all.keys[..at]
    invariant identical(row.contents(tree).values, all.values[..at])

    _ = row.set(edit tree, text[start..ends[at]], value)
    start = ends[at]
  }

  row
}

// A list's room doubles as it grows, so it's only cut when its size gets down to a power of two.
// That saves copying it at each drop, and keeping a count of its room in every table.
inline fn needs_less_room(size: Int, earlier_size: Int) -> Bool {
  max(size - 1, 0).bit_width() < max(earlier_size - 1, 0).bit_width()
}

inline fn trim_text(edit text: Text, earlier_size: Int) {
  claim text == old text

  if earlier_size > short_text and needs_less_room(text.size, earlier_size) { text.shrink_to_fit() }
}

inline fn tag(key: Str) -> u8 { u8(dictionary.hash(key) >> 56) }
