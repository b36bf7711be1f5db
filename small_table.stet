// A private table with few keys, which is searched from the start.
//
// It takes a third of a hash table's memory, is quicker to build, and is already in order.

import ./dictionary
import ./table { Table }

// A search or a removal visits every entry, so these keep both short.
const max_keys = 128
const max_key_bytes = 1 << 12

pub type SmallTable<V: Owned> {
  // The keys, end to end.
  text: Text,
  ends: List<u16>,
  // A byte of each key's hash, so that a search compares few keys.
  tags: List<u8>,
  values: List<V>,
}
  claim @ends.size == @values.size and @tags.size == @values.size

// Whether a small table can have this many keys, with this many bytes between them.
pub fn can_hold(key_count: Int, key_bytes: Int) -> Bool {
  key_count <= max_keys and key_bytes <= max_key_bytes
}

// Makes a table with room for `capacity` keys, which have `key_bytes` between them.
pub fn SmallTable.new(capacity: Size, key_bytes: Size) -> SmallTable<V> {
  var table = SmallTable<V> { text: "", ends: [], tags: [], values: [] }
  table.text.reserve(key_bytes)
  table.ends.reserve_exact(capacity)
  table.tags.reserve_exact(capacity)
  table.values.reserve_exact(capacity)
  table
}

pub fn SmallTable.key_count(self) -> Size { @values.size }

pub fn SmallTable.has_room_for(self, key: Str) -> Bool {
  can_hold(@values.size + 1, @text.size + key.size)
}

fn SmallTable.start(self, at: Int) -> Int {
  if at == 0 { 0 } else { @ends[at - 1] }
}

fn SmallTable.key_at(self, at: Int) -> Str { @text[@start(at)..@ends[at]] }

pub fn SmallTable.value_at(self, at: Int) -> edit V {
  require 0 <= at < @values.size

  @values[at]
}

pub fn SmallTable.position(self, key: Str) -> Int? {
  wanted = tag(key)
  var at = 0
  loop {
    at += try @tags[at..].find(wanted)
    if @text.bytes[@start(at)..@ends[at]] == key.bytes { return at }
    at += 1
  }
}

// If the key is new, there has to be room for it.
pub fn SmallTable.set(edit self, key: Str, take value: V) -> V? {
  if @position(key) is some(at) { return replace(edit @values[at], value) }
  @add(key, value)
  none
}

// Adds a key that isn't here yet, and that there's room for.
pub fn SmallTable.add(edit self, key: Str, take value: V) {
  @text.add(key)
  @ends.push(u16(@text.size))
  @tags.push(tag(key))
  @values.push(value)
}

pub fn SmallTable.remove(edit self, key: Str) -> V? {
  at = try @position(key)
  @text.replace_range(@start(at), @ends[at], "")
  _ = @ends.remove(at)
  size = u16(key.size)
  for edit end in @ends[at..] { end -= size }
  _ = @tags.remove(at)
  @values.remove(at)
}

pub fn SmallTable.each<V: Owned, E>(self, visit: fn(Str, V) fails E) fails E {
  for at, value in @values { visit(@key_at(at), value) }
}

pub spec fn SmallTable.keys(self) -> [Text] { List.filled_by(@values.size, at => copy @key_at(at)) }

pub fn SmallTable.into_table(take self) -> Table<V> {
  SmallTable { text, ends, values, .. } = take self
  var table = Table<V>.new(), start = 0
  for at, value in take values {
    _ = table.set(text[start..ends[at]], value)
    start = ends[at]
  }

  table
}

inline fn tag(key: Str) -> u8 { u8(dictionary.hash(key) >> 56) }
