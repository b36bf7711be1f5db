// A hash table that one record has to itself.
//
// A Map loses its order when a key is removed, unless the removal visits every entry. So each entry
// has a rank, and only `each` pays for the order, by sorting on it.

type Entry<V: Owned> { rank: Int, value: V }

pub type Table<V: Owned> { entries: Map<Text, Entry<V>>, next_rank: Int }

pub fn Table.new() -> Table<V> { Table { entries: Map(), next_rank: 0 } }

pub fn Table.key_count(self) -> Size { @entries.size }

pub fn Table.get(self, key: Str) -> edit V? { (try @entries.get(key)).value }

pub fn Table.set(edit self, key: Str, take value: V) -> V? {
  if edit @entries.get(key) is some(entry) { return replace(edit entry.value, value) }
  @entries[key] = Entry { rank: @next_rank, value }
  @next_rank += 1
  none
}

pub fn Table.remove(edit self, key: Str) -> V? {
  entry = try @entries.swap_remove(key)
  take entry.value
}

pub fn Table.each<V: Owned, E>(self, visit: fn(Str, V) fails E) fails E {
  var order = List.filled_by(@entries.size, at => at)
  order.sort_by_int(at => @entries.value_at(at).rank)
  for at in order { visit(@entries.key_at(at), @entries.value_at(at).value) }
}
