// A hash table that one record has to itself.
//
// A Map loses its order when a key is removed, unless the removal visits every entry. So each entry
// has a rank, and only `each` pays for the order, by sorting on it.

part proofs/table

import ./contents { Contents, with_key_renamed, without_key }
import ./row { Row }
import ./tree { Tree }

type Entry<V: Owned> { rank: Int, value: V }

pub type Table<V: Owned> {
  entries: Map<Text, Entry<V>>,
  next_rank: Int,
  // How many keys have been dropped since the spare room was last freed.
  dropped: Size = 0,
  // The keys in the order that they were added. The ranks are proved to give that order.
  pub readonly order: ProofOnly<List<Text>>,
}
  claim @order.size == @entries.size
  claim every key: Text { @entries.has(key) == @order.has(key) }
  claim every key in @order { @entries.has(key) and rank_in(@entries, key) < @next_rank }
  claim every i in 0..@order.size {
    every j in 0..i { rank_in(@entries, @order[j]) < rank_in(@entries, @order[i]) }
  }

pub fn Table.new() -> Table<V> {
  claim identical(result.contents(), Contents<V>.empty())

  Table { entries: Map(), next_rank: 0, order: proof_only([]) }
}

pub fn Table.key_count(self) -> Size { @entries.size }

pub fn Table.position(self, key: Str) -> Int? {
  claim result == @place_of(key)
  claim if result is some(at) {
    0 <= at < @key_count() and identical(some(@value_at(at)), @contents().get(key))
  } else {
    not @order.has(key)
  }

  @entries.position(key)
}

pub fn Table.value_at(self, at: Int) -> edit V {
  require 0 <= at < @entries.size

  @entries.value_at(at).value
}

pub fn Table.set(edit self, key: Str, take value: V) -> V? {
  claim identical(result, (old self).contents().get(key))
  claim identical(@contents(), (old self).contents().after_set(key, old value))

  if edit @entries.get(key) is some(entry) { return replace(edit entry.value, value) }
  @entries[key] = Entry { rank: @next_rank, value }
  @next_rank += 1
  @order = proof_only(@order + [key])
  none
}

pub fn Table.remove(edit self, key: Str) -> V? {
  claim identical(result, (old self).contents().get(key))
  claim identical(@contents(), (old self).contents().after_remove(key))

  entry = try @entries.swap_remove(key)
  @order = proof_only(without_key(@order, key))
  take entry.value
}

// Removes a key, and frees the spare room once enough have gone to pay for moving the rest.
pub fn Table.drop_key(edit self, key: Str) {
  claim identical(@contents(), (old self).contents().after_remove(key))

  if @remove(key) is none { return }
  @dropped += 1
  if 2 * @dropped < @entries.size { return }
  @entries.shrink_to_fit()
  @dropped = 0
}

// The entry keeps its rank, and so its place.
internal fn Table.rename(edit self, key: Str, new_key: Str) -> Bool {
  proved require not @contents().has_both(key, new_key)
  claim result == (old self).contents().keys.has(key)
  claim identical(@contents(), (old self).contents().after_rename(key, new_key))

  entry = @entries.swap_remove(key) else return false
  @entries[new_key] = entry
  @order = proof_only(with_key_renamed(@order, key, new_key))
  true
}

pub fn Table.each<V: Owned, E>(self, visit: fn(Str, V) fails E) fails E {
  for at in @positions_in_order() { visit(@entries.key_at(at), @entries.value_at(at).value) }
}

// Returns where each entry is in the Map, in the order that their keys were added.
fn Table.positions_in_order(self) -> List<Int> {
  claim result.size == @order.size
  claim every i, at in result { 0 <= at < @entries.size and @entries.key_at(at) == @order[i] }

  var positions = List.filled_by(@entries.size, at => at)
  positions.sort_by_int(at => @entries.value_at(at).rank)

  // Where each of those keys is in `order`. These rise, so they can only be 0, 1, 2 and so on.
  spec places = positions.map(at => @place_in_order(at))
  prove every i, place in places {
    0 <= place < places.size and @order[place] == @entries.key_at(positions[i])
  }

  prove every i, place in places { place == i } by { rises_by(places, 0, i) }

  positions
}

pub fn Table.into_row(take self, edit tree: Tree) -> Row<V> {
  claim identical(result.contents(tree), (old self).contents()) and result.removals == 0
  claim tree.has(result.layout) and tree.grew_from(old tree, (old self).key_count())

  spec all = @contents()
  keys = @positions_in_order().map(at => copy @entries.key_at(at))
  prove keys == all.keys
  var row = Row<V>.new(keys.size)
  for at, key in keys {
    invariant tree.has(row.layout) and tree.grew_from(old tree, all.keys.size) and row.removals == 0
    invariant row.contents(tree).keys == all.keys[..at]
    invariant identical(row.contents(tree).values, all.values[..at])
    invariant @contents().keys == all.keys[at..] and identical(@contents().values, all.values[at..])

    _ = row.set(edit tree, key, @remove(key) else panic("a table lost one of its keys"))
  }

  row
}
