// The terms that a table's claims use, and their lemmas.

part of table

spec fn rank_in<V: Owned>(entries: Map<Text, Entry<V>>, key: Text) -> Int {
  entries.get(key)?.rank else -1
}

pub spec fn Table.contents(self) -> Contents<V> {
  opaque

  claim result.keys == @order and result.keys.size == @key_count()
  claim every at, key in @order { identical(some(result.values[at]), @entries.get(key)?.value) }

  Contents<V>.of(@order, @order.map(key => value_in(@entries, key)))
}

pub spec fn Table.place_of(self, key: Text) -> Int? { @entries.position(key) }

// Whether the table differs from an earlier one just in having this value at this position.
pub spec fn Table.is_written(self, at: Int, value: V, earlier: Table<V>) -> Bool {
  entries = earlier.entries.entry_list()
  0 <= at < entries.size and @order == earlier.order and every key in @order {
    identical(
      @entries.get(key)?.value,
      if key == entries[at].key { some(value) } else { earlier.entries.get(key)?.value },
    )
  }
}

spec fn value_in<V: Owned>(entries: Map<Text, Entry<V>>, key: Text) -> V {
  require entries.has(key)

  (entries.get(key) else never).value
}

spec fn Table.place_in_order(self, at: Int) -> Int {
  if 0 <= at < @entries.size { @order.find(@entries.key_at(at)) else -1 } else { -1 }
}

// The lemmas.

pub proof fn write_sets_key<V: Owned>(table: Table<V>, earlier: Table<V>, key: Text, value: V) {
  require earlier.place_of(key) is some(at) and table.is_written(at, value, earlier)
  claim identical(table.contents(), earlier.contents().after_set(key, value))
}

proof fn rises_by(numbers: [Int], first: Int, last: Int) {
  require 0 <= first <= last < numbers.size
  require every i in 1..numbers.size { numbers[i - 1] < numbers[i] }
  decreases last
  claim numbers[last] - numbers[first] >= last - first

  if first < last { rises_by(numbers, first, last - 1) }
}
