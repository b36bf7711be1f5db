// The terms that a small table's claims use.

part of small_table

pub spec fn SmallTable.contents(self) -> Contents<V> { Contents<V>.of(@order, @values) }

// Whether the text is just these keys, end to end, and `ends` says where each one stops.
spec fn spells(text: [u8], ends: [u16], keys: [Text]) -> Bool {
  ends.size == keys.size
    and text.size == start_of(ends, ends.size)
    and (every j in 0..ends.size {
      every i in 0..j { ends[i] <= ends[j] }
    })
    and every at, key in keys {
      start_of(ends, at) <= ends[at] <= text.size
        and text[start_of(ends, at)..ends[at]] == key.bytes
    }
}

spec fn start_of(ends: [u16], at: Int) -> Int { ends.get(at - 1) else 0 }
