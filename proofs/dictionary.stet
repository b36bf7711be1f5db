// The terms that the dictionary's claims use, and their lemmas.

part of dictionary

// The key that has this number, if any does.
pub spec fn Dictionary.key(self, id: KeyId) -> Text? {
  if @entries.get(id) is some(entry) and not entry.is_vacant { entry.text } else { none }
}

pub spec fn Dictionary.has(self, id: KeyId) -> Bool { @key(id) is not none }

pub spec fn Dictionary.numbers(self, id: KeyId, key: Str) -> Bool { @key(id) == key }

pub spec fn Dictionary.lacks(self, key: Str) -> Bool {
  every id: KeyId { not @numbers(id, key) }
}

pub spec fn Dictionary.uses(self, id: KeyId) -> Int { @entries.get(id)?.uses else 0 }

// The cells of the number's column. There are none if the number has never been given out.
pub spec fn Dictionary.cells(self, id: KeyId) -> [u16] {
  if @entries.get(id) is some(entry) { entry.column } else { [] }
}

spec fn Entry.bytes(self) -> Int {
  bytes_per_use * @uses + if @is_vacant { 0 } else { bytes_per_key + @text.size }
}

spec fn has_distinct_keys(entries: [Entry]) -> Bool {
  every i, first in entries {
    every j, second in entries {
      if not first.is_vacant and not second.is_vacant and first.text == second.text { i == j }
    }
  }
}

spec fn Lookup.has_only_keys(self, entries: [Entry]) -> Bool {
  (every id in @buckets {
    id == no_key or (id < entries.size and not entries[id].is_vacant)
  })
    and every key, id in @crowded_out {
      id < entries.size and not entries[id].is_vacant and entries[id].text == key
    }
}

// Whether a search for the key reaches this number before it meets an empty bucket.
spec fn Lookup.reaches(self, key: Text, id: Int) -> Bool {
  if @buckets.size < min_buckets { return false }
  home = home_of(hash(key), @buckets.size)
  (any at in home..home + max_probes { @buckets[at] == id and is_full(@buckets, home, at + 1) })
    or (is_full(@buckets, home, home + max_probes) and @crowded_out.get(key) == id)
}

spec fn is_full(buckets: [KeyId], from: Int, to: Int) -> Bool {
  every at in from..to { 0 <= at < buckets.size and buckets[at] != no_key }
}

// The lemmas.

// Lookups trust a digest without reading its key, so two short keys must never have the same one.
proof fn digest_identifies_key(a: [u8], b: [u8]) {
  require a.size <= max_exact_size, Digest.of(a) == Digest.of(b)
  claim a == b
}

pub proof fn match_is_right(dictionary: Dictionary, id: KeyId, key: Str) {
  require key.size <= Size.max_items()
  claim dictionary.matches(id, Digest.of(key))
    == (dictionary.numbers(id, key) and key.size <= max_exact_size)

  if dictionary.matches(id, Digest.of(key)) {
    digest_identifies_key(dictionary.entries[id].text.bytes, key.bytes)
  }
}
