fn Dictionary.id_of(self, key: Str) -> KeyId? { @find(key, Digest.of(key)) }

test "keys that differ in any one byte, or only in size, get different numbers" {
  var dictionary = Dictionary.new(), keys = List<Text>()
  for size in 0..=40 {
    keys.push("\0".repeat(size))
    for at in 0..size {
      keys.push("\0".repeat(at) + "x" + "\0".repeat(size - at - 1))
    }
  }

  for id, key in keys {
    expect dictionary.id_of(key) is none and dictionary.add(key) == u32(id)
  }

  // A hint offers a number with no hash, so each key is tried against all those of its size.
  for id, key in keys {
    expect dictionary.id_of(key) == u32(id) and dictionary.text(u32(id)) == key
    for other in max(0, id - 50)..id + 50 {
      expect dictionary.is_id_of(u32(other), key, Digest.of(key)) == (other == id)
    }
  }
}

test "keys that all want one bucket are still found, and still freed" {
  keys = List.filled_by(8000, n => "key {n}").filter(key => hash(key) >> 56 == 0)
  var dictionary = Dictionary.new()
  for id, key in keys {
    expect dictionary.id_of(key) is none and dictionary.add(key) == u32(id)
    if id % 4 > 0 { dictionary.add_use(u32(id)) }
  }

  expect dictionary.lookup.crowded_out.size == keys.size - max_probes
  dictionary.drop_unused()
  for id, key in keys {
    expect dictionary.id_of(key) == if id % 4 > 0 { u32(id) } else { none }
  }
}

test "a freed number is no key's until it's given to another" {
  var dictionary = Dictionary.new()
  id = dictionary.add("first")
  dictionary.drop_unused()
  dictionary.drop_unused()
  expect not dictionary.is_id_of(id, "", Digest.of("")) and dictionary.id_of("first") is none
  expect dictionary.add("second") == id and dictionary.add("third") != id
}

test "a renamed key is found by its new name alone, and old names don't fill the buckets" {
  all = List.filled_by(8000, n => "key {n}".pad_end(n % 40))
  names = each(all[..600].list(), all.filter(key => hash(key) >> 58 == 0))
  var dictionary = Dictionary.new()
  for name in names[..20] { _ = dictionary.add(name) }
  for n in 20..names.size {
    dictionary.rename(u32(n % 20), names[n])
    expect dictionary.id_of(names[n - 20]) is none
    for live in n - 19..=n { expect dictionary.id_of(names[live]) == u32(live % 20) }
    expect 3 * dictionary.lookup.buckets.count(id => id != no_key) < dictionary.lookup.buckets.size
    expect dictionary.lookup.crowded_out.size <= 20
  }
}

test "every rehash starts the count of stale buckets again" {
  var dictionary = Dictionary.new()
  dictionary.rename(dictionary.add("old"), "new")
  expect dictionary.lookup.stale_buckets == 1
  if each(false, true) {
    dictionary.drop_unused()
  } else {
    for n in 0..min_buckets { _ = dictionary.add("{n}") }
  }

  expect dictionary.lookup.stale_buckets == 0
}
