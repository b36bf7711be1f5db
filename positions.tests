test "a key is found until it's removed, on either side of each of the table's edges" {
  chain = u32(each(0, 7, 8, max_table_chains - 1, max_table_chains))
  first_key = each(0, max_table_keys - 1, max_table_keys - max_searched - 1, max_table_keys)
  keys = List.filled_by(max_searched + 3, at => u32(first_key + at))

  var positions = Positions.new(), columns = List.filled(keys.size, List<u16>())
  for at, key in keys {
    expect positions.search(columns[at], chain, keys[..at], key) == absent
    positions.add(edit columns[at], chain, key, u16(at))
  }

  for at, key in keys {
    expect positions.search(columns[at], chain, keys, key) == u16(at)
    expect (columns[at].get(chain) else u16(at)) == u16(at)
    expect positions.search(columns[at], chain + 1, [], key) == absent
    positions.remove(edit columns[at], chain, key, u16(at))
    expect positions.search(columns[at], chain, [], key) == absent
  }

  expect positions.far.is_empty()
}
