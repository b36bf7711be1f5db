fn Positions.at(self, chain: u32, keys: [KeyId], key: KeyId) -> u16 {
  @in_table(chain, key) else @search(chain, keys, key)
}

test "a key is found until it's removed, on either side of each of the table's edges" {
  chain = u32(each(0, 7, 8, max_table_chains - 1, max_table_chains))
  first_key = each(0, max_table_keys - 1, max_table_keys - max_searched - 1, max_table_keys)
  keys = List.filled_by(max_searched + 3, at => u32(first_key + at))

  var positions = Positions.new()
  for at, key in keys {
    expect positions.at(chain, keys[..at], key) == absent
    positions.add(chain, key, u16(at))
  }

  for at, key in keys {
    expect positions.at(chain, keys, key) == u16(at) and positions.at(chain + 1, [], key) == absent
    positions.remove(chain, key, u16(at))
    expect positions.at(chain, [], key) == absent
  }

  expect positions.far.is_empty()
}
