// The terms that the positions' claims use.

part of positions

// The position that the table or the Map has for a key in a chain.
pub spec fn Positions.listed(self, column: [u16], chain: u32, key: KeyId) -> Int? {
  if not is_covered(chain, key) { return Int(try @far.get((chain, key))) }
  if column.get(chain) is some(at) and at != absent { Int(at) } else { none }
}

// The position that should be listed for a key in a chain that has these keys.
pub spec fn listing(chain: u32, keys: [KeyId], key: KeyId) -> Int? {
  if keys.find(key) is some(at) and is_listed(chain, key, at) { at } else { none }
}

pub spec fn is_listed(chain: u32, key: KeyId, at: Int) -> Bool {
  is_covered(chain, key) or at >= max_searched
}

// Whether a column has cells only where the table covers them, so that any cell can be believed.
pub spec fn is_within_table(column: [u16], key: KeyId) -> Bool {
  column.size <= if key < max_table_keys { max_table_chains } else { 0 }
}
