// Says where each key is in each chain, without a search.

import ./dictionary { KeyId }

// A table of every key by every chain would grow with the square of the input, so it only covers
// the lower numbers. Those go to the keys and chains that come first, which are the common ones.
const max_table_keys = 512
const max_table_chains = 1 << 15

// Outside the table, the first keys of a chain are searched, and the rest are in a Map.
const max_searched = 32

// No layout is long enough to have this position.
const absent = u16.max_value()

pub type Positions {
  // A column for each key, with a row for each chain. It may stop after the last that has the key.
  columns: List<List<u16>>,
  far: Map<(u32, KeyId), u16>,
}

pub fn Positions.new() -> Positions { Positions { columns: [], far: Map() } }

// Returns the key's position in the chain, or `absent`. If it's none, ask `search`.
pub inline fn Positions.in_table(self, chain: u32, key: KeyId) -> u16? {
  try (try @columns.get(key)).get(chain)
}

// Returns the key's position in a chain that has these keys, or `absent`.
pub fn Positions.search(self, chain: u32, keys: [KeyId], key: KeyId) -> u16 {
  if is_covered(chain, key) { return @in_table(chain, key) else absent }
  if keys.size > max_searched and @far.get((chain, key)) is some(at) { return at }
  u16(keys.first_items(max_searched).find(key) else absent)
}

pub fn Positions.add(edit self, chain: u32, key: KeyId, at: u16) {
  if is_covered(chain, key) {
    @columns.grow_to(key + 1, [])
    edit column = @columns[key]
    if chain >= column.size { column.grow_to(max(8, 1 << chain.bit_width()), absent) }
    column[chain] = at
  } else if at >= max_searched {
    @far[(chain, key)] = at
  }
}

pub fn Positions.remove(edit self, chain: u32, key: KeyId, at: u16) {
  if is_covered(chain, key) {
    @columns[key][chain] = absent
  } else if at >= max_searched {
    @far.swap_remove((chain, key))
  }
}

fn is_covered(chain: u32, key: KeyId) -> Bool { chain < max_table_chains and key < max_table_keys }
