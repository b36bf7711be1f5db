// Says where each key is in each chain, without a search.

part proofs/positions

import ./dictionary { KeyId }

// A table of every key by every chain would grow with the square of the input, so it only covers
// the lower numbers. Those go to the keys and chains that come first, which are the common ones.
const max_table_keys = 512
const max_table_chains = 1 << 15

// Outside the table, the first keys of a chain are searched, and the rest are in a Map.
const max_searched = 32

// No layout is long enough to have this position.
pub const absent = u16.max_value()

// The table has a column for each key, which is kept in the dictionary and passed in here. A column
// has a cell for each chain, though it may stop after the last that has the key.
pub type Positions { far: Map<(u32, KeyId), u16> }

pub fn Positions.new() -> Positions { Positions { far: Map() } }

// Returns the key's position in a chain that has these keys, or `absent`.
pub fn Positions.search(self, column: [u16], chain: u32, keys: [KeyId], key: KeyId) -> u16 {
  claim if keys.size <= absent and @listed(column, chain, key) == listing(chain, keys, key) {
    result == (keys.find(key) else absent)
  }

  if is_covered(chain, key) { return column.get(chain) else absent }
  if keys.size > max_searched and @far.get((chain, key)) is some(at) { return at }
  u16(keys.first_items(max_searched).find(key) else absent)
}

pub fn Positions.add(edit self, edit column: List<u16>, chain: u32, key: KeyId, at: u16) {
  claim if is_within_table(old column, key) { is_within_table(column, key) }

  if is_covered(chain, key) {
    if chain >= column.size { column.grow_to(max(8, 1 << chain.bit_width()), absent) }
    column[chain] = at
  } else if at >= max_searched {
    @far[(chain, key)] = at
  }
}

pub fn Positions.remove(edit self, edit column: [u16], chain: u32, key: KeyId, at: u16) {
  if is_covered(chain, key) {
    column[chain] = absent
  } else if at >= max_searched {
    @far.swap_remove((chain, key))
  }
}

fn is_covered(chain: u32, key: KeyId) -> Bool { chain < max_table_chains and key < max_table_keys }
