// Keeps each key's count of uses, and its positions, in step with the chains that have it.

part of tree

// Notes that a chain has gained a key at this position.
inline fn add_use(
  edit dictionary: Dictionary,
  edit positions: Positions,
  chain: u32,
  key: KeyId,
  at: u16,
) {
  proved require at < absent and dictionary.has(key)
  claim has_same_keys(dictionary, old dictionary)
  claim every id: KeyId {
    dictionary.uses(id) == (old dictionary).uses(id) + Int(id == key)
  }

  claim every index: u32, id: KeyId {
    listed(dictionary, positions, index, id)
      == if index == chain and id == key and is_listed(chain, key, at) {
        some(Int(at))
      } else {
        listed(old dictionary, old positions, index, id)
      }
  }

  positions.add(edit dictionary.column(key), chain, key, at)
  dictionary.add_use(key)
}

// Notes that a chain that was empty now has these keys.
inline fn add_uses(
  edit dictionary: Dictionary,
  edit positions: Positions,
  chain: u32,
  keys: [KeyId],
) {
  proved require keys.size <= absent and keys.all_distinct(key => key)
  proved require every key in keys { dictionary.has(key) }
  proved require every key: KeyId { listed(dictionary, positions, chain, key) is none }
  claim has_same_keys(dictionary, old dictionary)
  claim every key: KeyId {
    dictionary.uses(key) == (old dictionary).uses(key) + Int(keys.has(key))
  }

  claim every index: u32, key: KeyId {
    listed(dictionary, positions, index, key)
      == if index == chain {
        listing(chain, keys, key)
      } else {
        listed(old dictionary, old positions, index, key)
      }
  }

  for at, id in keys {
    invariant has_same_keys(dictionary, old dictionary)
    invariant every key: KeyId {
      dictionary.uses(key) == (old dictionary).uses(key) + Int(keys[..at].has(key))
    }

    invariant every index: u32, key: KeyId {
      listed(dictionary, positions, index, key)
        == if index == chain {
          listing(chain, keys[..at], key)
        } else {
          listed(old dictionary, old positions, index, key)
        }
    }

    add_use(edit dictionary, edit positions, chain, id, u16(at))
  }
}

// Notes that a chain that had these keys now has only the first `kept` of them.
inline fn remove_uses(
  edit dictionary: Dictionary,
  edit positions: Positions,
  chain: u32,
  keys: [KeyId],
  kept: Size,
) {
  proved require kept <= keys.size <= absent and keys.all_distinct(key => key)
  proved require every key: KeyId {
    listed(dictionary, positions, chain, key) == listing(chain, keys, key)
  }

  claim has_same_keys(dictionary, old dictionary)
  claim every key: KeyId {
    dictionary.uses(key) == (old dictionary).uses(key) - Int(keys[kept..].has(key))
  }

  claim every index: u32, key: KeyId {
    listed(dictionary, positions, index, key)
      == if index == chain {
        listing(chain, keys[..kept], key)
      } else {
        listed(old dictionary, old positions, index, key)
      }
  }

  for at in kept..keys.size {
    invariant has_same_keys(dictionary, old dictionary)
    invariant every key: KeyId {
      dictionary.uses(key) == (old dictionary).uses(key) - Int(keys[kept..at].has(key))
    }

    invariant every index: u32, key: KeyId {
      listed(dictionary, positions, index, key)
        == if index == chain and keys[kept..at].has(key) {
          none
        } else {
          listed(old dictionary, old positions, index, key)
        }
    }

    id = keys[at]
    positions.remove(edit dictionary.column(id), chain, id, u16(at))
    dictionary.remove_use(id)
  }
}
