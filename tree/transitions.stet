// Goes from a layout to the one that has one more key, and builds that if it's new.

part of tree

// Whether the transition that stays on the layout's chain adds this key. It needs no hash.
pub inline fn Tree.is_next_on_chain(self, layout: Layout, key: Str, digest: Digest) -> Bool {
  claim if result and @has(layout) and digest == Digest.of(key) {
    layout.size < absent and @adds_key(layout, key, Layout { ..layout, size: layout.size + 1 })
  }

  @chains[layout.chain].keys.get(layout.size) is some(id) and @dictionary.is_id_of(id, key, digest)
}

// Returns a key's number, and gives it one if it's new.
pub fn Tree.key_id(edit self, key: Str) -> KeyId {
  claim @dictionary.numbers(result, key) and @grew_from(old self, 0)

  @dictionary.find(key, Digest.of(key)) else @dictionary.add(key)
}

// Returns the layout that has one more key at its end.
internal inline fn Tree.with_key(edit self, layout: Layout, key: KeyId) -> Layout {
  proved require @has(layout) and @dictionary.key(key) is some(text) and not @keys(layout).has(text)
  claim (old @dictionary).key(key) is some(text) and @adds_key(layout, text, result)
  claim result.size == layout.size + 1 and @grew_from(old self, result.size)
  claim every id: KeyId { @dictionary.key(id) == (old @dictionary).key(id) }

  size = layout.size + 1
  if next_chain(@chains, @forks, layout, key) is some(chain) { return Layout { chain, size } }
  if layout.size < @chains[layout.chain].keys.size {
    return Layout { chain: @fork(layout, key), size }
  }

  @extend(layout.chain, key)
  Layout { ..layout, size }
}

// Follows the transition that adds this key, if there is one.
inline fn next_chain(chains: [Chain], forks: Forks, from: Layout, key: KeyId) -> u32? {
  chain = chains[from.chain]
  if chain.keys.get(from.size) == key { return from.chain }
  if not chain.has_had_fork { return none }
  try forks.get((from.number(), key))
}

fn Tree.extend(edit self, chain: u32, key: KeyId) {
  proved require chain < @chains.size and (chain == 0 or @chains[chain].parent is not none)
  proved require @chains[chain].keys.size < absent
  proved require @dictionary.has(key) and not @chains[chain].keys.has(key)
  proved require not @forks.has(
    (Layout { chain, size: u16(@chains[chain].keys.size) }.number(), key)
  )
  claim keys_of(@chains, chain) == keys_of(old @chains, chain) + [key]
  claim @chains.size == old @chains.size and @chains[chain].parent == (old @chains)[chain].parent
  claim every id: KeyId { @dictionary.key(id) == (old @dictionary).key(id) }
  claim @grew_from(old self, keys_of(@chains, chain).size)

  add_use(edit @dictionary, edit @positions, chain, key, u16(@chains[chain].keys.size))
  @chains[chain].keys.push(key)
}

fn Tree.fork(edit self, parent: Layout, key: KeyId) -> u32 {
  proved require @has(parent) and parent.size < @chains[parent.chain].keys.size
  proved require @dictionary.has(key) and not @chains[parent.chain].keys[..=parent.size].has(key)
  proved require not @forks.has((parent.number(), key))
  claim forks_with(@chains, result, parent, key)
  claim every id: KeyId { @dictionary.key(id) == (old @dictionary).key(id) }
  claim @grew_from(old self, parent.size + 1)

  var keys = List<KeyId>()
  keys.reserve_exact(Int(parent.size) + 2)
  keys.extend(@key_ids(parent))
  keys.push(key)

  chain = @vacant.pop() else {
    @chains.push(Chain {})
    u32(@chains.size - 1)
  }

  add_uses(edit @dictionary, edit @positions, chain, keys)
  @chains[chain] = Chain { keys, parent }
  @chains[parent.chain].has_had_fork = true
  @forks[(parent.number(), key)] = chain
  chain
}
