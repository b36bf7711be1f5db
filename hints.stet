// Remembers a key's number, so that the next lookup needn't hash it.

import ./dictionary { Digest, KeyId, match_is_right }
import ./tree { Layout, Tree, same_position }

// A key has one number in all of a store's layouts, so a hint still helps when they're mixed.
pub type Hint { pub readonly key: Text, digest: Digest, guess: KeyId }
  claim @digest == Digest.of(@key)

pub fn Hint.new(key: Str) -> Hint {
  claim result.key == key

  Hint { key, digest: Digest.of(key), guess: 0 }
}

// Returns what `Tree.quick_position` does for the hint's key, or none if the guess needs a closer
// look.
pub inline fn quick_position(hint: Hint, tree: Tree, chain: u32) -> u16? {
  claim if result is some(at) { tree.places(chain, hint.key, at) }

  proof match_is_right(tree.dictionary, hint.guess, hint.key)
  if not tree.dictionary.matches(hint.guess, hint.digest) { return none }
  tree.quick_position(chain, hint.guess)
}

// Returns the position of the hint's key in a layout.
//
// The guess is checked against the key that really has that number. Trusting it would be a little
// faster, but the number means something else in another store, or in a copy of this one.
pub inline fn position(edit hint: Hint, tree: Tree, layout: Layout) -> Int? {
  claim hint.key == old hint.key
  claim if tree.has(layout) { result == tree.keys(layout).find(hint.key) }

  if not tree.dictionary.is_id_of(hint.guess, hint.key, hint.digest) {
    hint.guess = try tree.dictionary.find(hint.key, hint.digest)
  }

  tree.position_of_id(layout, hint.guess)
}
