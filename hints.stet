// Remembers a key's number, so that the next lookup needn't hash it.

import hint
import ./dictionary { Digest, KeyId }
import ./tree { Layout, Tree }

// A key has one number in all of a store's layouts, so a hint still helps when they're mixed.
pub type Hint { pub readonly key: Text, digest: Digest, guess: KeyId }
  tested claim @digest == Digest.of(@key)

pub fn Hint.new(key: Str) -> Hint {
  tested claim result.key == key

  Hint { key, digest: Digest.of(key), guess: 0 }
}

// Returns the position of the hint's key in a layout.
//
// The guess is checked against the key that really has that number. Trusting it would be a little
// faster, but the number means something else in another store, or in a copy of this one.
pub inline fn position(edit hint: Hint, tree: Tree, layout: Layout) -> Int? {
  tested claim hint.key == old hint.key
  tested claim if tree.has(layout) { result == tree.position(layout, hint.key) }

  if not tree.dictionary.is_id_of(hint.guess, hint.key, hint.digest) {
    hint.guess = try look_up(tree, hint.key)
  }

  tree.position_of_id(layout, hint.guess)
}

fn look_up(tree: Tree, key: Str) -> KeyId? {
  hint.no_inline()
  tree.dictionary.find(key, Digest.of(key))
}
