// Remembers where one key was found, so that the next lookup needn't hash it.

import ./tree { Layout, Tree }

const guess_count = 16

// A key has one position in all the layouts of a chain, so a hint keeps a guess for each chain, and
// still helps when records of several layouts are mixed. Chains beyond `guess_count` take turns.
pub type Hint { pub readonly key: Text, guesses: [u16; guess_count] }

pub fn Hint.new(key: Str) -> Hint {
  claim result.key == key

  Hint { key, guesses: [0; guess_count] }
}

// Returns the position of the hint's key in a layout.
//
// A guess is checked against the key that's really there. Trusting a layout's number would be a
// little faster, but the number means something else in another store, or in a copy of this one.
pub fn position(edit hint: Hint, tree: Tree, layout: Layout) -> Int? {
  claim hint.key == old hint.key
  claim if tree.has(layout) { result == tree.position(layout, hint.key) }

  edit guess = hint.guesses[layout.chain % guess_count]
  if guess < layout.size and tree.key_at(layout, guess) == hint.key { return Int(guess) }

  at = try tree.position(layout, hint.key)
  guess = u16(at)
  at
}
