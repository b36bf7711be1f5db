// Rules that take more than one call to state. Nothing imports this file, but its claims are
// checked.

import ./layouts { Hint, RecordId, Store, get_reads_contents }

// A hint finds what `get` does, whatever it remembers, and stays a hint for the same key.
pub fn hint_changes_no_answer(store: Store<Int>, id: RecordId, edit hint: Hint) -> Bool {
  claim result and hint.key == old hint.key

  proof if store.has_record(id) { get_reads_contents(store, id, hint.key) }
  expected = store.get(id, hint.key)
  store.get_hinted(id, edit hint) == expected
}
