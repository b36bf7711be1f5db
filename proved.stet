// Rules that take more than one call to state. Nothing imports this file, but its claims are
// proved.

import ./contents { Contents }
import ./layouts { Hint, RecordId, Store, get_reads_contents }

// A hint finds what `get` does, whatever it remembers, and stays a hint for the same key.
pub fn hint_changes_no_answer(store: Store<Int>, id: RecordId, edit hint: Hint) -> Bool {
  claim result and hint.key == old hint.key

  proof if store.has_record(id) { get_reads_contents(store, id, hint.key) }
  expected = store.get(id, hint.key)
  store.get_hinted(id, edit hint) == expected
}

// `each` visits every key once, in order, with the value that `get` returns for it.
pub fn entries_of(store: Store<Int>, id: RecordId) -> List<(Text, Int)> {
  claim result.size == store.key_order(id).size
  claim every at, entry in result {
    entry.0 == store.key_order(id)[at] and store.get(id, entry.0) == entry.1
  }

  var entries = List<(Text, Int)>()
  store.each(id, (key, value) => {
    invariant starts_contents(entries, store.contents(id))

    entries.push((key, value))
  })

  prove every entry in entries { store.get(id, entry.0) == entry.1 } by {
    get_reads_contents(store, id, entry.0)
  }

  entries
}

spec fn starts_contents(entries: [(Text, Int)], contents: Contents<Int>) -> Bool {
  entries.size <= contents.keys.size and every at, entry in entries {
    entry.0 == contents.keys[at] and entry.1 == contents.values[at]
  }
}
