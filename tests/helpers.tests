// Writes records and key lists as text, for the other tests.

import layouts { RecordId, Store }

// Adds a record that's written as in "id=1 amount=5".
pub fn add(edit store: Store<Int>, fields: Str) -> RecordId {
  id = store.create()
  for field in fields.words() {
    (key, value) = field.cut('=')
    store.set(id, key, value?.to_int() else panic("a field needs a number"))
  }

  id
}

pub fn add_private(edit store: Store<Int>, fields: Str) -> RecordId {
  id = add(edit store, fields)
  store.make_private(id)
  id
}

// Returns fields such as "k0=0 k1=1".
pub fn numbered_fields(prefix: Str, count: Size) -> Text {
  List.filled_by(count, n => "{prefix}{n}={n}").join(" ")
}

pub fn text_of(store: Store<Int>, id: RecordId) -> Text {
  var fields = List<Text>()
  store.each(id, (key, value) => fields.push("{key}={value}"))
  fields.join(" ")
}

pub fn is_private(store: Store<Int>, id: RecordId) -> Bool { store.layout(id) is none }

pub fn key_lists_of(store: Store<Int>) -> List<Text> {
  store.key_lists().map(list => "{list.record_count} ({list.keys.join(" ")})")
}
