// Adds twenty batches of records to one store, and cuts each batch down before it adds the next. It
// checks what's left, and prints the time and the most memory that it took.
//
// Usage: room shared|private CUT RECORDS FIELDS KEPT

import layouts { Options, RecordId, Store }
import ./report { Reading, measure, megabytes }

type Cut =
  | never_set  // The records only ever have the fields that they keep.
  | one_drop
  | many_drops
  | short_names  // The fields that they keep start with long names, and are then renamed.

data Load { is_private: Bool, cut: Cut, record_count: Size, field_count: Size, kept: Size }

fn Load.add_batch(self, edit store: Store<Int>, keys: [Text]) {
  for _ in 0..@record_count {
    record = store.record_count()
    id = store.create()
    if @is_private { store.make_private(id) }
    for field, key in keys { store.set(id, key, record + field) }
  }
}

fn Load.drop(self, edit store: Store<Int>, keys: [Text]) {
  if store.drop_everywhere(keys) != @record_count { panic("a drop gave the wrong count") }
}

fn Load.run(self) {
  keys = List.filled_by(@field_count, field => "F{field}")
  (kept, lost) = (keys[..@kept], keys[@kept..])
  first_keys = match @cut {
    :never_set => copy kept
    :one_drop | :many_drops => copy keys
    :short_names => kept.map(key => key.pad_end(1000))
  }

  var store = Store<Int>.new(Options { max_keys: u16(max(64, @field_count)) }), most = 0
  reading = measure(() => {
    for _ in 0..20 {
      @add_batch(edit store, first_keys)
      most = max(most, megabytes())
      match @cut {
        :never_set => {}
        :one_drop => @drop(edit store, lost)
        :many_drops => for key in lost { @drop(edit store, [key]) }
        :short_names => for field, key in kept { store.rename_everywhere(first_keys[field], key) }
      }

      most = max(most, megabytes())
    }

    store.record_count()
  })

  if store.record_count() != 20 * @record_count { panic("a record was lost") }
  for record, id in store.ids() {
    if store.keys(id) != kept { panic("a record has the wrong keys") }
    if (store.layout(id) is none) != @is_private { panic("a record switched") }
    for field, key in kept {
      if store.get(id, key) != record + field { panic("a record has the wrong value") }
    }
  }

  Reading { ..reading, megabytes: most }.print("batches")
}

fn load_from_args() -> Load? {
  [kind, cut, records, fields, kept] = Env.args() else return none
  if kind != "shared" and kind != "private" { return none }
  Load {
    is_private: kind == "private",
    cut: try Cut.from_name(cut),
    record_count: try Size.of(try records.to_int()),
    field_count: try Size.of(try fields.to_int()),
    kept: try Size.of(try kept.to_int()),
  }
}

fn main() -> u8 {
  load = load_from_args() else {
    Log.line("usage: room shared|private CUT RECORDS FIELDS KEPT")
    return 2
  }

  load.run()
  0
}
