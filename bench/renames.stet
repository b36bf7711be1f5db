// Puts every field's name in lower case, and checks each answer and each record afterward. It
// prints the time that the renames took, the memory before and at its most, and how many layouts
// stay once the unused ones are freed.
//
// Usage: renames LOAD RECORDS

import layouts { Options, Store }
import random
import runtime

// Most loads are surveys, whose fields are each missing one time in ten.
table Load     | field_count: Size | is_survey: Bool {
  forward      | 60                | true
  backward     | 60                | true
  private      | 60                | true
  by_record    | 60                | true
  half_renamed | 60                | true   // Every second record has the new names already.
  own_keys     | 16                | false  // Each record starts with a key of its own.
  wide         | 16_384            | false
}

fn Load.fields_of(self, record: Int) -> List<Int> {
  var rng = random.new(u64(record))
  List.filled_by(@field_count, field => field).filter(_ => not @is_survey or rng.below(10) > 0)
}

fn Load.entries_of(self, record: Int, names: [Text]) -> List<(Text, Int)> {
  var entries = @fields_of(record).map(field => (copy names[field], record + field))
  if self is :own_keys { entries.insert(0, ("own{record}", record)) }
  entries
}

fn megabytes() -> Int {
  (runtime.read(:resident) else panic("no memory reading")) >> 20
}

fn run(load: Load, record_count: Size) {
  upper = List.filled_by(load.field_count, field => "F{field}")
  lower = List.filled_by(load.field_count, field => "f{field}")
  var store = Store<Int>.new(if load is :wide { Options { max_keys: 20_000 } } else { Options {} })
  var counts = List.filled(load.field_count, 0)
  for record in 0..record_count {
    id = store.create()
    if load is :private { store.make_private(id) }
    is_renamed = load is :half_renamed and record % 2 == 1
    for (key, value) in load.entries_of(record, if is_renamed { lower } else { upper }) {
      store.set(id, key, value)
    }

    for field in load.fields_of(record) { counts[field] += Int(not is_renamed) }
  }

  before = megabytes()
  var most = before
  start = Clock.monotonic()
  if load is :by_record {
    for record, id in store.ids() {
      for field in load.fields_of(record) {
        if store.rename(id, upper[field], lower[field]) is not :done { panic("a rename failed") }
      }

      most = max(most, megabytes())
    }
  } else {
    for step in 0..load.field_count {
      field = if load is :backward { load.field_count - 1 - step } else { step }
      count = store.rename_everywhere(upper[field], lower[field])
      if count != counts[field] { panic("a rename gave the wrong count") }
      most = max(most, megabytes())
    }
  }

  elapsed = Clock.monotonic() - start
  store.drop_unused_layouts()
  for record, id in store.ids() {
    var entries = List<(Text, Int)>()
    store.each(id, (key, value) => entries.push((key, value)))
    if entries != load.entries_of(record, lower) { panic("a record has the wrong fields") }
    if (store.layout(id) is none) != (load is :private) { panic("a record switched") }
  }

  layouts = store.layout_count()
  Console.print("{load.name}: {elapsed.ms()} ms, {before} to {most} MB, {layouts} layouts")
}

fn usage() -> u8 {
  Log.line("usage: renames LOAD RECORDS")
  2
}

fn main() -> u8 {
  [name, count] = Env.args() else return usage()
  load = Load.from_name(name) else return usage()
  run(load, Size.of(count.to_int() else return usage()) else return usage())
  0
}
