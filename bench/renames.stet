// Puts every field's name in lower case, and checks each answer and each record afterward. The line
// for the renames has the memory at its most, and the one for the sweep has how many layouts stay.
//
// Usage: renames LOAD RECORDS

import layouts { Options, Store }
import random
import ./report { Reading, measure, megabytes, time }

// Most loads are surveys, whose fields are each missing one time in ten.
table Load     | field_count: Size | is_survey: Bool {
  forward      | 60                | true
  backward     | 60                | true
  private      | 60                | true
  by_record    | 60                | true
  half_renamed | 60                | true   // Every second record has the new names already.
  own_keys     | 16                | false  // Each record starts with a key of its own.
  wide         | 16_384            | false
}

fn Load.names(self, prefix: Str) -> List<Text> {
  List.filled_by(@field_count, field => "{prefix}{field}")
}

fn Load.fields_of(self, record: Int) -> List<Int> {
  var rng = random.new(u64(record))
  List.filled_by(@field_count, field => field).filter(_ => not @is_survey or rng.below(10) > 0)
}

fn Load.entries_of(self, record: Int, names: [Text]) -> List<(Text, Int)> {
  var entries = @fields_of(record).map(field => (copy names[field], record + field))
  if self is :own_keys { entries.insert(0, ("own{record}", record)) }
  entries
}

// Adds the records, and counts those that have each field under its old name.
fn Load.fill(self, edit store: Store<Int>, record_count: Size, edit counts: [Int]) -> Int {
  (upper, lower) = (@names("F"), @names("f"))
  for record in 0..record_count {
    id = store.create()
    if self is :private { store.make_private(id) }
    is_renamed = self is :half_renamed and record % 2 == 1
    for (key, value) in @entries_of(record, if is_renamed { lower } else { upper }) {
      store.set(id, key, value)
    }

    for field in @fields_of(record) { counts[field] += Int(not is_renamed) }
  }

  store.record_count()
}

// Renames every field, and returns how many keys that is. It raises `most` to the most megabytes
// that the process has meanwhile.
fn Load.rename(self, edit store: Store<Int>, counts: [Int], edit most: Int) -> Int {
  (upper, lower) = (@names("F"), @names("f"))
  if self is :by_record {
    for record, id in store.ids() {
      for field in @fields_of(record) {
        if store.rename(id, upper[field], lower[field]) is not :done { panic("a rename failed") }
      }

      most = max(most, megabytes())
    }
  } else {
    for step in 0..@field_count {
      field = if self is :backward { @field_count - 1 - step } else { step }
      count = store.rename_everywhere(upper[field], lower[field])
      if count != counts[field] { panic("a rename gave the wrong count") }
      most = max(most, megabytes())
    }
  }

  counts.sum()
}

fn Load.check(self, store: Store<Int>) {
  lower = @names("f")
  for record, id in store.ids() {
    var entries = List<(Text, Int)>()
    store.each(id, (key, value) => entries.push((key, value)))
    if entries != @entries_of(record, lower) { panic("a record has the wrong fields") }
    if (store.layout(id) is none) != (self is :private) { panic("a record switched") }
  }
}

fn run(load: Load, record_count: Size) {
  var store = Store<Int>.new(if load is :wide { Options { max_keys: 20_000 } } else { Options {} })
  var counts = List.filled(load.field_count, 0)
  time("fill", () => load.fill(edit store, record_count, edit counts))

  var most = megabytes()
  reading = measure(() => load.rename(edit store, counts, edit most))
  Reading { ..reading, megabytes: most }.print("rename")

  time("sweep", () => {
    store.drop_unused_layouts()
    store.layout_count()
  })

  load.check(store)
}

fn usage() -> u8 {
  Log.line("usage: renames LOAD RECORDS")
  2
}

fn main() -> u8 {
  [name, count] = Env.args() else return usage()
  load = Load.from_name(name) else return usage()
  run(load, Size.of(count.to_int() else return usage()) else return usage())
  0
}
