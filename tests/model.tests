// Compares the store with a plain version, in which each record is a list of keys and values.

import layouts { RecordId, Store }
import random

type Name = a | b | c | d | e  // With so few, steps often use the same key.

// A step's first number picks one of the records.
type Step = create | set(u8, Name, Int) | add_one(u8, Name) | remove(u8, Name)

type PlainRecord { id: RecordId, entries: List<(Text, Int)> = [] }

fn PlainRecord.find(self, key: Str) -> Int? { @entries.find_where(entry => entry.0 == key) }
fn PlainRecord.get(self, key: Str) -> Int? { @entries[try @find(key)].1 }
fn PlainRecord.keys(self) -> List<Text> { @entries.map(entry => entry.0) }

fn PlainRecord.set(edit self, key: Str, value: Int) {
  if @find(key) is some(at) { @entries[at].1 = value } else { @entries.push((key, value)) }
}

fn PlainRecord.remove(edit self, key: Str) { @entries.retain(entry => entry.0 != key) }

type Both { store: Store<Int>, plain: List<PlainRecord> = [] }

fn Both.picked(edit self, pick: u8) -> Int {
  if @plain.is_empty() { @apply(:create) }
  Int(pick) % @plain.size
}

fn Both.apply(edit self, step: Step) {
  match step {
    :create => @plain.push(PlainRecord { id: @store.create() })
    :set(pick, name, value) => {
      at = @picked(pick)
      expect @store.set(@plain[at].id, name.name, value) == @plain[at].get(name.name)
      @plain[at].set(name.name, value)
    }
    :add_one(pick, name) => {
      at = @picked(pick)
      if edit @store.get(@plain[at].id, name.name) is some(value) { value = value +% 1 }
      if @plain[at].get(name.name) is some(value) { @plain[at].set(name.name, value +% 1) }
    }
    :remove(pick, name) => {
      at = @picked(pick)
      expect @store.remove(@plain[at].id, name.name) == @plain[at].get(name.name)
      @plain[at].remove(name.name)
    }
  }
}

fn Both.expect_same(edit self) {
  for record in @plain {
    var entries = List<(Text, Int)>()
    @store.each(record.id, (key, value) => entries.push((key, value)))
    expect entries == record.entries
    expect @store.keys(record.id) == record.keys() and @store.key_count(record.id) == entries.size

    for name in Name.all {
      expect @store.get(record.id, name.name) == record.get(name.name)
      expect @store.has(record.id, name.name) == (record.get(name.name) is not none)
    }

    for other in @plain {
      expect (@store.layout(record.id) == @store.layout(other.id))
        == (record.keys() == other.keys())
    }
  }
}

fn run(steps: [Step]) {
  var both = Both { store: Store<Int>.new() }
  for step in steps {
    both.apply(step)
    both.expect_same()
  }
}

test "the store agrees with plain lists" (steps: List<Step>) { run(steps) }

// Generated lists are short, so they seldom take one record through many changes.
test "the store agrees with plain lists over a long run" {
  var rng = random.new(each(0..4)), steps = List<Step>()
  for value in 0..600 {
    pick = u8(rng.below(256))
    name = Name.all[rng.below(Name.all.size)]
    steps.push(match rng.below(50) {
      0 => :create
      1..=4 => :add_one(pick, name)
      5..=18 => :remove(pick, name)
      else => :set(pick, name, value)
    })
  }

  run(steps)
}
