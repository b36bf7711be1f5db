// Compares the store with a plain version, in which each record is a list of keys and values.

import layouts { Hint, Options, RecordId, Store }
import random

type Name = a | b | c | d | e  // With so few, steps often use the same key.

// A step's first number picks one of the records.
type Step =
  | create
  | delete(u8)
  | set(u8, Name, Int)
  | add_one(u8, Name)
  | remove(u8, Name)
  | make_private(u8)
  | drop_unused_layouts

type PlainRecord {
  id: RecordId,
  entries: List<(Text, Int)> = [],
  removals: Int = 0,
  is_shared: Bool = true,
}

fn PlainRecord.find(self, key: Str) -> Int? { @entries.find_where(entry => entry.0 == key) }
fn PlainRecord.get(self, key: Str) -> Int? { @entries[try @find(key)].1 }
fn PlainRecord.keys(self) -> List<Text> { @entries.map(entry => entry.0) }

fn PlainRecord.set(edit self, key: Str, value: Int) {
  if @find(key) is some(at) { @entries[at].1 = value } else { @entries.push((key, value)) }
}

fn PlainRecord.remove(edit self, key: Str) {
  _ = @entries.remove(@find(key) else return)
  @removals += 1
}

// The hints last for a whole run, so they meet every record in every state.
type Both {
  options: Options,
  store: Store<Int>,
  hints: List<Hint>,
  plain: List<PlainRecord> = [],
  deleted: List<RecordId> = [],
}

fn Both.picked(edit self, pick: u8) -> Int {
  if @plain.is_empty() { @apply(:create) }
  Int(pick) % @plain.size
}

fn Both.apply(edit self, step: Step) {
  match step {
    :create => @plain.push(PlainRecord { id: @store.create() })
    :drop_unused_layouts => {
      before = @plain.map(record => @store.layout(record.id))
      @store.drop_unused_layouts()
      expect @plain.map(record => @store.layout(record.id)) == before
    }
    :delete(pick) => {
      at = @picked(pick)
      id = @plain.remove(at).id
      expect @store.delete(id) and not @store.delete(id)
      @deleted.push(id)
    }
    :set(pick, name, value) => {
      at = @picked(pick)
      expect @store.set(@plain[at].id, name.name, value) == @plain[at].get(name.name)
      @plain[at].set(name.name, value)
      if @plain[at].entries.size > @options.max_keys { @plain[at].is_shared = false }
    }
    :add_one(pick, name) => {
      at = @picked(pick)
      if edit @store.get(@plain[at].id, name.name) is some(value) { value = value +% 1 }
      if @plain[at].get(name.name) is some(value) { @plain[at].set(name.name, value +% 1) }
    }
    :remove(pick, name) => {
      at = @picked(pick)
      expect @store.remove(@plain[at].id, name.name) == @plain[at].get(name.name)
      @plain[at].remove(name.name)
      if @plain[at].removals > @options.max_removals { @plain[at].is_shared = false }
    }
    :make_private(pick) => {
      at = @picked(pick)
      @store.make_private(@plain[at].id)
      @plain[at].is_shared = false
    }
  }
}

fn Both.expect_same(edit self) {
  expect @store.record_count() == @plain.size and @store.ids().size == @plain.size
  expect Set.of(@store.ids()) == Set.of(@plain.map(record => record.id))
  expect @deleted.all(id => not @store.has_record(id))

  for record in @plain {
    var entries = List<(Text, Int)>()
    @store.each(record.id, (key, value) => entries.push((key, value)))
    expect entries == record.entries
    expect @store.keys(record.id) == record.keys() and @store.key_count(record.id) == entries.size

    for name in Name.all {
      expect @store.get(record.id, name.name) == record.get(name.name)
      expect @store.get_hinted(record.id, edit @hints[Int(name)]) == record.get(name.name)
      expect @store.has(record.id, name.name) == (record.get(name.name) is not none)
    }

    expect (@store.layout(record.id) is not none) == record.is_shared
    for other in @plain {
      if not (record.is_shared and other.is_shared) { continue }
      expect (@store.layout(record.id) == @store.layout(other.id))
        == (record.keys() == other.keys())
    }
  }
}

fn run(options: Options, steps: [Step]) {
  var both = Both {
    options,
    store: Store<Int>.new(options),
    hints: Name.all.map(name => Hint(name.name)),
  }

  for step in steps {
    both.apply(step)
    both.expect_same()
  }
}

type Limit = u16 where it <= 6  // Five keys can reach these, and 6 leaves them room.

test "the store agrees with plain lists" (max_keys: Limit, max_removals: Limit, steps: List<Step>) {
  run(Options { max_keys, max_removals }, steps)
}

// Generated lists are short, so they seldom take one record through many changes.
test "the store agrees with plain lists over a long run" {
  var rng = random.new(each(0..2)), steps = List<Step>()
  for value in 0..600 {
    pick = u8(rng.below(256))
    name = Name.all[rng.below(Name.all.size)]
    steps.push(match rng.below(50) {
      0 | 1 => :create
      2 => :delete(pick)
      3 | 4 => :add_one(pick, name)
      5 | 6 => :drop_unused_layouts
      7..=20 => :remove(pick, name)
      else => :set(pick, name, value)
    })
  }

  run(each(Options { max_keys: 4, max_removals: 3 }, Options { max_removals: 1000 }), steps)
}
