// Compares the store with a plain version, in which each record is a list of keys and values.

import layouts { Hint, KeyList, KeyTaken, Options, RecordId, RenameOutcome, Store }
import random

const few_keys: List<Text> = ["a", "b", "c", "d", "e"]  // So steps often use the same key.

// A step on one record picks it by its first number. The other u8s pick keys.
type Step =
  | create
  | delete(u8)
  | clear
  | set(u8, u8, Int)
  | add_one(u8, u8)
  | add_one_by_hint(u8, u8)
  | remove(u8, u8)
  | rename(u8, u8, u8)
  | rename_everywhere(u8, u8)
  | drop_everywhere(List<u8>)
  | make_private(u8)
  | make_shared(u8)
  | drop_unused_layouts

type PlainRecord {
  id: RecordId,
  entries: List<(Text, Int)> = [],
  removals: Int = 0,
  key_changes: Int = 0,
  is_shared: Bool = true,
}

fn PlainRecord.find(self, key: Str) -> Int? { @entries.find_where(entry => entry.0 == key) }
fn PlainRecord.get(self, key: Str) -> Int? { @entries[try @find(key)].1 }
fn PlainRecord.keys(self) -> List<Text> { @entries.map(entry => entry.0) }

fn PlainRecord.set(edit self, key: Str, value: Int) {
  if @find(key) is some(at) {
    @entries[at].1 = value
  } else {
    @entries.push((key, value))
    @key_changes += 1
  }
}

fn PlainRecord.remove(edit self, key: Str) {
  _ = @entries.remove(@find(key) else return)
  @removals += 1
  @key_changes += 1
}

fn PlainRecord.rename_outcome(self, key: Str, new_key: Str) -> RenameOutcome {
  at = @find(key) else return :missing
  if @find(new_key) is some(other) and other != at { :taken } else { :done }
}

fn PlainRecord.rename(edit self, key: Str, new_key: Str) {
  @entries[@find(key) else return].0 = new_key
  if new_key != key { @key_changes += 1 }
}

fn PlainRecord.has_any(self, keys: [Text]) -> Bool { @entries.any(entry => keys.has(entry.0)) }

fn PlainRecord.drop_keys(edit self, keys: [Text]) {
  if @has_any(keys) { @key_changes += 1 }
  @entries.retain(entry => not keys.has(entry.0))
}

// The hints last for a whole run, so they meet every record in every state.
type Both {
  options: Options,
  store: Store<Int>,
  hints: List<Hint>,
  plain: List<PlainRecord> = [],
  deleted: List<RecordId> = [],
  // The ids from before the store was last emptied.
  earlier: List<RecordId> = [],
  // Records that only take up the numbers of keys and layouts, and that no step picks.
  crowd: List<PlainRecord> = [],
}

fn Both.new(options: Options, keys: [Text]) -> Both {
  Both { options, store: Store<Int>.new(options), hints: keys.map(key => Hint(key)) }
}

fn Both.picked(edit self, pick: u8) -> Int {
  if @plain.is_empty() { @apply(:create) }
  Int(pick) % @plain.size
}

fn Both.key(self, pick: u8) -> Text { @hints[Int(pick) % @hints.size].key }

// Takes a step, and checks that each shared record whose keys it left alone has kept its layout,
// and that the others have a new one unless they were renamed everywhere.
fn Both.apply(edit self, step: Step) {
  before = Map.of(@plain, record => (record.id, (@store.layout(record.id), record.key_changes)))
  @change(step)
  for record in @plain {
    if record.is_shared and before.get(record.id) is some((some(layout), key_changes)) {
      if step is :rename_everywhere(_, _) and record.key_changes != key_changes { continue }
      expect (@store.layout(record.id) == layout) == (record.key_changes == key_changes)
    }
  }
}

fn Both.change(edit self, step: Step) {
  match step {
    :create => @create()
    :delete(pick) => @delete(pick)
    :clear => @clear()
    :set(pick, key, value) => @set(pick, @key(key), value)
    :add_one(pick, key) => @add_one(pick, @key(key))
    :add_one_by_hint(pick, key) => @add_one_by_hint(pick, key)
    :remove(pick, key) => @remove(pick, @key(key))
    :rename(pick, key, new_key) => @rename(pick, @key(key), @key(new_key))
    :rename_everywhere(key, new_key) => @rename_everywhere(@key(key), @key(new_key))
    :drop_everywhere(keys) => @drop_everywhere(keys.map(key => @key(key)))
    :make_private(pick) => @make_private(pick)
    :make_shared(pick) => @make_shared(pick)
    :drop_unused_layouts => @drop_unused_layouts()
  }
}

fn Both.create(edit self) { @plain.push(PlainRecord { id: @store.create() }) }

fn Both.delete(edit self, pick: u8) {
  at = @picked(pick)
  id = @plain.remove(at).id
  expect @store.delete(id) and not @store.delete(id)
  @deleted.push(id)
}

fn Both.clear(edit self) {
  records = @crowd.take() + @plain.take()
  expect @store.clear() == records.size and @store.layout_count() == 1
  @earlier += @deleted.take() + records.map(record => record.id)
}

fn Both.set(edit self, pick: u8, key: Str, value: Int) {
  at = @picked(pick)
  expect @store.set(@plain[at].id, key, value) == @plain[at].get(key)
  @plain[at].set(key, value)
  if @plain[at].entries.size > @options.max_keys { @plain[at].is_shared = false }
}

fn Both.add_one(edit self, pick: u8, key: Str) {
  at = @picked(pick)
  if edit @store.get(@plain[at].id, key) is some(value) { value = value +% 1 }
  if @plain[at].get(key) is some(value) { @plain[at].set(key, value +% 1) }
}

fn Both.add_one_by_hint(edit self, pick: u8, key_pick: u8) {
  at = @picked(pick)
  edit hint = @hints[Int(key_pick) % @hints.size]
  if edit @store.get_hinted(@plain[at].id, edit hint) is some(value) { value = value +% 1 }
  if @plain[at].get(hint.key) is some(value) { @plain[at].set(hint.key, value +% 1) }
}

fn Both.remove(edit self, pick: u8, key: Str) {
  at = @picked(pick)
  expect @store.remove(@plain[at].id, key) == @plain[at].get(key)
  @plain[at].remove(key)
  if @plain[at].removals > @options.max_removals { @plain[at].is_shared = false }
}

fn Both.rename(edit self, pick: u8, key: Str, new_key: Str) {
  at = @picked(pick)
  outcome = @plain[at].rename_outcome(key, new_key)
  expect @store.rename(@plain[at].id, key, new_key) == outcome
  if outcome is :done { @plain[at].rename(key, new_key) }
}

fn Both.rename_everywhere(edit self, key: Str, new_key: Str) {
  records = @in_order()
  if records.first_where(record => record.rename_outcome(key, new_key) is :taken) is some(first) {
    expect @store.rename_everywhere(key, new_key) fails KeyTaken { id } and id == first.id
    return
  }

  expect @store.rename_everywhere(key, new_key) == records.count(record => record.keys().has(key))
  for edit record in @plain { record.rename(key, new_key) }
  for edit record in @crowd { record.rename(key, new_key) }
}

fn Both.drop_everywhere(edit self, keys: [Text]) {
  expect @store.drop_everywhere(keys) == (@crowd + @plain).count(record => record.has_any(keys))
  for edit record in @plain { record.drop_keys(keys) }
  for edit record in @crowd { record.drop_keys(keys) }
}

fn Both.make_private(edit self, pick: u8) {
  at = @picked(pick)
  @store.make_private(@plain[at].id)
  @plain[at].is_shared = false
}

fn Both.make_shared(edit self, pick: u8) {
  at = @picked(pick)
  edit record = @plain[at]
  if not record.is_shared and record.entries.size <= @options.max_keys {
    record.is_shared = true
    record.removals = 0
  }

  expect @store.make_shared(record.id) == record.is_shared
}

// What stays is a layout for each way that a shared record's keys begin, and one more key list's.
fn Both.drop_unused_layouts(edit self) {
  var needed = Set.of([List<Text>()])
  for record in @crowd + @plain {
    if not record.is_shared { continue }
    keys = record.keys()
    for size in 1..=keys.size { needed.add(keys[..size]) }
  }

  @store.drop_unused_layouts()
  expect needed.size <= @store.layout_count() <= needed.size + @options.max_keys
}

// All the plain records, in the order that the store lists them.
fn Both.in_order(self) -> List<PlainRecord> {
  by_id = Map.of(@crowd + @plain, record => (record.id, record))
  @store.ids().map(id => by_id[id])
}

fn Both.key_lists(self) -> List<KeyList> {
  groups = @in_order().group_by(record => record.keys())
  lists = groups.map((keys, records) => KeyList { keys, record_count: records.size })
  lists.sorted_by(list => -list.record_count)
}

fn Both.expect_same(edit self) {
  ids = @crowd.map(record => record.id) + @plain.map(record => record.id)
  expect @store.record_count() == ids.size and @store.ids().size == ids.size
  expect Set.of(@store.ids()) == Set.of(ids)
  expect @store.ids() == ids or not @deleted.is_empty()
  expect (@earlier + @deleted).all(id => not @store.has_record(id))
  expect @store.key_lists() == @key_lists()

  for record in @plain {
    var entries = List<(Text, Int)>()
    @store.each(record.id, (key, value) => entries.push((key, value)))
    expect entries == record.entries
    expect @store.keys(record.id) == record.keys() and @store.key_count(record.id) == entries.size

    for edit hint in @hints {
      key = copy hint.key
      expect @store.get(record.id, key) == record.get(key)
      expect @store.get_hinted(record.id, edit hint) == record.get(key)
      expect @store.has(record.id, key) == (record.get(key) is not none)
    }

    expect (@store.layout(record.id) is not none) == record.is_shared
    for other in @plain {
      if not (record.is_shared and other.is_shared) { continue }
      expect (@store.layout(record.id) == @store.layout(other.id))
        == (record.keys() == other.keys())
    }
  }
}

fn Both.run(edit self, steps: [Step], steps_per_check: Int) {
  for batch in steps.chunks(steps_per_check) {
    for step in batch { @apply(step) }
    @expect_same()
  }
}

fn run(options: Options, keys: [Text], steps: [Step], steps_per_check: Int = 1) {
  var both = Both.new(options, keys)
  both.run(steps, steps_per_check)
}

type Limit = u16 where it <= 6  // Five keys can reach these, and 6 leaves them room.

test "the store agrees with plain lists" (max_keys: Limit, max_removals: Limit, steps: List<Step>) {
  set_time_limit(120s)
  run(Options { max_keys, max_removals }, few_keys, steps)
}

// Generated lists are short, so they seldom take one record through many changes.
test "the store agrees with plain lists over a long run" {
  var rng = random.new(each(0..2)), steps = List<Step>()
  for value in 0..800 {
    pick = u8(rng.below(256))
    name = u8(rng.below(few_keys.size))
    steps.push(match rng.below(62) {
      0 | 1 => :create
      2 => :delete(pick)
      3 | 4 => :add_one(pick, name)
      5 | 6 => :drop_unused_layouts
      7..=20 => :remove(pick, name)
      21 | 22 => :add_one_by_hint(pick, name)
      23..=28 => :rename(pick, name, u8(rng.below(256)))
      29 | 30 => :rename_everywhere(name, pick)
      31 => :drop_everywhere([name, pick])
      32..=34 => :make_shared(pick)
      else => :set(pick, name, value)
    })
  }

  run(
    each(Options { max_keys: 4, max_removals: 3 }, Options { max_removals: 1000 }),
    few_keys,
    steps,
  )
}

// These have every size up to 40 bytes, and the long ones differ only in the middle.
fn many_keys() -> List<Text> {
  List.filled_by(200, n => "{n}".pad_start(n % 41 / 2, '.').pad_end(n % 41, '.'))
}

// Neighbors share a page, and a record leaves it when it gets too large or goes private.
test "the store agrees with plain lists as many records grow large" {
  set_time_limit(120s)
  for seed in 0..24 { grow_records(seed) }
}

fn growing_steps(seed: Int) -> List<Step> {
  var rng = random.new(seed), steps = List.filled(20, Step.create)
  for value in 0..1800 {
    pick = u8(rng.below(rng.below(24) + 1))  // The first few get the most steps.
    key = u8(rng.below(256))
    steps.push(match rng.below(227) {
      0 | 1 | 2 => :create
      3 | 4 => :delete(u8(rng.below(256)))
      5 => :make_private(u8(rng.below(256)))
      6 => :drop_unused_layouts
      7..=12 => :add_one(pick, key)
      13..=40 => :remove(pick, key)
      41..=46 => :add_one_by_hint(pick, key)
      47..=66 => :rename(pick, key, u8(rng.below(256)))
      67..=69 => :rename_everywhere(key, u8(rng.below(256)))
      70 => :drop_everywhere(List.filled_by(rng.below(12), _ => u8(rng.below(256))))
      71..=73 => :make_shared(pick)
      else => :set(pick, key, value)
    })
  }

  steps
}

fn grow_records(seed: Int) {
  options = Options {
    max_keys: u16([64, 80, 1000][seed % 3]),
    max_removals: u16([4, 1000][seed % 2]),
  }

  run(options, many_keys(), growing_steps(seed), 500)
}

test "the store agrees with plain lists from one batch to the next" {
  set_time_limit(120s)
  var both = Both.new(Options {}, many_keys())
  for seed in 50..54 { both.run(growing_steps(seed) + [Step.clear], 500) }
}

fn Both.add_to_crowd(edit self, keys: [Text]) {
  var record = PlainRecord { id: @store.create() }
  for key in keys {
    expect @store.set(record.id, key, @crowd.size) is none
    record.set(key, @crowd.size)
  }

  @crowd.push(record)
}

// Checks the crowd, and then deletes every other record in it, so that their numbers are reused.
fn Both.thin_crowd(edit self) {
  list_count = Set.of(@crowd.map(record => record.keys())).size
  expect Set.of(@crowd.map(record => @store.layout(record.id))).size == list_count
  for at, record in @crowd.take() {
    expect @store.keys(record.id) == record.keys()
    for (key, value) in record.entries { expect @store.get(record.id, key) == value }
    if at % 2 == 0 {
      @crowd.push(record)
    } else {
      expect @store.delete(record.id)
      @deleted.push(record.id)
    }
  }

  @apply(:drop_unused_layouts)
}

fn Both.run_in_crowd(edit self, seed: Int) {
  @run(growing_steps(seed), 500)
  @thin_crowd()
  @run(growing_steps(seed + 1), 500)
  @thin_crowd()
}

const roomy = Options { max_keys: 80, max_removals: 1000 }

// The table of positions covers 512 keys. With 450 taken, the steps' keys are on both sides of
// that.
test "the store agrees with plain lists beyond its first 512 keys" {
  set_time_limit(120s)
  var both = Both.new(roomy, many_keys())
  for n in 0..each(450, 1200) { both.add_to_crowd(["crowd {n}"]) }
  both.run_in_crowd(30)
}

// It covers 32,768 key lists, and the crowd has 182 * 181 of them. They're made of the steps' keys.
test "the store agrees with plain lists beyond its first 32,768 key lists" {
  set_time_limit(120s)
  keys = many_keys()
  var both = Both.new(roomy, keys)
  for first in keys[..182] {
    for second in keys[..182] {
      if first != second { both.add_to_crowd([first, second]) }
    }
  }

  both.run_in_crowd(40)
}
