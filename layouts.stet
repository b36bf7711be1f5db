// A store for many small maps that keeps each distinct key list once.
//
// Each map is a record, which has an array of values and the number of a shared layout that says
// where each key sits. A record that grows too large or loses keys too often switches to a private
// table, which only changes its speed and size.
//
// The terms that these claims use, which your own can use too, are in proofs/layouts.stet.

pub module

part proofs/layouts

import ./contents {
  Contents, drop_takes_only_its_keys, remove_changes_one_key, rename_changes_one_key,
  set_changes_one_key, with_key_renamed, without_key,
}
import ./hints
import ./record
import ./renaming { Renaming }
import ./schedule { Schedule }
import ./slots { Slots }
import ./tree { Layout, Tree, one_layout_for_each_key_list }

// Refers to a record. Nothing ties it to one store, so use it only with the store that it came
// from. Once the record is deleted, every call but `has_record` and `delete` panics if it's given
// the id.
pub type RecordId = slots.RecordId

// Speeds up a frequent lookup of one key. Make it once, as `Hint("price")`, and pass it to
// `get_hinted`. It's safe with any record of any store, and never has to be reset.
pub type Hint = hints.Hint

// Says when a record switches to a private table.
pub data Options {
  // A record switches when it gets more keys than this.
  max_keys: u16 = 64,
  // A record switches when it has lost a key more times than this.
  max_removals: u16 = 4,
}

// Some keys in order, and how many records have just those.
pub data KeyList { keys: List<Text>, record_count: Size }

// How a rename in one record ended. It's `missing` if the record lacks the key, and otherwise
// `taken` if another of its keys has the new name.
pub type RenameOutcome = missing | taken | done

// The failure of a rename everywhere. It gives the first record, in the order of `ids`, that has
// both the key and its new name.
pub data KeyTaken { id: RecordId }

KeyTaken is Shown {
  fn text(self) -> LogLine { "can't rename the key, since a record has its new name too" }
}

// Holds records, which map text keys to values of type V and keep their keys in the order that they
// were added.
pub type Store<V: Owned> {
  pub readonly options: Options,
  tree: Tree,
  records: Slots<V>,
  next_sweep: Schedule,
}
  // Each shared record's layout is in the tree, and no layout has too many keys.
  claim @records.fits(@tree) and @tree.is_within(@options.max_keys)
  claim every pub method except [get, get_hinted] {
    every id: RecordId {
      if (old self).was_deleted(id) { @was_deleted(id) }
    }
  }
  claim every pub method except [get, get_hinted] { @options == old @options }
  // No call adds layouts and then leaves the sweep to another, which might never come.
  claim every pub method except [get, get_hinted] {
    if @is_sweep_due() { (old self).is_sweep_due() }
  }

pub fn Store.new(options: Options = Options {}) -> Store<V> {
  claim every id: RecordId { not result.has_record(id) }
  claim result.options == options and result.record_count() == 0 and not result.is_sweep_due()

  tree = Tree.new()
  next_sweep = Schedule.new(tree, 0)
  Store { options, tree, records: Slots<V>.new(), next_sweep }
}

// Adds a record with no keys. If you know how many it will get, you can pass that as `capacity`, to
// make room for their values at once.
pub fn Store.create(edit self, capacity: Size = 0) -> RecordId {
  claim @has_record(result) and @record_count() == (old self).record_count() + 1
  claim not (old self).has_record(result) and not (old self).was_deleted(result)
  claim @key_order(result) == [] and @layout(result) is not none and @removals(result) == 0
  claim every other: RecordId { other == result or @is_unchanged(other, old self) }

  @records.add(capacity)
}

// Drops a record and its values. Returns false if it had already been deleted.
pub fn Store.delete(edit self, id: RecordId) -> ignorable Bool {
  claim result == (old self).has_record(id) and not @has_record(id)
  claim @record_count() == (old self).record_count() - Int(result)
  claim if result { @was_deleted(id) }
  claim every other: RecordId { other == id or @is_unchanged(other, old self) }

  @records.delete(id)
}

// Empties the store for another batch, and returns how many records it had. It drops their values,
// and frees the keys, the layouts and the memory. The store is then like a new one with the same
// options, except that the old ids stay those of deleted records.
pub fn Store.clear(edit self) -> ignorable Size {
  claim result == (old self).record_count() and @record_count() == 0
  claim every id: RecordId { not @has_record(id) }
  claim every id: RecordId {
    if (old self).has_record(id) { @was_deleted(id) }
  }

  // The keys, the layouts and the next sweep are a new store's.
  spec fresh = Store<V>.new(old @options)
  claim @layout_count() == 1 and identical(@tree, fresh.tree) and @next_sweep == fresh.next_sweep

  count = @record_count()
  @records.clear()
  @tree = Tree.new()
  @next_sweep = Schedule.new(@tree, 0)
  count
}

pub fn Store.has_record(self, id: RecordId) -> Bool {
  claim if @was_deleted(id) { not result }

  @records.has(id)
}

pub fn Store.record_count(self) -> Size { @records.size }

// Lists the records. They're in the order that they were created, unless some have been deleted
// since the store was new or last emptied.
pub fn Store.ids(self) -> List<RecordId> {
  claim every id: RecordId { result.has(id) == @has_record(id) }
  claim result.all_distinct(id => id) and result.size == @record_count()

  @records.ids()
}

// Returns the value itself and not a copy, so `if edit store.get(id, key) is some(value)` can
// change it in place.
pub fn Store.get(self, id: RecordId, key: Str) -> edit V? { @records.get(id, @tree, key) }

// Returns what `get` would for the hint's key, and updates the hint if it was stale. A hint doesn't
// speed up a private record, or the lookup of a key that's in none of the layouts.
pub fn Store.get_hinted(self, id: RecordId, edit hint: Hint) -> edit V? {
  @records.get_hinted(id, @tree, edit hint)
}

pub fn Store.has(self, id: RecordId, key: Str) -> Bool {
  claim result == @key_order(id).has(key)

  proof if @has_record(id) { get_reads_contents(self, id, key) }
  @get(id, key) is not none
}

// Stores a value, and returns the one that it replaces. A new key goes last, and a key that's
// already there keeps its place.
pub inline fn Store.set(edit self, id: RecordId, key: Str, take value: V) -> ignorable V? {
  spec before = (old self).key_order(id)

  claim identical(result, (old self).get(id, key))
  claim @has_record(id) and identical(@get(id, key), some(old value))
  claim @key_order(id) == if before.has(key) { before } else { before + [key] }
  claim if before.has(key) { @layout(id) == (old self).layout(id) }
  claim every other: Text { other == key or @has_same_value(id, other, old self) }
  claim every other: RecordId { other == id or @is_unchanged(other, old self) }

  // A shared record switches exactly when it gets too many keys.
  claim @is_shared(id) == ((old self).is_shared(id) and @key_order(id).size <= @options.max_keys)
  claim if @is_shared(id) { @removals(id) == (old self).removals(id) }

  replaced = @records.set(id, edit @tree, key, value, @options.max_keys)
  proof same_keys_keep_their_layout(self, old self, id)
  @sweep_if_due()
  proof {
    set_changes_one_key((old self).contents(id), key, old value)
    get_reads_contents(old self, id, key)
    get_reads_contents(self, id, key)
  }

  replaced
}

// Removes a key and returns its value. The other keys keep their order.
pub fn Store.remove(edit self, id: RecordId, key: Str) -> ignorable V? {
  claim identical(result, (old self).get(id, key))
  claim @has_record(id) and @get(id, key) is none
  claim @key_order(id) == without_key((old self).key_order(id), key)
  claim if not (old self).key_order(id).has(key) { @layout(id) == (old self).layout(id) }
  claim every other: Text { other == key or @has_same_value(id, other, old self) }
  claim every other: RecordId { other == id or @is_unchanged(other, old self) }

  // A shared record switches exactly when it loses a key once too often.
  spec removals = (old self).removals(id) + Int((old self).key_order(id).has(key))
  claim @is_shared(id)
    == ((old self).is_shared(id) and (result is none or removals <= @options.max_removals))
  claim if @is_shared(id) { @removals(id) == removals }

  removed = @records.remove(id, edit @tree, key, @options.max_removals)
  proof same_keys_keep_their_layout(self, old self, id)
  @sweep_if_due()
  proof {
    remove_changes_one_key((old self).contents(id), key)
    get_reads_contents(old self, id, key)
    get_reads_contents(self, id, key)
  }

  removed
}

// Gives a key a new name. It keeps its place and its value, and this doesn't count as a removal.
// Nothing changes unless the outcome is `done`.
pub fn Store.rename(edit self, id: RecordId, key: Str, new_key: Str) -> RenameOutcome {
  claim (result is :missing) != (old self).key_order(id).has(key)
  claim (result is :taken) == (old self).is_taken(id, key, new_key)
  claim if result is :done and new_key != key {
    @is_renamed(id, key, new_key, old self)
  } else {
    @is_unchanged(id, old self)
  }

  claim every other: RecordId { other == id or @is_unchanged(other, old self) }

  if not @has(id, key) { return :missing }
  if new_key == key { return :done }
  if @has(id, new_key) { return :taken }

  var renaming = Renaming(key, new_key)
  _ = @records.rename(id, edit @tree, edit renaming)
  spec changed = self
  @sweep_if_due()
  proof sweep_keeps_changes(self, changed, old self)
  :done
}

// Renames a key in every record that has it, and returns how many those are. If the new name is
// taken in any of them, it fails and changes nothing. A renamed record's layout number may change
// or stay. It takes time for the whole store, even for a rare key.
pub fn Store.rename_everywhere(edit self, key: Str, new_key: Str) -> ignorable Size fails KeyTaken {
  spec ids = (old self).ids()

  claim if ids.find_where(id => (old self).is_taken(id, key, new_key)) is some(first) {
    fails KeyTaken { id } and id == ids[first] and identical(self, old self)
  } else {
    succeeds and result == ids.count(id => (old self).key_order(id).has(key))
  }

  claim every id: RecordId {
    if succeeds and new_key != key and (old self).key_order(id).has(key) {
      @is_renamed(id, key, new_key, old self)
    } else {
      @is_unchanged(id, old self)
    }
  }

  if new_key == key { return @ids().count(id => @has(id, key)) }
  if @ids().first_where(id => @has(id, new_key) and @has(id, key)) is some(id) {
    fail KeyTaken { id }
  }

  count = @records.rename_everywhere(edit @tree, key, new_key)
  spec changed = self
  @sweep_if_due()
  proof sweep_keeps_changes(self, changed, old self)
  prove every id: RecordId {
    if (old self).key_order(id).has(key) { @is_renamed(id, key, new_key, old self) }
  } by {
    rename_shows(self, old self, id, key, new_key)
  }

  count
}

// Takes these keys out of every record, drops their values and frees their room. The other keys
// keep their order, and this doesn't count as a removal. Returns how many records lost a key. It
// takes time for the whole store, even for rare keys.
pub fn Store.drop_everywhere(edit self, keys: [Text]) -> ignorable Size {
  claim result == (old self).ids().count(id => (old self).has_any(id, keys))
  claim every id: RecordId {
    if (old self).has_any(id, keys) {
      @has_lost(id, keys, old self)
    } else {
      @is_unchanged(id, old self)
    }
  }

  dropped = Set.of(keys)
  count = @records.drop_everywhere(edit @tree, dropped)
  spec changed = self
  @sweep_if_due()
  proof {
    sweep_keeps_changes(self, changed, old self)
    drop_shows(self, old self, keys, dropped)
  }

  count
}

// Switches a record to a private table now, as for one whose keys you know that no other will have.
pub fn Store.make_private(edit self, id: RecordId) {
  claim @has_record(id) and @layout(id) is none
  claim @key_order(id) == (old self).key_order(id)
  claim every key: Text { @has_same_value(id, key, old self) }
  claim every other: RecordId { other == id or @is_unchanged(other, old self) }

  @records.make_private(id, @tree)
}

// Has a private record share a layout again, unless it has more than `max_keys` keys. Its count of
// removals then starts from zero. Returns whether the record is now shared.
pub fn Store.make_shared(edit self, id: RecordId) -> ignorable Bool {
  claim @has_record(id) and result == @is_shared(id)
  claim result == ((old self).key_order(id).size <= @options.max_keys)
  claim @key_order(id) == (old self).key_order(id)
  claim every key: Text { @has_same_value(id, key, old self) }
  claim if result and not (old self).is_shared(id) {
    @removals(id) == 0
  } else {
    @is_unchanged(id, old self)
  }

  claim every other: RecordId { other == id or @is_unchanged(other, old self) }

  if @layout(id) is not none { return true }
  if @key_count(id) > @options.max_keys { return false }

  @records.make_shared(id, edit @tree)
  @sweep_if_due()
  true
}

pub fn Store.key_count(self, id: RecordId) -> Size {
  claim result == @key_order(id).size

  @records.key_count(id)
}

// Calls `visit` with each of a record's keys and its value, in order. It stops at the first call
// that fails.
pub fn Store.each<V: Owned, E>(self, id: RecordId, visit: fn(Str, V) fails E) fails E {
  @records.each(id, @tree, visit)
}

// Returns copies of a record's keys, in order.
pub fn Store.keys(self, id: RecordId) -> List<Text> {
  claim result == @key_order(id)

  var keys = List<Text>()
  @each(id, (key, _) => {
    invariant keys.is_prefix_of(@key_order(id))

    keys.push(key)
  })

  keys
}

// Lists each key list that a record has, whether it's shared or private. The one with most records
// is first, and a tie goes to the one whose first record is earlier in `ids`.
pub fn Store.key_lists(self) -> List<KeyList> {
  spec all = @key_orders(@ids())

  claim result.all_distinct(list => list.keys)
  claim every keys in all {
    any list in result { list.keys == keys }
  }

  claim every list in result {
    all.has(list.keys) and list.record_count == all.count_of(list.keys)
  }

  claim every j in 0..result.size {
    every i in 0..j { result[i].comes_before(result[j], all) }
  }

  counts = @count_key_lists().into_list()
  spec entries = counts
  var lists = List<KeyList>()
  for at, (keys, record_count) in take counts {
    invariant lists == entries[..at].map(entry => KeyList { keys: entry.0, record_count: entry.1 })

    lists.push(KeyList { keys, record_count })
  }

  lists.sort_by_int(list => -list.record_count)
  lists
}

// Counts the records of each key list. The lists are in the order of their first records.
fn Store.count_key_lists(self) -> Map<List<Text>, Size> {
  claim is_tally(result, @key_orders(@ids()))

  // A layout's keys are only copied once, and `places` then says where they are in `counts`.
  var counts = Map<List<Text>, Size>(), places = Map<Layout, Int>()
  ids = @ids()
  spec all = @key_orders(ids)
  for done, id in ids {
    invariant is_tally(counts, all[..done])
    invariant every layout: Layout {
      if places.get(layout) is some(place) {
        0 <= place < counts.size and counts.key_at(place) == @tree.keys(layout)
      }
    }

    spec before = counts
    at = if @records.layout(id) is some(layout) {
      places.get_or_insert_by(layout, () => counts.position_or_insert(@keys(id), 0))
    } else {
      counts.position_or_insert(@keys(id), 0)
    }

    counts.value_at(at) += 1
    proof tally_grows(counts, before, all, done, at)
  }

  counts
}

// Returns the number of a record's layout, or none if it has a private table. Two of a store's
// shared records have the same number exactly when they have the same keys in the same order. The
// numbers aren't consecutive, and one that no record has any more may be given to other keys. After
// `rename_everywhere`, a number may stand for the renamed keys.
pub fn Store.layout(self, id: RecordId) -> Int? { @records.layout(id)?.number() }

// Counts the layouts, including the empty one and those that records only passed through.
pub fn Store.layout_count(self) -> Int { @tree.layout_count() }

// Frees layouts that no record needs. The store does this by itself as they pile up, so only call
// it to get the memory back sooner. No record's layout number changes.
pub fn Store.drop_unused_layouts(edit self) {
  claim every id: RecordId { @is_unchanged(id, old self) }
  claim @tree.uses_every_key() and @needs_every_layout()

  @sweep()
}

fn Store.sweep(edit self) {
  claim identical(@records, old @records) and @keeps_layouts_in_use(old self)
  claim @tree.uses_every_key() and @needs_every_layout() and not @is_sweep_due()

  @tree.drop_unused(@records.used_sizes(@tree))
  @next_sweep = Schedule.new(@tree, @records.slot_count)
}

inline fn Store.sweep_if_due(edit self) {
  claim identical(@records, old @records) and @keeps_layouts_in_use(old self)
  claim not @is_sweep_due()

  if @is_sweep_due() { @sweep() }
}

fn Store.is_sweep_due(self) -> Bool { @next_sweep.is_due(@tree) }
