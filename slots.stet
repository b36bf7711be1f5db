// Keeps the records, and reuses a deleted record's slot without ever reusing its id.
//
// Most records are packed into pages. One that's private, or that no longer fits in a slot, is kept
// apart as a Record, and stays there unless it goes from private to shared.

part proofs/slots

import ./contents { Contents, drop_by_positions }
import ./dictionary { Digest, KeyId, match_is_right }
import ./dropping { Dropping }
import ./generations { Generations }
import ./hints { Hint }
import ./page { Page, Slot, apart, max_packed, max_packed_removals, slots_per_page }
import ./record { Record, removals_after }
import ./renaming { Renaming }
import ./row { Row }
import ./tree { Layout, Tree, is_among, no_keys, same_position }

pub type RecordId { index: u32, generation: u32 }

RecordId is Equal

fn RecordId.page(self) -> Int { @index / slots_per_page }
fn RecordId.place(self) -> Int { @index % slots_per_page }

const pages_ahead = 4

// A new page's room is a multiple of this many values. So pages of about the same size ask for just
// the same, and each can be given the memory that the last one freed.
const room_step = 128

type Outlier<V: Owned> { id: RecordId, record: Record<V> }

pub type Slots<V: Owned> {
  pages: List<Page<V>>,
  outliers: List<Outlier<V>>,
  // This is all that outlasts `clear`.
  generations: Generations,
  // The slots that have been used since the last `clear`.
  pub readonly slot_count: Size,
  pub readonly size: Size,
  // The reusable slots are a stack, in which each links to the one below.
  reusable_count: Size,
  top_reusable: u32,
  // The pages in which a record was last created, and last changed.
  open_page: Int = 0,
  last_changed_page: Int = 0,
  // The stack of reusable slots, from its bottom. The links are proved to agree with it.
  reusable: ProofOnly<List<u32>> = proof_only([]),
}
  claim @pages.size == @slot_count.ceil_div(slots_per_page) and @slot_count <= 1 << 32
  claim @size == @pages.sum(page => page.record_count())
  claim every index: u32 { index < @slot_count or slot_at(@pages, index).is_vacant() }
  claim every index: u32 {
    slot_at(@pages, index).is_packed() or slot_at(@pages, index).size == 0
  }
  // A slot that's apart and its outlier lead to each other.
  claim every index: u32 {
    slot = slot_at(@pages, index)
    if slot.removals == apart { @outliers.get(slot.link)?.id.index == index }
  }
  claim every at, outlier in @outliers {
    slot = slot_at(@pages, outlier.id.index)
    slot.removals == apart and slot.link == at and slot.generation == outlier.id.generation
  }
  // The reusable slots are vacant and distinct.
  claim every index in @reusable { index < @slot_count and slot_at(@pages, index).is_vacant() }
  claim @reusable.all_distinct(index => index)
  claim @reusable.size == @reusable_count
  claim @reusable_count == 0 or @reusable[@reusable_count - 1] == @top_reusable
  claim every at in 1..@reusable.size { slot_at(@pages, @reusable[at]).link == @reusable[at - 1] }

pub fn Slots.new(take generations: Generations = Generations.new()) -> Slots<V> {
  claim every id: RecordId { result.record(id) is none }

  Slots {
    pages: [],
    outliers: [],
    generations,
    slot_count: 0,
    size: 0,
    reusable_count: 0,
    top_reusable: 0,
  }
}

pub inline fn Slots.has(self, id: RecordId) -> Bool {
  slot = (@pages.get(id.page()) else return false).slots[id.place()]
  slot.generation == id.generation and not slot.is_vacant()
}

inline fn Slots.slot(self, id: RecordId) -> Slot {
  if not @has(id) { panic("the record was deleted, or is from another store") }
  @pages[id.page()].slots[id.place()]
}

pub fn Slots.add(edit self, capacity: Size) -> RecordId {
  claim not (old self).has(result) and not (old self).was_deleted(result)
  claim @record(result) is some(:shared(row)) and row.layout == no_keys and row.removals == 0
  claim @size == old @size + 1 and @changes_only(result, old self)

  index = if @reusable_count > 0 { @reuse_slot() } else { @add_slot() }
  if index / slots_per_page != @open_page { @open(index / slots_per_page) }
  edit page = @pages[index / slots_per_page]
  generation = page.slots[index % slots_per_page].generation
  page.reset(index % slots_per_page, Slot { generation, start: u16(page.values.size), removals: 0 })
  page.reserve(min(capacity, max_packed))
  @size += 1
  RecordId { index, generation }
}

// A page may have ample room while records are created in it, and then gives back what's left. So
// a new page is filled without growing, usually in memory that the last one has just freed.
fn Slots.open(edit self, page: Int) {
  claim @is_same_as(old self)

  last_size = @pages[@open_page].values.size
  @pages[@open_page].trim()
  if @slot_count == page * slots_per_page + 1 {
    @pages[page].reserve((2 * last_size).round_up(room_step))
  }

  @open_page = page
}

inline fn Slots.reuse_slot(edit self) -> u32 {
  index = @top_reusable
  @top_reusable = @pages[index / slots_per_page].slots[index % slots_per_page].link
  @reusable_count -= 1
  @reusable = proof_only(@reusable[..@reusable_count])
  index
}

inline fn Slots.add_slot(edit self) -> u32 {
  if @slot_count % slots_per_page == 0 { @add_page() } else { @slot_count += 1 }
  u32(@slot_count - 1)
}

// Adds a page, and counts its first slot as used. Any that have run out of generations stay empty.
fn Slots.add_page(edit self) {
  proved require @slot_count % slots_per_page == 0
  claim @has_added_pages(old self) and @slot_count > old @slot_count

  loop {
    invariant @has_added_pages(old self) and @slot_count == @pages.size * slots_per_page

    if @slot_count > u32.max_value() { panic("a store can't hold more than 2^32 records") }
    generation = @generations.first(@pages.size)
    @pages.push(Page<V>.new(generation))
    if generation < u32.max_value() { break }
    @slot_count += slots_per_page
  }

  @slot_count += 1
}

pub fn Slots.delete(edit self, id: RecordId) -> Bool {
  claim result == (old self).has(id) and not @has(id) and @size == old @size - Int(result)
  claim if result { @was_deleted(id) }
  claim @changes_only(id, old self)

  if not @has(id) { return false }
  slot = @slot(id)
  @prepare_change(id)
  if slot.is_packed() {
    @pages[id.page()].clear(id.place())
  } else {
    _ = take_outlier(edit @outliers, edit @pages, slot.link)
  }

  @pages[id.page()].reset(id.place(), Slot { generation: id.generation + 1, link: @top_reusable })
  @size -= 1

  // A slot that has run out of generations stays empty, since starting again would revive old ids.
  if id.generation + 1 < u32.max_value() {
    @top_reusable = id.index
    @reusable_count += 1
    @reusable = proof_only(@reusable + [id.index])
  }

  true
}

// Deletes every record, and frees the pages.
pub fn Slots.clear(edit self) {
  claim @size == 0 and @slot_count == 0 and @keeps_deleted(old self)
  claim every id: RecordId {
    if (old self).has(id) { @was_deleted(id) }
  }

  var generations = copy @generations
  for number, page in reverse @pages {
    invariant every done in number..@pages.size {
      generations.first(done) >= @pages[done].unused_generation()
    }

    generations.raise(number, page.unused_generation())
  }

  self = Slots<V>.new(generations)
}

// The last outlier takes its place. The caller has to reset the slot of the one that's taken.
inline fn take_outlier<V: Owned>(
  edit outliers: List<Outlier<V>>,
  edit pages: [Page<V>],
  link: u32,
) -> Record<V> {
  moved = outliers[outliers.size - 1].id
  pages[moved.page()].set_link(moved.place(), link)
  outlier = outliers.swap_remove(link)
  take outlier.record
}

// A lookup is copied into each caller. So all but its usual case is left to other functions.
pub fn Slots.get(self, id: RecordId, tree: Tree, key: Str) -> edit V? {
  slot = @slot(id)
  ahead = @ahead(id)
  edit values = @pages[id.page()].values_in(slot)
  if tree.dictionary.quick_find(Digest.of(key)) is some(key_id)
      and tree.quick_position(slot.link, key_id) is some(at) {
    if at < values.size {
      ahead.prefetch(Int(slot.start) + at)
      return values[at]
    }

    if slot.is_packed() { return none }
  }

  @value_at(id, try @position(id, tree, key))
}

pub fn Slots.get_hinted(self, id: RecordId, tree: Tree, edit key: Hint) -> edit V? {
  slot = @slot(id)
  ahead = @ahead(id)
  edit values = @pages[id.page()].values_in(slot)
  if hints.quick_position(key, tree, slot.link) is some(at) {
    if at < values.size {
      ahead.prefetch(Int(slot.start) + at)
      return values[at]
    }

    if slot.is_packed() { return none }
  }

  @value_at(id, try @hinted_position(id, tree, edit key))
}

// Callers often go through the records in order, which the processor can't foresee, since pages are
// scattered. So a read prefetches the same part of the values that this returns.
inline fn Slots.ahead(self, id: RecordId) -> [V] {
  @pages[min(id.page() + pages_ahead, @pages.size - 1)].values
}

// A change may move all of a page's values, so changes that go from page to page prefetch them all.
// Slots are reused in reverse, so this works in both directions.
inline fn Slots.prepare_change(edit self, id: RecordId) {
  step = id.page() - @last_changed_page
  if step == 0 { return }
  @last_changed_page = id.page()
  if step.abs() == 1 and @pages.get(id.page() + pages_ahead * step) is some(page) {
    page.prefetch()
  }
}

fn Slots.position(self, id: RecordId, tree: Tree, key: Str) -> Int? {
  claim if @fits(tree) { @finds(id, tree, key, result) }
  claim if result is some(at) and @slot(id).is_packed() { 0 <= at < @slot(id).size }

  slot = @slot(id)
  if slot.is_packed() { return tree.position(slot.layout(), key) }
  @outliers[slot.link].record.position(tree, key)
}

// `hints.position` is inlined here so that this is too large to be inlined itself. In a caller's
// loop, it would have the whole hint written back at each lookup.
fn Slots.hinted_position(self, id: RecordId, tree: Tree, edit key: Hint) -> Int? {
  claim key.key == old key.key
  claim if @fits(tree) { @finds(id, tree, key.key, result) }

  if @layout(id) is some(layout) { return hints.position(edit key, tree, layout) }
  @position(id, tree, key.key)
}

fn Slots.value_at(self, id: RecordId, at: Int) -> edit V {
  slot = @pages[id.page()].slots[id.place()]
  if slot.is_packed() { return @pages[id.page()].value_at(slot, at) }
  @outliers[slot.link].record.value_at(at)
}

internal inline fn Slots.set(
  edit self,
  id: RecordId,
  edit tree: Tree,
  key: Str,
  take value: V,
  max_keys: u16,
) -> V? {
  proved require @fits(tree) and tree.is_within(max_keys)
  claim identical(result, (old self).contents(id, old tree).get(key))
  claim identical(@contents(id, tree), (old self).contents(id, old tree).after_set(key, old value))
  claim @removals(id)
    == if @contents(id, tree).keys.size <= max_keys { (old self).removals(id) } else { none }
  claim (old self).has(id) and @has(id) and @changes_only(id, old self) and @size == old @size
  claim @fits(tree) and tree.grew_from(old tree, max_keys)

  // Most records repeat an earlier one's keys. A key that's next on the chain has to be new, and
  // within `max_keys`.
  if edit @pages.get(id.page()) is some(page) {
    slot = page.slots[id.place()]
    if slot.generation == id.generation
        and page.can_push(slot)
        and tree.is_next_on_chain(slot.layout(), key, Digest.of(key)) {
      page.push(id.place(), value)
      return none
    }
  }

  @set_by_lookup(id, edit tree, key, value, max_keys)
}

fn Slots.set_by_lookup(
  edit self,
  id: RecordId,
  edit tree: Tree,
  key: Str,
  take value: V,
  max_keys: u16,
) -> V? {
  proved require @fits(tree) and tree.is_within(max_keys)
  claim identical(result, (old self).contents(id, old tree).get(key))
  claim identical(@contents(id, tree), (old self).contents(id, old tree).after_set(key, old value))
  claim @removals(id)
    == if @contents(id, tree).keys.size <= max_keys { (old self).removals(id) } else { none }
  claim (old self).has(id) and @has(id) and @changes_only(id, old self) and @size == old @size
  claim @fits(tree) and tree.grew_from(old tree, max_keys)

  slot = @slot(id)
  @prepare_change(id)
  edit page = @pages[id.page()]
  if slot.is_packed() {
    known = tree.dictionary.find(key, Digest.of(key))
    if known is some(key_id) and tree.position_of_id(slot.layout(), key_id) is some(at) {
      return replace(edit page.value_at(slot, at), value)
    }

    if slot.size < min(max_keys, max_packed) {
      key_id = known else tree.key_id(key)
      page.set_link(id.place(), tree.with_key(slot.layout(), key_id).chain)
      page.add(id.place(), value)
      proof page_change_shows(self, old self, id, tree, old tree)  // Only this record has changed.
      return none
    }
  }

  @unpack(id).set(edit tree, key, value, max_keys)
}

internal fn Slots.remove(
  edit self,
  id: RecordId,
  edit tree: Tree,
  key: Str,
  max_removals: u16,
) -> V? {
  proved require @fits(tree)
  claim identical(result, (old self).contents(id, old tree).get(key))
  claim identical(@contents(id, tree), (old self).contents(id, old tree).after_remove(key))
  claim @removals(id) == removals_after((old self).removals(id), result is not none, max_removals)
  claim (old self).has(id) and @has(id) and @changes_only(id, old self) and @size == old @size
  claim @fits(tree) and tree.grew_from(old tree, 0)

  slot = @slot(id)
  if slot.is_packed() {
    at = try tree.position(slot.layout(), key)
    if slot.removals < min(max_removals, max_packed_removals) {
      edit page = @pages[id.page()]
      page.set_link(id.place(), tree.without_key(slot.layout(), at).chain)
      page.count_removal(id.place())
      removed = page.remove(id.place(), at)
      proof page_change_shows(self, old self, id, tree, old tree)  // Only this record has changed.
      return removed
    }
  }

  @unpack(id).remove(edit tree, key, max_removals)
}

// Returns whether the record had the key. If it does, it mustn't have the new one.
internal fn Slots.rename(
  edit self,
  id: RecordId,
  edit tree: Tree,
  edit renaming: Renaming,
) -> Bool {
  proved require @fits(tree) and renaming.fits(tree)
  proved require not @contents(id, tree).has_both(renaming.key, renaming.new_key)
  spec before = (old self).contents(id, old tree)

  claim result == before.keys.has(renaming.key)
  claim identical(@contents(id, tree), before.after_rename(renaming.key, renaming.new_key))
  claim @removals(id) == (old self).removals(id)
  claim (old self).has(id) and @has(id) and @changes_only(id, old self) and @size == old @size
  claim @fits(tree) and tree.grew_from(old tree, 0) and renaming.follows(old renaming, tree)

  slot = @slot(id)
  if not slot.is_packed() {
    return @outliers[slot.link].record.rename(edit tree, edit renaming)
  }

  renamed = renaming.apply(edit tree, slot.layout()) else return false
  @pages[id.page()].set_link(id.place(), renamed.chain)
  true
}

// Returns how many records had the key. None of those may have the new one.
internal fn Slots.rename_everywhere(edit self, edit tree: Tree, key: Str, new_key: Str) -> Size {
  proved require @fits(tree)
  proved require every id: RecordId { not @contents(id, tree).has_both(key, new_key) }
  claim result == (old self).ids().count(id => (old self).contents(id, old tree).keys.has(key))
  claim every id: RecordId {
    identical(@contents(id, tree), (old self).contents(id, old tree).after_rename(key, new_key))
  }

  claim @changes_only_contents(old self) and @fits(tree)
  claim tree.stays_within(old tree, 0) and tree.keeps_those_without(key, old tree)

  // If the tree has the new key already, two layouts might become the same.
  if tree.has_key(new_key) { return @rename_each(edit tree, key, new_key) }

  // Otherwise every shared record can keep its layout, and the key is only renamed in the tree.
  count = @rename_in_tables(tree, key, new_key)
  tree.rename_key(key, new_key)
  count
}

// Renames the key in one record after another, and returns how many had it.
fn Slots.rename_each(edit self, edit tree: Tree, key: Str, new_key: Str) -> Size {
  proved require @fits(tree)
  proved require every id: RecordId { not @contents(id, tree).has_both(key, new_key) }
  claim result == (old self).ids().count(id => (old self).contents(id, old tree).keys.has(key))
  claim every id: RecordId {
    identical(@contents(id, tree), (old self).contents(id, old tree).after_rename(key, new_key))
  }

  claim @changes_only_contents(old self) and @fits(tree) and tree.grew_from(old tree, 0)

  var renaming = Renaming(key, new_key), count = 0
  ids = @ids()
  for at, id in ids {
    invariant @changes_only_contents(old self) and @fits(tree) and tree.grew_from(old tree, 0)
    invariant renaming.key == key and renaming.new_key == new_key and renaming.fits(tree)
    invariant count == ids[..at].count(done => (old self).contents(done, old tree).keys.has(key))
    invariant every other: RecordId {
      before = (old self).contents(other, old tree)
      after = if ids[..at].has(other) { before.after_rename(key, new_key) } else { before }
      identical(@contents(other, tree), after)
    }

    if @rename(id, edit tree, edit renaming) { count += 1 }
  }

  count
}

// Renames the key in just the private records. It counts the shared ones that have the key too,
// which saves the caller another pass.
fn Slots.rename_in_tables(edit self, tree: Tree, key: Str, new_key: Str) -> Size {
  proved require @fits(tree)
  proved require every id: RecordId { not @contents(id, tree).has_both(key, new_key) }
  claim result == (old self).ids().count(id => (old self).contents(id, tree).keys.has(key))
  claim every id: RecordId {
    before = (old self).contents(id, tree)
    after = if (old self).is_private(id) { before.after_rename(key, new_key) } else { before }
    identical(@contents(id, tree), after)
  }

  claim @changes_only_contents(old self) and @fits(tree)

  var count = 0
  ids = @ids()
  for at, id in ids {
    invariant @changes_only_contents(old self) and @fits(tree)
    invariant count == ids[..at].count(done => (old self).contents(done, tree).keys.has(key))
    invariant every other: RecordId {
      before = (old self).contents(other, tree)
      is_done = (old self).is_private(other) and ids[..at].has(other)
      identical(
        @contents(other, tree),
        if is_done { before.after_rename(key, new_key) } else { before },
      )
    }

    had_key = if @layout(id) is some(layout) {
      tree.position(layout, key) is not none
    } else {
      @outliers[@slot(id).link].record.rename_in_table(tree, key, new_key)
    }

    if had_key { count += 1 }
  }

  count
}

// Returns whether the record lost a key.
fn Slots.drop_keys(edit self, id: RecordId, edit tree: Tree, edit dropping: Dropping) -> Bool {
  proved require @fits(tree) and dropping.fits(tree)
  spec before = (old self).contents(id, old tree)

  claim result == before.has_any(dropping.keys)
  claim identical(@contents(id, tree), before.after_drop(dropping.keys))
  claim @removals(id) == (old self).removals(id)
  claim (old self).has(id) and @has(id) and @changes_only(id, old self) and @size == old @size
  claim @fits(tree) and tree.grew_from(old tree, 0) and dropping.follows(old dropping, tree)

  slot = @slot(id)
  if not slot.is_packed() {
    return @outliers[slot.link].record.drop_keys(edit tree, edit dropping)
  }

  rest = dropping.apply(edit tree, slot.layout()) else return false
  proof drop_by_positions(before, dropping.positions(), dropping.keys)
  @prepare_change(id)
  edit page = @pages[id.page()]
  page.set_link(id.place(), rest.chain)
  page.remove_all(id.place(), dropping.positions())
  proof page_change_shows(self, old self, id, tree, old tree)  // Only this record has changed.
  true
}

// Returns how many records lost a key.
internal fn Slots.drop_everywhere(edit self, edit tree: Tree, keys: Set<Text>) -> Size {
  proved require @fits(tree)
  claim result == (old self).ids().count(id => (old self).contents(id, old tree).has_any(keys))
  claim every id: RecordId {
    identical(@contents(id, tree), (old self).contents(id, old tree).after_drop(keys))
  }

  claim @changes_only_contents(old self) and @fits(tree) and tree.grew_from(old tree, 0)

  var dropping = Dropping(keys), count = 0
  for page in 0..@pages.size {
    invariant @changes_only_contents(old self) and @fits(tree) and tree.grew_from(old tree, 0)
    invariant identical(dropping.keys, keys) and dropping.fits(tree)
    invariant count == (old self).count_with_any(old tree, keys, page * slots_per_page)
    invariant @has_dropped_below(tree, keys, page * slots_per_page, old self, old tree)

    if @pages[page].is_vacant() { continue }
    for index in page * slots_per_page..(page + 1) * slots_per_page {
      invariant @changes_only_contents(old self) and @fits(tree) and tree.grew_from(old tree, 0)
      invariant identical(dropping.keys, keys) and dropping.fits(tree)
      invariant count == (old self).count_with_any(old tree, keys, index)
      invariant @has_dropped_below(tree, keys, index, old self, old tree)

      proof count_takes_one_slot(old self, old tree, keys, index)
      id = @id_at(u32(index)) else continue
      if @drop_keys(id, edit tree, edit dropping) { count += 1 }
    }

    // Trimming copies the page's values, so it's done once, while they're still in the cache.
    @trim_page(page)
  }

  count
}

// Returns the id of the record that's in a slot, if there is one.
inline fn Slots.id_at(self, index: u32) -> RecordId? {
  claim every id: RecordId { (result == id) == (@has(id) and id.index == index) }

  slot = @pages[index / slots_per_page].slots[index % slots_per_page]
  if slot.is_vacant() { none } else { RecordId { index, generation: slot.generation } }
}

fn Slots.trim_page(edit self, page: Int) {
  claim @changes_only_contents(old self)
  claim every id: RecordId { identical(@record(id), (old self).record(id)) }

  @pages[page].trim()
}

internal fn Slots.make_private(edit self, id: RecordId, tree: Tree) {
  proved require @fits(tree)
  claim identical(@contents(id, tree), (old self).contents(id, tree)) and @removals(id) is none
  claim (old self).has(id) and @has(id) and @changes_only(id, old self) and @size == old @size
  claim @fits(tree)

  @unpack(id).make_private(tree)
}

// Has a private record share a layout again, and puts it back in its page if it fits.
internal fn Slots.make_shared(edit self, id: RecordId, edit tree: Tree) {
  proved require @fits(tree) and @removals(id) is none
  spec before = (old self).contents(id, old tree)

  claim identical(@contents(id, tree), before) and @removals(id) == 0
  claim (old self).has(id) and @has(id) and @changes_only(id, old self) and @size == old @size
  claim @fits(tree) and tree.grew_from(old tree, before.keys.size)

  edit record = @outliers[@slot(id).link].record
  record.make_shared(edit tree)
  if record.key_count() <= max_packed { @move_into_page(id) }
}

// Returns a record, after moving it out of its page if it was there.
fn Slots.unpack(edit self, id: RecordId) -> edit Record<V> {
  if @slot(id).is_packed() { @move_apart(id) }
  @outliers[@slot(id).link].record
}

fn Slots.move_apart(edit self, id: RecordId) {
  require @slot(id).is_packed()
  claim @changes_only(id, old self) and identical(@record(id), (old self).record(id))
  claim not @slot(id).is_packed() and @size == old @size

  slot = @slot(id)
  edit page = @pages[id.page()]
  row = Row.of(slot.layout(), slot.removals, page.take_values(id.place()))
  page.reset(id.place(), Slot {
    generation: id.generation,
    link: u32(@outliers.size),
    removals: apart,
  })

  @outliers.push(Outlier { id, record: :shared(row) })
}

fn Slots.move_into_page(edit self, id: RecordId) {
  require not @slot(id).is_packed()
  proved require @record(id) is some(:shared(row))
    and row.layout.size <= max_packed
    and row.removals <= max_packed_removals
  claim @changes_only(id, old self) and identical(@record(id), (old self).record(id))
  claim @size == old @size

  link = @slot(id).link
  :shared(row) = take_outlier(edit @outliers, edit @pages, link) else never
  edit page = @pages[id.page()]
  page.reset(id.place(), Slot {
    generation: id.generation,
    link: row.layout.chain,
    removals: u8(row.removals),
  })

  page.put_values(id.place(), row.into_values())
}

pub fn Slots.layout(self, id: RecordId) -> Layout? {
  claim @record(id) is some(record) and result == record.layout()

  slot = @slot(id)
  if slot.is_packed() { slot.layout() } else { @outliers[slot.link].record.layout() }
}

pub fn Slots.key_count(self, id: RecordId) -> Size {
  claim @record(id) is some(record) and result == record.key_count()

  slot = @slot(id)
  if slot.is_packed() { slot.size } else { @outliers[slot.link].record.key_count() }
}

pub fn Slots.each<V: Owned, E>(self, id: RecordId, tree: Tree, visit: fn(Str, V) fails E) fails E {
  slot = @slot(id)
  if not slot.is_packed() { return @outliers[slot.link].record.each(tree, visit) }
  values = @pages[id.page()].values_in(slot)
  ahead = @ahead(id)
  for at, key in tree.key_ids(slot.layout()) {
    ahead.prefetch(slot.start + at)
    visit(tree.dictionary.text(key), values[at])
  }
}

// Returns the size of the longest layout that a record has on each of the tree's chains, or 0.
pub fn Slots.used_sizes(self, tree: Tree) -> List<u16> {
  claim result.size == tree.chain_limit() and @are_sizes_in_use(result)

  // A sweep sees every layout that's in use.
  claim every id: RecordId {
    if @record(id) is some(:shared(row)) { is_among(row.layout, result) }
  }

  var sizes = List.filled(tree.chain_limit(), u16(0))
  for number, page in @pages {
    // The layouts in the pages before this one have been noted.
    invariant every done in @pages[..number] { are_among(done.slots, sizes) }
    invariant @are_sizes_in_use(sizes)

    for place, slot in page.slots {
      invariant every done in @pages[..number] { are_among(done.slots, sizes) }
      invariant are_among(page.slots[..place], sizes) and @are_sizes_in_use(sizes)

      proof slot_has_layout(self, u32(number * slots_per_page + place))
      if slot.is_packed() { note_use(edit sizes, slot.layout()) }
    }
  }

  for at, outlier in @outliers {
    invariant every page in @pages { are_among(page.slots, sizes) }
    invariant @are_sizes_in_use(sizes) and every done in @outliers[..at] {
      if done.record is :shared(row) { is_among(row.layout, sizes) }
    }

    proof slot_has_layout(self, outlier.id.index)
    if outlier.record.layout() is some(layout) { note_use(edit sizes, layout) }
  }

  sizes
}

inline fn note_use(edit sizes: [u16], layout: Layout) {
  if layout.size > sizes[layout.chain] { sizes[layout.chain] = layout.size }
}

pub fn Slots.ids(self) -> List<RecordId> {
  claim @are_ids_below(result, @slot_count) and result.size == @size

  var ids = List<RecordId>()
  ids.reserve_exact(@size)
  for number, page in @pages {
    invariant @are_ids_below(ids, number * slots_per_page)
    invariant ids.size == @pages[..number].sum(done => done.record_count())

    spec before = ids.size
    for place, slot in page.slots {
      invariant @are_ids_below(ids, number * slots_per_page + place)
      invariant ids.size == before + page.slots[..place].count(done => not done.is_vacant())

      if slot.is_vacant() { continue }
      ids.push(RecordId {
        index: u32(number * slots_per_page + place),
        generation: slot.generation,
      })
    }
  }

  ids
}
