// The terms that the slots' claims use, and their lemmas. A function that lends a place can't have
// claims, so what `get` and `get_hinted` find, and what a write there does, are stated here.

part of slots

// The record that has this id. One that's packed is given as it would be if it were kept apart.
pub spec fn Slots.record(self, id: RecordId) -> Record<V>? {
  opaque

  claim (result is not none) == @has(id)

  if not @has(id) { return none }
  slot = slot_at(@pages, id.index)
  if not slot.is_packed() { return @outliers[slot.link].record }
  :shared(Row<V>.holding(slot.layout(), slot.removals, @pages[id.page()].values_of(id.place())))
}

pub spec fn Slots.contents(self, id: RecordId, tree: Tree) -> Contents<V> {
  if @record(id) is some(record) { record.contents(tree) } else { Contents<V>.empty() }
}

pub spec fn Slots.removals(self, id: RecordId) -> Int? { (try @record(id)).removals() }

spec fn Slots.is_private(self, id: RecordId) -> Bool {
  @record(id) is some(record) and record is not :shared(_)
}

// Whether some record has this layout.
pub spec fn Slots.has_layout(self, layout: Layout) -> Bool {
  opaque

  any id: RecordId { @record(id) is some(:shared(row)) and row.layout == layout }
}

// Where a record's value for a key is, for `value_at`.
pub spec fn Slots.place_of(self, id: RecordId, tree: Tree, key: Text) -> Int? {
  opaque

  claim if result is some(at) { @record(id) is some(record) and 0 <= at < record.key_count() }

  (try @record(id)).place_of(tree, key)
}

// Whether the record's value for the key is at this position, or the position is none and it has no
// such key.
spec fn Slots.finds(self, id: RecordId, tree: Tree, key: Text, position: Int?) -> Bool {
  record = @record(id) else return false
  if position != @place_of(id, tree, key) { return false }
  at = position else return not record.contents(tree).keys.has(key)
  0 <= at < record.key_count()
    and identical(some(record.value_at(at)), record.contents(tree).get(key))
}

// Whether every record's layout is in this tree. It doesn't go through `record`, so that it's plain
// that editing a value in place can't change it.
pub spec fn Slots.fits(self, tree: Tree) -> Bool {
  (every index: u32 {
    slot = slot_at(@pages, index)
    not slot.is_packed() or tree.has(slot.layout())
  }) and every outlier in @outliers { outlier.record.fits(tree) }
}

// Whether every other record is as it was, and every deleted id still is.
pub spec fn Slots.changes_only(self, id: RecordId, earlier: Slots<V>) -> Bool {
  @keeps_deleted(earlier) and every other: RecordId {
    other == id or identical(@record(other), earlier.record(other))
  }
}

// Whether there are the same records, and none has switched or has a different count of removals.
pub spec fn Slots.changes_only_contents(self, earlier: Slots<V>) -> Bool {
  @size == earlier.size and @keeps_deleted(earlier) and every id: RecordId {
    @has(id) == earlier.has(id) and @removals(id) == earlier.removals(id)
  }
}

// Counts the records in the slots below `limit` that have any of these keys.
spec fn Slots.count_with_any(self, tree: Tree, keys: Set<Text>, limit: Int) -> Int {
  @ids().count(id => id.index < limit and @contents(id, tree).has_any(keys))
}

// Whether the records in the slots below `limit` have lost these keys, and the rest are as they
// were.
spec fn Slots.has_dropped_below(
  self,
  tree: Tree,
  keys: Set<Text>,
  limit: Int,
  earlier: Slots<V>,
  earlier_tree: Tree,
) -> Bool {
  every id: RecordId {
    before = earlier.contents(id, earlier_tree)
    identical(@contents(id, tree), if id.index < limit { before.after_drop(keys) } else { before })
  }
}

// Whether the pages differ from earlier ones only in their spare room.
spec fn Slots.is_same_as(self, earlier: Slots<V>) -> Bool {
  @pages.size == earlier.pages.size and every at, page in @pages {
    page.slots == earlier.pages[at].slots and identical(page.values, earlier.pages[at].values)
  }
}

// Whether the pages are some earlier ones, and then only new ones.
spec fn Slots.has_added_pages(self, earlier: Slots<V>) -> Bool {
  @pages.size >= earlier.pages.size and every number, page in @pages {
    identical(page, earlier.pages.get(number) else Page<V>.new(@generations.first(number)))
  }
}

// Whether the id's slot has moved on to a later generation, so that it can't refer to a record.
pub spec fn Slots.was_deleted(self, id: RecordId) -> Bool {
  page = @pages.get(id.page()) else return id.generation < @generations.first(id.page())
  id.generation < page.slots[id.place()].generation
}

spec fn Slots.keeps_deleted(self, earlier: Slots<V>) -> Bool {
  every id: RecordId {
    if earlier.was_deleted(id) { @was_deleted(id) }
  }
}

// Whether these are the ids of just the records in the slots below `limit`, in the slots' order.
pub spec fn Slots.are_ids_below(self, ids: [RecordId], limit: Int) -> Bool {
  (every id in ids { id.index < limit and @has(id) })
    and (every id: RecordId {
      if id.index < limit and @has(id) { ids.has(id) }
    })
    and every j in 0..ids.size {
      every i in 0..j { ids[i].index < ids[j].index }
    }
}

spec fn slot_at<V: Owned>(pages: [Page<V>], index: u32) -> Slot {
  if pages.get(index / slots_per_page) is some(page) {
    page.slots[index % slots_per_page]
  } else {
    Slot {}
  }
}

spec fn are_among(slots: [Slot], sizes: [u16]) -> Bool {
  every slot in slots { not slot.is_packed() or is_among(slot.layout(), sizes) }
}

// Whether each chain's size is 0, or else that of a record's layout on that chain.
pub spec fn Slots.are_sizes_in_use(self, sizes: [u16]) -> Bool {
  every chain: u32 {
    if sizes.get(chain) is some(size) { size == 0 or @has_layout(Layout { chain, size }) }
  }
}

pub spec fn Slots.each_fits(self, tree: Tree) -> Bool {
  every id: RecordId {
    if @record(id) is some(record) { record.fits(tree) }
  }
}

spec fn Slots.changes_only_in_page(self, id: RecordId, earlier: Slots<V>) -> Bool {
  if not (@has(id) and earlier.has(id) and @pages.size == earlier.pages.size) { return false }
  before = earlier.pages[id.page()]
  after = @pages[id.page()]
  after.slots[id.place()].is_packed()
    and before.slots[id.place()].is_packed()
    and identical(@outliers, earlier.outliers)
    and @generations == earlier.generations
    and (every number, page in @pages {
      number == id.page() or identical(page, earlier.pages[number])
    })
    and every place, slot in after.slots {
      place == id.place()
        or (slot.generation == before.slots[place].generation
          and slot.link == before.slots[place].link
          and slot.removals == before.slots[place].removals
          and identical(after.values_of(place), before.values_of(place)))
    }
}

// Whether the record has the keys of its slot's layout, and that slot's values and removals.
spec fn Slots.matches_slot(self, id: RecordId, tree: Tree) -> Bool {
  page = @pages.get(id.page()) else return false
  slot = page.slots[id.place()]
  @record(id) is some(:shared(row))
    and row.layout == slot.layout()
    and @removals(id) == Int(slot.removals)
    and @contents(id, tree).keys == tree.keys(row.layout)
    and identical(@contents(id, tree).values, page.values_of(id.place()))
}

// Whether the short path of a lookup finds a packed record's value where the long one would.
pub spec fn Slots.has_right_short_path(self, id: RecordId, tree: Tree, key: Text) -> Bool {
  slot = slot_at(@pages, id.index)
  every key_id: KeyId {
    if tree.dictionary.matches(key_id, Digest.of(key)) and slot.is_packed() {
      at = tree.position_in_chain(slot.link, key_id)
      @place_of(id, tree, key) == if at < slot.size { some(at) } else { none }
    }
  }
}

// Whether the slots differ from earlier ones just in one of a record's values.
pub spec fn Slots.is_written(
  self,
  id: RecordId,
  tree: Tree,
  at: Int,
  value: V,
  earlier: Slots<V>,
) -> Bool {
  slot = slot_at(earlier.pages, id.index)
  if not earlier.has(id) or @pages.size != earlier.pages.size { return false }
  if @generations != earlier.generations { return false }
  if slot.is_packed() {
    before = earlier.pages[id.page()]
    0 <= at < slot.size
      and identical(@outliers, earlier.outliers)
      and @pages[id.page()].slots == before.slots
      and identical(@pages[id.page()].values, before.values.with_item_at(slot.start + at, value))
      and every number, page in @pages {
        number == id.page() or identical(page, earlier.pages[number])
      }
  } else {
    identical(@pages, earlier.pages)
      and @outliers.size == earlier.outliers.size
      and @outliers[slot.link].record.is_written(
        tree,
        at,
        value,
        earlier.outliers[slot.link].record,
      )
      and every link, outlier in @outliers {
        link == slot.link or identical(outlier, earlier.outliers[link])
      }
  }
}

// The lemmas.

// A layout that a slot leads to is some id's.
proof fn slot_has_layout<V: Owned>(slots: Slots<V>, index: u32) {
  spec slot = slot_at(slots.pages, index)

  claim if slot.is_packed() { slots.has_layout(slot.layout()) }
  claim if slot.removals == apart and slots.outliers[slot.link].record is :shared(row) {
    slots.has_layout(row.layout)
  }

  record = slots.record(RecordId { index, generation: slot.generation })
  prove if slot.is_packed() { record is some(:shared(row)) and row.layout == slot.layout() }
  prove if slot.removals == apart { identical(record, some(slots.outliers[slot.link].record)) }
}

pub proof fn fits_if_each_record_does<V: Owned>(slots: Slots<V>, tree: Tree) {
  about slots.fits(tree)
  claim slots.fits(tree) == slots.each_fits(tree)

  // Each packed slot is some id's record.
  prove every index: u32 {
    slot = slot_at(slots.pages, index)
    if slot.is_packed() {
      slots.record(RecordId { index, generation: slot.generation }) is some(:shared(row))
        and row.layout == slot.layout()
    }
  }

  // So is each outlier.
  prove every outlier in slots.outliers {
    identical(slots.record(outlier.id), some(outlier.record))
  }
}

// A change to one packed record in its page leaves the other records alone, and gives that one the
// keys of its slot's layout, and its values in the page. Without this, the search is long for some
// types of value, and fails for others (see slow/importer.sh).
proof fn page_change_shows<V: Owned>(
  slots: Slots<V>,
  earlier: Slots<V>,
  id: RecordId,
  tree: Tree,
  earlier_tree: Tree,
) {
  spec slot = slot_at(slots.pages, id.index)

  require slots.changes_only_in_page(id, earlier) and tree.has(slot.layout())
  require earlier.fits(earlier_tree) and every layout: Layout { tree.keeps(layout, earlier_tree) }

  claim slots.changes_only(id, earlier) and slots.fits(tree)
  claim slots.matches_slot(id, tree) and earlier.matches_slot(id, earlier_tree)

  // The record's neighbors may have moved within the page, and the other pages are as they were.
  prove every other: RecordId {
    other == id or identical(slots.record(other), earlier.record(other))
  } by {
    cases other.page() == id.page()  // It's a neighbor, or else in a page that hasn't changed.
  }

  packed_record_shows(slots, id, tree)            // It's packed now,
  packed_record_shows(earlier, id, earlier_tree)  // and it was before.
}

proof fn packed_record_shows<V: Owned>(slots: Slots<V>, id: RecordId, tree: Tree) {
  spec slot = slot_at(slots.pages, id.index)

  require slots.has(id) and slot.is_packed() and tree.has(slot.layout())

  claim slots.matches_slot(id, tree)
}

pub proof fn short_path_is_right<V: Owned>(slots: Slots<V>, id: RecordId, tree: Tree, key: Text) {
  require slots.fits(tree), slots.has(id)
  claim slots.has_right_short_path(id, tree, key)

  chain = slot_at(slots.pages, id.index).link
  prove every key_id: KeyId {
    if tree.dictionary.matches(key_id, Digest.of(key)) {
      tree.places(chain, key, tree.position_in_chain(chain, key_id))
    }
  } by {
    match_is_right(tree.dictionary, key_id, key)
    same_position(tree, chain, key_id)
  }
}

pub proof fn get_reads_contents<V: Owned>(slots: Slots<V>, id: RecordId, tree: Tree, key: Text) {
  require slots.fits(tree), slots.has(id)
  claim identical(slots.get(id, tree, key), slots.contents(id, tree).get(key))

  short_path_is_right(slots, id, tree, key)
}

pub proof fn write_changes_one_value<V: Owned>(
  slots: Slots<V>,
  earlier: Slots<V>,
  id: RecordId,
  tree: Tree,
  at: Int,
  value: V,
) {
  require earlier.fits(tree), slots.is_written(id, tree, at, value, earlier)
  claim slots.changes_only(id, earlier)
  claim slots.record(id) is some(after)
    and earlier.record(id) is some(before)
    and after.is_written(tree, at, value, before)
}

// Counting one more slot adds just the record that's in it.
proof fn count_takes_one_slot<V: Owned>(slots: Slots<V>, tree: Tree, keys: Set<Text>, index: Int) {
  require 0 <= index < 1 << 32

  spec own = RecordId { index: u32(index), generation: slot_at(slots.pages, u32(index)).generation }

  claim slots.count_with_any(tree, keys, index + 1)
    == slots.count_with_any(tree, keys, index) + Int(slots.contents(own, tree).has_any(keys))

  if slots.ids().find(own) is some(at) {
    count_differs_at(
      slots.ids(),
      at,
      id => id.index < index + 1 and slots.contents(id, tree).has_any(keys),
      id => id.index < index and slots.contents(id, tree).has_any(keys),
    )
  }
}
