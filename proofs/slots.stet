// Lemmas about the slots. A function that lends a place can't have claims, so what `get` and
// `get_hinted` find, and what a write there does, are stated here.

part of slots

spec fn are_among(slots: [Slot], sizes: [u16]) -> Bool {
  every slot in slots { not slot.is_packed() or is_among(slot.layout(), sizes) }
}

// Whether each chain's size is 0, or else that of a record's layout on that chain.
pub spec fn Slots.has_sizes(self, sizes: [u16]) -> Bool {
  every chain: u32 {
    if sizes.get(chain) is some(size) { size == 0 or @has_layout(Layout { chain, size }) }
  }
}

// A layout that a slot leads to is some id's.
proof fn slot_has_layout<V: Owned>(slots: Slots<V>, index: u32) {
  spec slot = slot_at(slots.pages, index)

  claim if slot.is_packed() { slots.has_layout(slot.layout()) }
  claim if slot.removals == apart and slots.outliers[slot.link].record is :shared(row) {
    slots.has_layout(row.layout)
  }

  record = slots.record(RecordId { index, generation: slot.generation })
  prove if slot.is_packed() { record is some(:shared(row)) and row.layout == slot.layout() }
  prove if slot.removals == apart { identical(record, some(slots.outliers[slot.link].record)) }
}

pub spec fn Slots.each_fits(self, tree: Tree) -> Bool {
  every id: RecordId {
    if @record(id) is some(record) { record.fits(tree) }
  }
}

pub proof fn fit_is_each_record<V: Owned>(slots: Slots<V>, tree: Tree) {
  about slots.fit(tree)
  claim slots.fit(tree) == slots.each_fits(tree)

  // Each packed slot is some id's record.
  prove every index: u32 {
    slot = slot_at(slots.pages, index)
    if slot.is_packed() {
      slots.record(RecordId { index, generation: slot.generation }) is some(:shared(row))
        and row.layout == slot.layout()
    }
  }

  // So is each outlier.
  prove every outlier in slots.outliers {
    identical(slots.record(outlier.id), some(outlier.record))
  }
}

// A change to one packed record in its page leaves the other records alone, and gives that one the
// keys of its slot's layout, and its values in the page. Without this, the search is long for some
// types of value, and fails for others (see slow/importer.sh).
proof fn page_change_shows<V: Owned>(
  slots: Slots<V>,
  earlier: Slots<V>,
  id: RecordId,
  tree: Tree,
  earlier_tree: Tree,
) {
  spec slot = slot_at(slots.pages, id.index)

  require slots.changes_only_in_page(id, earlier) and tree.has(slot.layout())
  require earlier.fit(earlier_tree) and every layout: Layout { tree.keeps(layout, earlier_tree) }

  claim slots.changes_only(id, earlier) and slots.fit(tree)
  claim slots.matches_slot(id, tree) and earlier.matches_slot(id, earlier_tree)

  // The record's neighbors may have moved within the page, and the other pages are as they were.
  prove every other: RecordId {
    other == id or identical(slots.record(other), earlier.record(other))
  } by {
    cases other.page() == id.page()
  }

  packed_record_shows(slots, id, tree)            // It's packed now,
  packed_record_shows(earlier, id, earlier_tree)  // and it was before.
}

spec fn Slots.changes_only_in_page(self, id: RecordId, earlier: Slots<V>) -> Bool {
  if not (@has(id) and earlier.has(id) and @pages.size == earlier.pages.size) { return false }
  before = earlier.pages[id.page()]
  after = @pages[id.page()]
  after.slots[id.place()].is_packed()
    and before.slots[id.place()].is_packed()
    and identical(@outliers, earlier.outliers)
    and @generations == earlier.generations
    and (every number, page in @pages {
      number == id.page() or identical(page, earlier.pages[number])
    })
    and every place, slot in after.slots {
      place == id.place()
        or (slot.generation == before.slots[place].generation
          and slot.link == before.slots[place].link
          and slot.removals == before.slots[place].removals
          and identical(after.values_of(place), before.values_of(place)))
    }
}

// Whether the record has the keys of its slot's layout, and that slot's values and removals.
spec fn Slots.matches_slot(self, id: RecordId, tree: Tree) -> Bool {
  page = @pages.get(id.page()) else return false
  slot = page.slots[id.place()]
  @record(id) is some(:shared(row))
    and row.layout == slot.layout()
    and @removals(id) == Int(slot.removals)
    and @contents(id, tree).keys == tree.keys(row.layout)
    and identical(@contents(id, tree).values, page.values_of(id.place()))
}

proof fn packed_record_shows<V: Owned>(slots: Slots<V>, id: RecordId, tree: Tree) {
  spec slot = slot_at(slots.pages, id.index)

  require slots.has(id) and slot.is_packed() and tree.has(slot.layout())

  claim slots.matches_slot(id, tree)
}

// Whether the short path of a lookup finds a packed record's value where the long one would.
pub spec fn Slots.has_right_short_path(self, id: RecordId, tree: Tree, key: Text) -> Bool {
  slot = slot_at(@pages, id.index)
  every key_id: KeyId {
    if tree.dictionary.matches(key_id, Digest.of(key)) and slot.is_packed() {
      at = tree.position_in_chain(slot.link, key_id)
      @place_of(id, tree, key) == if at < slot.size { some(at) } else { none }
    }
  }
}

pub proof fn short_path_is_right<V: Owned>(slots: Slots<V>, id: RecordId, tree: Tree, key: Text) {
  require slots.fit(tree), slots.has(id)
  claim slots.has_right_short_path(id, tree, key)

  chain = slot_at(slots.pages, id.index).link
  prove every key_id: KeyId {
    if tree.dictionary.matches(key_id, Digest.of(key)) {
      tree.places(chain, key, tree.position_in_chain(chain, key_id))
    }
  } by {
    match_is_right(tree.dictionary, key_id, key)
    same_position(tree, chain, key_id)
  }
}

pub proof fn get_reads_contents<V: Owned>(slots: Slots<V>, id: RecordId, tree: Tree, key: Text) {
  require slots.fit(tree), slots.has(id)
  claim identical(slots.get(id, tree, key), slots.contents(id, tree).get(key))

  short_path_is_right(slots, id, tree, key)
}

// Whether the slots differ from earlier ones just in one of a record's values.
pub spec fn Slots.is_written(
  self,
  id: RecordId,
  tree: Tree,
  at: Int,
  value: V,
  earlier: Slots<V>,
) -> Bool {
  slot = slot_at(earlier.pages, id.index)
  if not earlier.has(id) or @pages.size != earlier.pages.size { return false }
  if @generations != earlier.generations { return false }
  if slot.is_packed() {
    before = earlier.pages[id.page()]
    0 <= at < slot.size
      and identical(@outliers, earlier.outliers)
      and @pages[id.page()].slots == before.slots
      and identical(@pages[id.page()].values, before.values.with_item_at(slot.start + at, value))
      and every number, page in @pages {
        number == id.page() or identical(page, earlier.pages[number])
      }
  } else {
    identical(@pages, earlier.pages)
      and @outliers.size == earlier.outliers.size
      and @outliers[slot.link].record.is_written(
        tree,
        at,
        value,
        earlier.outliers[slot.link].record,
      )
      and every link, outlier in @outliers {
        link == slot.link or identical(outlier, earlier.outliers[link])
      }
  }
}

pub proof fn write_changes_one_value<V: Owned>(
  slots: Slots<V>,
  earlier: Slots<V>,
  id: RecordId,
  tree: Tree,
  at: Int,
  value: V,
) {
  require earlier.fit(tree), slots.is_written(id, tree, at, value, earlier)
  claim slots.changes_only(id, earlier)
  claim slots.record(id) is some(after)
    and earlier.record(id) is some(before)
    and after.is_written(tree, at, value, before)
}

// Counting one more slot adds just the record that's in it.
proof fn count_takes_one_slot<V: Owned>(slots: Slots<V>, tree: Tree, keys: Set<Text>, index: Int) {
  require 0 <= index < 1 << 32

  spec own = RecordId { index: u32(index), generation: slot_at(slots.pages, u32(index)).generation }

  claim slots.count_with_any(tree, keys, index + 1)
    == slots.count_with_any(tree, keys, index) + Int(slots.contents(own, tree).has_any(keys))

  if slots.ids().find(own) is some(at) {
    count_differs_at(
      slots.ids(),
      at,
      id => id.index < index + 1 and slots.contents(id, tree).has_any(keys),
      id => id.index < index and slots.contents(id, tree).has_any(keys),
    )
  }
}
