// Keeps the records, and reuses a deleted record's slot without ever reusing its id.

import ./record { Record }
import ./tree { Tree }

// A slot's generation counts the records that have been deleted from it.
pub type RecordId { index: u32, generation: u32 }

RecordId is Equal

type Slot<V: Owned> { generation: u32, record: Record<V>? }

pub type Slots<V: Owned> { slots: List<Slot<V>>, reusable: List<u32>, pub readonly size: Size }
  tested claim @size == @slots.count(slot => slot.record is not none)
  tested claim every index in @reusable { index < @slots.size and @slots[index].record is none }
  tested claim @reusable.all_distinct(index => index)

pub fn Slots.new() -> Slots<V> { Slots { slots: [], reusable: [], size: 0 } }

pub fn Slots.find(self, id: RecordId) -> edit Record<V>? {
  edit slot = try @slots.get(id.index)
  if slot.generation != id.generation { return none }
  try slot.record
}

pub fn Slots.at(self, id: RecordId) -> edit Record<V> {
  @find(id) else panic("the record was deleted, or is from another store")
}

pub fn Slots.add(edit self, take record: Record<V>) -> RecordId {
  @size += 1
  if @reusable.pop() is some(index) {
    @slots[index].record = record
    return RecordId { index, generation: @slots[index].generation }
  }

  index = u32.of(@slots.size) else panic("a store can't hold more than 2^32 records")
  @slots.push(Slot { generation: 0, record })
  RecordId { index, generation: 0 }
}

pub fn Slots.delete(edit self, id: RecordId) -> Bool {
  if @find(id) is none { return false }
  @size -= 1
  @slots[id.index].record = none
  @slots[id.index].generation += 1

  // A slot that has run out of generations stays empty, since starting again would revive old ids.
  if id.generation + 1 < u32.max_value() { @reusable.push(id.index) }
  true
}

pub fn Slots.slot_count(self) -> Size { @slots.size }

// Says of each of the tree's chains whether a record's layout is on it.
pub fn Slots.used_chains(self, tree: Tree) -> List<Bool> {
  var is_used = List.filled(tree.chain_limit(), false)
  for slot in @slots {
    if slot.record is some(:shared(row)) { is_used[row.layout.chain] = true }
  }

  is_used
}

pub fn Slots.ids(self) -> List<RecordId> {
  var ids = List<RecordId>()
  for index, slot in @slots {
    if slot.record is none { continue }
    ids.push(RecordId { index: u32(index), generation: slot.generation })
  }

  ids
}

// Whether every record's layout is in this tree.
pub spec fn Slots.fit(self, tree: Tree) -> Bool {
  every slot in @slots {
    if slot.record is some(record) { record.fits(tree) }
  }
}

// Whether the id's slot has moved on to a later generation, so that it can't refer to a record.
pub spec fn Slots.was_deleted(self, id: RecordId) -> Bool {
  id.index < @slots.size and id.generation < @slots[id.index].generation
}
