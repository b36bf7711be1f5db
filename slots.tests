test "records that come and go use one slot, and each gets a new id" {
  var slots = Slots<Int>.new(), ids = Set<RecordId>()
  for _ in 0..100 {
    id = slots.add(0)
    expect ids.all(earlier => not slots.has(earlier)) and ids.add(id)
    expect slots.delete(id)
  }

  expect slots.slot_count == 1
}

test "a slot that has run out of generations isn't used again" {
  var slots = Slots<Int>.new()
  expect slots.delete(slots.add(0))
  slots.pages[0].reset(0, Slot { generation: u32.max_value() - 1 })
  last = slots.add(0)
  expect last.index == 0 and slots.delete(last)
  expect slots.add(0).index == 1 and not slots.has(last)
}

test "a record that's shared again goes back into its page, if it fits" {
  key_count = each(0, max_packed, max_packed + 1)
  var slots = Slots<Int>.new(), tree = Tree.new()
  id = slots.add(0)
  slots.make_private(id, tree)
  for n in 0..key_count { _ = slots.set(id, edit tree, "{n}", n, 100) }
  slots.make_shared(id, edit tree)
  expect slots.layout(id)?.size == u16(key_count)
  expect slots.outliers.is_empty() == (key_count <= max_packed)
}

// Adds a record as if its slot had been used so many times before.
fn Slots.add_worn(edit self, generation: u32) -> RecordId {
  id = @add(0)
  expect @delete(id)
  @pages[id.page()].reset(id.place(), Slot { generation })
  @add(0)
}

test "no id comes back after a clear, however worn a slot is" {
  generation = each(u32(5), (1 << 31) - 2, u32.max_value() - 3, u32.max_value() - 1)
  var slots = Slots<Int>.new(), seen = Set<RecordId>()
  for _ in 0..each(0, 7, 8) { seen.add(slots.add(0)) }
  worn = List.filled_by(each(1, 10), _ => slots.add_worn(generation))
  seen.extend(worn)
  if each(false, true) { expect slots.delete(worn[0]) }

  for _ in 0..4 {
    for _ in 0..2 { slots.clear() }
    ids = List.filled_by(30, _ => slots.add(0))
    expect slots.ids() == ids and seen.all(id => not slots.has(id))
    seen.extend(ids)

    // Only the worn slots' pages are ever passed over.
    expect slots.slot_count <= 30 + slots_per_page * Set.of(worn.map(id => id.page())).size
  }
}
