test "records that come and go use one slot, and each gets a new id" {
  var slots = Slots<Int>.new(), ids = Set<RecordId>()
  for _ in 0..100 {
    id = slots.add(0)
    expect ids.all(earlier => not slots.has(earlier)) and ids.add(id)
    expect slots.delete(id)
  }

  expect slots.slot_count == 1
}

test "a slot that has run out of generations isn't used again" {
  var slots = Slots<Int>.new()
  expect slots.delete(slots.add(0))
  slots.pages[0].reset(0, Slot { generation: u32.max_value() - 1 })
  last = slots.add(0)
  expect last.index == 0 and slots.delete(last)
  expect slots.add(0).index == 1 and not slots.has(last)
}
