test "records that come and go use one slot, and each gets a new id" {
  var slots = Slots<Int>.new(), ids = Set<RecordId>()
  for _ in 0..100 {
    id = slots.add(Record<Int>.new(0))
    expect ids.all(earlier => slots.find(earlier) is none) and ids.add(id)
    expect slots.delete(id)
  }

  expect slots.slots.size == 1
}

test "a slot that has run out of generations isn't used again" {
  var slots = Slots<Int>.new()
  expect slots.delete(slots.add(Record<Int>.new(0)))
  slots.slots[0].generation = u32.max_value() - 1
  last = slots.add(Record<Int>.new(0))
  expect last.index == 0 and slots.delete(last)
  expect slots.add(Record<Int>.new(0)).index == 1 and slots.find(last) is none
}
