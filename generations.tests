test "one number serves all the pages until it's halfway" {
  var generations = Generations.new()
  generations.raise(1000, max_common)
  generations.raise(3, 7)
  expect generations.first(each(0, 3, 1000, 1001)) == max_common and generations.by_page == []
}

test "a page that's past halfway doesn't wear out the others" {
  worn = each(u32(max_common + 1), u32.max_value())
  var generations = Generations.new()
  generations.raise(2, worn)
  generations.raise(1000, 7)
  expect [1, 2, 3].map(page => generations.first(page)) == [7, worn, 7]
  expect generations.by_page.size == 3
}
