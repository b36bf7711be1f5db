fn lists_of(page: Page<Int>) -> List<List<Int>> {
  page.slots.map(slot => page.values_in(slot).list())
}

type Place = Int where 0 <= it < slots_per_page

type Change =
  | add(Place)
  | remove(Place, u8)
  | clear(Place)
  | take_values(Place)
  | take_and_put_back(Place)
  | trim
  | reserve(u8)

test "a page agrees with a list for each record" (changes: List<Change>) {
  var page = Page<Int>.new(0), lists = List.filled(slots_per_page, List<Int>())
  for value, change in changes {
    match change {
      :add(place) => {
        if lists[place].size == max_packed { continue }  // A larger record leaves its page.
        page.add(place, value)
        lists[place].push(value)
      }
      :remove(place, pick) => {
        if lists[place].is_empty() { continue }
        at = Int(pick) % lists[place].size
        expect page.remove(place, at) == lists[place].remove(at)
      }
      :clear(place) => {
        page.clear(place)
        lists[place].clear()
      }
      :take_values(place) => expect page.take_values(place) == lists[place].take()
      :take_and_put_back(place) => {
        values = page.take_values(place)
        page.put_values(place, values)
      }
      :trim => page.trim()
      :reserve(more) => page.reserve(more)
    }

    expect lists_of(page) == lists and page.values.size == lists.sum(list => list.size)
    expect page.values.size <= page.room
  }
}

test "a page gives its room back as its records are deleted" {
  var page = Page<Int>.new(0)
  for place in 0..slots_per_page {
    for value in 0..max_packed { page.add(place, value) }
  }

  for place in 0..slots_per_page {
    page.clear(place)
    expect page.room <= 4 * page.values.size
  }
}
