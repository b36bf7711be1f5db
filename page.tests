fn rows_of(page: Page<Int>) -> List<List<Int>> { page.slots.map(slot => page.row(slot).list()) }

type Place = Int where 0 <= it < slots_per_page

type Change =
  | add(Place)
  | remove(Place, u8)
  | clear(Place)
  | take_values(Place)
  | take_and_put_back(Place)
  | trim
  | reserve(u8)

test "a page agrees with a list for each record" (changes: List<Change>) {
  var page = Page<Int>.new(0), rows = List.filled(slots_per_page, List<Int>())
  for value, change in changes {
    match change {
      :add(place) => {
        if rows[place].size == max_packed { continue }  // A larger record leaves its page.
        page.add(place, value)
        rows[place].push(value)
      }
      :remove(place, pick) => {
        if rows[place].is_empty() { continue }
        at = Int(pick) % rows[place].size
        expect page.remove(place, at) == rows[place].remove(at)
      }
      :clear(place) => {
        page.clear(place)
        rows[place].clear()
      }
      :take_values(place) => expect page.take_values(place) == rows[place].take()
      :take_and_put_back(place) => {
        values = page.take_values(place)
        page.put_values(place, values)
      }
      :trim => page.trim()
      :reserve(more) => page.reserve(more)
    }

    expect rows_of(page) == rows and page.values.size == rows.sum(row => row.size)
    expect page.values.size <= page.room
  }
}

test "a page gives its room back as its records are deleted" {
  var page = Page<Int>.new(0)
  for place in 0..slots_per_page {
    for value in 0..max_packed { page.add(place, value) }
  }

  for place in 0..slots_per_page {
    page.clear(place)
    expect page.room <= 4 * page.values.size
  }
}
