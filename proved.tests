import ./layouts { Options }

test "a hint changes no answer as it goes between two stores" (first: List<u8>, second: List<u8>) {
  var hint = Hint("key 0")
  for numbers in [first, second, first] {
    var store = Store<Int>.new(Options { max_keys: 4 })
    id = store.create()
    for at, number in numbers {
      store.set(id, "key {number % 6}", at)
      expect hint_changes_no_answer(store, id, edit hint)
    }
  }
}
