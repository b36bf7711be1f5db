// Reads log lines into records, adds up one field with a hint, and shows which records share a
// layout.

import layouts { Hint, RecordId, Store }

const log = """
  method=GET path=/ bytes=512
  method=GET path=/about bytes=2048
  user=ann event=sign_in
  method=POST path=/orders user=ann bytes=96
  """

data BadField { field: Text }

fn read_line(edit store: Store<Text>, line: Str) -> RecordId {
  id = store.create()
  for field in line.words() {
    (key, value) = field.cut('=')
    store.set(id, key, value else fail BadField { field })
  }

  id
}

fn print_record(store: Store<Text>, id: RecordId) {
  var line = if store.layout(id) is some(number) { "layout {number}:" } else { "private:" }
  store.each(id, (key, value) => line.add(" {key}={value}"))
  Console.print(line)
}

fn main() {
  var store = Store<Text>.new()
  ids = log.lines().map(line => read_line(edit store, line))
  for id in ids { print_record(store, id) }

  // One hint serves records of every layout, including those that don't have its key.
  var bytes = Hint("bytes"), total = 0
  for id in ids {
    size = store.get_hinted(id, edit bytes) else continue
    total += size.to_int() else fail BadField { field: "bytes={size}" }
  }

  Console.print("\n{total} bytes were sent.")

  Console.print("\nWithout its user, the last request has the same layout as the others:")
  store.remove(ids[3], "user")
  print_record(store, ids[3])

  Console.print("\nA record whose keys keep changing gets a private table:")
  for page in 1..=6 {
    store.remove(ids[2], "page_{page - 1}")
    store.set(ids[2], "page_{page}", "open")
  }

  print_record(store, ids[2])
}
