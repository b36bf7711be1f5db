// Times the load that the package is tuned for, in which a million parsed records are filled, read,
// changed, walked and replaced. Each line has a checksum, the best time of all the rounds, and the
// most memory that they took besides their input.
//
// Usage: load ints|texts ROUNDS

import layouts { Hint, RecordId, Store }
import random
import ./report { Reading, measure, megabytes }

const record_count = 1_000_000

const common_fields = ["amount", "created_at", "status"]

const other_fields = [
  "ip", "os", "url", "tax", "kind", "city", "email", "phone", "region", "vendor", "country",
  "channel", "customer", "currency", "warehouse", "reference", "updated_at", "user_agent",
  "description", "postal_code", "session_token", "payment_method", "shipping_address",
  "billing_address_2", "estimated_delivery", "last_login_timestamp", "preferred_language_tag",
  "customer_loyalty_program",
]

const optional_fields = [
  "discount", "note", "gift_message", "coupon", "referrer_url", "ab", "delivery_instructions",
  "tags",
]

fn key_lists() -> List<List<Text>> {
  var rng = random.new(1)
  List.filled_by(12, n => {
    var keys: List<Text> = other_fields.map(field => "{field}")
    rng.shuffle(edit keys)
    keys.truncate(2 + n * 14 / 12)
    for field in common_fields { keys.insert(rng.below(keys.size + 1), field) }
    keys.insert(0, "id")
    keys
  })
}

// Each field is a byte that gives the size of its name, and then the name. A zero ends the record.
fn make_input() -> Text {
  lists = key_lists()
  var rng = random.new(2), input = ""
  input.reserve(record_count * 160)
  for _ in 0..record_count {
    keys = lists[rng.below(lists.size)]
    for key in keys { add_field(edit input, key) }
    if rng.below(10) == 0 {
      var size = keys.size
      for key in optional_fields {
        if size == 20 or rng.below(2) == 0 { continue }
        add_field(edit input, key)
        size += 1
      }
    }

    input.push(0)
  }

  input
}

fn add_field(edit input: Text, key: Str) {
  input.push(Ascii(key.size))
  input.add(key)
}

// Reads the record that starts at `at`, and moves `at` past it.
fn parse<V: Owned>(edit store: Store<V>, input: Str, edit at: Int, make: fn(Str) -> V) -> RecordId {
  id = store.create()
  var start = at + 1
  while input[start - 1] != 0 {
    key = input[start..start + input[start - 1]]
    _ = store.set(id, key, make(key))
    start += key.size + 1
  }

  at = start
  id
}

type Rounds { input_megabytes: Int, parts: Map<Text, Reading> = Map() }

fn Rounds.record(edit self, name: Str, work: fn() -> Int) {
  var reading = measure(work)
  reading.megabytes -= @input_megabytes
  edit part = @parts.get_or_insert(name, reading)
  part.elapsed = min(part.elapsed, reading.elapsed)
  part.megabytes = max(part.megabytes, reading.megabytes)
}

fn Rounds.print(self) {
  var total = Reading { answer: 0, elapsed: 0ms, megabytes: 0 }
  for name, part in @parts {
    part.print(name)
    total.answer += part.answer
    total.elapsed += part.elapsed
    total.megabytes = max(total.megabytes, part.megabytes)
  }

  total.print("total")
}

fn fill<V: Owned>(
  edit store: Store<V>,
  edit ids: List<RecordId>,
  input: Str,
  make: fn(Str) -> V,
) -> Int {
  var at = 0
  while at < input.size { ids.push(parse(edit store, input, edit at, make)) }
  store.layout_count()
}

fn read_fields<V: Owned>(
  store: Store<V>,
  ids: [RecordId],
  plain_key: Str,
  weigh: fn(V) -> Int,
) -> Int {
  var number = Hint("id"), amount = Hint("amount"), created = Hint("created_at")
  var discount = Hint("discount"), total = 0
  for _ in 0..10 {
    for id in ids {
      if store.get_hinted(id, edit number) is some(value) { total += weigh(value) }
      if store.get_hinted(id, edit amount) is some(value) { total += weigh(value) }
      if store.get_hinted(id, edit created) is some(value) { total += weigh(value) }
      if store.get_hinted(id, edit discount) is some(value) { total += weigh(value) }
      if store.get(id, plain_key) is some(value) { total += weigh(value) }
    }
  }

  total
}

fn change<V: Owned>(edit store: Store<V>, ids: [RecordId], make: fn(Str) -> V) -> Int {
  passing_keys = List.filled_by(8, n => "attempt_{n}")
  for n, id in ids {
    _ = store.set(id, "status", make("checked"))
    _ = store.set(id, "reviewed_by", make("nobody"))
    if n % 10 == 3 { _ = store.remove(id, "created_at") }
    if n % 100 == 7 {
      for key in passing_keys { _ = store.set(id, key, make(key)) }
      for key in passing_keys[..6] { _ = store.remove(id, key) }
    }
  }

  store.layout_count()
}

fn walk<V: Owned>(store: Store<V>, ids: [RecordId], weigh: fn(V) -> Int) -> Int {
  var total = 0
  for id in ids {
    store.each(id, (key, value) => total += key.size * weigh(value))
  }

  total
}

fn replace_half<V: Owned>(
  edit store: Store<V>,
  edit ids: List<RecordId>,
  input: Str,
  make: fn(Str) -> V,
) -> Int {
  for n in 0..ids.size by 2 { store.delete(ids[n]) }
  var at = 0
  for n in 0..ids.size by 2 { ids[n] = parse(edit store, input, edit at, make) }
  store.layout_count()
}

fn run<V: Owned>(edit rounds: Rounds, input: Str, make: fn(Str) -> V, weigh: fn(V) -> Int) {
  var store = Store<V>.new(), ids = List<RecordId>()
  rounds.record("fill", () => fill(edit store, edit ids, input, make))

  // The key comes from the input, so that the compiler can't work anything out from it.
  start = input.bytes.find_bytes("status") else panic("no status")
  rounds.record("read", () => read_fields(store, ids, input[start..start + 6], weigh))
  rounds.record("change", () => change(edit store, ids, make))
  rounds.record("walk", () => walk(store, ids, weigh))
  rounds.record("replace", () => replace_half(edit store, edit ids, input, make))
  rounds.record("drop", () => {
    total = walk(store, ids[..1000], weigh)
    store = Store<V>.new()
    total
  })
}

fn usage() -> u8 {
  Log.line("usage: load ints|texts ROUNDS")
  2
}

fn main() -> u8 {
  [kind, count] = Env.args() else return usage()
  round_count = count.to_int() else return usage()
  input = make_input()

  var rounds = Rounds { input_megabytes: megabytes() }
  for _ in 0..round_count {
    match kind {
      "ints" => run(edit rounds, input, text => Int(text.size), number => number)
      "texts" => run(edit rounds, input, text => copy text.first_bytes(12), text => text.size)
      else => return usage()
    }
  }

  rounds.print()
  0
}
