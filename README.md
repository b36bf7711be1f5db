# layouts
This Stet package stores many small maps, and keeps each distinct list of keys only once. It's for
data such as a million parsed records that use only a dozen sets of field names, which it holds in
about a sixth of the memory that a `Map` for each would take.

Each map is a *record*, whose keys stay in the order that they were added. A key is any text, even the
empty one, and is compared byte for byte. A *shared* record holds only its values and the number of a
*layout*, which says where each key sits. A record that grows too large, or loses keys too often,
switches to a *private* table of its own, and the same calls keep working.

It's proved that you read back what you stored, in order, and that hints and switches never change an
answer. Memory is only tested, and speed is only measured. [What's proved](#whats-proved) says more.

## Storing and reading records
Add the package to your program with `stet add DIR local/layouts`, where DIR is this folder. This
program stores three records, and adds up one of their fields:

```stet
import local/layouts { Hint, Store }

fn main() {
  var store = Store<Int>.new()
  for n in 1..=3 {
    id = store.create()
    store.set(id, "count", n)
    store.set(id, "price", 100 * n)  // All three records end up with one layout.
  }

  // A hint remembers where its key was found, so make it once and keep it.
  var price = Hint("price"), total = 0
  for id in store.ids() {
    if store.get_hinted(id, edit price) is some(cents) { total += cents }
  }

  Console.print("{total}")
}
```

It prints:

```text
600
```

demo/main.stet is a longer example. Build and run it with
`stet build demo/main.stet -o tmp/demo && tmp/demo`.

| Call | What it does |
|-|-|
| `create()`, `create(capacity)` | Adds an empty record and returns its id. You can pass the number of keys that it will get, but there's seldom any need. |
| `set(id, key, value)` | Stores a value, and returns the one that it replaces. A new key goes last. |
| `get(id, key)`, `has(id, key)` | Looks a key up. You can edit the value in place. |
| `get_hinted(id, edit hint)` | Does the same as `get`, without hashing the key. Any hint is safe with any record of any store. |
| `remove(id, key)` | Takes a value out. The other keys keep their order. |
| `keys(id)`, `each(id, visit)`, `key_count(id)` | Lists, visits or counts a record's keys. |
| `delete(id)`, `has_record(id)` | Drops a record, or asks whether it's still there. Any other call panics on a deleted record's id. |
| `ids()`, `record_count()` | Lists or counts the records. |
| `layout(id)`, `layout_count()` | Returns a record's layout number (none if it's private), or counts the layouts. |
| `make_private(id)` | Switches a record to a private table now. |
| `drop_unused_layouts()` | Frees unused layouts now. The store also does this by itself as they pile up. |
| `clear()` | Empties the store for the next batch, and returns how many records it had. |

A record switches to a private table when it gets its 65th key, or loses a key for the fifth time. To
choose other limits, pass them to `new`, as in
`Store<Int>.new(Options { max_keys: 500, max_removals: 0 })`.

`clear` drops every record's values at once. It frees every key and every layout but the empty one,
even if there were no records left. The store keeps its limits, and is otherwise like a new one: it's
as small and as fast, and lists its records and frees unused layouts in the same way. Your hints keep
working, and the old ids never lead to a record in a later batch.

## Cleaning up
You can list the key lists that the records have, and rename or drop keys in all of them. These calls
cover shared and private records alike. Renames and drops never count as removals, and never switch a
record either way.

```stet
import local/layouts { Store }

fn print_key_lists(store: Store<Int>) {
  for list in store.key_lists() { Console.print("{list.record_count} with {list.keys.join(" ")}") }
}

fn main() {
  var store = Store<Int>.new()
  for row in ["id amount", "id amt debug", "id amt debug"] {
    id = store.create()
    for key in row.words() { store.set(id, key, 1) }
  }

  print_key_lists(store)

  // If any record had both keys, this would fail with its id, and change nothing.
  renamed = store.rename_everywhere("amt", "amount")
  trimmed = store.drop_everywhere(["debug", "trace"])
  Console.print("Renamed a key in {renamed} records, and dropped keys from {trimmed}.")

  // A record that went private stays so until you ask.
  for id in store.ids() { store.make_shared(id) }
  print_key_lists(store)
}
```

It prints:

```text
2 with id amt debug
1 with id amount
Renamed a key in 2 records, and dropped keys from 2.
3 with id amount
```

| Call | What it does |
|-|-|
| `key_lists()` | Lists each key list that a record has, with its `keys` and `record_count`. The commonest is first, and a tie goes to the one whose first record is earlier in `ids()`. |
| `rename(id, key, new_key)` | Renames a key, which keeps its place and value. It returns `:missing` if the record lacks the key, else `:taken` if another of its keys has the new name, else `:done`. |
| `rename_everywhere(key, new_key)` | Renames the key in every record that has it, and returns how many those are. If the name is taken in any, it changes nothing, and fails with `KeyTaken { id }` for the first of them in `ids()`. |
| `drop_everywhere(keys)` | Takes those keys out of every record, drops their values at once, and returns how many records lost a key. |
| `make_shared(id)` | Shares a private record again if it's within `max_keys`, and restarts its count of removals. One that's already shared keeps its count. It returns whether the record is now shared. |

## What's proved
The compiler proves these for every input, from the claims in layouts.stet and proved.stet.

- `get` returns what `set` last stored, until its key is removed, dropped or renamed. A call that
  changes one key or one record leaves all the others as they were. So does an edit in place, through
  `get` or `get_hinted`.
- `keys` lists a record's keys in the order that they were added. Replacing a value doesn't move its
  key, and removing a key doesn't reorder the rest. `each` visits the same keys in that order, each
  with its value, and `has` and `key_count` agree with them.
- Two shared records have the same layout exactly when they have the same keys in the same order.
  Your own proofs can cite that as `same_keys_share_a_layout`.
- A record that stays shared keeps its layout number until its keys change.
- `get_hinted` returns what `get` does, whatever the hint remembers.
- Switching to a private table keeps every value and the order of the keys, whether `set`, `remove` or
  `make_private` causes it.
- A new record is shared. It switches exactly when it gets more than `max_keys` keys, loses more than
  `max_removals` keys through `remove`, or is passed to `make_private`. Only `make_shared` switches it
  back.
- `key_lists` gives each key list that a record has, once, with the right count. The commonest is
  first, and ties follow the order of `ids`.
- A rename changes only the key's name: each value and each key's place stay as they were. `rename`
  gives the right outcome, and `rename_everywhere` the right count.
- `rename_everywhere` fails exactly when the name is taken in some record. It then gives the first
  such record's id, and leaves the whole store as it was.
- `drop_everywhere` takes just the named keys from every record, keeps the others' values and order,
  and counts the records that lost one.
- Renames and drops switch no record, and change no count of removals.
- `make_shared` keeps a record's keys, order and values, and leaves it shared exactly when it's within
  `max_keys`. If it switches the record, the removals start from zero, and otherwise nothing changes.
- Dropping unused layouts changes no record's layout number, keys or values, and frees each key that
  no remaining layout has. Each layout that stays is the start of some record's, apart from those of
  one key list, which has at most `max_keys` keys.
- `clear` returns the number of records, and leaves none. The store keeps its limits, and has no keys
  and only the empty layout. A record that's created afterward has only the keys and values that you
  give it.
- `create` never returns the id of a record that's still there, and a deleted record's id never
  refers to a record in that store again, whether `delete` or `clear` took it. `ids` lists each record
  once, and `record_count` counts them.
- With a live record's id, `get` and `get_hinted` always return, and `keys`, `key_count` and `layout`
  never panic. Nor does `ids`.

The proofs stop here:
- Only the last rule above says that a call can't panic or run forever. The others say what's true
  once a call has returned.
- They don't limit how much time or memory a call takes.
- They're checked for a store of Ints, and take the standard library as right. Your release doesn't
  have to prove them, unless you claim something of your own code that calls the store. Then it proves
  those that it needs again, for your type of value, which takes a minute or two. slow/importer.sh
  checks that for floats, texts, lists and a variant.
- `each` is proved for a closure that collects what it's given.

## What's only tested
- The other calls, including all that change a store, return and don't panic with a live record's id.
  Indexes and counts are checked at run time, as is a deleted record's id.
- `layout_count` is right, and is within its limit once unused layouts are freed. It's only proved to
  be right after `clear`.
- The store frees unused layouts by itself often enough that they don't pile up, and seldom enough to
  take little time.
- A rename everywhere to a new name adds no layouts, a drop gives its room back, and memory stays in
  proportion to the most that the records have held.
- A program that uses the package can be released.
- The default limits are 64 keys and 4 removals.
- `ids` lists records in the order that they were created, if none has been deleted.
- `each` stops at its closure's first failure.
- `delete`, `drop_everywhere` and `clear` drop their values at once. A deleted record's slot and memory
  are used again, and `clear` gives its memory back.
- A record that's shared again goes back to its neighbors' list of values.

tests/model.tests compares the store with plain lists over generated steps, including stores with over
512 keys and over 32,768 key lists. tests/sweeps.tests counts how often unused layouts are freed, and
how many stay. The scripts in test/ check the answers and the memory of the benchmarks below, run this
page's examples, and release programs that make every call. Nothing checks the speed, so time bench/
by hand.

## What a layout number promises
- At any one time, two shared records have the same number exactly when they have the same keys in the
  same order.
- A record's number only changes when its keys do. So a rename leaves the number of a record that
  didn't have the key, and one that's refused leaves every number. Freeing unused layouts changes none.
- Numbers aren't consecutive, and only mean something within one store. A number that no record has
  any more may be given to other keys.
- After `rename_everywhere`, a renamed record's number may change or stay, so the same number may stand
  for other names. Forget anything that you've kept by layout number, and ask again. A hint never has
  to be reset.

## Limits
- Use an id only with the store that it came from. Another store doesn't refuse it, and may read,
  change or delete one of its own records.
- Deleting a record doesn't free its layouts at once. They go once enough new layouts have been added,
  or at `drop_unused_layouts`.
- Some unused layouts stay even then: those whose keys are the start of a shared record's, and those of
  the store's first key list. So the count is then at most 1 + (L + 1) × `max_keys`, where the shared
  records have L key lists. `clear` frees those too.
- An emptied store is as small as a new one until it has used 2^31 generations of ids. Each batch uses
  one, and one more each time that its busiest slot goes from a deleted record to a new one. After that
  it may keep half a byte for each record that it had at its largest, so that no old id comes back.

## Costs
The figures here are rough ones from a noisy machine. Each benchmark's file says how to run it.

### What to watch for
- **Sharing pays when key lists repeat.** If every record also has a key of its own, the store takes
  half the memory of Maps, but twice as long to build and four times as long to remove a key. Call
  `make_private` on such a record before you fill it, and it adds no layouts.
- **Order matters.** Eight neighboring records keep their values in one list. So it's fastest to fill a
  record before you create the next, and to visit records in the order of `ids()`. Adding keys to
  records in a random order is slower, and so are many stores of one small record, and shared records
  of thousands of keys. bench/unusual.stet times such loads.
- **Some calls take time for the whole store,** however few records have the key. Those are
  `rename_everywhere`, `drop_everywhere`, `key_lists`, `ids`, `drop_unused_layouts` and `clear`, and any
  call that happens to free the unused layouts. The time goes by the most records that the store has
  had at once since it was last emptied, even if they've been deleted.
- **So rename rare keys record by record.** With 100,000 records that each have ten of 20,000 keys,
  renaming each key everywhere takes 84 s. Going once through `ids()`, and calling `rename` for each of
  a record's `keys`, takes 1.2 s. Do that too if you know which few records have the key. To drop many
  keys, pass them all to one `drop_everywhere`.
- **Renames and drops are slow if most records have their own key list.** Each builds a layout for a
  shared record's new key list, unless that's there already, in time that grows with its number of keys.
  The exception is a rename everywhere to a name that the store has never had, which builds no layouts
  and takes no more memory.
- **A drop gives its values' room back, and `remove` keeps it** for the record's next keys. A private
  record is only copied to a smaller table now and then, and a drop that does that may be slower than
  a loop of `remove`. What a drop or `clear` frees is there for the rest of the program, though the
  process needn't shrink.

### Storing and reading
bench/versus_maps.stet builds a million records of 6 to 11 Ints, with twelve key lists mixed at random,
and compares them with a `Map<Text, Int>` each. These figures are for one record:

| | Store | Maps |
|-|-:|-:|
| Building it | 150 ns | 230 ns |
| `get` or `get_hinted`, once | 12 ns | 45 ns |
| Removing a key | 58 ns | 75 ns, which loses the order |
| Memory | 113 bytes | 695 bytes |

bench/load.stet is the load that the package is tuned for. It has a million records of 6 to 20
fields, and nine in ten of them have one of twelve key lists.

| | Ints | Short texts |
|-|-:|-:|
| Filling them, a key at a time | 190 ms | 380 ms |
| Ten passes of four hinted lookups and a plain one | 220 ms | 440 ms |
| Replacing a value and adding a key in each, with some removals | 95 ms | 240 ms |
| Walking every key and value | 35 ms | 47 ms |
| Deleting half, and filling as many | 120 ms | 390 ms |
| Memory | 163 MB | 621 MB |

### Renaming and dropping
bench/cleanup.stet cleans up a million records of 16 Ints, with twelve key lists:

| | One call | A loop by hand |
|-|-:|-:|
| Renaming a key | 30 ms | 83 ms |
| Dropping a key | 33 ms | 79 ms |
| Memory after a rename and six drops, from 183 MB | 183 MB | 361 MB |

`key_lists` takes 13 ms there. If the records are all private, a rename or a drop takes about twice as
long, and `key_lists` 150 ms. Sharing them again takes 200 ms, and makes lookups as fast as before,
though the process doesn't shrink. If each has a key of its own, a rename to a new name takes 55 ms.
Any other rename, or a drop, then makes a million new layouts, and takes a second or two.

bench/renames.stet renames every field of a survey, in which most records have their own key list. It
has 100,000 records of 60 fields, and each field is missing one time in ten.

| | Time | Memory at its most |
|-|-:|-:|
| Everywhere, to new names | 0.9 s | 129 MB, from 128 |
| The same, with private records | 1.0 s | 111 MB, from 111 |
| Everywhere, if every second record has the new names already | 16 s | 328 MB, from 136 |
| Record by record | 27 s | 230 MB, from 128 |

bench/room.stet adds twenty batches of 100,000 records of 60 Ints, and drops all but two fields after
each. That takes 131 MB, where records that only ever had two fields take 81. With private records it
takes 508 MB, against 452.

### Emptying a store
bench/batches.stet empties a store of a million records of 16 Ints:

| | `clear` | A loop by hand |
|-|-:|-:|
| Emptying it | 2 ms | 17 ms |
| Filling it again, which first took 98 ms | 81 ms | 110 ms |
| Memory after twenty more such stores, all kept, from 183 MB | 183 MB | 493 MB |
