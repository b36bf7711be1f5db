# layouts
A store for many small maps that keeps each distinct key list once. Each map is a *record*, with text
keys in the order that they were added. A record holds only its values and the number of a shared
*layout*, which says where each key sits, so a million parsed rows with the same fields keep one copy
of the fields' names. A key is any text, even the empty one, and is compared byte for byte.

Add it to your program with `stet add DIR local/layouts`, where DIR is this folder.

```stet
import local/layouts { Hint, Store }

fn main() {
  var store = Store<Int>.new()
  for n in 1..=3 {
    id = store.create()
    store.set(id, "count", n)
    store.set(id, "price", 100 * n)  // All three records end up with one layout.
  }

  // A hint remembers where its key was found, so make it once and keep it.
  var price = Hint("price"), total = 0
  for id in store.ids() {
    if store.get_hinted(id, edit price) is some(cents) { total += cents }
  }

  Console.print("{total}")
}
```

It prints:

```text
600
```

demo/main.stet is a longer example. Build and run it with
`stet build demo/main.stet -o tmp/demo && tmp/demo`.

| Call | What it does |
|-|-|
| `create()`, `create(capacity)` | Adds an empty record and returns its id. You can pass the number of keys that it will get, but there's seldom any need. |
| `set(id, key, value)` | Stores a value, and returns the one that it replaces. A new key goes last. |
| `get(id, key)`, `has(id, key)` | Looks a key up. You can edit the value in place. |
| `get_hinted(id, edit hint)` | The same as `get`, but without hashing the key. Any hint is safe with any record of any store. |
| `remove(id, key)` | Takes a value out. The other keys keep their order. |
| `keys(id)`, `each(id, visit)`, `key_count(id)` | Lists, visits or counts a record's keys. |
| `delete(id)`, `has_record(id)` | Drops a record, or asks whether it's still there. Any other call panics on a deleted record's id. |
| `clear()` | Empties the store for the next batch, and returns how many records it had. |
| `ids()`, `record_count()` | Lists or counts the records. |
| `layout(id)`, `layout_count()` | Returns a record's layout number (none if it's private), or counts the layouts. |
| `make_private(id)` | Switches a record to a private table now. |
| `drop_unused_layouts()` | Frees unused layouts now. The store also does this by itself as they pile up. |

A record switches to a private table when it gets its 65th key or loses a key for the fifth time, and
the same calls keep working. To choose other limits, pass them to `new`, as in
`Store<Int>.new(Options { max_keys: 500, max_removals: 0 })`.

## The next batch
`store.clear()` deletes every record, shared or private, and drops their values at once. It frees
every key and every layout but the empty one, even if there were no records left. The memory goes back
to the rest of the program, though the process needn't shrink.

The store keeps its limits, and otherwise starts afresh: it lists the next batch, and frees unused
layouts, as a new store would. Your hints keep working. The old ids are those of deleted records, and
never lead to one in a later batch.

## Cleaning up
These calls cover shared and private records alike. Renames and drops never count as removals, and
never switch a record either way.

```stet
import local/layouts { Store }

fn print_key_lists(store: Store<Int>) {
  for list in store.key_lists() { Console.print("{list.record_count} with {list.keys.join(" ")}") }
}

fn main() {
  var store = Store<Int>.new()
  for row in ["id amount", "id amt debug", "id amt debug"] {
    id = store.create()
    for key in row.words() { store.set(id, key, 1) }
  }

  print_key_lists(store)

  // If any record had both keys, this would fail with its id, and change nothing.
  renamed = store.rename_everywhere("amt", "amount")
  trimmed = store.drop_everywhere(["debug", "trace"])
  Console.print("Renamed a key in {renamed} records, and dropped keys from {trimmed}.")

  // A record that went private stays so until you ask.
  for id in store.ids() { store.make_shared(id) }
  print_key_lists(store)
}
```

```text
2 with id amt debug
1 with id amount
Renamed a key in 2 records, and dropped keys from 2.
3 with id amount
```

| Call | What it does |
|-|-|
| `key_lists()` | Lists each key list that a record has, with its `keys` and `record_count`. The commonest is first, and a tie goes to the one whose first record is earlier in `ids()`. |
| `rename(id, key, new_key)` | Renames a key, which keeps its place and value. Returns `:missing` if the record lacks the key, else `:taken` if another of its keys has the new name, else `:done`. |
| `rename_everywhere(key, new_key)` | Renames the key in every record that has it, and returns how many those are. If the name is taken in any, it changes nothing, and fails with `KeyTaken { id }` for the first of them in `ids()`. |
| `drop_everywhere(keys)` | Takes those keys out of every record, drops their values, and returns how many records lost a key. |
| `make_shared(id)` | Shares a private record again if it's within `max_keys`, and restarts its count of removals. Returns whether the record is now shared. |

A drop gives its values' room back, for the next batch or the rest of the program, though the process
needn't shrink. `remove` keeps the room, for the record's next keys.

### Layout numbers after a rename
A renamed record's layout number may change or stay. So after `rename_everywhere`, the same number may
stand for other names: forget anything that you've kept by layout number, and ask again. You can still
rely on these:
- A record that didn't have the key keeps its number, and so does every record if the rename is refused.
- At any one time, two shared records have the same number exactly when they have the same keys in the
  same order.
- Freeing unused layouts changes no record's number, and a hint never has to be reset.

Layout numbers aren't consecutive, and only mean something within one store. A number that no record
has any more may be given to other keys.

### What a rename costs
Renaming a key everywhere to a name that the store has never had builds no layouts, and takes no more
memory. Any other rename of a shared record builds a layout for its new key list, unless that's there
already, in time that grows with its number of keys. So does a drop. That's cheap if key lists repeat,
and slow if most records have their own. bench/renames.stet renames every field of such a survey, which
has 100,000 records of 60 fields, each missing one time in ten:

| | Time | Memory at its most |
|-|-:|-:|
| Everywhere, to new names | 0.9 s | 129 MB, from 128 |
| The same, with private records | 1.0 s | 111 MB, from 111 |
| Everywhere, if every second record has the new names already | 22 s | 328 MB, from 136 |
| Record by record | 28 s | 230 MB, from 128 |

### When to go record by record
`rename_everywhere`, `drop_everywhere`, `key_lists`, `ids`, `drop_unused_layouts` and `clear` take time
for the whole store, however few records have the key. That includes records since deleted: it goes by
the most that the store has had at once, since it was last emptied. So does any call that happens to
free the unused layouts.

So use one call for a key that many records have, and not one for each of many rare keys. With 100,000
records that each have ten of 20,000 keys, renaming each key everywhere takes 84 s. Going once through
`ids()`, and calling `rename` for each of a record's `keys`, takes 1.2 s. Go record by record too if you
know which few records have the key. To drop many keys, pass them all to one `drop_everywhere`.

## Limits
- Use an id only with the store that it came from. Another store doesn't refuse it, and may read,
  change or delete one of its own records.
- Deleting a record doesn't free its layouts at once. They go once enough new layouts have been added,
  or at `drop_unused_layouts`.
- Some unused layouts stay even then: those whose keys are the start of a shared record's, and those of
  the store's first key list. So the count is then at most 1 + (L + 1) × `max_keys`, where the shared
  records have L key lists. `clear` frees those too.
- An emptied store is as small as a new one until it has used 2^31 generations of ids. Each batch uses
  one, and one more each time that its busiest slot goes from a deleted record to a new one. After that
  it may keep half a byte for each record that it had at its largest, so that no old id comes back.

## Speed
These are rough figures from one noisy machine, and each is the best of several runs.

bench/load.stet is the load that the package is tuned for. It has a million records of 6 to 20
fields, and nine in ten of them have one of twelve key lists.

| | Ints | Short texts |
|-|-:|-:|
| Filling them, a key at a time | 190 ms | 380 ms |
| Ten passes of four hinted lookups and a plain one | 220 ms | 440 ms |
| Replacing a value and adding a key in each, with some removals | 95 ms | 240 ms |
| Walking every key and value | 35 ms | 47 ms |
| Deleting half, and filling as many | 120 ms | 390 ms |
| Memory | 163 MB | 621 MB |

bench/versus_maps.stet builds a million records of 6 to 11 Ints, with twelve key lists mixed at random, and
compares them with a `Map<Text, Int>` each. For each record:

| | Store | Maps |
|-|-:|-:|
| Building it | 150 ns | 230 ns |
| `get` or `get_hinted`, once | 12 ns | 45 ns |
| Removing a key | 58 ns | 75 ns, which loses the order |
| Memory | 113 bytes | 695 bytes |

Sharing pays most when key lists repeat. If every record also has a key of its own, the store takes
half the Maps' memory, but twice as long to build and four times as long to remove a key. Call
`make_private` on such a record before you fill it, and it adds no layouts.

Eight neighboring records keep their values in one list. So it's fastest to fill a record before you
create the next, and to visit records in the order of `ids()`. bench/unusual.stet times other loads.
Three of them are slower than before the package was tuned: adding keys to records in a random order
takes 1.3 times as long, a store of one small record 1.7 times, and shared records of thousands of
keys 2.4 times.

bench/cleanup.stet cleans up a million records of 16 Ints, with twelve key lists:

| | One call | A loop by hand |
|-|-:|-:|
| Renaming a key | 30 ms | 83 ms |
| Dropping a key | 33 ms | 79 ms |
| Memory after a rename and six drops, from 183 MB | 183 MB | 361 MB |

`key_lists` takes 13 ms there. If the records are all private, a rename or a drop takes about twice as
long, and `key_lists` 150 ms. Sharing them again takes 200 ms, and makes lookups as fast as before,
though the process doesn't shrink. If each has a key of its own, a rename to a new name takes 55 ms.
Any other rename, or a drop, then makes a million new layouts, and takes a second or two.

bench/room.stet adds twenty batches of 100,000 records of 60 Ints, and drops all but two fields after
each. That takes 148 MB, where records that only ever had two fields take 81. With private records it's
529 MB, against 452. A private record is only copied to a smaller table now and then. A drop that does
that is slower than a loop of `remove`, which frees nothing, and the others take about as long as one.

bench/batches.stet empties a store of a million records of 16 Ints:

| | `clear` | A loop by hand |
|-|-:|-:|
| Emptying it | 2 ms | 17 ms |
| Filling it again, which first took 98 ms | 81 ms | 110 ms |
| Memory after twenty more such stores, all kept, from 183 MB | 183 MB | 493 MB |

## What's proved
- `get` returns what `set` last stored, until its key is removed, dropped or renamed. A call that
  changes one key or one record leaves all the others as they were. So does an edit in place, through
  `get` or `get_hinted`.
- `keys` lists a record's keys in the order that they were added. Replacing a value doesn't move its
  key, and removing a key doesn't reorder the rest. `each` visits the same keys in that order, each
  with its value, and `has` and `key_count` agree with them.
- Two shared records have the same layout exactly when they have the same keys in the same order.
  Your own proofs can cite that as `same_keys_share_a_layout`.
- A record that stays shared keeps its layout number until its keys change.
- `get_hinted` returns what `get` does, whatever the hint remembers.
- Switching to a private table keeps every value and the order of the keys, whether `set`, `remove` or
  `make_private` causes it.
- A new record is shared. It switches exactly when it gets more than `max_keys` keys, loses more than
  `max_removals` keys through `remove`, or is passed to `make_private`. Only `make_shared` switches it
  back.
- `key_lists` gives each key list that a record has, once, with the right count. The commonest is
  first, and ties follow the order of `ids`.
- A rename changes only the key's name: each value and each key's place stay as they were. `rename`
  gives the right outcome, and `rename_everywhere` the right count.
- `rename_everywhere` fails exactly when the name is taken in some record. It then gives the first
  such record's id, and leaves the whole store as it was.
- `drop_everywhere` takes just the named keys from every record, keeps the others' values and order,
  and counts the records that lost one.
- Renames and drops switch no record, and change no count of removals.
- `make_shared` keeps a record's keys, order and values, and leaves it shared exactly when it's within
  `max_keys`. If it switches the record, the removals start from zero, and otherwise nothing changes.
- Dropping unused layouts changes no record's layout number, keys or values, and frees each key that
  no remaining layout has. Each layout that stays is the start of some record's, apart from those of
  one key list, which has at most `max_keys` keys.
- `clear` returns the number of records, and leaves none. The store keeps its limits, and has no keys
  and only the empty layout. A record that's created afterward has only the keys and values that you
  give it.
- `create` never returns the id of a record that's still there, and a deleted record's id never
  refers to a record in that store again, whether `delete` or `clear` took it. `ids` lists each record
  once, and `record_count` counts them.
- With a live record's id, `get` and `get_hinted` always return, and `keys`, `key_count` and `layout`
  never panic. Nor does `ids`.

Those are the claims in layouts.stet and proved.stet.

Where the proofs stop:
- Only the last rule above says that a call can't panic or run forever. The others say what's true
  once a call has returned.
- They don't limit how much time or memory a call takes.
- They're checked for a store of Ints, and take the standard library as right. Your release doesn't
  have to prove them, unless you claim something of your own code that calls the store. Then it proves
  those that it needs again, for your type of value, which takes a minute or two. slow/importer.sh
  checks that for floats, texts, lists and a variant.
- `each` is proved for a closure that collects what it's given.

## What's only tested
- That the other calls, including all that change a store, return and don't panic with a live record's
  id. Indexes and counts are checked at run time, as is a deleted record's id.
- That `layout_count` is right, and so its limit once unused layouts are freed. It's proved for `clear`.
- That the store frees them by itself often enough that they don't pile up, and seldom enough to take
  little time.
- That a rename everywhere to a new name adds no layouts, that a drop gives its room back, and that
  memory stays in proportion to the most that the records have held.
- That a program that uses the package can be released.
- That the default limits are 64 keys and 4 removals.
- The order of `ids`, and that `each` stops at its closure's first failure.
- That a deleted record's values are dropped at once, and that its slot and memory are used again.
- That `drop_everywhere` drops its values at once, and that a record that's shared again goes back to
  its neighbors' list of values.
- That `clear` drops the values at once, and gives the memory back.

tests/model.tests compares the store with plain lists over generated steps, including stores with over
512 keys and over 32,768 key lists. test/million.sh compares it with Maps on a million records, and
test/load.sh checks that the benchmarks' answers haven't changed. tests/sweeps.tests counts how often
unused layouts are freed, and how many stay. test/cleanup.sh checks the answers and memory of a
clean-up of a million records, and test/readme.sh runs the one above. test/batches.sh checks the
answers and memory as stores of a million records are emptied. test/renames.sh and slow/renames.sh do
so as every field is renamed, and test/room.sh as batches are cut down. test/release.sh releases programs
that make every call, with several types of value. Nothing checks the speed, so time bench/ by hand.
