# Reviews

## 2027-01-07, at 0214bb0
I found one bug, in time and memory. I found no wrong answer, lost value or unexpected panic.

### Bug: renaming each field takes minutes and gigabytes when fields are optional
**Input.** A store has the default limits, and records of 60 fields that are each missing one time in
ten, as in a survey. Each field is then renamed once, as when column names are put in lower case.

```stet
var store = Store<Int>.new(), rng = random.new(1)
for n in 0..300_000 {
  id = store.create()
  for i in 0..60 {
    if rng.below(10) > 0 { store.set(id, "F{i}", n) }
  }
}

for i in 0..60 { store.rename_everywhere("F{i}", "f{i}") }
store.drop_unused_layouts()
```

**The right answer.** It should take seconds, and leave memory at about what it was. The store ends
with as many records, keys and key lists as it had, and filling it took under 2 s. The same renames
take 2 s if the records are private.

**What it did.** It took two and a half minutes, and memory grew fourteen times. `layout_count` went
from 5.6 million to 74 million, even after `drop_unused_layouts`. The first row is that input, and the
others also rename each field that the records have in common, from first to last.

| Records | Renames | Memory | The same, with private records |
|-|-:|-:|-:|
| 300,000, as above | 151 s | 414 to 5,750 MB | 2.2 s, 329 MB |
| 100,000, as above | 44 s | 131 to 2,321 MB | 0.7 s, 111 MB |
| A million, with a key of their own and then 16 fields | 36 s | 512 to 3,363 MB | 1.2 s, 562 MB |
| Ten, with the same 16,384 fields and `max_keys: 20000` | 37 s | 6 to 7,749 MB | 0.05 s, 15 MB |

From last to first, the 100,000 still take 34 s, but reach only 577 MB. Dropping every other field
from them, a call at a time, takes 11 s.

README.md says that some unused layouts stay, and gives 2,145 for one record. It doesn't warn of a
cost like this, and the renames are slow even in the order that leaves almost none. It also says
that a rename takes "up to a second" on a million records with a key of their own. The third row
averages 2.2 s, against 0.6 s if that key comes last.

### For the owner to decide
- **May the unused layouts that stay outweigh the records?** You allowed them before there were
  renames. They now account for most of the memory above: the ten wide records have one key list, and
  keep 134 million layouts.
- **Another store's id** read and then deleted a record of the store that I gave it to, with no
  warning. You've accepted that, and README.md gives it as a limit, so it needs no new answer.

### What I tried
All of it ran from a separate program that added the package. Apart from the bug, it all held.
- 4.2 million random steps against plain lists, mixing every call that changes a store with edits
  through old hints, copies of the store, ties in `key_lists` and refused renames. The values were
  Ints, texts, optionals, Bools, an empty record and a recursive variant. The keys included the empty
  text, NULs, emoji, 70 KB texts and long ones that differ only in the middle.
- Values that can't be copied, in a short run of their own.
- The switch at 65,535 and 65,536 keys, and with `max_removals` of 0, 252 to 256 and 65,535.
- Over 2^32 records, one at a time, with `clear` around 2^31 and 2^32. None of the ids that I kept
  from the start and those points came back, and the next batch was listed in order.
- Two million records with keys of their own, keeping the last 10,000. Memory stayed at about 45 MB.
- Twelve emptied stores of texts, shared and private, all kept. Memory didn't pile up.
- A user's own proofs for a store of texts, about `set`, a hint and an edit in place.

## 2027-01-07, a second review, at c2df40a
I looked where the review above didn't, and found one more bug, which stops a user from shipping. I
found no wrong answer, lost value or unexpected panic. The bug above is still open.

### Bug: a program that calls `drop_everywhere` on a store of texts can't be released
**Input.** Make a program with `stet new DIR tool empty`, and add the package as README.md says. Put
this in src/main.stet, and run `stet release`.

```stet
import local/layouts { Store }

fn main() {
  var store = Store<Text>.new()
  id = store.create()
  store.set(id, "debug", "on")
  Console.print("{store.drop_everywhere(["debug"])}")
}
```

**The right answer.** It should release out/main. SPEC.md asks for a package that other programs
import, and texts are one of the two types of value that it's tuned for. README.md says that a rule
is "proved again for your own type of value". This program doesn't even have a claim of its own.

**What it did.** After about two minutes it exited with 1, and built nothing. Among its lines were:

```text
deps/local.layouts/slots.stet:432: not proved: no proof was found. The search reached its limit …
  This is for `Slots.drop_keys<Text>`.
release: FAILED: the claim at deps/local.layouts/slots.stet:432 isn't proved.
```

| The values | `stet release` |
|-|-|
| `Text`, `List<Int>`, or a variant `number(F64) \| text(Text)` | fails at that claim |
| `Int`, `F64` or `Bool` | passes |
| The first three, with the store's other calls in place of `drop_everywhere` | passes |

With texts, it also fails with `--fresh` or `--thorough`, and with the package's proofs/found copied
in. `stet build` works, and the program prints 1, so a user finds out late. I saw no sign that the
claim is false. slow/importer.sh passes, and so does `stet prove deps`.

### For the owner to decide
- **Should `drop_everywhere` give back the room that the values took?** I added twenty batches of
  100,000 records of 60 Ints to one store, and dropped all but two fields after each. That ends at
  1,136 MB, where the same two-field records take 98 MB if they're built so. Your ticket accepted that
  memory is "about what it was" after a drop, but the next batch can't use that room either.
- **Should a call on the whole store cost less when it touches few records?** Each one visits every
  slot. With 100,000 records that each have ten of 20,000 keys, `rename_everywhere` on each key takes
  206 s in all, against 1.8 s for a loop of `rename` over each record's keys. And once all but ten of
  a million records are deleted, `ids` still takes 0.6 ms a call. README.md warns of neither.

### What I tried
All of it ran outside this repository. Apart from the above, it all held.
- Releases of both examples in README.md, and of the programs in the table.
- 900,000 random steps on a store of texts against plain lists, built as native code, JavaScript and
  Wasm, which all gave the same checksum. `max_keys` went from 0 to 300, and `capacity` up to 2^50.
- 100,000 keys made to have the same 64-bit hash, in a million records. They took 1.3 s, against 1.0 s
  for ordinary keys. Some of the random runs used such keys too.
- Values that have a `cleanup`, in shared and private records of 5 to 300 keys. Each ran once, during
  the drop, `delete` or `clear` that took it, and none ran in a rename or a switch.
- Each of the twelve calls that should panic on a dead id, after `delete` and after `clear`, both
  before and after the slot was used again. All of them panicked.
- A store as a constant, stores inside a store, ids in a Set, and 200 tasks that read and copy a store.
- One record of five million keys, each renamed and nearly all then removed, which took seconds.
  Values of 1.6 MB, which no lookup, edit, rename or switch was slow enough to have copied.
- The 34 lines that `stet prove --list-claims` calls "Not proved, since this program doesn't build
  their code". The six that it names are invariants in `Row.drop_keys` and `SmallTable.into_row`. In a
  copy, I broke each of those loops, and its proof then failed, so they are checked. I didn't trace
  the other 28.
