# Notes

## Open questions
SPEC.md leaves these open. Each has the answer that the package gives today.
- **How large is "too large"?** More than 64 keys. `Options.max_keys` changes that.
- **How often is "too often"?** More than 4 removals in a record's life, whichever keys they take.
  `Options.max_removals` changes that.
- **Does a private record ever share a layout again?** No, not even once it's empty. One that went
  back and forth would pay for a switch each time.
- **What is a key?** Any text, compared byte for byte. The empty text is a key too.
- **Should a store refuse another store's id?** It doesn't, so that id may read, change or delete one
  of its own records. To refuse it, each store would need a tag from its caller or a port, and ids
  would be larger.
- **Should deleting records free their layouts at once?** It doesn't. They go once enough new layouts
  have been added, or at `drop_unused_layouts`. Otherwise every new key of every record would have
  to update a count of its layout's records.
- **Should every unused layout be freed?** Some stay, as below. So a one-key record can keep the other
  63 keys of a deleted record that began with the same key. Cutting those off would need a sweep to
  rejoin or renumber the layouts that branch from them.

## Rules that must always hold
1. I read back the last value that I stored under a key, and a change to one key or one record
   leaves all the others alone.
2. My keys stay in the order that I added them.
3. Shared records with the same keys in the same order use one layout, however they came by them.
4. A hint never changes an answer, however stale it is and whichever store it was used with before.
5. Switching to a private table keeps every value and the order of the keys.
6. The id of a record that I deleted never leads to another record.

## Other rules
- Removing a key that isn't there doesn't count toward `max_removals`.
- A key that's removed and set again goes last.
- Layout numbers aren't consecutive, and only mean something within one store. A record's number only
  changes when its keys do, but a number that no record has any more may be given to other keys.
- `layout_count` includes the empty layout, and those that records only passed through.
- `set` and `remove` drop unused layouts once the layouts' memory has about doubled since the last
  time, and has then grown by 4 MB or has 256 more key lists. The wait is also 16 bytes longer for
  each record, key and key list that the store had at its largest. That one call takes time in
  proportion to the whole store.
- Dropping unused layouts may keep some. Layouts that share their keys' storage with one that's in
  use stay, as do those that lead to it, and those of the store's first key list.
- A hint doesn't speed up a private record, or the lookup of a key that's in none of the layouts.
- Once a private record has had over 128 keys, or 4 KB of them, `keys` and `each` sort its entries
  on each call.
- Lookups are fastest for keys of up to 24 bytes, among the store's first 512 keys and first 32,768
  key lists. The table that does that can take up to 32 MB. Other lookups are only slower.
- Adding or removing a key, or deleting a record, may move the values of up to seven other records,
  so very large values are best kept in a Box.
- `ids` lists records in the order that they were created, until a deleted one's slot is used again.
- A store holds at most 2^32 records, and `create` panics beyond that.
- Its layouts can have up to 2^32 - 1 different keys between them, and `set` panics beyond that.
