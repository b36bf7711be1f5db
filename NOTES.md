# Notes

## Open questions
SPEC.md leaves these open. Each has the answer that the package gives today.
- **How large is "too large"?** More than 64 keys. `Options.max_keys` changes that.
- **How often is "too often"?** More than 4 removals since a record was created or shared again,
  whichever keys they take. `Options.max_removals` changes that.
- **What is a key?** Any text, compared byte for byte. The empty text is a key too.

## Rules that must always hold
1. I read back the last value that I stored under a key, and a change to one key or one record
   leaves all the others alone.
2. My keys stay in the order that I added them, and one that I rename keeps its place.
3. Shared records with the same keys in the same order use one layout, however they came by them.
4. A hint never changes an answer, however stale it is and whichever store it was used with before.
5. Switching to a private table keeps every value and the order of the keys.
6. The id of a record that I deleted, singly or by emptying the store, never leads to another record.
7. A rename never loses, overwrites or moves a value, and one that's refused changes no record at all.
8. A drop takes only the keys that I named.
9. Sharing a record again keeps every value and the order of the keys.
10. An emptied store has no records, and none of the old keys or values turns up in a record that I
    create afterward.
11. Emptying a store never changes its limits.
12. The package never stops my program's release, whichever calls I make and whatever my values are.
13. However many renames and drops I make, the store's memory stays in proportion to the most that its
    records have held at once.
14. Once unused layouts are freed, there are at most 1 + (L + 1) × K layouts, where the shared records
    have L key lists, and K is `max_keys`.

## Other rules
- Removing a key that isn't there doesn't count toward `max_removals`.
- A key that's removed and set again goes last.
- The key lists cover shared and private records together, and include the empty list. The one with
  most records is first, and a tie goes to the one whose first record is earlier in `ids`.
- A rename is missing if the record lacks the old key, else taken if another of its keys has the new
  name, else done. Renaming a key to itself changes nothing, but the record counts as renamed.
- A rename everywhere is refused if it's taken in any record, and gives the first such id in `ids`.
- A drop everywhere drops the values at once, and counts the records that lost a key. A record that's
  left with no keys is still a record.
- Renames and drops never count toward `max_removals`, and never switch a record either way.
- A private record is only shared again when I ask, and if it's within `max_keys`. Its count of
  removals then starts from zero. One that's already shared keeps its count.
- Renaming a key in a deleted record, or sharing it again, panics as `set` does.
- Emptying a store drops its values at once, counts the records that it deleted, and frees every key
  and every layout but the empty one, even if there were no records. The store is then as small and as
  fast as a new one, and lists its records and drops unused layouts as a new one would.
- Layout numbers aren't consecutive, and only mean something within one store. A record's number only
  changes when its keys do, but a number that no record has any more may be given to other keys.
  A rename everywhere may leave the number as it was.
- A rename everywhere to a name that no layout has, even an unused one, adds no layouts.
- A drop everywhere also frees the spare room of shared records that lose no key, such as what
  `create(capacity)` set aside. A private record may keep about twice the room that it needs.
- `layout_count` includes the empty layout, and those that records only passed through.
- Each call that can add layouts drops the unused ones once the layouts' memory has about doubled
  since the last time, and has then grown by 4 MB or has 256 more key lists. The wait is also 16 bytes
  longer for each record, key and key list that the store had at its largest, since it was last
  emptied. That one call takes time in proportion to the whole store.
- A hint doesn't speed up a private record, or the lookup of a key that's in none of the layouts.
- Once a private record has had over 128 keys, or 4 KB of them, `keys` and `each` sort its entries
  on each call.
- Lookups are fastest for keys of up to 24 bytes, among the store's first 512 keys and first 32,768
  key lists. The table that does that can take up to 32 MB. Other lookups are only slower.
- Adding, removing or dropping a key, or deleting a record or sharing it again, may move the values
  of up to seven other records, so very large values are best kept in a Box.
- `ids` lists records in the order that they were created, until a deleted one's slot is used again.
- A store holds at most 2^32 records, and `create` panics beyond that. A slot that has run out of its
  2^32 generations isn't used again, and once the store is emptied, nor are its seven neighbors.
- Its layouts can have up to 2^32 - 1 different keys between them, and `set` panics beyond that.
