# Notes

## Rules that must always hold
1. I read back the last value that I stored under a key. A change to one key or one record leaves all
   the others alone, and a drop takes only the keys that I named.
2. My keys stay in the order that I added them.
3. Shared records with the same keys in the same order use one layout, however they came by them.
4. A hint never changes an answer, however stale it is and whichever store it was used with before.
5. Switching to a private table, or back to a shared layout, keeps every value and the order of the
   keys.
6. The id of a record that I deleted, singly or by emptying the store, never leads to another record.
7. A renamed key keeps its place and its value, and overwrites no other. A rename that's refused
   changes no record at all.
8. An emptied store has the same limits and no records, and none of the old keys or values turns up in
   a record that I create afterward.
9. The package never stops my program's release, whichever calls I make and whatever my values are.
10. However many renames and drops I make, the store's memory stays in proportion to the most that its
    records have held at once.
11. Once unused layouts are freed, there are at most 1 + (L + 1) × K layouts, where the shared records
    have L key lists, and K is `max_keys`.

## Other rules
These are the ones that neither SPEC.md nor README.md gives.

### Answers
- Each removal counts toward `max_removals`, whichever key it takes, unless the key wasn't there.
- A key that's removed and set again goes last.
- Renaming a key to itself changes nothing, but the record counts as renamed.
- A record that's left with no keys is still a record, and `key_lists` gives its empty list.
- `ids` only leaves the order in which records were created once a deleted one's slot is used again.
- `layout_count` includes the empty layout, and those that records only passed through.

### Time and memory
- A rename everywhere adds no layouts if no layout has the new name, not even an unused one.
- A drop everywhere also frees the spare room of shared records that lose no key, such as what
  `create(capacity)` set aside. A private record may keep about twice the room that it needs.
- Each call that can add layouts drops the unused ones once the layouts' memory has about doubled
  since the last time, and has then grown by 4 MB or has 256 more key lists. The wait is also 16 bytes
  longer for each record, key and key list that the store had at its largest, since it was last
  emptied.
- A hint doesn't speed up a private record, or the lookup of a key that's in none of the layouts.
- Lookups are fastest for keys of up to 24 bytes, among the store's first 512 keys and first 32,768
  key lists. The table that does that can take up to 32 MB. Other lookups are only slower.
- Once a private record has had over 128 keys, or 4 KB of them, `keys` and `each` sort its entries
  on each call.
- Adding, removing or dropping a key, or deleting a record or sharing it again, may move the values
  of up to seven other records, so very large values are best kept in a Box.

### The largest store
- A store holds at most 2^32 records, and `create` panics beyond that. A slot that has run out of its
  2^32 generations isn't used again, and once the store is emptied, nor are its seven neighbors.
- Its layouts can have up to 2^32 - 1 different keys between them, and `set` panics beyond that.
