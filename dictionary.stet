// Gives each key of the shared layouts a number, so that its text is kept and compared only once.

part proofs/dictionary

pub type KeyId = u32

// Three words of a key, which tell it from every other key of up to `max_exact_size` bytes.
pub data Digest { head: u64, middle: u64, tail: u64, size: Int }

const max_exact_size = 24

// The words overlap where they have to, so that none is read a byte at a time.
pub inline fn Digest.of(key: [u8]) -> Digest {
  claim result.size == key.size

  size = key.size
  if size >= 8 {
    middle = key.load_le64((size - 8) / 2)
    return Digest { head: key.load_le64(0), middle, tail: key.load_le64(size - 8), size }
  }

  head: u64 = if size >= 4 {
    u64(key.load_le32(0)) | u64(key.load_le32(size - 4)) << 32
  } else if size > 0 {
    u64(key[0]) | u64(key[size / 2]) << 8 | u64(key[size - 1]) << 16
  } else {
    0
  }

  Digest { head, middle: 0, tail: 0, size }
}

// The high bits are the best mixed.
inline fn Digest.hash(self) -> u64 {
  (@head +% u64.wrap(@size)) *% 0x9e37_79b9_7f4a_7c15
    +% @middle *% 0xc2b2_ae3d_27d4_eb4f
    +% @tail *% 0xd6e8_feb8_6659_fd93
}

pub fn hash(key: [u8]) -> u64 {
  claim never panics
  claim terminates

  var sum = Digest.of(key).hash()
  if key.size <= max_exact_size { return sum }
  for at in 8..key.size - 8 by 8 {
    sum = (sum.rotate_left(29) ^ key.load_le64(at)) *% 0x9e37_79b9_7f4a_7c15
  }

  sum
}

type Entry {
  // This is `no_digest` if the key is too long for one to identify it, or if the entry is vacant.
  digest: Digest,
  // This is for positions.stet. It's here so that a lookup reads only one entry.
  column: List<u16> = [],
  text: Text,
  uses: u32 = 0,
  is_vacant: Bool = false,
}

// Roughly the memory that a key needs besides its text, and that a chain needs to have the key.
const bytes_per_key = 128
const bytes_per_use = 32

const no_digest = Digest { head: 0, middle: 0, tail: 0, size: -1 }

fn entry_digest(key: Str) -> Digest {
  if key.size <= max_exact_size { Digest.of(key) } else { no_digest }
}

const no_key = u32.max_value()

// Keys come from outside, and anyone can work out which have the same hash. So a lookup tries only
// this many buckets, and the keys that don't fit in those go in a Map, which can't be flooded.
const max_probes = 8

const min_buckets = 32

// At most a quarter of the buckets have keys, so that most keys are in the first that they try.
const min_buckets_per_key = 4

// Old names may take another sixteenth. That hardly lengthens a search, and is enough renames to
// pay for the rehash that clears them.
const min_buckets_per_stale = 16

// Leads from a key to its number.
type Lookup {
  buckets: List<KeyId>,
  crowded_out: Map<Text, KeyId>,
  // At most this many buckets are still taken by a key's old name.
  stale_buckets: Size = 0,
}

pub type Dictionary {
  entries: List<Entry>,
  vacant: List<KeyId>,
  lookup: Lookup,
  // An estimate of the memory that the keys and their uses take.
  pub readonly bytes: Int,
}
  claim @bytes == @entries.sum(entry => entry.bytes())
  claim @lookup.buckets.size >= min_buckets and @entries.size <= no_key
  claim every entry in @entries {
    if entry.is_vacant {
      entry.digest == no_digest and entry.text == "" and entry.uses == 0
    } else {
      entry.digest == entry_digest(entry.text)
    }
  }
  claim every id in @vacant { id < @entries.size and @entries[id].is_vacant }
  claim @vacant.all_distinct(id => id)
  claim has_distinct_keys(@entries)
  // A search meets only the numbers of keys, and always reaches its own.
  claim @lookup.has_only_keys(@entries)
  claim every id, entry in @entries { entry.is_vacant or @lookup.reaches(entry.text, id) }

pub fn Dictionary.new() -> Dictionary {
  claim every id: KeyId {
    not result.has(id) and result.uses(id) == 0 and result.cells(id) == []
  }

  Dictionary {
    entries: [],
    vacant: [],
    lookup: Lookup { buckets: List.filled(min_buckets, no_key), crowded_out: Map() },
    bytes: 0,
  }
}

pub fn Dictionary.text(self, id: KeyId) -> Str { @entries[id].text }

// Every key's number is below this.
pub fn Dictionary.id_limit(self) -> Size { @entries.size }

pub fn Dictionary.column(self, id: KeyId) -> edit List<u16> { @entries[id].column }

// Whether the digest alone shows that this is its key's number. Any number may be asked about.
pub inline fn Dictionary.matches(self, id: KeyId, digest: Digest) -> Bool {
  own = (@entries.get(id) else return false).digest
  own.head == digest.head
    and own.size == digest.size
    and own.tail == digest.tail
    and own.middle == digest.middle
}

// Whether this is the key's number. Any number may be asked about.
pub inline fn Dictionary.is_id_of(self, id: KeyId, key: Str, digest: Digest) -> Bool {
  claim if digest == Digest.of(key) { result == @numbers(id, key) }

  proof match_is_right(self, id, key)
  if @matches(id, digest) { return true }
  key.size > max_exact_size and @entries.get(id) is some(entry) and entry.text == key
}

// Finds most keys by their digest alone. If it returns none, ask `search`.
pub inline fn Dictionary.quick_find(self, digest: Digest) -> KeyId? {
  claim if result is some(id) { @matches(id, digest) }

  home = home_of(digest.hash(), @lookup.buckets.size)
  first = @lookup.buckets[home]
  if @matches(first, digest) { return first }
  second = @lookup.buckets[home + 1]
  if @matches(second, digest) { second } else { none }
}

pub inline fn Dictionary.find(self, key: Str, digest: Digest) -> KeyId? {
  claim if digest == Digest.of(key) and result is some(id) { @numbers(id, key) }
  claim if result is none { @lacks(key) }

  proof if @quick_find(digest) is some(id) { match_is_right(self, id, key) }
  @quick_find(digest) else @search(key)
}

fn Dictionary.search(self, key: Str) -> KeyId? {
  claim if result is some(id) { @numbers(id, key) } else { @lacks(key) }

  home = home_of(hash(key), @lookup.buckets.size)
  for id in @lookup.buckets[home..home + max_probes] {
    if id == no_key { return none }
    if @entries[id].text == key { return id }
  }

  try @lookup.crowded_out.get(key)
}

// The first bucket that a key may be in.
inline fn home_of(key_hash: u64, bucket_count: Size) -> Int {
  require bucket_count >= min_buckets
  claim 0 <= result <= bucket_count - max_probes

  Int(key_hash.mul_high(u64(bucket_count - max_probes)))
}

// Numbers a key that isn't here yet. It stays until a `drop_unused` finds that it has no uses.
internal fn Dictionary.add(edit self, key: Str) -> KeyId {
  proved require @lacks(key)
  claim @numbers(result, key) and not (old self).has(result)
  claim every id: KeyId { id == result or @key(id) == (old self).key(id) }
  claim every id: KeyId {
    @uses(id) == if id == result { 0 } else { (old self).uses(id) }
  }

  claim every id: KeyId {
    @cells(id) == if id == result { [] } else { (old self).cells(id) }
  }

  if min_buckets_per_key * @entries.size >= @lookup.buckets.size {
    @lookup.rehash(@entries, 4 * @lookup.buckets.size)
  }

  entry = Entry { digest: entry_digest(key), text: key }
  var id = u32(@entries.size)
  if @vacant.pop() is some(vacant) {
    id = vacant
    @entries[id] = entry
  } else {
    if id == no_key { panic("a store's layouts can't have 2^32 different keys") }
    @entries.push(entry)
  }

  @bytes += bytes_per_key + key.size
  @lookup.place(@entries, id)
  id
}

// Gives a key's number to a key that isn't here yet, along with its uses and its column.
internal fn Dictionary.rename(edit self, id: KeyId, new_key: Str) {
  proved require @has(id) and @lacks(new_key)
  claim @numbers(id, new_key)
  claim every other: KeyId { other == id or @key(other) == (old self).key(other) }
  claim every other: KeyId {
    @uses(other) == (old self).uses(other) and @cells(other) == (old self).cells(other)
  }

  edit entry = @entries[id]
  @lookup.crowded_out.swap_remove(entry.text)
  @bytes += new_key.size - entry.text.size
  entry.digest = entry_digest(new_key)
  entry.text = new_key

  // Emptying the old name's bucket would hide the keys after it, so it waits for a rehash.
  @lookup.stale_buckets += 1
  if min_buckets_per_stale * @lookup.stale_buckets < @lookup.buckets.size {
    @lookup.place(@entries, id)
  } else {
    @lookup.rehash(@entries, @lookup.buckets.size)
  }
}

internal fn Dictionary.add_use(edit self, id: KeyId) {
  proved require @has(id)

  @entries[id].uses += 1
  @bytes += bytes_per_use
}

pub fn Dictionary.remove_use(edit self, id: KeyId) {
  @entries[id].uses -= 1
  @bytes -= bytes_per_use
}

// Frees the keys that have no uses, so that their numbers can go to others.
pub fn Dictionary.drop_unused(edit self) {
  claim every id: KeyId {
    @key(id) == if @uses(id) > 0 { (old self).key(id) } else { none }
  }

  claim every id: KeyId { @uses(id) == (old self).uses(id) }
  claim every id: KeyId {
    @cells(id) == (old self).cells(id) or (@uses(id) == 0 and @cells(id) == [])
  }

  vacant_before = @vacant.size
  for id, edit entry in @entries {
    if entry.uses > 0 or entry.is_vacant { continue }
    @bytes -= bytes_per_key + entry.text.size
    entry = Entry { digest: no_digest, text: "", is_vacant: true }
    @vacant.push(u32(id))
  }

  if @vacant.size > vacant_before { @lookup.rehash(@entries, @lookup.buckets.size) }
}

// Places every key afresh, which leaves no bucket stale.
fn Lookup.rehash(edit self, entries: [Entry], bucket_count: Size) {
  require bucket_count >= min_buckets
  proved require entries.size <= no_key and has_distinct_keys(entries)
  claim @buckets.size == bucket_count and @has_only_keys(entries)
  claim every id, entry in entries { entry.is_vacant or @reaches(entry.text, id) }

  @buckets = List.filled(bucket_count, no_key)
  @crowded_out.clear()
  @stale_buckets = 0
  for id in 0..entries.size {
    if not entries[id].is_vacant { @place(entries, u32(id)) }
  }
}

fn Lookup.place(edit self, entries: [Entry], id: KeyId) {
  proved require @buckets.size >= min_buckets and @has_only_keys(entries)
  proved require id < entries.size <= no_key and not entries[id].is_vacant
  claim @has_only_keys(entries) and @reaches(entries[id].text, id)
  claim every other, entry in entries {
    if entry.text != entries[id].text and (old self).reaches(entry.text, other) {
      @reaches(entry.text, other)
    }
  }

  home = home_of(hash(entries[id].text), @buckets.size)
  for at in home..home + max_probes {
    if @buckets[at] != no_key { continue }
    @buckets[at] = id
    return
  }

  @crowded_out.set(entries[id].text, id)
}
