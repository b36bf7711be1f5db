// Gives each key of the shared layouts a number, so that its text is kept and compared only once.

pub type KeyId = u32

// Three words of a key, which tell it from every other key of up to `max_exact_size` bytes.
pub data Digest { head: u64, middle: u64, tail: u64, size: Int }

const max_exact_size = 24

// The words overlap where they have to, so that none is read a byte at a time.
pub inline fn Digest.of(key: [u8]) -> Digest {
  size = key.size
  if size >= 8 {
    middle = key.load_le64((size - 8) / 2)
    return Digest { head: key.load_le64(0), middle, tail: key.load_le64(size - 8), size }
  }

  head: u64 = if size >= 4 {
    u64(key.load_le32(0)) | u64(key.load_le32(size - 4)) << 32
  } else if size > 0 {
    u64(key[0]) | u64(key[size / 2]) << 8 | u64(key[size - 1]) << 16
  } else {
    0
  }

  Digest { head, middle: 0, tail: 0, size }
}

// The high bits are the best mixed.
inline fn Digest.hash(self) -> u64 {
  (@head +% u64.wrap(@size)) *% 0x9e37_79b9_7f4a_7c15
    +% @middle *% 0xc2b2_ae3d_27d4_eb4f
    +% @tail *% 0xd6e8_feb8_6659_fd93
}

pub fn hash(key: [u8]) -> u64 {
  var sum = Digest.of(key).hash()
  if key.size <= max_exact_size { return sum }
  for at in 8..key.size - 8 by 8 {
    sum = (sum.rotate_left(29) ^ key.load_le64(at)) *% 0x9e37_79b9_7f4a_7c15
  }

  sum
}

type Entry {
  // This is `no_digest` if the key is too long for one to identify it, or if the entry is vacant.
  digest: Digest,
  // This is for positions.stet. It's here so that a lookup reads only one entry.
  column: List<u16> = [],
  text: Text,
  uses: u32 = 0,
  is_vacant: Bool = false,
}

const no_digest = Digest { head: 0, middle: 0, tail: 0, size: -1 }

fn entry_digest(key: Str) -> Digest {
  if key.size <= max_exact_size { Digest.of(key) } else { no_digest }
}

const no_key = u32.max_value()

// Keys come from outside, and anyone can work out which have the same hash. So a lookup tries only
// this many buckets, and the keys that don't fit in those go in a Map, which can't be flooded.
const max_probes = 8

const min_buckets = 32

pub type Dictionary {
  entries: List<Entry>,
  vacant: List<KeyId>,
  buckets: List<KeyId>,
  crowded_out: Map<Text, KeyId>,
}
  claim @buckets.size >= min_buckets
  claim every id in @buckets { id == no_key or id < @entries.size }
  claim every id in @vacant { id < @entries.size and @entries[id].is_vacant }
  claim @vacant.all_distinct(id => id)
  claim @crowded_out.all((_, id) => id < @entries.size)

pub fn Dictionary.new() -> Dictionary {
  Dictionary {
    entries: [],
    vacant: [],
    buckets: List.filled(min_buckets, no_key),
    crowded_out: Map(),
  }
}

pub fn Dictionary.text(self, id: KeyId) -> Str { @entries[id].text }

pub fn Dictionary.column(self, id: KeyId) -> edit List<u16> { @entries[id].column }

// Whether the digest alone shows that this is its key's number. Any number may be asked about.
pub inline fn Dictionary.matches(self, id: KeyId, digest: Digest) -> Bool {
  own = (@entries.get(id) else return false).digest
  own.head == digest.head
    and own.size == digest.size
    and own.tail == digest.tail
    and own.middle == digest.middle
}

// Whether this is the key's number. Any number may be asked about.
pub inline fn Dictionary.is_id_of(self, id: KeyId, key: Str, digest: Digest) -> Bool {
  if @matches(id, digest) { return true }
  key.size > max_exact_size and @entries.get(id) is some(entry) and entry.text == key
}

// Finds most keys by their digest alone. If it returns none, ask `search`.
pub inline fn Dictionary.quick_find(self, digest: Digest) -> KeyId? {
  home = @home(digest.hash())
  first = @buckets[home]
  if @matches(first, digest) { return first }
  second = @buckets[home + 1]
  if @matches(second, digest) { second } else { none }
}

pub inline fn Dictionary.find(self, key: Str, digest: Digest) -> KeyId? {
  @quick_find(digest) else @search(key)
}

fn Dictionary.search(self, key: Str) -> KeyId? {
  home = @home(hash(key))
  for id in @buckets[home..home + max_probes] {
    if id == no_key { return none }
    if @entries[id].text == key { return id }
  }

  try @crowded_out.get(key)
}

// The first bucket that a key may be in.
inline fn Dictionary.home(self, key_hash: u64) -> Int {
  Int(key_hash.mul_high(u64(@buckets.size - max_probes)))
}

// Numbers a key that isn't here yet. It stays until a `drop_unused` finds that it has no uses.
pub fn Dictionary.add(edit self, key: Str) -> KeyId {
  if 4 * @entries.size >= @buckets.size { @rehash(4 * @buckets.size) }

  entry = Entry { digest: entry_digest(key), text: key }
  var id = u32(@entries.size)
  if @vacant.pop() is some(vacant) {
    id = vacant
    @entries[id] = entry
  } else {
    @entries.push(entry)
  }

  @place(id)
  id
}

pub fn Dictionary.add_use(edit self, id: KeyId) { @entries[id].uses += 1 }
pub fn Dictionary.remove_use(edit self, id: KeyId) { @entries[id].uses -= 1 }

// Frees the keys that have no uses, so that their numbers can go to others.
pub fn Dictionary.drop_unused(edit self) {
  vacant_before = @vacant.size
  for id, edit entry in @entries {
    if entry.uses > 0 or entry.is_vacant { continue }
    entry = Entry { digest: no_digest, text: "", is_vacant: true }
    @vacant.push(u32(id))
  }

  if @vacant.size > vacant_before { @rehash(@buckets.size) }
}

fn Dictionary.rehash(edit self, bucket_count: Size) {
  require bucket_count >= min_buckets

  @buckets = List.filled(bucket_count, no_key)
  @crowded_out.clear()
  for id in 0..@entries.size {
    if not @entries[id].is_vacant { @place(u32(id)) }
  }
}

fn Dictionary.place(edit self, id: KeyId) {
  home = @home(hash(@entries[id].text))
  for at in home..home + max_probes {
    if @buckets[at] != no_key { continue }
    @buckets[at] = id
    return
  }

  @crowded_out.set(@entries[id].text, id)
}

// Whether a key has this number, and is found by it.
pub spec fn Dictionary.has(self, id: KeyId) -> Bool {
  entry = @entries.get(id) else return false
  @find(entry.text, Digest.of(entry.text)) == id
}

// Whether every key has the right digest and can be found, and `is_right` accepts its column.
pub spec fn Dictionary.is_valid(self, is_right: fn(KeyId, [u16]) -> Bool) -> Bool {
  every id, entry in @entries {
    is_right(u32(id), entry.column)
      and if entry.is_vacant {
        entry.digest == no_digest
      } else {
        entry.digest == entry_digest(entry.text) and @has(u32(id))
      }
  }
}
