// Gives each key of the shared layouts a number, so that its text is kept and compared only once.

import hint

pub type KeyId = u32

// Three words of a key, which tell it from every other key of up to `max_exact_size` bytes.
pub data Digest { head: u64, middle: u64, tail: u64, size: Int }

const max_exact_size = 24

// The words overlap where they have to, so that none is read a byte at a time.
pub inline fn Digest.of(key: [u8]) -> Digest {
  size = key.size
  if size >= 8 {
    middle = key.load_le64((size - 8) / 2)
    return Digest { head: key.load_le64(0), middle, tail: key.load_le64(size - 8), size }
  }

  head: u64 = if size >= 4 {
    u64(key.load_le32(0)) | u64(key.load_le32(size - 4)) << 32
  } else if size > 0 {
    u64(key[0]) | u64(key[size / 2]) << 8 | u64(key[size - 1]) << 16
  } else {
    0
  }

  Digest { head, middle: 0, tail: 0, size }
}

pub inline fn hash(key: [u8], digest: Digest) -> u32 {
  middle = if key.size <= max_exact_size { digest.middle } else { hash_of_middle(key) }
  sum = (digest.head +% u64(key.size)) *% 0x9e37_79b9_7f4a_7c15
    +% middle *% 0xc2b2_ae3d_27d4_eb4f
    +% digest.tail *% 0x1656_67b1_9e37_79f9

  u32(((sum ^ sum >> 32) *% 0xd6e8_feb8_6659_fd93) >> 32)
}

// Covers the bytes of a long key that are between its head and its tail.
fn hash_of_middle(key: [u8]) -> u64 {
  hint.no_inline()
  var sum: u64 = 0
  for at in 8..key.size - 8 by 8 {
    sum = (sum.rotate_left(29) ^ key.load_le64(at)) *% 0x9e37_79b9_7f4a_7c15
  }

  sum
}

// A vacant entry has no uses, and a digest that no key has.
type Entry { digest: Digest, text: Text, hash: u32, uses: u32 }

const no_digest = Digest { head: 0, middle: 0, tail: 0, size: -1 }
const no_key = u32.max_value()

// Keys come from outside, and anyone can work out which have the same hash. So a lookup tries only
// this many buckets, and the keys that don't fit in those go in a Map, which can't be flooded.
const max_probes = 8

const min_buckets = 16

pub type Dictionary {
  entries: List<Entry>,
  vacant: List<KeyId>,
  buckets: List<KeyId>,
  crowded_out: Map<Text, KeyId>,
}
  tested claim @buckets.size >= min_buckets and @buckets.size.is_power_of_two()

pub fn Dictionary.new() -> Dictionary {
  Dictionary {
    entries: [],
    vacant: [],
    buckets: List.filled(min_buckets, no_key),
    crowded_out: Map(),
  }
}

pub fn Dictionary.text(self, id: KeyId) -> Str { @entries[id].text }

// Whether this is the key's number. Any number may be asked about.
pub inline fn Dictionary.is_id_of(self, id: KeyId, key: Str, digest: Digest) -> Bool {
  entry = @entries.get(id) else return false
  entry.digest.size == digest.size
    and entry.digest.head == digest.head
    and entry.digest.middle == digest.middle
    and entry.digest.tail == digest.tail
    and (digest.size <= max_exact_size or entry.text == key)
}

pub inline fn Dictionary.find(self, key: Str, digest: Digest) -> KeyId? {
  key_hash = hash(key, digest)
  id = @buckets[@bucket(key_hash, 0)]
  if @is_id_of(id, key, digest) { id } else { @search(key, key_hash) }
}

fn Dictionary.bucket(self, key_hash: u32, probe: Int) -> Int {
  (Int(key_hash) + probe) & (@buckets.size - 1)
}

fn Dictionary.search(self, key: Str, key_hash: u32) -> KeyId? {
  hint.no_inline()
  for probe in 0..max_probes {
    id = @buckets[@bucket(key_hash, probe)]
    if id == no_key { return none }
    if @entries[id].hash == key_hash and @entries[id].text == key { return id }
  }

  try @crowded_out.get(key)
}

// Numbers a key that isn't here yet. It stays until a `drop_unused` finds that it has no uses.
pub fn Dictionary.add(edit self, key: Str, digest: Digest) -> KeyId {
  if 4 * @entries.size >= @buckets.size { @rehash(2 * @buckets.size) }

  entry = Entry { digest, text: key, hash: hash(key, digest), uses: 0 }
  var id = u32(@entries.size)
  if @vacant.pop() is some(vacant) {
    id = vacant
    @entries[id] = entry
  } else {
    @entries.push(entry)
  }

  @place(id)
  id
}

pub fn Dictionary.add_use(edit self, id: KeyId) { @entries[id].uses += 1 }
pub fn Dictionary.remove_use(edit self, id: KeyId) { @entries[id].uses -= 1 }

// Frees the keys that have no uses, so that their numbers can go to others.
pub fn Dictionary.drop_unused(edit self) {
  vacant_before = @vacant.size
  for id, edit entry in @entries {
    if entry.uses > 0 or entry.digest == no_digest { continue }
    entry = Entry { digest: no_digest, text: "", hash: 0, uses: 0 }
    @vacant.push(u32(id))
  }

  if @vacant.size > vacant_before { @rehash(@buckets.size) }
}

fn Dictionary.rehash(edit self, bucket_count: Size) {
  require bucket_count >= min_buckets, bucket_count.is_power_of_two()

  @buckets = List.filled(bucket_count, no_key)
  @crowded_out.clear()
  for id in 0..@entries.size {
    if @entries[id].digest != no_digest { @place(u32(id)) }
  }
}

fn Dictionary.place(edit self, id: KeyId) {
  for probe in 0..max_probes {
    at = @bucket(@entries[id].hash, probe)
    if @buckets[at] != no_key { continue }
    @buckets[at] = id
    return
  }

  @crowded_out.set(@entries[id].text, id)
}

// Whether a key has this number, and is found by it.
pub spec fn Dictionary.has(self, id: KeyId) -> Bool {
  entry = @entries.get(id) else return false
  @find(entry.text, Digest.of(entry.text)) == id
}
