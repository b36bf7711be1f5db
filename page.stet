// A few neighboring slots, whose records keep their values end to end in one list.
//
// That saves each record an allocation, and lets one that's being filled grow in place. A list of V
// can't have holes, so a change to any other record moves the values that come after it.

part proofs/page

import ./contents { are_positions, without_items }
import ./tree { Layout }

pub const slots_per_page = 8

// A record with more values or removals than this is kept apart from its page, so that a change
// never moves many values and a slot stays small.
pub const max_packed = 64
pub const max_packed_removals = 253

// A full page grows by an eighth. There are many pages, so doubling would waste far more.
const growth_divisor = 8

// Deleted records are usually replaced, so their page keeps its room until under a quarter of that
// is used. By then enough values have gone to pay for copying the rest.
const max_room_per_value = 4

// These counts of removals mark a slot that has no values in its page. With a variant, a slot would
// be a third larger.
pub const apart = 254
pub const vacant = 255

pub data Slot {
  // Goes up with each record that's deleted from this slot.
  generation: u32 = 0,
  // The chain of the record's layout. In a slot that's `apart` it says where the record is instead,
  // and in one that's `vacant` it's the next slot to reuse.
  link: u32 = 0,
  // Where the record's values are. Even if there are none, this isn't past the page's end.
  start: u16 = 0,
  size: u8 = 0,
  removals: u8 = vacant,
}

pub fn Slot.is_packed(self) -> Bool { @removals <= max_packed_removals }
pub fn Slot.is_vacant(self) -> Bool { @removals == vacant }
pub fn Slot.layout(self) -> Layout { Layout { chain: @link, size: @size } }

pub type Page<V: Owned> {
  pub readonly values: List<V>,
  // How many values the list has room for. Left to itself, it would double.
  room: Int,
  pub readonly slots: [Slot; slots_per_page],
}
  // Each value belongs to just one record, so neighbors never overlap.
  claim every slot in @slots { slot.start + slot.size <= @values.size }
  claim every i, first in @slots {
    every j, second in @slots { i == j or not first.overlaps(second) }
  }
  claim @values.size == @slots.sum(slot => Int(slot.size))

pub fn Page.new(generation: u32) -> Page<V> {
  Page { values: [], room: 0, slots: [Slot { generation }; slots_per_page] }
}

// Returns a generation that's later than that of any record that has been in the page.
pub fn Page.unused_generation(self) -> u32 {
  claim every slot in @slots { result >= slot.generation + Int(not slot.is_vacant()) }

  var unused: u32 = 0
  for slot in @slots {
    unused = max(unused, slot.generation + u32(not slot.is_vacant()))
  }

  unused
}

pub inline fn Page.is_vacant(self) -> Bool { @slots.all(slot => slot.is_vacant()) }

pub fn Page.values_in(self, slot: Slot) -> edit [V] {
  @values[slot.start..Int(slot.start) + slot.size]
}

pub fn Page.value_at(self, slot: Slot, at: Int) -> edit V { @values[slot.start + at] }

// Starts or ends a record, in a slot that has no values.
internal inline fn Page.reset(edit self, place: Int, slot: Slot) {
  proved require 0 <= place < slots_per_page and @slots[place].size == 0
  proved require slot.size == 0 and slot.start <= @values.size

  @slots[place] = slot
}

pub inline fn Page.set_link(edit self, place: Int, link: u32) { @slots[place].link = link }
pub inline fn Page.count_removal(edit self, place: Int) { @slots[place].removals += 1 }

pub inline fn Page.prefetch(self) {
  for at in 0..@values.size by 2 { @values.prefetch(at) }
}

// Whether `push` can add a value to this slot's record.
pub inline fn Page.can_push(self, slot: Slot) -> Bool {
  slot.is_packed()
    and slot.size < max_packed
    and Int(slot.start) + slot.size == @values.size
    and @values.size < @room
}

internal inline fn Page.push(edit self, place: Int, take value: V) {
  proved require 0 <= place < slots_per_page and @slots[place].end() == @values.size
  proved require @slots[place].size < max_packed
  claim @changes_only(place, old self)
  claim identical(@values_of(place), (old self).values_of(place) + [old value])

  @slots[place].size += 1
  @values.push(value)
}

// Adds a value after a record's others.
internal fn Page.add(edit self, place: Int, take value: V) {
  proved require 0 <= place < slots_per_page and @slots[place].size < max_packed
  claim @changes_only(place, old self)
  claim identical(@values_of(place), (old self).values_of(place) + [old value])

  if @values.size == @room { @reserve(max(slots_per_page, @room / growth_divisor)) }
  if @slots[place].size == 0 { @slots[place].start = u16(@values.size) }

  end = Int(@slots[place].start) + @slots[place].size
  if end == @values.size { return @push(place, value) }
  @values.insert(end, value)
  shift_after(edit @slots, place, 1)
  @slots[place].size += 1
}

internal fn Page.remove(edit self, place: Int, at: Int) -> V {
  proved require 0 <= at < @values_of(place).size
  claim @changes_only(place, old self)
  claim identical(@values_of(place), (old self).values_of(place).without(at))
  claim identical(result, (old self).values_of(place)[at])

  shift_after(edit @slots, place, -1)
  @slots[place].size -= 1
  @values.remove(@slots[place].start + at)
}

// Drops a record's values at these positions, which are given from first to last.
internal fn Page.remove_all(edit self, place: Int, positions: [Int]) {
  proved require 0 <= place < slots_per_page and are_positions(positions, @values_of(place).size)
  claim @changes_only(place, old self)
  claim identical(@values_of(place), without_items((old self).values_of(place), positions))

  spec all = @values_of(place)
  spec var untouched = all.size
  for left, at in reverse positions {
    // The first `untouched` values haven't moved, so the positions that are left are still right.
    invariant @changes_only(place, old self) and untouched == (positions.get(left) else all.size)
    invariant identical(@values_of(place)[..untouched], all[..untouched])
    invariant identical(
      without_items(all[..untouched], positions[..left]) + @values_of(place)[untouched..],
      without_items(all, positions),
    )

    _ = @remove(place, at)
    spec untouched = at
  }
}

// Drops a record's values.
pub fn Page.clear(edit self, place: Int) {
  claim @changes_only(place, old self) and @values_of(place).is_empty()

  Slot { start, size, .. } = @slots[place]
  if size == 0 { return }
  @values.remove_range(start, start + size)
  close_gap(edit @slots, place)
  @trim_if_sparse()
}

// Takes a record's values out.
pub fn Page.take_values(edit self, place: Int) -> List<V> {
  claim @changes_only(place, old self) and @values_of(place).is_empty()
  claim identical(result[..], (old self).values_of(place))

  Slot { start, size, .. } = @slots[place]
  if size == 0 { return [] }
  later = @values.split_off(start + size)
  values = @values.split_off(start)
  @values.append(later)
  close_gap(edit @slots, place)
  @trim_if_sparse()
  values
}

// Gives values to a record that has none.
internal fn Page.put_values(edit self, place: Int, take values: List<V>) {
  proved require 0 <= place < slots_per_page and @slots[place].size == 0
  proved require values.size <= max_packed
  claim @changes_only(place, old self) and identical(@values_of(place), (old values)[..])

  @reserve(values.size)
  @slots[place].start = u16(@values.size)
  @slots[place].size = u8(values.size)
  @values.append(values)
}

// Updates the slots once a record's values have all gone.
inline fn close_gap(edit slots: [Slot; slots_per_page], place: Int) {
  shift_after(edit slots, place, -Int(slots[place].size))
  slots[place].size = 0
}

// An empty record may start inside this one, so none is moved to before its start.
inline fn shift_after(edit slots: [Slot; slots_per_page], place: Int, distance: Int) {
  start = slots[place].start
  for edit slot in slots {
    moved = slot.start + distance * Int(slot.start > start)
    slot.start = u16(max(moved, min(slot.start, start)))
  }
}

inline fn Page.trim_if_sparse(edit self) {
  if @room > max_room_per_value * max(@values.size, slots_per_page) { @trim() }
}

// Makes room for at least this many more values.
pub fn Page.reserve(edit self, more: Int) {
  if @values.size + more <= @room { return }
  @room = @values.size + more
  @values.reserve_exact(more)
}

// Frees the spare room, apart from enough for each record to gain a key.
pub fn Page.trim(edit self) {
  claim identical(@values, old @values)

  room = if @values.is_empty() { 0 } else { @values.size + slots_per_page }

  // One step of growth is left alone, or a page that had just grown would be copied straight back.
  if @room <= room + room / growth_divisor { return }
  var values = List<V>()
  values.reserve_exact(room)
  values.append(@values.take())

  // The next page of this size is likely to be given the memory that follows.
  for at in room..2 * room by 2 { values.prefetch(at) }
  @values = values
  @room = room
}
