// A few neighboring slots, whose records keep their values end to end in one list.
//
// That saves each record an allocation, and lets one that's being filled grow in place. A list of V
// can't have holes, so a change to any other record moves the values that come after it.

import ./tree { Layout }

pub const slots_per_page = 8

// A record with more values or removals than this is kept apart from its page, so that a change
// never moves many values and a slot stays small.
pub const max_packed = 64
pub const max_packed_removals = 253

// These counts of removals mark a slot that has no values in its page. With a variant, a slot would
// be a third larger.
pub const apart = 254
pub const vacant = 255

pub data Slot {
  // Counts the records that have been deleted from this slot.
  generation: u32 = 0,
  // The chain of the record's layout. In a slot that's `apart` it says where the record is instead,
  // and in one that's `vacant` it's the next slot to reuse.
  link: u32 = 0,
  // Where the record's values are. Even if there are none, this isn't past the page's end.
  start: u16 = 0,
  size: u8 = 0,
  removals: u8 = vacant,
}

pub fn Slot.is_packed(self) -> Bool { @removals <= max_packed_removals }
pub fn Slot.is_vacant(self) -> Bool { @removals == vacant }
pub fn Slot.layout(self) -> Layout { Layout { chain: @link, size: @size } }

pub type Page<V: Owned> {
  pub values: List<V>,
  // How many values the list has room for. Left to itself, it would double.
  room: Int,
  pub slots: [Slot; slots_per_page],
}

pub fn Page.new() -> Page<V> {
  Page { values: [], room: 0, slots: [Slot {}; slots_per_page] }
}

pub fn Page.row(self, slot: Slot) -> edit [V] { @values[slot.start..Int(slot.start) + slot.size] }

pub inline fn Page.prefetch(self) {
  for at in 0..@values.size by 2 { @values.prefetch(at) }
}

// Whether `push` can add a value to this slot's record.
pub inline fn Page.can_push(self, slot: Slot) -> Bool {
  slot.is_packed()
    and slot.size < max_packed
    and Int(slot.start) + slot.size == @values.size
    and @values.size < @room
}

pub inline fn Page.push(edit self, place: Int, take value: V) {
  @slots[place].size += 1
  @values.push(value)
}

// Adds a value after a record's others.
pub fn Page.add(edit self, place: Int, take value: V) {
  if @values.size == @room { @reserve(max(slots_per_page, @room / 8)) }
  if @slots[place].size == 0 { @slots[place].start = u16(@values.size) }

  end = Int(@slots[place].start) + @slots[place].size
  if end == @values.size { return @push(place, value) }
  @values.insert(end, value)
  @shift_after(place, 1)
  @slots[place].size += 1
}

pub fn Page.remove(edit self, place: Int, at: Int) -> V {
  @shift_after(place, -1)
  @slots[place].size -= 1
  @values.remove(@slots[place].start + at)
}

// Drops a record's values.
pub fn Page.clear(edit self, place: Int) {
  Slot { start, size, .. } = @slots[place]
  if size == 0 { return }
  @values.remove_range(start, start + size)
  @close_gap(place)
}

// Takes a record's values out.
pub fn Page.take_values(edit self, place: Int) -> List<V> {
  Slot { start, size, .. } = @slots[place]
  if size == 0 { return [] }
  later = @values.split_off(start + size)
  values = @values.split_off(start)
  @values.append(later)
  @close_gap(place)
  values
}

// Updates the slots once a record's values have all gone, and frees the room if little is left.
inline fn Page.close_gap(edit self, place: Int) {
  @shift_after(place, -Int(@slots[place].size))
  @slots[place].size = 0
  if @room > 4 * max(@values.size, slots_per_page) { @trim() }
}

// An empty record may start inside this one, so none is moved to before its start.
inline fn Page.shift_after(edit self, place: Int, distance: Int) {
  start = @slots[place].start
  for edit slot in @slots {
    moved = slot.start + distance * Int(slot.start > start)
    slot.start = u16(max(moved, min(slot.start, start)))
  }
}

// Makes room for at least this many more values.
pub fn Page.reserve(edit self, more: Int) {
  if @values.size + more <= @room { return }
  @room = @values.size + more
  @values.reserve_exact(more)
}

// Frees the spare room, apart from enough for each record to gain a key.
pub fn Page.trim(edit self) {
  room = if @values.is_empty() { 0 } else { @values.size + slots_per_page }
  if @room <= room + room / 8 { return }
  var values = List<V>()
  values.reserve_exact(room)
  values.append(@values.take())

  // The next page of this size is likely to be given the memory that follows.
  for at in room..2 * room by 2 { values.prefetch(at) }
  @values = values
  @room = room
}
