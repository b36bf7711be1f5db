// The terms that a page's claims use.

part of page

pub spec fn Slot.end(self) -> Int { @start + @size }

spec fn Slot.overlaps(self, other: Slot) -> Bool {
  max(@start, other.start) < min(@end(), other.end())
}

pub spec fn Page.record_count(self) -> Int { @slots.count(slot => not slot.is_vacant()) }

pub spec fn Page.values_of(self, place: Int) -> [V] {
  opaque

  claim result.size == (@slots.get(place)?.size else 0)

  if @slots.get(place) is some(slot) { @values[slot.start..slot.end()] } else { [] }
}

// Whether the page differs from an earlier one only in this record's values, and in where each
// record's values start.
pub spec fn Page.changes_only(self, place: Int, earlier: Page<V>) -> Bool {
  every at, slot in @slots {
    slot.generation == earlier.slots[at].generation
      and slot.link == earlier.slots[at].link
      and slot.removals == earlier.slots[at].removals
      and (at == place or identical(@values_of(at), earlier.values_of(at)))
  }
}
