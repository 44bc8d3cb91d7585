// A part of a table is the keys whose tags are in some range. Peers on every version have to agree
// on the parts and their bytes, so none of that may ever change.
//
// Stronger keys have earlier homes, so a part's keys are close together and already in order, apart
// from those that wrapped around. To put those in order too, this module goes by places and not by
// slots. The places go around the table twice, and a key that wrapped is on the second lap.

import xxh
import ./slots { Slots, empty_tag, home_in, to_array }

pub const max_parts = 1 << 16

// A part's bytes begin with the number of its units.
pub const count_size = 4

pub type Part { strongest: u32, weakest: u32 } where weakest > empty_tag

pub fn Part.new(number: Size, parts: Size) -> Part {
  require number < parts <= max_parts

  Part {
    strongest: u32(0xffff_ffff - tags_before(number, parts)),
    weakest: u32(max((1 << 32) - tags_before(number + 1, parts), 1)),
  }
}

// How many tags belong to the parts before this one.
fn tags_before(number: Size, parts: Size) -> Int {
  require number <= parts, 1 <= parts <= max_parts

  (number * (1 << 32) + parts - 1) / parts
}

pub inline fn Part.has(self, tag: u32) -> Bool { @weakest <= tag <= @strongest }

// What's left of the part without the tags that are stronger than this one.
pub inline fn Part.from(self, tag: u32) -> Part { Part { ..self, strongest: tag } }

pub inline fn size_of<key_size, value_size>(unit_count: u32) -> Size {
  count_size + Int(unit_count) * (key_size + value_size)
}

// The key and the value of a unit in a part's bytes.
pub inline fn unit_in<key_size, value_size>(
  bytes: [u8],
  index: Size,
) -> ([u8; key_size], [u8; value_size]) {
  require count_size + (index + 1) * (key_size + value_size) <= bytes.size

  unit = bytes[count_size + index * (key_size + value_size)..][..key_size + value_size]
  (to_array(unit[..key_size]), to_array(unit[key_size..]))
}

pub fn Part.count_in<key_size, value_size>(self, slots: Slots<key_size, value_size>) -> Size {
  (first, end) = @places_in(slots)
  var count = 0
  for place in first..end { count += Int(@is_at(slots, place)) }
  count
}

pub fn Part.strongest_slot<key_size, value_size>(
  self,
  slots: Slots<key_size, value_size>,
) -> Size? {
  (first, end) = @places_in(slots)
  for place in first..end {
    if @is_at(slots, place) { return slot_of(slots.count, place) }
  }

  none
}

// Fills the space, which is exactly as long as the part's bytes.
pub fn Part.write<key_size, value_size>(
  self,
  slots: Slots<key_size, value_size>,
  edit space: [u8],
) {
  (first, end) = @places_in(slots)
  var count = 0
  for place in first..end {
    if @is_at(slots, place) {
      start = count_size + count * (key_size + value_size)
      space[start..start + key_size + value_size].copy_from(
        slots.unit_at(slot_of(slots.count, place))
      )
      count += 1
    }
  }

  space.store_le32(0, u32(count))
}

// The hash of the bytes that `write` would give, with no space to put them in.
pub fn Part.checksum<key_size, value_size>(self, slots: Slots<key_size, value_size>) -> u64 {
  (first, end) = @places_in(slots)
  var hash = xxh.Xxh64.new()
  hash.add(u32(@count_in(slots)).le_bytes())
  for place in first..end {
    if @is_at(slots, place) { hash.add(slots.unit_at(slot_of(slots.count, place))) }
  }

  hash.digest()
}

// A range of places that has all of the part's keys. None of them was pushed past a weaker tag.
fn Part.places_in<key_size, value_size>(self, slots: Slots<key_size, value_size>) -> (Size, Size) {
  first = home_in(slots.count, @strongest)
  for end in home_in(slots.count, @weakest)..2 * slots.count {
    if slots.tag_at(slot_of(slots.count, end)) < @weakest { return (first, end) }
  }

  (first, 2 * slots.count)
}

// Whether one of the part's keys is at this place.
inline fn Part.is_at<key_size, value_size>(
  self,
  slots: Slots<key_size, value_size>,
  place: Size,
) -> Bool {
  require place < 2 * slots.count

  slot = slot_of(slots.count, place)
  tag = slots.tag_at(slot)
  has_wrapped = slot < home_in(slots.count, tag)
  @has(tag) and has_wrapped == (place >= slots.count)
}

inline fn slot_of(count: Size, place: Size) -> Size {
  if place < count { place } else { place - count }
}
