// A part of a table is the keys whose tags are in some range. Peers on every version have to agree
// on the parts and their bytes, so none of that may ever change.
//
// Stronger keys have earlier homes, so a part's keys are close together and already in order, apart
// from those that wrapped around. To put those in order too, this module goes by places and not by
// slots. The places go around the table twice, and a key that wrapped is on the second lap.

part proofs/places, proofs/encoding, proofs/questions, proofs/removal

import xxh
import ./layout { Cell, home, is_in_order }
import ./order { Order }
import ./slots { Slots, empty_tag, home_in, to_array }

pub const max_parts = 1 << 16

// `remove_where` views a large table as more parts than a game may, one for each turn of an order.
const max_turns = 1 << 28

// A part's bytes begin with the number of its units.
pub const count_size = 4

pub type Part { strongest: u32, weakest: u32 } where empty_tag < weakest <= strongest

pub fn Part.new(number: Size, parts: Size) -> Part {
  require number < parts <= max_turns
  claim every tag: u32 {
    result.has(tag) == (tag != empty_tag and part_of(tag, parts) == number)
  }

  // A part's tags run from where it starts to where the next one does.
  prove every tag: u32 {
    (part_of(tag, parts) == number)
      == (tags_before(number, parts) <= 0xffff_ffff - Int(tag) < tags_before(number + 1, parts))
  } by {
    part_starts_at(number, parts, tag)
    part_starts_at(number + 1, parts, tag)
  }

  Part {
    strongest: u32(0xffff_ffff - tags_before(number, parts)),
    weakest: u32(max((1 << 32) - tags_before(number + 1, parts), 1)),
  }
}

// How many tags belong to the parts before this one.
fn tags_before(number: Size, parts: Size) -> Int {
  require number <= parts, 1 <= parts <= max_turns

  (number * (1 << 32) + parts - 1) / parts
}

pub inline fn Part.has(self, tag: u32) -> Bool { @weakest <= tag <= @strongest }

// What's left of the part without the tags that are stronger than this one.
pub inline fn Part.from(self, tag: u32) -> Part {
  require @has(tag)

  Part { ..self, strongest: tag }
}

pub inline fn size_of<key_size, value_size>(unit_count: u32) -> Size {
  count_size + Int(unit_count) * (key_size + value_size)
}

// The key and the value of a unit in a part's bytes.
pub inline fn unit_in<key_size, value_size>(
  bytes: [u8],
  index: Size,
) -> ([u8; key_size], [u8; value_size]) {
  require count_size + (index + 1) * (key_size + value_size) <= bytes.size

  unit = bytes[count_size + index * (key_size + value_size)..][..key_size + value_size]
  (to_array(unit[..key_size]), to_array(unit[key_size..]))
}

internal fn Part.count_in<key_size, value_size>(self, slots: Slots<key_size, value_size>) -> Size {
  proved require slots.is_canonical()
  claim result == @units(slots.cells()).size <= layout.entry_count(slots.cells())

  proof @has_its_units(slots.cells())
  (first, end) = @places_in(slots)
  var count = 0
  for place in first..end {
    invariant count == @units_before(slots.cells(), place).size

    count += Int(@is_at(slots, place))
  }

  count
}

internal fn Part.strongest_slot<key_size, value_size>(
  self,
  slots: Slots<key_size, value_size>,
) -> Size? {
  spec cells = slots.cells()

  proved require slots.is_canonical()
  claim if result is some(slot) {
    slot < slots.count and @has(cells[slot].tag) and every cell in cells {
      if @has(cell.tag) { cell.tag <= cells[slot].tag }
    }
  } else {
    every cell in cells { not @has(cell.tag) }
  }

  proof @has_its_units(cells)
  (first, end) = @places_in(slots)
  for place in first..end {
    invariant @units_before(cells, place) == []

    if @is_at(slots, place) {
      proof first_is_strongest(self, cells, place)
      return slot_of(slots.count, place)
    }
  }

  none
}

// Fills the space, which is exactly as long as the part's bytes.
internal fn Part.write<key_size, value_size>(
  self,
  slots: Slots<key_size, value_size>,
  edit space: [u8],
) {
  spec units = @units(slots.cells())

  proved require slots.is_canonical(), units.size < 1 << 32
  proved require space.size == count_size + units.size * (key_size + value_size)
  claim space == encoded(units)

  (first, end) = @places_in(slots)
  var count = 0
  for place in first..end {
    spec done = @units_before(slots.cells(), place)

    invariant count == done.size <= units.size
    invariant space[count_size..count_size + count * (key_size + value_size)] == joined(done)

    proof units_only_grow(self, slots.cells(), place + 1, end)
    if @is_at(slots, place) {
      unit = slots.unit_at(slot_of(slots.count, place))
      start = count_size + count * (key_size + value_size)
      space[start..start + key_size + value_size].copy_from(unit)
      count += 1
    }
  }

  space.store_le32(0, u32(count))
}

// The hash of the bytes that `write` would give, with no space to put them in.
internal fn Part.checksum<key_size, value_size>(self, slots: Slots<key_size, value_size>) -> u64 {
  spec units = @units(slots.cells())

  proved require slots.is_canonical(), layout.entry_count(slots.cells()) < 1 << 32
  claim result == xxh.xxh64_spec(encoded(units), 0)

  (first, end) = @places_in(slots)
  var hash = xxh.Xxh64.new()
  spec fresh = hash
  hash.add(u32(@count_in(slots)).le_bytes())
  for place in first..end {
    spec done = count_bytes(units) + joined(@units_before(slots.cells(), place))

    invariant hash.is_after_add(fresh, done)

    if @is_at(slots, place) {
      unit = slots.unit_at(slot_of(slots.count, place))
      spec before = hash
      hash.add(unit)
      proof xxh.adds_join64(fresh, before, hash, done, unit)
      prove count_bytes(units) + joined(@units_before(slots.cells(), place + 1)) == done + unit
    }
  }

  proof xxh.adds_concatenate64(fresh, hash, encoded(units), [])
  proof xxh.new_matches_spec64(fresh, 0, encoded(units))
  hash.digest()
}

// A range of places that has all of the part's keys. None of them was pushed past a weaker tag.
internal fn Part.places_in<key_size, value_size>(
  self,
  slots: Slots<key_size, value_size>,
) -> (Size, Size) {
  proved require slots.is_canonical()
  claim home(slots.count, @strongest) == result.0 <= result.1 <= 2 * slots.count
  claim @units_before(slots.cells(), result.0) == []
  claim @units_before(slots.cells(), result.1) == @units(slots.cells())

  first = home_in(slots.count, @strongest)
  for end in home_in(slots.count, @weakest)..2 * slots.count {
    if slots.tag_at(slot_of(slots.count, end)) < @weakest {
      proof range_has_all(self, slots.cells(), end)
      return (first, end)
    }
  }

  proof range_has_all(self, slots.cells(), 2 * slots.count)
  (first, 2 * slots.count)
}

// Whether one of the part's keys is at this place.
pub inline fn Part.is_at<key_size, value_size>(
  self,
  slots: Slots<key_size, value_size>,
  place: Size,
) -> Bool {
  require place < 2 * slots.count
  claim result == @fills(slots.cells(), place)

  slot = slot_of(slots.count, place)
  tag = slots.tag_at(slot)
  has_wrapped = slot < home_in(slots.count, tag)
  @has(tag) and has_wrapped == (place >= slots.count)
}

pub inline fn slot_of(count: Size, place: Size) -> Size {
  if place < count { place } else { place - count }
}

// The table's claims are written in terms of these definitions, which are never built.

// Which part a tag is in, as README.md gives it.
pub spec fn part_of(tag: u32, parts: Int) -> Int { (0xffff_ffff - Int(tag)) * parts / (1 << 32) }

// A part's bytes, as README.md gives them.
pub spec fn encoded(units: [Cell]) -> [u8] { count_bytes(units) + joined(units) }

spec fn count_bytes(units: [Cell]) -> [u8] { u32.wrap(units.size).le_bytes() }

spec fn joined(units: [Cell]) -> [u8] { units.flat_map(unit => unit.key + unit.value) }

// Whether the units go from strongest to weakest, with no key twice.
pub spec fn is_ranked(units: [Cell]) -> Bool {
  every index in 1..units.size { units[index - 1].beats(units[index]) }
}

// `has_its_units` shows that these are just the part's cells, and that they're ranked.
pub spec fn Part.units(self, cells: [Cell]) -> [Cell] { @units_before(cells, 2 * cells.size) }

// The part whose turn this is.
pub spec fn part_at(order: Order, turn: Int) -> Part {
  opaque

  require 0 <= turn < order.turns()

  proof order.turn_is_recovered(turn)

  Part.new(order.block_at(turn), order.turns())
}

// The units of this turn's part and all later ones, as a stack with the next question at its end.
pub spec fn waiting(cells: [Cell], order: Order, turn: Int) -> [Cell] {
  decreases order.turns() - turn

  if not (0 <= turn < order.turns()) { return [] }
  waiting(cells, order, turn + 1) + part_at(order, turn).units(cells)
}

spec fn Part.units_before(self, cells: [Cell], end: Int) -> [Cell] {
  if end <= 0 { return [] }
  before = @units_before(cells, end - 1)
  if @fills(cells, end - 1) { before + [cell_at_place(cells, end - 1)] } else { before }
}

// This can't call `has`, since a `proved require` leads here. The top of slots.stet says why.
spec fn Part.fills(self, cells: [Cell], place: Int) -> Bool {
  tag = cell_at_place(cells, place).tag
  @weakest <= tag <= @strongest
    and home(cells.size, tag) <= place < home(cells.size, tag) + cells.size
}

spec fn cell_at_place(cells: [Cell], place: Int) -> Cell {
  layout.cell_at(cells, if place < cells.size { place } else { place - cells.size })
}
