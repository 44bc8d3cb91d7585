// The table's memory, and how entries are placed in it.
//
// It uses linear probing with a strict priority among keys, and keeps one rule: every slot from a
// key's home up to its own holds a stronger key. Only one layout obeys that rule, which is the one
// that you get by placing the keys from strongest to weakest, each in the first free slot.
//
// The caller has to keep at least one slot empty, since that's what ends each loop here.
//
// A call with a `proved require` is `internal`. If it were `pub`, every program that uses the
// package would have to repeat these proofs.
//
// Anywhere in the package, a `proved require` may lead only to spec functions and the prelude. A
// game's release doesn't show that other code there returns, such as `Part.has` or the hash. It
// would then use none of the claims, and reject the guards and loops that need them.

part proofs/bytes, proofs/scan

import masks
import ./layout { Cell, blank, is_in_order, is_place_for, is_pushed_to, sought }
import ./order { Order, block_size }

// A slot has a tag and an entry, which is a key and then a value. Both are all zeros if it's empty.
// All the tags come first, so that a probe reads little memory, and then all the entries.
pub const tag_size = 4
pub const empty_tag: u32 = 0

const cache_line = 64

// How many tags a probe compares at once.
const window = 4

pub type SlotCount = Int where 1 <= it <= 1 << 32

pub type Slots<key_size, value_size> {
  pub readonly count: SlotCount,
  pub readonly memory: List<u8>,
  // The first empty slot. A key that wrapped around can only be before it, so every later run of
  // full slots is in order, from strongest to weakest, and can be shifted as a whole.
  first_gap: Size = 0,
} where first_gap < count and memory.size == count * (tag_size + key_size + value_size)

pub fn Slots.new(count: SlotCount) -> Slots<key_size, value_size> {
  claim result.count == count and result.first_gap == 0
  claim every cell in result.cells() { cell == result.blank() }

  Slots { count, memory: List.filled(count * (tag_size + key_size + value_size), u8(0)) }
}

// Replaces every slot. The caller has checked that the new ones keep the rule, and that one is
// empty.
internal fn Slots.load(edit self, memory: [u8]) {
  require memory.size == @memory.size
  proved require layout.entry_count(cells_in<key_size, value_size>(memory, @count)) < @count
  claim @memory == memory and @count == old @count and @knows_first_gap()
  claim terminates

  @memory.copy_from(memory)
  @first_gap = 0

  spec loaded = @cells()
  spec gap = loaded.find_where(cell => not cell.is_full()) else 0
  prove layout.is_first_gap(loaded, gap)
  while @tag_at(@first_gap) != empty_tag {
    invariant @first_gap <= gap and @cells() == loaded
    decreases gap - @first_gap

    @first_gap = @after(@first_gap)
  }
}

// Returns the first slot from the key's home that doesn't hold a stronger key, and whether the key
// is there. If it isn't, it's nowhere, and that's the slot where it belongs.
internal inline fn Slots.probe(self, tag: u32, key: [u8; key_size]) -> (Size, Bool) {
  proved require @is_canonical(), @knows_first_gap(), tag != empty_tag
  claim is_place_for(@cells(), sought(tag, key), result.0)
  claim result.1 == @cells()[result.0].has_key(tag, key)
  claim result.1 == any cell in @cells() { cell.has_key(tag, key) }
  claim result == @probe_each_slot(tag, key)

  proof layout.one_place_for(@cells(), sought(tag, key))

  // Most keys are at home or in the next slot, so both entries load while the tags do.
  home = @home_of(tag)
  @memory.prefetch(@entry_start(home))
  @memory.prefetch(@entry_start(home) + min(2 * (key_size + value_size) - 1, cache_line))

  // The tags in one window nearly always decide, with no branch on how far the key was pushed.
  if home + window <= @count {
    same = @window_mask(home, other => other == tag)
    if same != 0 {
      slot = home + first_in_window(same)
      if @key_at(slot) == key { return (slot, true) }
    } else if @tag_at(home + window - 1) < tag {
      return (home + first_in_window(@window_mask(home, other => other <= tag)), false)
    }
  }

  @probe_each_slot(tag, key)
}

fn Slots.probe_each_slot(self, tag: u32, key: [u8; key_size]) -> (Size, Bool) {
  proved require @knows_first_gap(), tag != empty_tag
  claim result.0 < @count
  claim is_place_for(@cells(), sought(tag, key), result.0)
  claim result.1 == @cells()[result.0].has_key(tag, key)
  claim terminates

  var slot = @home_of(tag)
  while is_stronger(@tag_at(slot), @key_at(slot), tag, key) {
    // Every slot so far holds a stronger key, so none of them was the first gap.
    invariant slot < @count and is_pushed_to(@cells(), sought(tag, key), slot)
    decreases @distance(slot, @first_gap)

    slot = @after(slot)
  }

  (slot, @tag_at(slot) == tag and @key_at(slot) == key)
}

// A bit for each slot of the window that starts here, which is set if its tag passes the test.
inline fn Slots.window_mask(self, first: Size, test: fn(u32) -> Bool) -> u32 {
  require first + window <= @count
  claim every k in 0..window { has_bit(result, k) == test(@tag_at(first + k)) }

  tags = @memory[first * tag_size..][..window * tag_size]
  var mask: u32 = 0
  for k in 0..window {
    mask |= if test(tags.load_le32(k * tag_size)) { u32(1) << k } else { 0 }
  }

  mask
}

inline fn first_in_window(mask: u32) -> Size {
  require 0 < mask < 1 << window
  claim result < window
  claim has_bit(mask, result) and every k in 0..result { not has_bit(mask, k) }

  mask.trailing_zeros()
}

// Puts an entry in the slot where it belongs, and moves the weaker ones along to make room.
internal inline fn Slots.push_in(
  edit self,
  first: Size,
  tag: u32,
  key: [u8; key_size],
  value: [u8; value_size],
) {
  require first < @count
  proved require @is_canonical(), @knows_first_gap(), layout.entry_count(@cells()) < @count - 1
  proved require layout.is_carried_to(@cells(), Cell { tag, key, value }, first)
  proved require Cell { tag, key, value }.beats(@cells()[first])
  claim @is_canonical() and @knows_first_gap()
  claim is_permutation(@cells() + [@blank()], old @cells() + [Cell { tag, key, value }])
  claim terminates

  spec before = @cells()
  if first > @first_gap {
    for gap in first..@count {
      if @tag_at(gap) == empty_tag {
        for slot in reverse first..gap {
          invariant every at in 0..@count {
            @cells()[at] == before[if slot < at <= gap { at - 1 } else { at }]
          }

          @copy_slot(from: slot, to: slot + 1)
        }

        @write(first, tag, key, value)
        proof layout.run_shifts(before, @cells(), Cell { tag, key, value }, @first_gap, first, gap)
        return
      }
    }
  }

  @push_in_around(first, tag, key, value)
}

// This works in any run, even one that has wrapped around. Each entry that loses its slot moves on,
// and takes the next one that it can win.
fn Slots.push_in_around(
  edit self,
  first: Size,
  tag: u32,
  key: [u8; key_size],
  value: [u8; value_size],
) {
  require first < @count
  proved require @is_canonical(), @knows_first_gap(), layout.entry_count(@cells()) < @count - 1
  proved require layout.is_carried_to(@cells(), Cell { tag, key, value }, first)
  claim @is_canonical() and @knows_first_gap()
  claim is_permutation(@cells() + [@blank()], old @cells() + [Cell { tag, key, value }])
  claim terminates

  var slot = first, carried_tag = tag, carried_key = key, carried_value = value
  while @tag_at(slot) != empty_tag {
    spec carried = Cell { tag: carried_tag, key: carried_key, value: carried_value }

    invariant slot < @count and @is_canonical() and @knows_first_gap()

    // The entry that's carried has lost every slot from its home up to this one.
    invariant layout.is_carried_to(@cells(), carried, slot)
    invariant is_permutation(@cells() + [carried], old @cells() + [Cell { tag, key, value }])
    invariant layout.entry_count(@cells()) < @count - 1
    decreases @distance(slot, @first_gap)

    if is_stronger(carried_tag, carried_key, @tag_at(slot), @key_at(slot)) {
      proof layout.stronger_takes_slot(@cells(), carried, slot)
      loser = (@tag_at(slot), to_array<key_size>(@key_at(slot)), @value_at(slot))
      @write(slot, carried_tag, carried_key, carried_value)
      (carried_tag, carried_key, carried_value) = loser
    }

    slot = @after(slot)
  }

  spec last = Cell { tag: carried_tag, key: carried_key, value: carried_value }
  proof layout.stronger_takes_slot(@cells(), last, slot)
  @write(slot, carried_tag, carried_key, carried_value)

  spec filled = @cells()
  spec gap = filled.find_where(cell => not cell.is_full()) else 0
  prove layout.entry_count(filled) < @count
  prove layout.is_first_gap(filled, gap)
  while @tag_at(@first_gap) != empty_tag {
    invariant @first_gap <= gap and @cells() == filled
    decreases gap - @first_gap

    @first_gap = @after(@first_gap)
  }
}

// Takes an entry out, moves back those that were pushed past it, and clears the slot that's left.
internal inline fn Slots.pull_back(edit self, first: Size) {
  spec removed = (old @cells())[first]

  require first < @count
  proved require @is_canonical(), @knows_first_gap(), removed.is_full()
  claim @is_canonical() and @knows_first_gap()
  claim is_permutation(@cells() + [removed], old @cells() + [@blank()])
  claim terminates

  var hole = first
  if first > @first_gap {
    for slot in first + 1..@count {
      invariant @has_hole(slot - 1)
      invariant is_permutation(@cells().with_item_at(slot - 1, removed), old @cells())

      // An empty slot's tag has the last home of all, so it ends this too.
      proof layout.next_in_run(@cells(), @first_gap, slot)
      if @home_of(@tag_at(slot)) >= slot {
        proof layout.hole_is_cleared(@cells(), slot - 1, @blank())
        @clear(slot - 1)
        return
      }

      @copy_slot(from: slot, to: slot - 1)
    }

    hole = @count - 1
  }

  @pull_back_around(hole)
}

// This works in any run. It overwrites a slot with the strongest entry that was pushed past it,
// which is the nearest such entry. Then it does the same for the slot that that entry left.
fn Slots.pull_back_around(edit self, first: Size) {
  spec removed = (old @cells())[first]

  require first < @count
  proved require @has_hole(first)
  claim @is_canonical() and @knows_first_gap()
  claim is_permutation(@cells() + [removed], old @cells() + [@blank()])
  claim terminates

  var hole = first, slot = @after(first)

  // This can't stop at an entry that's at home. One that wrapped around the end of the table is
  // weaker than those at the start, so it may have been pushed past that entry too.
  while @tag_at(slot) != empty_tag {
    invariant hole < @count and slot < @count and @has_hole(hole)
    invariant slot != hole and not layout.is_between(hole, @first_gap, slot)

    // None of the entries that were skipped could have filled the hole.
    invariant layout.none_passed_until(@cells(), hole, slot)
    invariant is_permutation(@cells().with_item_at(hole, removed), old @cells())
    decreases @distance(slot, @first_gap)

    if @distance(@home_of(@tag_at(slot)), slot) >= @distance(hole, slot) {
      proof layout.hole_moves(@cells(), hole, slot, removed)
      @copy_slot(from: slot, to: hole)
      hole = slot
    }

    slot = @after(slot)
  }

  // Nor could any entry after the end of the run, so the hole can be left empty.
  proof layout.run_ends(@cells(), hole, slot)
  proof layout.hole_is_cleared(@cells(), hole, @blank())
  @clear(hole)
  @first_gap = min(@first_gap, hole)
}

// Calls visit for each full slot, a block at a time. Whether a slot is full can't be predicted, so
// this tests a whole block at once and doesn't branch on each.
pub fn Slots.each<key_size, value_size, E>(
  self,
  order: Order,
  visit: fn([u8; key_size], [u8; value_size]) fails E,
) fails E {
  spec shuffled = layout.shuffled(@cells(), order)

  claim before call_visit(key, value, _) {
    layout.is_entry(shuffled, call_visit.calls.size, key, value)
  } except [visit]

  claim if succeeds { call_visit.calls.size == layout.entry_count(shuffled) } except [visit]

  var next = order.first_slot(0)
  for turn in 0..order.turns() {
    spec start = turn * block_size

    invariant if turn < order.turns() { next == order.block_at(turn) * block_size }
    invariant call_visit.calls.size == layout.entries_before(shuffled, start)

    first = next
    next = @look_ahead(order, turn)
    var full = @full_slots_from(first)
    spec var from = start
    proof block_is_marked(@cells(), order, turn, full)
    while full != 0 {
      invariant call_visit.calls.size == layout.entries_before(shuffled, from)

      offset = masks.first_set_bit(full)
      slot = first + offset
      proof lowest_bit_is_next(shuffled, full, start, from)
      proof layout.slot_is_shuffled(@cells(), order, turn, offset)
      @memory.prefetch(@entry_start(next + offset))
      call_visit(@key_at(slot), @value_at(slot), visit)
      full = masks.clear_first_set_bit(full)
      spec from = start + offset + 1
    }

    proof no_bits_no_entries(shuffled, start, from)
  }
}

pub fn Slots.edit_each(edit self, order: Order, change: fn([u8; key_size], edit [u8; value_size])) {
  spec was = old @cells()
  spec shuffled = layout.shuffled(was, order)

  claim layout.only_values_differ(was, @cells()) and @first_gap == old @first_gap
  claim before call_change(key, value, _) {
    layout.is_entry(shuffled, call_change.calls.size, key, value)
  } except [change]

  claim call_change.calls.size == layout.entry_count(shuffled) except [change]
  claim keeps_edits(@cells(), @count) except [change]

  var next = order.first_slot(0)
  for turn in 0..order.turns() {
    spec start = turn * block_size

    invariant if turn < order.turns() { next == order.block_at(turn) * block_size }
    invariant layout.edited_before(was, @cells(), order, start)
    invariant keeps_edits(layout.shuffled(@cells(), order), start)
    invariant call_change.calls.size == layout.entries_before(shuffled, start)

    first = next
    next = @look_ahead(order, turn)
    var full = @full_slots_from(first)
    spec var from = start
    proof block_is_marked(was, order, turn, full)
    while full != 0 {
      invariant start <= from <= start + 64 and marks_full(shuffled, full, start, from)
      invariant layout.edited_before(was, @cells(), order, from)
      invariant keeps_edits(layout.shuffled(@cells(), order), from)
      invariant call_change.calls.size == layout.entries_before(shuffled, from)

      offset = masks.first_set_bit(full)
      slot = first + offset
      spec before = @cells()
      proof lowest_bit_is_next(shuffled, full, start, from)
      proof layout.slot_is_shuffled(was, order, turn, offset)
      proof layout.slot_is_shuffled(before, order, turn, offset)
      prove slot < @count
      @memory.prefetch(@entry_start(next + offset))
      var value = @value_at(slot)
      call_change(@key_at(slot), edit value, change)
      @set_value(slot, value)
      proof layout.edit_is_shuffled(before, order, start + offset, @cells()[slot])
      full = masks.clear_first_set_bit(full)
      spec from = start + offset + 1
    }

    proof no_bits_no_entries(shuffled, start, from)
  }

  proof layout.shuffle_adds_nothing(@cells(), order)
}

// Returns the first slot of the next turn's block, and asks for its tags. The processor can't guess
// where that block is. Its entries are asked for one at a time, in step with this turn's, so that a
// table that's nearly empty doesn't load them all.
inline fn Slots.look_ahead(self, order: Order, turn: Size) -> Size {
  claim if turn + 1 < order.turns() { result == order.block_at(turn + 1) * block_size }

  first = order.first_slot(min(turn + 1, order.turns() - 1))
  for line in 0..=block_size * tag_size / cache_line {
    @memory.prefetch(first * tag_size + line * cache_line)
  }

  first
}

// A claim can't name the calls of a closure, but it can name those of these two functions.
inline fn call_visit<key_size, value_size, E>(
  key: [u8],
  value: [u8],
  visit: fn([u8; key_size], [u8; value_size]) fails E,
) fails E {
  require key.size == key_size, value.size == value_size

  visit(to_array(key), to_array(value))
}

inline fn call_change<key_size, value_size>(
  key: [u8],
  edit value: [u8],
  change: fn([u8; key_size], edit [u8; value_size]),
) {
  require key.size == key_size, value.size == value_size

  var edited = to_array<value_size>(value)
  change(to_array(key), edit edited)
  value.copy_from(edited)
}

// A bit for each of the next 64 slots, which is set if there's such a slot and it's full.
simd fn Slots.full_slots_from(self, first: Size) -> u64 {
  claim @count - first >= 64 or result >> max(@count - first, 0) == 0
  claim marks_full(@cells(), result, first, from: first)

  if first + 64 <= @count {
    tags = @memory[first * tag_size..][..64 * tag_size]
    return masks.bitmask_x64(k => tags.load_le32(k * tag_size) != empty_tag)
  }

  var full: u64 = 0
  for k in 0..@count - first {
    invariant full >> k == 0

    full |= u64(@tag_at(first + k) != empty_tag) << k
  }

  full
}

// The priority rule. The larger tag wins, so any key beats an empty slot, and keys break a tie.
pub inline fn is_stronger(tag: u32, key: [u8], other_tag: u32, other_key: [u8]) -> Bool {
  tag > other_tag or (tag == other_tag and key != other_key and other_key.less(key))
}

// Stronger keys have earlier homes. Apart from the few keys that wrap around, that keeps each run
// of full slots in order of home, as Robin Hood hashing does, so a miss costs about what a hit
// does.
pub inline fn home_in(count: SlotCount, tag: u32) -> Size {
  claim result == layout.home(count, tag)

  Int((u64(~tag) * u64(count)) >> 32)
}

inline fn Slots.home_of(self, tag: u32) -> Size {
  claim result == layout.home(@count, tag)

  home_in(@count, tag)
}

inline fn Slots.after(self, slot: Size) -> Size {
  if slot + 1 < @count { slot + 1 } else { 0 }
}

// How many steps a probe takes from one slot to another.
inline fn Slots.distance(self, from: Size, to: Size) -> Int {
  if from <= to { to - from } else { to + @count - from }
}

pub inline fn Slots.tag_at(self, slot: Size) -> u32 {
  require slot < @count
  claim result == @cells()[slot].tag

  @memory.load_le32(slot * tag_size)
}

inline fn Slots.entry_start(self, slot: Size) -> Int {
  @count * tag_size + slot * (key_size + value_size)
}

inline fn Slots.entry_at(self, slot: Size) -> edit [u8] {
  require slot < @count

  start = @entry_start(slot)
  @memory[start..start + key_size + value_size]
}

// A slot's key and then its value.
pub inline fn Slots.unit_at(self, slot: Size) -> [u8] {
  require slot < @count
  claim result == @cells()[slot].key + @cells()[slot].value and result.size == key_size + value_size

  @entry_at(slot)
}

pub inline fn Slots.key_at(self, slot: Size) -> [u8] {
  require slot < @count
  claim result == @cells()[slot].key and result.size == key_size

  @entry_at(slot)[..key_size]
}

pub inline fn Slots.value_at(self, slot: Size) -> [u8; value_size] {
  require slot < @count
  claim result == @cells()[slot].value

  to_array(@entry_at(slot)[key_size..])
}

pub inline fn Slots.set_value(edit self, slot: Size, value: [u8; value_size]) {
  require slot < @count
  claim @cells() == (old @cells()).with_item_at(slot, Cell { ..(old @cells())[slot], value })

  @entry_at(slot)[key_size..].copy_from(value)
}

inline fn Slots.write(
  edit self,
  slot: Size,
  tag: u32,
  key: [u8; key_size],
  value: [u8; value_size],
) {
  require slot < @count
  claim @cells() == (old @cells()).with_item_at(slot, Cell { tag, key, value })

  @memory.store_le32(slot * tag_size, tag)
  @entry_at(slot)[..key_size].copy_from(key)
  @set_value(slot, value)
}

inline fn Slots.copy_slot(edit self, from: Size, to: Size) {
  require from < @count, to < @count
  claim @cells() == (old @cells()).with_item_at(to, (old @cells())[from])

  @memory.store_le32(to * tag_size, @tag_at(from))
  @memory.copy_items(@entry_start(from), @entry_start(to), key_size + value_size)
}

inline fn Slots.clear(edit self, slot: Size) {
  require slot < @count
  claim @cells() == (old @cells()).with_item_at(slot, @blank())

  @memory.store_le32(slot * tag_size, empty_tag)
  @entry_at(slot).fill(0)
}

pub inline fn to_array<size>(bytes: [u8]) -> [u8; size] {
  require bytes.size == size
  claim result == bytes

  var array = [u8(0); size]
  array.copy_from(bytes)
  array
}

// The table's claims are written in terms of these definitions, which are never built.

pub spec fn Slots.cells(self) -> [Cell] { cells_in<key_size, value_size>(@memory, @count) }

pub spec fn cells_in<key_size, value_size>(memory: [u8], count: Int) -> [Cell] {
  opaque

  require count >= 0, memory.size == count * (tag_size + key_size + value_size)
  claim result.size == count

  range_list(0, count).map(slot => cell_in<key_size, value_size>(memory, count, slot))
}

// Where a slot's parts are, as README.md gives it.
pub spec fn cell_in<key_size, value_size>(memory: [u8], count: Int, slot: Int) -> Cell {
  require 0 <= slot < count, memory.size == count * (tag_size + key_size + value_size)

  start = count * tag_size + slot * (key_size + value_size)
  Cell {
    tag: memory.load_le32(slot * tag_size),
    key: memory[start..start + key_size],
    value: memory[start + key_size..start + key_size + value_size],
  }
}

// Whether this is the one layout that the entries allow.
pub spec fn Slots.is_canonical(self) -> Bool {
  is_in_order(@cells()) and layout.is_clean(@cells(), @blank())
}

pub spec fn Slots.blank(self) -> Cell { blank(key_size, value_size) }

pub spec fn Slots.knows_first_gap(self) -> Bool { layout.is_first_gap(@cells(), @first_gap) }

// The state partway through a removal.
spec fn Slots.has_hole(self, hole: Int) -> Bool {
  layout.has_hole(@cells(), hole) and layout.is_clean(@cells(), @blank()) and @knows_first_gap()
}

// Whether each value that the closure left is now under its key, in a slot before `end`.
pub spec fn keeps_edits(cells: [Cell], end: Int) -> Bool {
  every call_change(key, value, _) returned _ {
    any slot in 0..min(end, cells.size) {
      cells[slot].is_full() and cells[slot].key == key and cells[slot].value == value
    }
  }
}
