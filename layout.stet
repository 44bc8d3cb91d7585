// What the slots hold, as a plain list of cells with no bytes to index. The claims are written in
// these terms. None of this is ever built.

part proofs/one_layout, proofs/probe, proofs/push_in, proofs/pull_back, proofs/contents
part proofs/visits, proofs/neighbors

import ./order { Order, block_size }

// What one slot holds.
pub spec data Cell { tag: u32, key: List<u8>, value: List<u8> }

pub spec fn Cell.is_full(self) -> Bool { @tag != 0 }

pub spec fn Cell.has_key(self, tag: u32, key: [u8]) -> Bool { @tag == tag and @key == key }

// A cell that stands for a key whose value isn't known.
pub spec fn sought(tag: u32, key: [u8]) -> Cell { Cell { tag, key, value: [] } }

// An empty slot is all zeros.
pub spec fn blank(key_size: Int, value_size: Int) -> Cell {
  Cell { tag: 0, key: repeated_byte(0, key_size), value: repeated_byte(0, value_size) }
}

// The priority rule.
pub spec fn Cell.beats(self, other: Cell) -> Bool {
  @tag > other.tag or (@tag == other.tag and other.key.less(@key))
}

pub spec fn home(count: Int, tag: u32) -> Int {
  opaque

  claim if count > 0 { 0 <= result < count }

  (0xffff_ffff - Int(tag)) * count / (1 << 32)
}

// Whether a probe that starts at `from` passes `slot` before it gets to `to`. It may wrap around.
pub spec fn is_between(from: Int, slot: Int, to: Int) -> Bool {
  if from <= to { from <= slot < to } else { from <= slot or slot < to }
}

// Whether every slot from a cell's home up to this one holds a stronger key.
pub spec fn is_pushed_to(cells: [Cell], cell: Cell, slot: Int) -> Bool {
  every passed in 0..cells.size {
    if is_between(home(cells.size, cell.tag), passed, slot) { cells[passed].beats(cell) }
  }
}

// Whether this is the first slot from a cell's home that doesn't hold a stronger key.
pub spec fn is_place_for(cells: [Cell], cell: Cell, slot: Int) -> Bool {
  0 <= slot < cells.size and is_pushed_to(cells, cell, slot) and not cells[slot].beats(cell)
}

// The layout rule.
pub spec fn is_in_order(cells: [Cell]) -> Bool {
  every slot in 0..cells.size {
    if cells[slot].is_full() { is_pushed_to(cells, cells[slot], slot) }
  }
}

// Whether nothing has left a trace in an empty slot.
pub spec fn is_clean(cells: [Cell], empty: Cell) -> Bool {
  every cell in cells { cell.is_full() or cell == empty }
}

// Whether each entry of the first list is somewhere in the second.
pub spec fn is_within(ours: [Cell], theirs: [Cell]) -> Bool {
  every cell in ours {
    if cell.is_full() { theirs.has(cell) }
  }
}

pub spec fn is_first_gap(cells: [Cell], gap: Int) -> Bool {
  0 <= gap < cells.size
    and not cells[gap].is_full()
    and every slot in 0..gap { cells[slot].is_full() }
}

pub spec fn entries(cells: [Cell]) -> [Cell] { cells.filter(cell => cell.is_full()) }

pub spec fn entry_count(cells: [Cell]) -> Int { cells.count(cell => cell.is_full()) }

pub spec fn tag_sum(cells: [Cell]) -> Int { cells.sum(cell => Int(cell.tag)) }

// A slot that's past the end of the table counts as empty.
pub spec fn cell_at(cells: [Cell], slot: Int) -> Cell { cells.get(slot) else blank(0, 0) }

// The cells in the order of visits.
pub spec fn shuffled(cells: [Cell], order: Order) -> [Cell] {
  opaque

  claim result.size == order.positions()

  range_list(0, order.positions()).map(position => cell_at(cells, order.slot_at(position)))
}

// Whether an entry whose key isn't in the table has lost every slot from its home up to this one.
pub spec fn is_carried_to(cells: [Cell], cell: Cell, slot: Int) -> Bool {
  cell.is_full()
    and is_pushed_to(cells, cell, slot)
    and every other in cells { not other.has_key(cell.tag, cell.key) }
}

// Whether the same keys are in the same slots, and the empty slots are as they were.
pub spec fn only_values_differ(was: [Cell], now: [Cell]) -> Bool {
  now.size == was.size and every slot in 0..was.size {
    now[slot].has_key(was[slot].tag, was[slot].key)
      and (was[slot].is_full() or now[slot] == was[slot])
  }
}

// Whether the values that come before `end` in the order of visits are all that has changed.
pub spec fn edited_before(was: [Cell], now: [Cell], order: Order, end: Int) -> Bool {
  only_values_differ(was, now) and every position in max(end, 0)..order.positions() {
    shuffled(now, order)[position] == shuffled(was, order)[position]
  }
}

pub spec fn entries_before(cells: [Cell], slot: Int) -> Int {
  entry_count(cells[..max(0, min(slot, cells.size))])
}

// Whether the list of entries has this key and value at this position.
pub spec fn is_entry(cells: [Cell], position: Int, key: [u8], value: [u8]) -> Bool {
  entries(cells).get(position) is some(entry) and entry.key == key and entry.value == value
}
