// Why the two ways of closing up after a removal keep the layout rule.
part of layout

// The hole still has a stale entry in it. Apart from that one, the cells keep the layout rule.
pub spec fn has_hole(cells: [Cell], hole: Int) -> Bool {
  0 <= hole < cells.size and cells[hole].is_full() and every slot in 0..cells.size {
    every passed in 0..cells.size {
      if slot != hole and passed != hole and was_pushed_past(cells, slot, passed) {
        cells[passed].beats(cells[slot])
      }
    }
  }
}

pub spec fn was_pushed_past(cells: [Cell], slot: Int, passed: Int) -> Bool {
  require 0 <= slot < cells.size

  cells[slot].is_full() and is_between(home(cells.size, cells[slot].tag), passed, slot)
}

// Whether no entry from the hole up to `end` was pushed past the hole.
pub spec fn none_passed_until(cells: [Cell], hole: Int, end: Int) -> Bool {
  every slot in 0..cells.size {
    if is_between(hole, slot, end) { not was_pushed_past(cells, slot, hole) }
  }
}

pub spec fn none_passed(cells: [Cell], hole: Int) -> Bool {
  every slot in 0..cells.size { not was_pushed_past(cells, slot, hole) }
}

// Any other entry that passed the hole also passed the nearest one that did, so that one beats it.
pub proof fn hole_moves(cells: [Cell], hole: Int, slot: Int, removed: Cell) {
  spec next = cells.with_item_at(hole, cells[slot])

  require has_hole(cells, hole), 0 <= slot < cells.size
  require was_pushed_past(cells, slot, hole), none_passed_until(cells, hole, slot)

  claim has_hole(next, slot)
  claim is_permutation(next.with_item_at(slot, removed), cells.with_item_at(hole, removed))
}

// No entry was pushed past an empty slot.
pub proof fn run_ends(cells: [Cell], hole: Int, end: Int) {
  require has_hole(cells, hole), 0 <= end < cells.size, not cells[end].is_full()
  require none_passed_until(cells, hole, end)
  claim none_passed(cells, hole)
}

// After the first gap, the entry that follows a hole was pushed past it, or else none was.
pub proof fn next_in_run(cells: [Cell], gap: Int, slot: Int) {
  require has_hole(cells, slot - 1), 0 <= gap < slot - 1, slot < cells.size <= 1 << 32
  require not cells[gap].is_full()
  claim if home(cells.size, cells[slot].tag) < slot {
    was_pushed_past(cells, slot, slot - 1)
  } else {
    none_passed(cells, slot - 1)
  }
}

pub proof fn hole_is_cleared(cells: [Cell], hole: Int, empty: Cell) {
  require has_hole(cells, hole), none_passed(cells, hole), not empty.is_full()
  claim is_in_order(cells.with_item_at(hole, empty))
}
