// Why the two ways of making room for an entry keep the layout rule.
part of layout

// A slot that gets a stronger key still beats all that were pushed past it.
pub proof fn stronger_takes_slot(cells: [Cell], cell: Cell, slot: Int) {
  spec next = cells.with_item_at(slot, cell)

  require 0 <= slot < cells.size, is_in_order(cells)
  require is_carried_to(cells, cell, slot), cell.beats(cells[slot])

  claim is_in_order(next)
  claim if cells[slot].is_full() { is_carried_to(next, cells[slot], slot) }
  claim is_permutation(next + [cells[slot]], cells + [cell])
}

// No key wraps around past an empty slot, so all those after one go from strongest to weakest.
proof fn sorted_after_a_gap(cells: [Cell], gap: Int, one: Int, other: Int) {
  require is_in_order(cells), 0 <= gap < one < cells.size, not cells[gap].is_full()
  require cells[one].is_full()
  claim gap < home(cells.size, cells[one].tag) <= one
  claim if one < other < cells.size { cells[one].beats(cells[other]) }
}

// The run from `first` to `end` has moved along by one, and a new cell is in front of it.
pub proof fn run_shifts(was: [Cell], now: [Cell], cell: Cell, gap: Int, first: Int, end: Int) {
  require 0 <= gap < first <= end < was.size, now.size == was.size
  require is_in_order(was), not was[gap].is_full(), not was[end].is_full()
  require every slot in first..end { was[slot].is_full() }
  require is_carried_to(was, cell, first), cell.beats(was[first])
  require every slot in 0..now.size {
    now[slot]
      == if slot == first {
        cell
      } else {
        was[if first < slot <= end { slot - 1 } else { slot }]
      }
  }

  claim is_in_order(now)
  claim is_permutation(now + [was[end]], was + [cell])

  prove every slot in first..end {
    gap < home(was.size, was[slot].tag) <= slot and was[slot].beats(was[slot + 1])
  } by {
    sorted_after_a_gap(was, gap, slot, slot + 1)
  }

  prove every slot in 0..now.size { now[slot] == was[slot] or now[slot].beats(was[slot]) }
  prove every slot in 0..now.size {
    if now[slot].is_full() { is_pushed_to(now, now[slot], slot) }
  } by {
    cases slot == first, first < slot <= end
  }

  prove now == was[..first] + [cell] + was[first..end] + was[end + 1..]
  prove was == was[..first] + was[first..end] + [was[end]] + was[end + 1..]
}
