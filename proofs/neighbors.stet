// Why the layout rule can be checked in one pass.
part of layout

// What that pass asks of a slot.
pub spec fn follows_neighbors(cells: [Cell], slot: Int) -> Bool {
  require 0 <= slot < cells.size

  cell = cells[slot]
  if not cell.is_full() or home(cells.size, cell.tag) == slot { return true }
  if home(cells.size, cell.tag) < slot { return cells[slot - 1].beats(cell) }
  cells[cells.size - 1].beats(cell) and every passed in 0..slot { cells[passed].beats(cell) }
}

pub proof fn neighbors_decide(cells: [Cell]) {
  claim is_in_order(cells) == every slot in 0..cells.size { follows_neighbors(cells, slot) }

  if every slot in 0..cells.size { follows_neighbors(cells, slot) } {
    prove every slot in 0..cells.size {
      if cells[slot].is_full() { is_pushed_to(cells, cells[slot], slot) }
    } by {
      last = cells.size - 1
      run_is_stronger(cells, slot)
      run_is_stronger(cells, last)
      stronger_has_earlier_home(cells.size, cells[last].tag, cells[slot].tag)
    }
  }
}

proof fn run_is_stronger(cells: [Cell], slot: Int) {
  require 0 <= slot < cells.size, every other in 0..cells.size { follows_neighbors(cells, other) }
  decreases slot
  claim if cells[slot].is_full() {
    every passed in home(cells.size, cells[slot].tag)..slot { cells[passed].beats(cells[slot]) }
  }

  if slot > 0 { run_is_stronger(cells, slot - 1) }
}

pub proof fn stronger_has_earlier_home(count: Int, tag: u32, other: u32) {
  require count > 0
  claim if tag >= other { home(count, tag) <= home(count, other) }
}
