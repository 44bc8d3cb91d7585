// Why a probe can stop at the first slot that doesn't hold a stronger key.
part of layout

// A key has only one place, and if it's in the table, that's where it is.
pub proof fn one_place_for(cells: [Cell], cell: Cell) {
  require is_in_order(cells), cell.is_full()
  claim every one in 0..cells.size {
    every other in 0..cells.size {
      if is_place_for(cells, cell, one) and is_place_for(cells, cell, other) { one == other }
    }
  }

  claim every slot in 0..cells.size {
    if cells[slot].has_key(cell.tag, cell.key) { is_place_for(cells, cell, slot) }
  }
}
