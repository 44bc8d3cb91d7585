// What a change to the cells does to the entries that they hold.
part of layout

// One cell has gone and another has come, and the rest have at most moved.
pub proof fn one_cell_swapped(was: [Cell], now: [Cell], gone: Cell, come: Cell) {
  require is_permutation(now + [gone], was + [come])
  claim entry_count(now) + Int(gone.is_full()) == entry_count(was) + Int(come.is_full())
  claim tag_sum(now) + gone.tag == tag_sum(was) + come.tag
  claim every cell in now { cell == come or was.has(cell) }
  claim every cell in was { cell == gone or now.has(cell) }
}

// A key is in only one slot, so none has it once that slot's cell has gone.
pub proof fn key_is_gone(was: [Cell], now: [Cell], slot: Int, empty: Cell) {
  require 0 <= slot < was.size, is_in_order(was), was[slot].is_full(), not empty.is_full()
  require is_permutation(now + [was[slot]], was + [empty])
  claim every cell in now { not cell.has_key(was[slot].tag, was[slot].key) }
}

pub proof fn values_dont_matter(was: [Cell], now: [Cell]) {
  require only_values_differ(was, now), is_in_order(was)
  claim is_in_order(now) and entry_count(now) == entry_count(was)
  claim tag_sum(now) == tag_sum(was)
}

pub proof fn entry_is_next(cells: [Cell], slot: Int) {
  require 0 <= slot < cells.size, cells[slot].is_full()
  claim entries_before(cells, slot + 1) == entries_before(cells, slot) + 1
  claim entries(cells).get(entries_before(cells, slot)) == cells[slot]

  prove cells == cells[..slot] + [cells[slot]] + cells[slot + 1..]
  prove entries(cells) == entries(cells[..slot]) + [cells[slot]] + entries(cells[slot + 1..])
}
