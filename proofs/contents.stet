// What a change to the cells does to the entries that they hold.
part of layout

// One cell has gone and another has come, and the rest have at most moved.
pub proof fn one_cell_swapped(was: [Cell], now: [Cell], gone: Cell, come: Cell) {
  require is_permutation(now + [gone], was + [come])
  claim entry_count(now) + Int(gone.is_full()) == entry_count(was) + Int(come.is_full())
  claim every cell in now { cell == come or was.has(cell) }
  claim every cell in was { cell == gone or now.has(cell) }
}

pub proof fn values_dont_matter(was: [Cell], now: [Cell]) {
  require only_values_differ(was, now), is_in_order(was)
  claim is_in_order(now) and entry_count(now) == entry_count(was)
}
