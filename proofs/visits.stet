// What the order of visits does to the cells.
part of layout

pub proof fn shuffle_keeps_entries(cells: [Cell], order: Order) {
  require order.fits(cells.size)
  claim is_permutation(entries(shuffled(cells, order)), entries(cells))
  claim entry_count(shuffled(cells, order)) == entry_count(cells)

  all = range_list(0, order.positions())
  slots = all.map(position => order.slot_at(position))
  padding = range_list(cells.size, order.positions()).map(_ => blank(0, 0))
  order.has_every_slot()
  permutation_map(slots, all, slot => cell_at(cells, slot))
  prove shuffled(cells, order) == slots.map(slot => cell_at(cells, slot))

  prove all.map(slot => cell_at(cells, slot)) == cells + padding
  prove entries(padding) == []
  permutation_filter(shuffled(cells, order), cells + padding, cell => cell.is_full())
}

pub proof fn shuffle_adds_nothing(cells: [Cell], order: Order) {
  claim every cell in shuffled(cells, order) { not cell.is_full() or cells.has(cell) }
}

// The cells of one turn are those of its block.
pub proof fn slot_is_shuffled(cells: [Cell], order: Order, turn: Int, offset: Int) {
  spec position = turn * block_size + offset

  require 0 <= turn < order.side * order.side, 0 <= offset < block_size

  claim order.slot_at(position) == order.block_at(turn) * block_size + offset
  claim shuffled(cells, order)[position] == cell_at(cells, order.slot_at(position))
}

pub proof fn edit_is_shuffled(cells: [Cell], order: Order, position: Int, cell: Cell) {
  spec slot = order.slot_at(position)
  spec next = cells.with_item_at(slot, cell)

  require 0 <= position < order.positions(), 0 <= slot < cells.size

  claim shuffled(next, order) == shuffled(cells, order).with_item_at(position, cell)

  prove every other in 0..order.positions() {
    shuffled(next, order)[other]
      == if other == position { cell } else { shuffled(cells, order)[other] }
  } by {
    order.no_slot_twice(other, position)
  }
}

pub proof fn values_dont_move_visits(ours: [Cell], theirs: [Cell], order: Order) {
  require only_values_differ(ours, theirs)
  claim entries(shuffled(ours, order)).map(entry => entry.key)
    == entries(shuffled(theirs, order)).map(entry => entry.key)

  values_dont_move_entries(shuffled(ours, order), shuffled(theirs, order))
}

proof fn values_dont_move_entries(ours: [Cell], theirs: [Cell]) {
  require only_values_differ(ours, theirs)
  decreases ours.size
  claim entries(ours).map(entry => entry.key) == entries(theirs).map(entry => entry.key)

  if ours.size > 0 {
    last = ours.size - 1
    values_dont_move_entries(ours[..last], theirs[..last])
    prove ours == ours[..last] + [ours[last]] and theirs == theirs[..last] + [theirs[last]]
  }
}
