// Why taking the bits of each mask in turn reaches every entry once.
part of slots

// Whether a mask of the 64 slots that start at `first` has just the full ones, from `from` on.
spec fn marks_full(cells: [Cell], mask: u64, first: Int, from: Int) -> Bool {
  require first >= 0

  every bit in 0..64 {
    has_bit(mask, bit) == (from <= first + bit < cells.size and cells[first + bit].is_full())
  }
}

// A block's mask also describes its turn's part of the shuffled cells.
proof fn block_is_marked(cells: [Cell], order: Order, turn: Int, mask: u64) {
  spec first = order.block_at(turn) * block_size
  spec start = turn * block_size

  require 0 <= turn < order.side * order.side, first >= 0, marks_full(cells, mask, first, first)

  claim marks_full(layout.shuffled(cells, order), mask, start, start)

  prove every bit in 0..64 {
    has_bit(mask, bit) == layout.shuffled(cells, order)[start + bit].is_full()
  }
}

proof fn lowest_bit_is_next(cells: [Cell], mask: u64, first: Int, from: Int) {
  spec slot = first + masks.first_set_bit(mask)

  require 0 <= first <= from, mask != 0, marks_full(cells, mask, first, from)

  claim from <= slot < cells.size and cells[slot].is_full()
  claim layout.entries_before(cells, slot + 1) == layout.entries_before(cells, from) + 1
  claim layout.entries(cells).get(layout.entries_before(cells, from)) == cells[slot]

  prove every at in from..slot { not cells[at].is_full() }

  layout.entry_is_next(cells, slot)
}

proof fn no_bits_no_entries(cells: [Cell], first: Int, from: Int) {
  require 0 <= first <= from <= first + 64, marks_full(cells, 0, first, from)
  claim layout.entries_before(cells, first + 64) == layout.entries_before(cells, from)
}
