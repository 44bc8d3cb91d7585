// Why the order of questions has each entry once.
part of parts

// The turn of a tag's part.
spec fn turn_for(order: Order, tag: u32) -> Int {
  opaque

  order.turn_of(part_of(tag, order.turns()))
}

proof fn tag_has_one_turn(order: Order, turn: Int, tag: u32) {
  require 0 <= turn < order.turns()
  claim 0 <= turn_for(order, tag) < order.turns()
  claim part_at(order, turn).has(tag) == (tag != empty_tag and turn_for(order, tag) == turn)

  order.turn_is_recovered(turn)
  order.block_is_recovered(part_of(tag, order.turns()))
}

proof fn no_unit_twice(part: Part, cells: [Cell], end: Int) {
  require is_in_order(cells), end <= 2 * cells.size
  decreases end
  claim part.units_before(cells, end).all_distinct(unit => unit)

  if end > 0 {
    no_unit_twice(part, cells, end - 1)
    units_are_found(part, cells, end - 1)
  }
}

proof fn later_parts_wait(cells: [Cell], order: Order, turn: Int) {
  spec units = waiting(cells, order, turn)

  require is_in_order(cells), 0 <= turn <= order.turns()
  decreases order.turns() - turn

  claim every unit in units {
    unit.is_full() and cells.has(unit) and turn_for(order, unit.tag) >= turn
  }

  claim every cell in cells {
    if cell.is_full() and turn_for(order, cell.tag) >= turn { units.has(cell) }
  }

  claim units.all_distinct(unit => unit)
  claim units.size == cells.count(cell => cell.is_full() and turn_for(order, cell.tag) >= turn)

  if turn < order.turns() {
    part = part_at(order, turn)
    later_parts_wait(cells, order, turn + 1)
    part.has_its_units(cells)
    no_unit_twice(part, cells, 2 * cells.size)
    prove every cell in cells {
      part.has(cell.tag) == (cell.is_full() and turn_for(order, cell.tag) == turn)
    } by {
      tag_has_one_turn(order, turn, cell.tag)
    }
  }
}

pub proof fn all_wait_at_first(cells: [Cell], order: Order) {
  spec units = waiting(cells, order, 0)

  require is_in_order(cells)

  claim every unit in units { unit.is_full() and cells.has(unit) }
  claim layout.is_within(cells, units)
  claim units.all_distinct(unit => unit) and units.size == layout.entry_count(cells)

  later_parts_wait(cells, order, 0)
}
