// Why going through the places finds each of a part's keys once, from strongest to weakest.
part of parts

proof fn part_starts_at(number: Size, parts: Size, tag: u32) {
  require number <= parts, 1 <= parts <= max_turns
  claim (part_of(tag, parts) >= number) == (0xffff_ffff - Int(tag) >= tags_before(number, parts))
}

// A key that wrapped around lost the last slot, so it's weaker than all that didn't.
proof fn earlier_is_stronger(part: Part, cells: [Cell], one: Int, other: Int) {
  require is_in_order(cells), one < other, part.fills(cells, one), part.fills(cells, other)
  claim cell_at_place(cells, one).beats(cell_at_place(cells, other))
}

proof fn none_between(part: Part, cells: [Cell], from: Int, to: Int) {
  require from <= to, every place in from..to { not part.fills(cells, place) }
  decreases to - from
  claim part.units_before(cells, to) == part.units_before(cells, from)

  if from < to { none_between(part, cells, from, to - 1) }
}

proof fn units_only_grow(part: Part, cells: [Cell], from: Int, to: Int) {
  require from <= to
  decreases to - from
  claim part.units_before(cells, from).is_prefix_of(part.units_before(cells, to))

  if from < to { units_only_grow(part, cells, from, to - 1) }
}

// The part's keys are no earlier than its first home, and none has passed a weaker tag.
proof fn range_has_all(part: Part, cells: [Cell], end: Int) {
  spec first = home(cells.size, part.strongest)

  require cells.size > 0,
    is_in_order(cells),
    home(cells.size, part.weakest) <= end <= 2 * cells.size
  require end == 2 * cells.size or cell_at_place(cells, end).tag < part.weakest

  claim first <= end and part.units_before(cells, first) == []
  claim part.units_before(cells, end) == part.units(cells)

  // A key is at or after its home, and every slot that it passed is at least as strong.
  prove every place in 0..2 * cells.size {
    if part.fills(cells, place) { first <= place < end }
  }

  none_between(part, cells, 0, first)
  none_between(part, cells, end, 2 * cells.size)
}

proof fn units_are_found(part: Part, cells: [Cell], end: Int) {
  spec units = part.units_before(cells, end)

  require is_in_order(cells)
  decreases end

  claim is_ranked(units)
  claim every unit in units { part.has(unit.tag) and cells.has(unit) }
  claim every place in 0..end {
    if part.fills(cells, place) { units.has(cell_at_place(cells, place)) }
  }

  claim every place in end..2 * cells.size {
    if part.fills(cells, place) {
      every unit in units { unit.beats(cell_at_place(cells, place)) }
    }
  }

  if end > 0 {
    units_are_found(part, cells, end - 1)

    // The newest unit beats all that are still to come, which keeps the list ranked.
    prove every place in end..2 * cells.size {
      if part.fills(cells, end - 1) and part.fills(cells, place) {
        cell_at_place(cells, end - 1).beats(cell_at_place(cells, place))
      }
    } by {
      earlier_is_stronger(part, cells, end - 1, place)
    }
  }
}

// Each key is on just one of the two laps.
proof fn laps_add_up(part: Part, cells: [Cell], end: Int) {
  require 0 <= end <= cells.size
  decreases end
  claim part.units_before(cells, end).size + part.units_before(cells, cells.size + end).size
    == part.units_before(cells, cells.size).size + cells[..end].count(cell => part.has(cell.tag))

  if end > 0 { laps_add_up(part, cells, end - 1) }
}

pub proof fn Part.has_its_units(self, cells: [Cell]) {
  spec units = @units(cells)

  require is_in_order(cells)

  claim is_ranked(units)
  claim every unit in units { @has(unit.tag) and cells.has(unit) }
  claim every cell in cells {
    if @has(cell.tag) { units.has(cell) }
  }

  claim units.size == cells.count(cell => @has(cell.tag)) <= layout.entry_count(cells)

  units_are_found(self, cells, 2 * cells.size)
  laps_add_up(self, cells, cells.size)
  prove every slot in 0..cells.size {
    if @has(cells[slot].tag) { units.has(cells[slot]) }
  } by {
    prove @fills(cells, slot) or @fills(cells, cells.size + slot)
  }
}

// The first of the part's keys that the places lead to is its strongest.
proof fn first_is_strongest(part: Part, cells: [Cell], place: Int) {
  require is_in_order(cells), part.fills(cells, place), part.units_before(cells, place) == []
  claim every cell in cells {
    if part.has(cell.tag) { cell.tag <= cell_at_place(cells, place).tag }
  }

  units_are_found(part, cells, place)
  prove every slot in 0..cells.size {
    if part.has(cells[slot].tag) { cells[slot].tag <= cell_at_place(cells, place).tag }
  } by {
    other = if part.fills(cells, slot) { slot } else { cells.size + slot }
    prove part.fills(cells, other) and other >= place
    if other > place { earlier_is_stronger(part, cells, place, other) }
  }
}
