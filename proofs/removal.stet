// Why a removal changes none of the questions that are still to come.
part of parts

proof fn earlier_places_stay(part: Part, was: [Cell], now: [Cell], place: Int, end: Int) {
  spec gone = cell_at_place(was, place)

  require layout.lacks_only(was, now, gone), part.fills(was, place), end <= place
  decreases end

  claim part.units_before(now, end) == part.units_before(was, end)

  if end > 0 {
    earlier_places_stay(part, was, now, place, end - 1)
    layout.stronger_stay(
      was,
      now,
      gone,
      if end - 1 < was.size { end - 1 } else { end - 1 - was.size },
    )
    if part.fills(was, end - 1) { earlier_is_stronger(part, was, end - 1, place) }

    // A key that's no stronger has a home that's no earlier, so it would have lost this place too.
    prove if part.fills(now, end - 1) {
      cell_at_place(now, end - 1).beats(gone) or cell_at_place(was, end - 1).beats(gone)
    }
  }
}

proof fn later_parts_stay(was: [Cell], now: [Cell], gone: Cell, order: Order, turn: Int) {
  require layout.lacks_only(was, now, gone), 0 <= turn_for(order, gone.tag) < turn
  decreases order.turns() - turn
  claim waiting(now, order, turn) == waiting(was, order, turn)

  if turn < order.turns() {
    part = part_at(order, turn)
    later_parts_stay(was, now, gone, order, turn + 1)
    tag_has_one_turn(order, turn, gone.tag)
    part.has_its_units(was)
    part.has_its_units(now)
    one_ranking(part.units(now), part.units(was))
  }
}

// What's still waiting partway through a turn, once the places from this one on are done.
pub spec fn unasked(cells: [Cell], order: Order, turn: Int, place: Int) -> [Cell] {
  opaque

  require 0 <= turn < order.turns()

  waiting(cells, order, turn + 1) + part_at(order, turn).units_before(cells, place)
}

pub proof fn turn_ends(cells: [Cell], order: Order, turn: Int) {
  spec first = home(cells.size, part_at(order, turn).strongest)

  require 0 <= turn < order.turns(), cells.size > 0

  claim unasked(cells, order, turn, first) == waiting(cells, order, turn + 1)

  none_between(part_at(order, turn), cells, 0, first)
}

pub proof fn place_is_next(cells: [Cell], order: Order, turn: Int, place: Int) {
  spec rest = unasked(cells, order, turn, place)

  require 0 <= turn < order.turns(), place >= 0

  claim unasked(cells, order, turn, place + 1)
    == if part_at(order, turn).fills(cells, place) {
      rest + [cell_at_place(cells, place)]
    } else {
      rest
    }
}

pub proof fn questions_stay(was: [Cell], now: [Cell], order: Order, turn: Int, place: Int) {
  spec gone = cell_at_place(was, place)

  require 0 <= turn < order.turns(), part_at(order, turn).fills(was, place)
  require layout.lacks_only(was, now, gone)

  claim unasked(now, order, turn, place) == unasked(was, order, turn, place)

  tag_has_one_turn(order, turn, gone.tag)
  earlier_places_stay(part_at(order, turn), was, now, place, place)
  later_parts_stay(was, now, gone, order, turn + 1)
}
