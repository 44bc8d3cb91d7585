// Why the shuffle gives each slot just one position.
part of order

// Undoes the rotation of the row, and then that of the column.
pub spec fn Order.turn_of(self, block: Int) -> Int {
  column = (block % @side + @side - @shift(@side + block / @side)) % @side
  row = (block / @side + @side - @shift(column)) % @side
  row * @side + column
}

proof fn row_and_column(side: Int, row: Int, column: Int) {
  require 0 <= row < side, 0 <= column < side
  claim 0 <= row * side + column < side * side
  claim (row * side + column) / side == row and (row * side + column) % side == column
}

proof fn rotates_back(side: Int, place: Int, shift: Int) {
  require 0 <= place < side, 0 <= shift < side
  claim (place + shift) % side
    == if place + shift < side { place + shift } else { place + shift - side }
  claim ((place + shift) % side + side - shift) % side == place
}

pub proof fn Order.turn_is_recovered(self, turn: Int) {
  require 0 <= turn < @side * @side
  claim 0 <= @block_at(turn) < @side * @side and @turn_of(@block_at(turn)) == turn

  row = (turn / @side + @shift(turn % @side)) % @side
  column = (turn % @side + @shift(@side + row)) % @side
  rotates_back(@side, turn / @side, @shift(turn % @side))
  rotates_back(@side, turn % @side, @shift(@side + row))
  row_and_column(@side, row, column)
}

proof fn rotates_forward(side: Int, place: Int, shift: Int) {
  require 0 <= place < side, 0 <= shift < side
  claim (place + side - shift) % side
    == if place < shift { place + side - shift } else { place - shift }
  claim ((place + side - shift) % side + shift) % side == place
}

pub proof fn Order.block_is_recovered(self, block: Int) {
  require 0 <= block < @side * @side
  claim 0 <= @turn_of(block) < @side * @side and @block_at(@turn_of(block)) == block

  column = (block % @side + @side - @shift(@side + block / @side)) % @side
  row = (block / @side + @side - @shift(column)) % @side
  rotates_forward(@side, block % @side, @shift(@side + block / @side))
  rotates_forward(@side, block / @side, @shift(column))
  row_and_column(@side, row, column)
}

pub proof fn Order.no_slot_twice(self, one: Int, other: Int) {
  require 0 <= one < @positions(), 0 <= other < @positions()
  claim 0 <= @slot_at(one) < @positions()
  claim one == other or @slot_at(one) != @slot_at(other)

  @turn_is_recovered(one / block_size)

  // If the two had the same block, undoing the shuffle would give them the same turn.
  @turn_is_recovered(other / block_size)
}

pub proof fn Order.has_every_slot(self) {
  spec all = range_list(0, @positions())
  spec slots = all.map(position => @slot_at(position))

  claim is_permutation(slots, all)

  prove every one in 0..@positions() { 0 <= slots[one] < @positions() } by {
    @no_slot_twice(one, one)
  }

  // They all differ, so there are enough of them to fill the square.
  prove every one in 0..@positions() {
    every other in 0..@positions() { one == other or slots[one] != slots[other] }
  }

  fills_range(slots)
}

// A list of n different numbers below n has them all.
proof fn fills_range(numbers: [Int]) {
  require every number in numbers { 0 <= number < numbers.size }
  require numbers.all_distinct(number => number)
  decreases numbers.size
  claim is_permutation(numbers, range_list(0, numbers.size))

  if numbers.size > 0 {
    pigeonhole_in_range(numbers, number => number, 0, numbers.size)
    at = numbers.find(numbers.size - 1) else 0
    fills_range(numbers.without(at))
  }
}

pub proof fn Order.one_side_fits(self, other: Order, slot_count: Int) {
  require @fits(slot_count), other.fits(slot_count)
  claim @side == other.side
}
