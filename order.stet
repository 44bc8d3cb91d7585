// The order in which a table's slots are visited, and in which `remove_where` takes its parts.
//
// A game may pick units by their places in this order, such as the first hundred. If those were
// always in one part of the table, replacing them would crowd the rest together, and probes would
// get long. So the slots are visited in blocks, and the blocks are shuffled anew whenever the keys
// change. Peers on every version have to agree on the order, so none of it may ever change.

part proofs/shuffle

import splitmix

// Smaller blocks would crowd the keys less, but a pass over all of them would be slower.
pub const block_size = 64

// A table has at most 2^32 slots, which need a side of 2^13, and `finer` doubles that.
type Side = Int where 1 <= it <= 1 << 14

// The blocks are laid out in a square, row by row. Its last ones may be past the end of the table.
pub type Order {
  pub readonly side: Side,
  // This picks the shuffle. It's a sum so that it doesn't depend on the order that keys came in.
  pub readonly tag_sum: u64 = 0,
}

// The order of an empty table, with the smallest square that covers its slots.
pub fn Order.new(slot_count: Int) -> Order {
  require 1 <= slot_count <= 1 << 32
  claim result.fits(slot_count) and result.tag_sum == 0

  var side = 1
  while side * side * block_size < slot_count {
    decreases (1 << 13) - side

    side += 1
  }

  Order { side }
}

// The order that the same slots have when they're all empty.
pub inline fn Order.emptied(self) -> Order { Order { side: @side } }

// The same shuffle on a square with twice the side, whose blocks stand for parts. A block of slots
// can only get full, but a part that waits long for its turn keeps growing, so it has to be
// smaller.
pub inline fn Order.finer(self) -> Order {
  require @side <= 1 << 13
  claim result.side == 2 * @side and result.tag_sum == @tag_sum

  Order { ..self, side: 2 * @side }
}

pub inline fn Order.add_tag(edit self, tag: u32) { @tag_sum = @tag_sum +% u64(tag) }

pub inline fn Order.remove_tag(edit self, tag: u32) { @tag_sum = @tag_sum -% u64(tag) }

// Each block has one turn.
pub inline fn Order.turns(self) -> Int { @side * @side }

// The number of the block whose turn this is. Each column of the square is rotated, and then each
// row. Both steps can be undone, so no block comes twice.
pub inline fn Order.block(self, turn: Size) -> Size {
  require turn < @turns()
  claim result == @block_at(turn)

  column = turn % @side
  row = @rotate(turn / @side, line: column)
  row * @side + @rotate(column, line: @side + row)
}

pub inline fn Order.first_slot(self, turn: Size) -> Size {
  require turn < @turns()
  claim result == @block_at(turn) * block_size

  @block(turn) * block_size
}

// Where a place moves to along a line. The lines are numbered with the columns first.
inline fn Order.rotate(self, place: Size, line: Size) -> Size {
  require place < @side
  claim result == (place + @shift(line)) % @side

  moved = place + Int(((splitmix.mix(@tag_sum ^ u64(line)) >> 32) * u64(@side)) >> 32)
  if moved < @side { moved } else { moved - @side }
}

// The table's claims are written in terms of these definitions, which are never built. They give
// the order as README.md does.

// How many slots the square has, with those that are past the end of the table.
pub spec fn Order.positions(self) -> Int { @side * @side * block_size }

pub spec fn Order.fits(self, slot_count: Int) -> Bool {
  (@side - 1) * (@side - 1) * block_size < slot_count <= @positions()
}

// The slot that comes at this position in the order.
pub spec fn Order.slot_at(self, position: Int) -> Int {
  @block_at(position / block_size) * block_size + position % block_size
}

pub spec fn Order.block_at(self, turn: Int) -> Int {
  opaque

  row = (turn / @side + @shift(turn % @side)) % @side
  column = (turn % @side + @shift(@side + row)) % @side
  row * @side + column
}

spec fn Order.shift(self, line: Int) -> Int {
  opaque

  claim 0 <= result < @side

  Int(splitmix.mix(@tag_sum ^ u64.wrap(line)) >> 32) * @side / (1 << 32)
}
