fn first_slots(order: Order) -> List<Int> {
  List.filled_by(order.turns(), turn => order.first_slot(turn))
}

test "the square is the smallest that covers the slots" {
  expect [1, 64, 65, 256, 257, 200_001, 1 << 32].map(slots => Order.new(slots).side)
    == [1, 1, 2, 2, 3, 56, 8192]
}

test "each block has one turn" (tag_sum: u64) {
  order = Order { side: each(1, 2, 3, 7, 16), tag_sum }
  expect first_slots(order).sorted() == List.filled_by(order.turns(), block => block * block_size)
}

test "a tag shuffles the blocks anew, until it's removed" {
  empty = Order.new(10_000)
  var order = copy empty
  order.add_tag(1)
  expect first_slots(order) != first_slots(empty)
  order.remove_tag(1)
  expect first_slots(order) == first_slots(empty)
}
