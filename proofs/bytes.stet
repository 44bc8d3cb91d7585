// Ties the table's bytes to its cells, so that no other proof has to look at a byte's position.
part of slots

pub proof fn cell_is_read<key_size, value_size>(memory: [u8], count: Int, slot: Int) {
  require memory.size == count * (tag_size + key_size + value_size), 0 <= slot < count
  claim cells_in<key_size, value_size>(memory, count)[slot]
    == cell_in<key_size, value_size>(memory, count, slot)
}

// Every byte belongs to some cell.
pub proof fn Slots.same_cells_same_bytes(self, other: Slots<key_size, value_size>) {
  require @count == other.count
  claim (@memory == other.memory) == (@cells() == other.cells())

  if @cells() == other.cells() {
    same_first_slots<key_size, value_size>(@memory, other.memory, @count, @count)
  }
}

proof fn same_first_slots<key_size, value_size>(ours: [u8], theirs: [u8], count: Int, slots: Int) {
  spec entries = count * tag_size
  spec entry_size = key_size + value_size

  require 0 <= slots <= count, ours.size == theirs.size == count * (tag_size + entry_size)
  require cells_in<key_size, value_size>(ours, count)
    == cells_in<key_size, value_size>(theirs, count)
  decreases slots

  claim every at in 0..slots * tag_size { ours[at] == theirs[at] }
  claim every at in entries..entries + slots * entry_size { ours[at] == theirs[at] }

  if slots > 0 {
    same_first_slots<key_size, value_size>(ours, theirs, count, slots - 1)
    cell_is_read<key_size, value_size>(ours, count, slots - 1)
    cell_is_read<key_size, value_size>(theirs, count, slots - 1)
  }
}

pub proof fn Slots.key_has_its_size(self, slot: Int) {
  require 0 <= slot < @count
  claim @cells()[slot].key.size == key_size

  cell_is_read<key_size, value_size>(@memory, @count, slot)
}

pub proof fn Slots.cells_have_their_sizes(self) {
  claim every slot in 0..@count {
    @cells()[slot].key.size == key_size and @cells()[slot].value.size == value_size
  } by {
    cell_is_read<key_size, value_size>(@memory, @count, slot)
  }
}
