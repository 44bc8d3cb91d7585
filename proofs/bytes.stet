// Ties the table's bytes to its cells, so that no other proof has to look at a byte's position.
part of slots

proof fn cell_is_read<key_size, value_size>(memory: [u8], count: Int, slot: Int) {
  require memory.size == count * (tag_size + key_size + value_size), 0 <= slot < count
  claim cells_in<key_size, value_size>(memory, count)[slot]
    == cell_in<key_size, value_size>(memory, count, slot)

  unfold cells_in<key_size, value_size>(memory, count)
}

// A write that stays inside one slot's tag and entry changes no other cell.
proof fn only_one_cell_changes<key_size, value_size>(was: [u8], now: [u8], count: Int, slot: Int) {
  spec entry_size = key_size + value_size
  spec start = count * tag_size + slot * entry_size

  require was.size == now.size == count * (tag_size + entry_size), 0 <= slot < count
  require every at in 0..now.size {
    slot * tag_size <= at < (slot + 1) * tag_size
      or start <= at < start + entry_size
      or now[at] == was[at]
  }

  claim cells_in<key_size, value_size>(now, count)
    == cells_in<key_size, value_size>(was, count)
      .with_item_at(slot, cell_in<key_size, value_size>(now, count, slot))

  prove every other in 0..count {
    other == slot
      or cell_in<key_size, value_size>(now, count, other)
        == cell_in<key_size, value_size>(was, count, other)
  }

  unfold cells_in<key_size, value_size>(now, count)
  unfold cells_in<key_size, value_size>(was, count)
}

// Every byte belongs to some cell.
pub proof fn Slots.same_cells_same_bytes(self, other: Slots<key_size, value_size>) {
  require @count == other.count
  claim (@memory == other.memory) == (@cells() == other.cells())

  if @cells() == other.cells() {
    same_first_slots<key_size, value_size>(@memory, other.memory, @count, @count)
  }
}

proof fn same_first_slots<key_size, value_size>(ours: [u8], theirs: [u8], count: Int, slots: Int) {
  spec entries = count * tag_size
  spec entry_size = key_size + value_size

  require 0 <= slots <= count, ours.size == theirs.size == count * (tag_size + entry_size)
  require cells_in<key_size, value_size>(ours, count)
    == cells_in<key_size, value_size>(theirs, count)
  decreases slots

  claim every at in 0..slots * tag_size { ours[at] == theirs[at] }
  claim every at in entries..entries + slots * entry_size { ours[at] == theirs[at] }

  if slots > 0 {
    same_first_slots<key_size, value_size>(ours, theirs, count, slots - 1)
    cell_is_read<key_size, value_size>(ours, count, slots - 1)
    cell_is_read<key_size, value_size>(theirs, count, slots - 1)
  }
}

proof fn zeros_are_blank<key_size, value_size>(memory: [u8], count: Int) {
  spec cells = cells_in<key_size, value_size>(memory, count)

  require count >= 0, memory.size == count * (tag_size + key_size + value_size)
  require every byte in memory { byte == 0 }

  claim every slot in 0..count { cells[slot] == blank(key_size, value_size) } by {
    cell_is_read<key_size, value_size>(memory, count, slot)
  }
}

pub proof fn Slots.key_has_its_size(self, slot: Int) {
  require 0 <= slot < @count
  claim @cells()[slot].key.size == key_size

  cell_is_read<key_size, value_size>(@memory, @count, slot)
}
