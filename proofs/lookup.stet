// Why a search of the plain list finds the same entry that a probe does.
part of samebytes

// A key has just one tag, so only one cell has it.
proof fn Table.finds_listed(self, key: [u8]) {
  spec cells = @slots.cells()
  spec tag = published_tag(@salt, key)

  claim every slot in 0..cells.size {
    if cells[slot].has_key(tag, key) { @listed(key) == cells[slot].value }
  }

  claim (@listed(key) is not none) == any cell in cells { cell.has_key(tag, key) }

  if @entries().first_where(entry => entry.key == key) is some(entry) {
    found = cells.find(entry) else 0
    prove every slot in 0..cells.size { slot == found or not cells[slot].has_key(tag, key) } by {
      layout.no_key_twice(cells, slot, found)
    }
  }
}

proof fn Table.only_one_key_changed(self, key: [u8], was: Table<key_size, value_size>) {
  require @salt == was.salt
  require every cell in @slots.cells() {
    not cell.is_full() or cell.key == key or was.slots.cells().has(cell)
  }

  require every cell in was.slots.cells() {
    not cell.is_full() or cell.key == key or @slots.cells().has(cell)
  }

  claim @agrees_except(key, was)

  prove every other: [u8; key_size] { other == key or @listed(other) == was.listed(other) } by {
    @finds_listed(other)
    was.finds_listed(other)
  }
}

proof fn Table.is_within(self, other: Table<key_size, value_size>) {
  spec cells = @slots.cells()

  require @salt == other.salt, every key: [u8; key_size] { @listed(key) == other.listed(key) }

  claim layout.is_within(cells, other.slots.cells())

  prove every slot in 0..cells.size {
    if cells[slot].is_full() { other.slots.cells().has(cells[slot]) }
  } by {
    @slots.key_has_its_size(slot)
    key: [u8; key_size] = to_array<key_size>(cells[slot].key)
    prove key == cells[slot].key and @listed(key) == other.listed(key)
    @finds_listed(key)
    other.finds_listed(key)
  }
}

proof fn Table.keys_are_within(self, other: Table<key_size, value_size>) {
  spec cells = @slots.cells()

  require @salt == other.salt
  require every key: [u8; key_size] { (@listed(key) is none) == (other.listed(key) is none) }

  claim layout.keys_are_within(cells, other.slots.cells())

  prove every slot in 0..cells.size {
    if cells[slot].is_full() {
      any cell in other.slots.cells() { cell.has_key(cells[slot].tag, cells[slot].key) }
    }
  } by {
    @slots.key_has_its_size(slot)
    key: [u8; key_size] = to_array<key_size>(cells[slot].key)
    prove key == cells[slot].key and (@listed(key) is none) == (other.listed(key) is none)
    @finds_listed(key)
    other.finds_listed(key)
  }
}

proof fn Table.same_cells_same_list(self, other: Table<key_size, value_size>) {
  require @slots.cells() == other.slots.cells()
  claim every key: [u8; key_size] { @listed(key) == other.listed(key) } by {
    unfold @listed(key)
    unfold other.listed(key)
  }
}
