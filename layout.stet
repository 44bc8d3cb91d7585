// What the slots hold, as a plain list of cells with no bytes to index. The claims are written in
// these terms. None of this is ever built.

// What one slot holds.
pub spec data Cell { tag: u32, key: List<u8>, value: List<u8> }

pub spec fn Cell.is_full(self) -> Bool { @tag != 0 }

// An empty slot is all zeros.
pub spec fn blank(key_size: Int, value_size: Int) -> Cell {
  Cell { tag: 0, key: repeated_byte(0, key_size), value: repeated_byte(0, value_size) }
}
