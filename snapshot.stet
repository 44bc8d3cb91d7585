// Bytes from outside that are as long as a table's memory, and may hold anything.

import ./layout { Cell }
import ./slots { SlotCount, empty_tag, home_in, is_stronger, tag_size }

pub data Snapshot<key_size, value_size> { count: SlotCount, memory: [u8] }
  where memory.size == count * (tag_size + key_size + value_size)

// Whether the slots keep the layout rule, and the empty ones are all zeros. It never walks back to
// a key's home, so it takes one pass however crowded the keys are.
pub fn Snapshot.is_canonical(self) -> Bool {
  spec cells = @cells()

  claim result == (layout.is_in_order(cells) and layout.is_clean(cells, @blank()))

  proof layout.neighbors_decide(cells)
  var weakest = 0
  for slot in 0..@count {
    invariant 0 <= weakest <= max(slot - 1, 0)
    invariant every passed in 0..slot { not cells[weakest].beats(cells[passed]) }
    invariant every passed in 0..slot { layout.follows_neighbors(cells, passed) }
    invariant every passed in 0..slot { cells[passed].is_full() or cells[passed] == @blank() }

    tag = @tag_at(slot)
    home = home_in(@count, tag)
    is_right = if tag == empty_tag {
      @is_blank(slot)
    } else if home <= slot {
      // A stronger key's home is no later, so the check of that key covers the rest of the way.
      home == slot or @beats(slot - 1, slot)
    } else {
      // This key wrapped around, so it lost the last slot, and every slot before its own.
      @beats(@count - 1, slot) and (slot == 0 or @beats(weakest, slot))
    }

    prove is_right
      == if cells[slot].is_full() {
        layout.follows_neighbors(cells, slot)
      } else {
        cells[slot] == @blank()
      }

    if not is_right { return false }
    if @beats(weakest, slot) { weakest = slot }
  }

  true
}

inline fn Snapshot.is_blank(self, slot: Size) -> Bool {
  require slot < @count
  claim if not @cells()[slot].is_full() { result == (@cells()[slot] == @blank()) }

  proof slots.cell_is_read<key_size, value_size>(@memory, @count, slot)
  @entry_at(slot).all(byte => byte == 0)
}

inline fn Snapshot.beats(self, slot: Size, other: Size) -> Bool {
  require slot < @count, other < @count
  claim result == @cells()[slot].beats(@cells()[other])

  is_stronger(@tag_at(slot), @key_at(slot), @tag_at(other), @key_at(other))
}

pub inline fn Snapshot.tag_at(self, slot: Size) -> u32 {
  require slot < @count
  claim result == @cells()[slot].tag

  @memory.load_le32(slot * tag_size)
}

pub inline fn Snapshot.key_at(self, slot: Size) -> [u8] {
  require slot < @count
  claim result == @cells()[slot].key and result.size == key_size

  @entry_at(slot)[..key_size]
}

inline fn Snapshot.entry_at(self, slot: Size) -> [u8] {
  require slot < @count

  start = @count * tag_size + slot * (key_size + value_size)
  @memory[start..start + key_size + value_size]
}

pub spec fn Snapshot.cells(self) -> [Cell] { slots.cells_in<key_size, value_size>(@memory, @count) }

pub spec fn Snapshot.blank(self) -> Cell { layout.blank(key_size, value_size) }
