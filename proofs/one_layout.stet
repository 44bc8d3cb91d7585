// The layout rule allows just one layout for any entries.
part of layout

pub proof fn only_one_layout(ours: [Cell], theirs: [Cell], empty: Cell) {
  require ours.size == theirs.size, is_within(ours, theirs), is_within(theirs, ours)
  require is_in_order(ours), is_clean(ours, empty), is_in_order(theirs), is_clean(theirs, empty)
  claim ours == theirs

  prove every slot in 0..ours.size { ours[slot] == theirs[slot] } by {
    // Neither cell beats the other, so they have the same key.
    never_stronger(ours, theirs, slot)
    never_stronger(theirs, ours, slot)
  }
}

// Whether each key of the first list is somewhere in the second, with any value.
pub spec fn keys_are_within(ours: [Cell], theirs: [Cell]) -> Bool {
  every cell in ours {
    if cell.is_full() {
      any other in theirs { other.has_key(cell.tag, cell.key) }
    }
  }
}

spec fn without_values(cells: [Cell]) -> [Cell] { cells.map(cell => sought(cell.tag, cell.key)) }

// The layout rule doesn't look at values, so it allows just one layout for any keys.
pub proof fn keys_decide_slots(ours: [Cell], theirs: [Cell], empty: Cell) {
  require ours.size == theirs.size, keys_are_within(ours, theirs), keys_are_within(theirs, ours)
  require is_in_order(ours), is_clean(ours, empty), is_in_order(theirs), is_clean(theirs, empty)
  claim only_values_differ(ours, theirs)

  only_one_layout(without_values(ours), without_values(theirs), sought(empty.tag, empty.key))
}

// Two slots with the same key would have the same home, so one would have lost to the other.
pub proof fn no_key_twice(cells: [Cell], one: Int, other: Int) {
  require is_in_order(cells), 0 <= one < cells.size, 0 <= other < cells.size
  claim if cells[one].is_full() and cells[one].tag == cells[other].tag {
    one == other or cells[one].key != cells[other].key
  }
}

// If our cell beat theirs, their table would have placed it before this slot. Ours would then beat
// theirs in that slot too, with a still stronger cell, and that can't go on forever.
proof fn never_stronger(ours: [Cell], theirs: [Cell], slot: Int) {
  require ours.size == theirs.size, is_within(ours, theirs), is_in_order(ours), is_in_order(theirs)
  require 0 <= slot < ours.size
  decreases ours.count(cell => cell.beats(ours[slot]))
  claim if ours[slot].is_full() { not ours[slot].beats(theirs[slot]) }

  if ours[slot].is_full() and ours[slot].beats(theirs[slot]) {
    there = theirs.find(ours[slot]) else 0
    never_stronger(ours, theirs, there)
  }
}

// Whether both lists keep the layout rule, and the second has lost no entry but this one.
pub spec fn lacks_only(was: [Cell], now: [Cell], gone: Cell) -> Bool {
  opaque

  was.size == now.size
    and is_in_order(was)
    and is_in_order(now)
    and is_within(now, was)
    and every cell in was { not cell.is_full() or cell == gone or now.has(cell) }
}

// A removal moves no key that's stronger than the one that went.
pub proof fn stronger_stay(was: [Cell], now: [Cell], gone: Cell, slot: Int) {
  require lacks_only(was, now, gone), gone.is_full(), 0 <= slot < was.size
  claim if was[slot].beats(gone) or now[slot].beats(gone) { now[slot] == was[slot] }

  stronger = was.map(cell => if cell.beats(gone) { cell } else { blank(0, 0) })
  never_stronger(stronger, now, slot)
  never_stronger(now, was, slot)
  if now[slot].is_full() { no_key_twice(was, slot, was.find(now[slot]) else 0) }
}
