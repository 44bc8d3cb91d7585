// A hash table whose bytes depend only on what it holds, so that the peers in a lockstep game can
// detect divergence by comparing memory.
//
// It uses linear probing with a strict priority among keys, and keeps one rule: every slot from a
// key's home up to its own holds a stronger key. Only one layout obeys that rule, which is the one
// that you get by placing the keys from strongest to weakest, each in the first free slot.

pub module

import splitmix
import xxh

// A slot has a tag and an entry, which is a key and then a value. Both are all zeros if it's empty.
// All the tags come first, so that a probe reads little memory, and then all the entries.
const tag_size = 4
const empty_tag: u32 = 0

// A tag has 32 bits and picks its key's home, so a table can't use more than 2^32 slots.
pub const max_capacity = 1 << 31

pub type Capacity = Int where 0 <= it <= max_capacity
type SlotCount = Int where 1 <= it <= 1 << 32

pub type Table<key_size, value_size> {
  // How many entries it has room for, and how many it holds.
  pub readonly capacity: Capacity,
  pub readonly size: Size = 0,
  slot_count: SlotCount,
  salt: u64,
  memory: List<u8>,
} where memory.size == slot_count * (tag_size + key_size + value_size)
  claim @size <= @capacity

// The key is new, and the table already holds as many entries as its capacity.
pub data Full {}

Full is Shown {
  fn text(self) -> Text { "the table is full" }
}

// Makes an empty table. The seed chooses the hash function, so all peers need the same one.
pub fn Table.new(capacity: Capacity, seed: u64 = 0) -> Table<key_size, value_size> {
  claim result.capacity == capacity and result.size == 0

  // A full table is under three quarters loaded. There's always an empty slot to end a probe.
  slot_count = capacity + capacity / 3 + 1

  // Without the capacity in the salt, the first entries of a large table would all crowd into the
  // start of a smaller one.
  Table {
    capacity,
    slot_count,
    salt: splitmix.mix(seed) ^ splitmix.mix(~u64(capacity)),
    memory: List.filled(slot_count * (tag_size + key_size + value_size), u8(0)),
  }
}

// The table's own memory, and not a copy. Two tables with the same sizes, capacity and seed have
// the same bytes exactly when they have the same entries.
pub fn Table.bytes(self) -> [u8] {
  claim never allocates

  @memory
}

// The XXH64 hash of the bytes, for peers to exchange in their place.
pub fn Table.checksum(self) -> u64 {
  claim never allocates

  xxh.xxh64(@memory)
}

pub fn Table.get(self, key: [u8; key_size]) -> [u8; value_size]? {
  claim never allocates
  tested claim if @is_canonical() { result == @listed(key) }

  (slot, is_found) = @probe(@tag_of(key), key)
  if is_found { @value_at(slot) } else { none }
}

pub fn Table.has(self, key: [u8; key_size]) -> Bool {
  claim never allocates

  @probe(@tag_of(key), key).1
}

// Adds an entry, or replaces the value of a key that's already there, which needs no room.
pub fn Table.put(edit self, key: [u8; key_size], value: [u8; value_size]) fails Full {
  claim never allocates
  claim fails == (not (old self).has(key) and old @size == @capacity)
  claim if fails { identical(self, old self) }
  claim @capacity == old @capacity
  claim @size == old @size + Int(succeeds and not (old self).has(key))
  tested claim if (old self).is_canonical() {
    @is_canonical() and @others(key) == (old self).others(key) and (fails or @listed(key) == value)
  }

  tag = @tag_of(key)
  (slot, is_found) = @probe(tag, key)
  if is_found {
    @entry_at(slot)[key_size..].copy_from(value)
    return
  }

  if @size >= @capacity { fail Full {} }

  var entry = [u8(0); key_size + value_size]
  entry[..key_size].copy_from(key)
  entry[key_size..].copy_from(value)
  @push_in(slot, tag, entry)
  @size += 1
}

// Takes an entry out and returns its value, or returns none if the key isn't there.
pub fn Table.remove(edit self, key: [u8; key_size]) -> [u8; value_size]? {
  claim never allocates
  claim if result is none { identical(self, old self) } else { @size == old @size - 1 }
  claim @capacity == old @capacity
  tested claim if (old self).is_canonical() {
    @is_canonical() and @others(key) == (old self).others(key) and @listed(key) is none
  }

  (slot, is_found) = @probe(@tag_of(key), key)
  if not is_found { return none }
  value = @value_at(slot)
  @pull_back(slot)
  @size -= 1
  value
}

// Calls visit with each key and its value, and stops if that fails. The order depends only on the
// keys, so it's the same for all peers that hold them.
pub fn Table.each<key_size, value_size, E>(
  self,
  visit: fn([u8; key_size], [u8; value_size]) fails E,
) fails E {
  for slot in 0..@slot_count {
    if @tag_at(slot) != empty_tag { visit(to_array(@key_at(slot)), @value_at(slot)) }
  }
}

// Lets change edit each value, in the order that `each` visits them.
pub fn Table.edit_each(edit self, change: fn([u8; key_size], edit [u8; value_size])) {
  for slot in 0..@slot_count {
    if @tag_at(slot) == empty_tag { continue }
    var value = @value_at(slot)
    change(to_array(@key_at(slot)), edit value)
    @entry_at(slot)[key_size..].copy_from(value)
  }
}

// Returns the first slot from the key's home that doesn't hold a stronger key, and whether the key
// is there. If it isn't, it's nowhere, and that's the slot where it belongs.
inline fn Table.probe(self, tag: u32, key: [u8; key_size]) -> (Size, Bool) {
  var slot = @home_of(tag)
  @memory.prefetch(@entry_start(slot))
  while is_stronger(@tag_at(slot), @key_at(slot), tag, key) { slot = @after(slot) }
  (slot, @tag_at(slot) == tag and @key_at(slot) == key)
}

// Puts an entry in the slot where it belongs. Each entry that loses its slot moves on, and takes
// the next one that it can win.
fn Table.push_in(edit self, first: Size, tag: u32, entry: [u8; key_size + value_size]) {
  require first < @slot_count

  var slot = first, carried_tag = tag, carried = entry
  while @tag_at(slot) != empty_tag {
    if is_stronger(carried_tag, carried[..key_size], @tag_at(slot), @key_at(slot)) {
      (loser_tag, loser) = (@tag_at(slot), to_array<key_size + value_size>(@entry_at(slot)))
      @write(slot, carried_tag, carried)
      (carried_tag, carried) = (loser_tag, loser)
    }

    slot = @after(slot)
  }

  @write(slot, carried_tag, carried)
}

// Overwrites a slot with the strongest entry that was pushed past it, which is the nearest such
// entry. Then it does the same for the slot that that entry left, and clears the last one.
fn Table.pull_back(edit self, first: Size) {
  require first < @slot_count

  var hole = first, slot = @after(first)

  // This can't stop at an entry that's at home. One that wrapped around the end of the table is
  // weaker than those at the start, so it may have been pushed past that entry too.
  while @tag_at(slot) != empty_tag {
    if @distance(@home_of(@tag_at(slot)), slot) >= @distance(hole, slot) {
      @write(hole, @tag_at(slot), to_array(@entry_at(slot)))
      hole = slot
    }

    slot = @after(slot)
  }

  @write(hole, empty_tag, [0; key_size + value_size])
}

// The priority rule. The larger tag wins, so any key beats an empty slot, and keys break a tie.
inline fn is_stronger(tag: u32, key: [u8], other_tag: u32, other_key: [u8]) -> Bool {
  tag > other_tag or (tag == other_tag and key != other_key and other_key.less(key))
}

// The top half of the key's hash. It's stored so that moving an entry never hashes it again.
inline fn Table.tag_of(self, key: [u8; key_size]) -> u32 {
  var hash = @salt
  for word in 0..key_size / 8 { hash = splitmix.mix(hash ^ key.load_le64(word * 8)) }
  if key_size % 8 != 0 {
    hash = splitmix.mix(hash ^ key[key_size / 8 * 8..].load_le64_padded())
  }

  max(u32(hash >> 32), empty_tag + 1)
}

// Stronger keys have earlier homes. That keeps each run of full slots in order of home, as Robin
// Hood hashing does, so no key is pushed far, and a miss costs about as much as a hit.
inline fn Table.home_of(self, tag: u32) -> Size { Int((u64(~tag) * u64(@slot_count)) >> 32) }

inline fn Table.after(self, slot: Size) -> Size {
  if slot + 1 < @slot_count { slot + 1 } else { 0 }
}

// How many steps a probe takes from one slot to another.
inline fn Table.distance(self, from: Size, to: Size) -> Int {
  if from <= to { to - from } else { to + @slot_count - from }
}

inline fn Table.tag_at(self, slot: Size) -> u32 {
  require slot < @slot_count

  @memory.load_le32(slot * tag_size)
}

inline fn Table.entry_start(self, slot: Size) -> Int {
  @slot_count * tag_size + slot * (key_size + value_size)
}

inline fn Table.entry_at(self, slot: Size) -> edit [u8] {
  require slot < @slot_count

  start = @entry_start(slot)
  @memory[start..start + key_size + value_size]
}

inline fn Table.key_at(self, slot: Size) -> [u8] { @entry_at(slot)[..key_size] }

inline fn Table.value_at(self, slot: Size) -> [u8; value_size] {
  to_array(@entry_at(slot)[key_size..])
}

inline fn Table.write(edit self, slot: Size, tag: u32, entry: [u8; key_size + value_size]) {
  @memory.store_le32(slot * tag_size, tag)
  @entry_at(slot).copy_from(entry)
}

inline fn to_array<size>(bytes: [u8]) -> [u8; size] {
  var array = [u8(0); size]
  array.copy_from(bytes)
  array
}

// The claims above are written in terms of these definitions, which are never built.

spec fn Table.full_slots(self) -> [Int] {
  range_list(0, @slot_count).filter(slot => @tag_at(slot) != empty_tag)
}

// The value that a search of every slot finds.
spec fn Table.listed(self, key: [u8; key_size]) -> [u8; value_size]? {
  @value_at(try @full_slots().first_where(slot => @key_at(slot) == key))
}

// The entries that have any other key.
spec fn Table.others(self, key: [u8; key_size]) -> Set<[u8; key_size + value_size]> {
  slots = @full_slots().filter(slot => @key_at(slot) != key)
  Set.of(slots.map(slot => to_array<key_size + value_size>(@entry_at(slot))))
}

// Whether the table has the one layout that its entries allow, and room to end a probe.
spec fn Table.is_canonical(self) -> Bool {
  @size == @full_slots().size and @capacity < @slot_count and every slot in 0..@slot_count {
    if @tag_at(slot) == empty_tag {
      @entry_at(slot).all(byte => byte == 0)
    } else {
      @tag_at(slot) == @tag_of(to_array<key_size>(@key_at(slot))) and @only_lost_to_stronger(slot)
    }
  }
}

spec fn Table.only_lost_to_stronger(self, slot: Size) -> Bool {
  home = @home_of(@tag_at(slot))
  every step in 0..@distance(home, slot) {
    passed = (home + step) % @slot_count
    is_stronger(@tag_at(passed), @key_at(passed), @tag_at(slot), @key_at(slot))
  }
}
