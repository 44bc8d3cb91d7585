// A hash table whose bytes depend only on what it holds, so that the peers in a lockstep game can
// detect divergence by comparing memory.

pub module

part proofs/lookup, proofs/part_units

import splitmix
import xxh
import ./layout { Cell }
import ./order { Order }
import ./parts { Part }
import ./slots { Slots, empty_tag, is_stronger, to_array }
import ./snapshot { Snapshot }

// A tag has 32 bits and picks its key's home, so a table can't use more than 2^32 slots.
pub const max_capacity = 1 << 31

// The most parts that a table can be viewed as.
pub const max_parts = parts.max_parts

pub type Capacity = Int where 0 <= it <= max_capacity

pub type Table<key_size, value_size> {
  // How many entries it has room for, and how many it holds.
  pub readonly capacity: Capacity,
  pub readonly size: Size = 0,
  salt: u64,
  slots: Slots<key_size, value_size>,
  order: Order,
} where size <= capacity < slots.count
  claim @slots.count == @capacity * 4 / 3 + 1
  claim @size == layout.entry_count(@slots.cells())
  claim @order.fits(@slots.count) and @order.tag_sum == u64.wrap(layout.tag_sum(@slots.cells()))
  claim @slots.is_canonical() and @slots.knows_first_gap()
  claim every cell in @slots.cells() {
    if cell.is_full() { cell.tag == published_tag(@salt, cell.key) }
  }
  claim every method { @has_setup_of(old self) }

// The table would end up with more entries than its capacity.
pub data Full {}

Full is Shown {
  fn text(self) -> Text { "the table is full" }
}

// The bytes to load are too long or too short.
pub data WrongLength {}

WrongLength is Shown {
  fn text(self) -> Text { "the bytes have the wrong length" }
}

// The bytes to load have the right length, but no table with this setup could have given them.
pub data BadContents {}

BadContents is Shown {
  fn text(self) -> Text { "the bytes have bad contents" }
}

// The number of parts isn't from 1 to `max_parts`, or there's no part with that number.
pub data OutOfRange {}

OutOfRange is Shown {
  fn text(self) -> Text { "the part or the number of parts is out of range" }
}

// The answer doesn't fit in the space that the caller provided.
pub data TooLittleSpace {}

TooLittleSpace is Shown {
  fn text(self) -> Text { "there's too little space" }
}

// Makes an empty table. The seed chooses the hash function, so all peers need the same one.
pub fn Table.new(capacity: Capacity, seed: u64 = 0) -> Table<key_size, value_size> {
  claim never panics
  claim terminates
  claim result.capacity == capacity and result.size == 0
  claim result.was_made_with(capacity, seed)
  claim every key: [u8; key_size] { result.listed(key) is none }

  // A full table is under three quarters loaded. There's always an empty slot to end a probe.
  slot_count = capacity + capacity / 3 + 1

  // Without the capacity in the salt, the first entries of a large table would all crowd into the
  // start of a smaller one.
  Table {
    capacity,
    salt: splitmix.mix(seed) ^ splitmix.mix(~u64(capacity)),
    slots: Slots.new(slot_count),
    order: Order.new(slot_count),
  }
}

// The table's own memory, and not a copy. Two tables with the same sizes, capacity and seed have
// the same bytes exactly when they have the same entries.
pub fn Table.bytes(self) -> [u8] {
  claim never allocates
  claim never panics
  claim terminates

  @slots.memory
}

// The XXH64 hash of the bytes, for peers to exchange in their place.
pub fn Table.checksum(self) -> u64 {
  claim never allocates
  claim never panics
  claim terminates
  claim result == xxh.xxh64(@bytes(), seed: 0)

  xxh.xxh64(@slots.memory)
}

pub inline fn Table.get(self, key: [u8; key_size]) -> [u8; value_size]? {
  claim never allocates
  claim never panics
  claim terminates
  claim result == @listed(key)

  proof @finds_listed(key)
  (slot, is_found) = @slots.probe(tag_of(@salt, key), key)
  if is_found { @slots.value_at(slot) } else { none }
}

pub inline fn Table.has(self, key: [u8; key_size]) -> Bool {
  claim never allocates
  claim never panics
  claim terminates
  claim result == (@listed(key) is not none)

  proof @finds_listed(key)
  @slots.probe(tag_of(@salt, key), key).1
}

// Adds an entry, or replaces the value of a key that's already there, which needs no room.
pub inline fn Table.put(edit self, key: [u8; key_size], value: [u8; value_size]) fails Full {
  claim never allocates
  claim never panics
  claim terminates
  claim fails == ((old self).listed(key) is none and old @size == @capacity)
  claim if fails { identical(self, old self) }
  claim @capacity == old @capacity
  claim @size == old @size + Int(succeeds and (old self).listed(key) is none)
  claim if succeeds { @listed(key) == value } by { @finds_listed(key) }
  claim @agrees_except(key, old self) by { @only_one_key_changed(key, old self) }

  proof @finds_listed(key)
  tag = tag_of(@salt, key)
  (slot, is_found) = @slots.probe(tag, key)
  if is_found {
    @slots.set_value(slot, value)
    proof layout.values_dont_matter(old @slots.cells(), @slots.cells())
    return
  }

  if @size >= @capacity { fail Full {} }

  @slots.push_in(slot, tag, key, value)
  proof layout.one_cell_swapped(old @slots.cells(), @slots.cells(), @slots.blank(), Cell {
    tag,
    key,
    value,
  })

  @order.add_tag(tag)
  @size += 1
}

// Takes an entry out and returns its value, or returns none if the key isn't there.
pub inline fn Table.remove(edit self, key: [u8; key_size]) -> [u8; value_size]? {
  claim never allocates
  claim never panics
  claim terminates
  claim if result is none { identical(self, old self) } else { @size == old @size - 1 }
  claim @capacity == old @capacity
  claim result == (old self).listed(key)
  claim @listed(key) is none
  claim @agrees_except(key, old self)

  proof @finds_listed(key)
  tag = tag_of(@salt, key)
  (slot, is_found) = @slots.probe(tag, key)
  if not is_found { return none }
  value = @slots.value_at(slot)
  @take_out(slot, tag)
  value
}

inline fn Table.take_out(edit self, slot: Size, tag: u32) {
  spec was = old @slots.cells()

  require slot < @slots.count
  proved require was[slot].is_full() and was[slot].tag == tag
  claim @size == old @size - 1
  claim is_permutation(@slots.cells() + [was[slot]], was + [@slots.blank()])
  claim layout.lacks_only(was, @slots.cells(), was[slot])
  claim @listed(was[slot].key) is none by { @finds_listed(was[slot].key) }
  claim @agrees_except(was[slot].key, old self) by {
    @only_one_key_changed(was[slot].key, old self)
  }

  @slots.pull_back(slot)
  proof layout.one_cell_swapped(was, @slots.cells(), was[slot], @slots.blank())
  proof layout.key_is_gone(was, @slots.cells(), slot, @slots.blank())
  @order.remove_tag(tag)

  // This is inlined into games, and `-= 1` wouldn't compile where a table is known to be empty.
  @size = Size.of(@size - 1) else never
}

// Asks the test about each entry, removes those that get a yes, and returns how many it removed. It
// asks no more once that's as many as the limit. The order of the questions depends only on the
// keys, but isn't the order of visits.
pub fn Table.remove_where(
  edit self,
  test: fn([u8; key_size], [u8; value_size]) -> Bool,
  limit: Int = max_capacity,
) -> Size {
  spec all = parts.waiting(old @slots.cells(), (old @order).finer(), 0)

  claim before call_test(key, value, _) {
    (old self).questions().get(call_test.calls.size) is some(entry)
      and entry.key == key
      and entry.value == value
      and yes_count() < limit
  } except [test]

  claim result == old @size - @size and result <= max(limit, 0)
  claim result == yes_count() except [test]
  claim result >= limit or call_test.calls.size == old @size except [test]
  claim @has_just_the_spared(old self) except [test]

  // The parts are shuffled, or a limit would always spare the same ones, and they'd get crowded.
  order = @order.finer()
  var removed = 0
  proof parts.all_wait_at_first(@slots.cells(), order)
  for turn in 0..order.turns() {
    invariant @has_setup_of(old self) and @has_just_the_spared(old self)
    invariant removed == old @size - @size == yes_count() and removed <= max(limit, 0)
    invariant is_rest_of(all, parts.waiting(@slots.cells(), order, turn))

    proof order.turn_is_recovered(turn)
    part = Part.new(order.block(turn), order.turns())
    prove identical(part, parts.part_at(order, turn))
    (first, end) = part.places_in(@slots)
    prove parts.unasked(@slots.cells(), order, turn, end)
      == parts.waiting(@slots.cells(), order, turn)

    // A removal only moves weaker keys, so those of the part that are still to come stay in place.
    for place in reverse first..end {
      invariant @has_setup_of(old self) and @has_just_the_spared(old self)
      invariant removed == old @size - @size == yes_count() and removed <= max(limit, 0)
      invariant is_rest_of(all, parts.unasked(@slots.cells(), order, turn, place))

      if removed >= limit { return removed }
      spec was = @slots.cells()
      proof parts.place_is_next(was, order, turn, place)
      if not part.is_at(@slots, place) { continue }
      slot = parts.slot_of(@slots.count, place)
      prove (old self).questions().get(call_test.calls.size) == was[slot]
      if call_test(@slots.key_at(slot), @slots.value_at(slot), test) {
        @take_out(slot, @slots.tag_at(slot))
        proof parts.questions_stay(was, @slots.cells(), order, turn, place)
        removed += 1
      }
    }

    proof parts.turn_ends(@slots.cells(), order, turn)
  }

  removed
}

// A claim can't name the calls of a closure, but it can name those of this function.
internal inline fn call_test<key_size, value_size>(
  key: [u8],
  value: [u8],
  test: fn([u8; key_size], [u8; value_size]) -> Bool,
) -> Bool {
  require key.size == key_size, value.size == value_size

  test(to_array(key), to_array(value))
}

// Calls visit with each key and its value, and stops if that fails. The order depends only on the
// keys, so it's the same for all peers that hold them. It's shuffled anew whenever a key is added
// or removed.
pub fn Table.each<key_size, value_size, E>(
  self,
  visit: fn([u8; key_size], [u8; value_size]) fails E,
) fails E {
  claim before slots.call_visit(key, value, _) {
    layout.is_entry(@shuffled(), slots.call_visit.calls.size, key, value)
  } except [visit]

  claim if succeeds { slots.call_visit.calls.size == @size } except [visit]

  proof layout.shuffle_keeps_entries(@slots.cells(), @order)
  @slots.each(@order, visit)
}

// Lets change edit each value, in the order that `each` visits them.
pub fn Table.edit_each(edit self, change: fn([u8; key_size], edit [u8; value_size])) {
  spec was = old @slots.cells()

  claim layout.only_values_differ(was, @slots.cells()) and @size == old @size
  claim before slots.call_change(key, value, _) {
    layout.is_entry((old self).shuffled(), slots.call_change.calls.size, key, value)
  } except [change]

  claim slots.call_change.calls.size == @size except [change]
  claim slots.keeps_edits(@slots.cells(), @slots.count) except [change]

  proof layout.shuffle_keeps_entries(was, @order)
  @slots.edit_each(@order, change)
  proof layout.values_dont_matter(was, @slots.cells())
}

// Replaces all that the table holds. It accepts exactly the bytes that a table with its sizes,
// capacity and seed could have, and changes nothing if it refuses them.
pub fn Table.load(edit self, bytes: [u8]) fails WrongLength | BadContents {
  claim never allocates
  claim never panics
  claim terminates
  claim (fails WrongLength) == (bytes.size != (old self).bytes().size)
  claim succeeds == (old self).could_have(bytes)
  claim if succeeds { @bytes() == bytes } else { identical(self, old self) }

  if bytes.size != @slots.memory.size { fail WrongLength {} }
  snapshot = Snapshot<key_size, value_size> { count: @slots.count, memory: bytes }
  if not snapshot.is_canonical() { fail BadContents {} }

  var size = 0, order = @order.emptied()
  for slot in 0..snapshot.count {
    spec passed = snapshot.cells()[..slot]

    invariant size == layout.entry_count(passed) and @has_tags_of(passed)
    invariant order.side == @order.side and order.tag_sum == u64.wrap(layout.tag_sum(passed))

    tag = snapshot.tag_at(slot)
    if tag != empty_tag {
      if tag != tag_of(@salt, to_array<key_size>(snapshot.key_at(slot))) { fail BadContents {} }
      order.add_tag(tag)
      size += 1
    }
  }

  if size > @capacity { fail BadContents {} }

  @slots.load(bytes)
  @order = order
  @size = size
}

// Views the table as `part_count` parts, and writes the XXH64 hash of each one's bytes at the start
// of the space. If it fails, it writes nothing.
pub fn Table.part_checksums(self, part_count: Int, edit space: [u64])
    fails OutOfRange | TooLittleSpace {
  claim never allocates
  claim never panics
  claim terminates
  claim (fails OutOfRange) == not is_in_range(0, part_count)
  claim succeeds == (is_in_range(0, part_count) and part_count <= space.size)
  claim if fails { space == old space } else { space[part_count..] == (old space)[part_count..] }
  claim if succeeds {
    every number in 0..part_count {
      space[number] == xxh.xxh64_spec(@part_bytes(number, part_count), 0)
    }
  }

  if not (1 <= part_count <= max_parts) { fail OutOfRange {} }
  if space.size < part_count { fail TooLittleSpace {} }
  for number in 0..part_count {
    invariant space[part_count..] == (old space)[part_count..]
    invariant every done in 0..number {
      space[done] == xxh.xxh64_spec(@part_bytes(done, part_count), 0)
    }

    space[number] = Part.new(number, part_count).checksum(@slots)
  }
}

// How many bytes a part has, when the table is viewed as `part_count` parts.
pub fn Table.part_size(self, number: Int, part_count: Int) -> Size fails OutOfRange {
  claim never allocates
  claim never panics
  claim terminates
  claim succeeds == is_in_range(number, part_count)
  claim if succeeds { result == @part_bytes(number, part_count).size } by {
    @part_is_sized(number, part_count)
  }

  part = checked_part(number, part_count)
  parts.size_of<key_size, value_size>(u32(part.count_in(@slots)))
}

// Writes a part's bytes at the start of the space, and returns how many there are. If it fails, it
// writes nothing.
pub fn Table.write_part(self, number: Int, part_count: Int, edit space: [u8]) -> Size
    fails OutOfRange | TooLittleSpace {
  spec bytes = @part_bytes(number, part_count)

  claim never allocates
  claim never panics
  claim terminates
  claim (fails OutOfRange) == not is_in_range(number, part_count)
  claim succeeds == (is_in_range(number, part_count) and bytes.size <= space.size)
  claim if succeeds {
    result == bytes.size and space == bytes + (old space)[bytes.size..]
  }

  claim if fails { space == old space }

  proof @part_is_sized(number, part_count)
  part = checked_part(number, part_count)
  size = parts.size_of<key_size, value_size>(u32(part.count_in(@slots)))
  if space.size < size { fail TooLittleSpace {} }
  part.write(@slots, edit space[..size])
  size
}

// Replaces the units of one part with those in its bytes. It fails for the first reason that
// applies, in the order that they're listed, and then changes nothing.
pub fn Table.load_part(edit self, number: Int, part_count: Int, bytes: [u8])
    fails OutOfRange | WrongLength | BadContents | Full {
  spec units = units_in<key_size, value_size>(old @salt, bytes)
  spec is_readable =
    is_in_range(number, part_count) and has_right_length<key_size, value_size>(bytes)
  spec is_valid = is_readable and could_be_part(units, number, part_count)
  spec new_size = old @size - (old self).part_units(number, part_count).size + units.size

  claim never allocates
  claim never panics
  claim terminates
  claim (fails OutOfRange) == not is_in_range(number, part_count)
  claim (fails WrongLength) == (is_in_range(number, part_count) and not is_readable)
  claim (fails BadContents) == (is_readable and not is_valid)
  claim succeeds == (is_valid and new_size <= @capacity)
  claim if fails { identical(self, old self) }
  claim if succeeds {
    every key: [u8; key_size] {
      @listed(key)
        == if @is_in_part(key, number, part_count) {
          value_among(units, key)
        } else {
          (old self).listed(key)
        }
    }
  }

  part = checked_part(number, part_count)
  count = bytes.le32(0) else fail WrongLength {}
  if bytes.size != parts.size_of<key_size, value_size>(count) { fail WrongLength {} }
  if not @are_in_part(part, bytes, Int(count)) { fail BadContents {} }
  if @size - part.count_in(@slots) + Int(count) > @capacity { fail Full {} }

  @clear_part(part)
  for index in 0..Int(count) {
    invariant @has_setup_of(old self) and @size <= new_size - count + index
    invariant every other: [u8; key_size] {
      @listed(other)
        == if part.has(published_tag(@salt, other)) {
          value_among(units[..index], other)
        } else {
          (old self).listed(other)
        }
    }

    (key, value) = parts.unit_in<key_size, value_size>(bytes, index)
    prove units[index].key == key
      and units[index].value == value
      and part.has(published_tag(@salt, key))
    @put(key, value)
  }
}

// Whether each key in a part's bytes belongs to the part, and is weaker than the one before it.
fn Table.are_in_part(self, part: Part, bytes: [u8], count: Size) -> Bool {
  spec units = units_in<key_size, value_size>(@salt, bytes)

  require parts.count_size + count * (key_size + value_size) <= bytes.size
  proved require has_right_length<key_size, value_size>(bytes), count == Int(bytes.load_le32(0))
  claim result == (parts.is_ranked(units) and every unit in units { part.has(unit.tag) })

  var last_tag = empty_tag, last_key = [u8(0); key_size]
  for index in 0..count {
    invariant every done in 0..index { part.has(units[done].tag) }
    invariant every done in 1..index { units[done - 1].beats(units[done]) }
    invariant if index > 0 { units[index - 1].has_key(last_tag, last_key) }

    (key, _) = parts.unit_in<key_size, value_size>(bytes, index)
    tag = tag_of(@salt, key)
    prove units[index].has_key(tag, key)
    if not part.has(tag) { return false }
    if index > 0 and not is_stronger(last_tag, last_key, tag, key) { return false }
    (last_tag, last_key) = (tag, key)
  }

  true
}

// Each removal moves the keys after it, so the search starts again from the home of the last one.
fn Table.clear_part(edit self, part: Part) {
  spec kept = old @size - (old @slots.cells()).count(cell => part.has(cell.tag))

  claim @size == old @size - part.units(old @slots.cells()).size
  claim every key: [u8; key_size] {
    if part.has(published_tag(@salt, key)) {
      @listed(key) is none
    } else {
      @listed(key) == (old self).listed(key)
    }
  } by {
    @finds_listed(key)
  }

  claim terminates

  proof part.has_its_units(@slots.cells())
  var rest = part
  while rest.strongest_slot(@slots) is some(slot) {
    invariant @has_setup_of(old self)
    invariant every cell in @slots.cells() { rest.has(cell.tag) == part.has(cell.tag) }
    invariant @size == kept + @slots.cells().count(cell => part.has(cell.tag))
    invariant every key: [u8; key_size] {
      part.has(published_tag(@salt, key)) or @listed(key) == (old self).listed(key)
    }

    decreases @size

    tag = @slots.tag_at(slot)
    @take_out(slot, tag)
    rest = rest.from(tag)
  }
}

// A peer may have sent these numbers, so they may be anything.
fn checked_part(number: Int, part_count: Int) -> Part fails OutOfRange {
  if not (0 <= number < part_count <= max_parts) { fail OutOfRange {} }
  Part.new(number, part_count)
}

// The top half of the key's hash. It's stored so that moving an entry never hashes it again.
inline fn tag_of<key_size>(salt: u64, key: [u8; key_size]) -> u32 {
  claim result == published_tag(salt, key) by { unfold published_tag(salt, key) }

  var hash = salt
  for word in 0..key_size / 8 {
    invariant hash == hash_of_words(salt, key, word)

    hash = splitmix.mix(hash ^ word_at(key, word * 8))
  }

  if key_size % 8 != 0 {
    hash = splitmix.mix(hash ^ key[key_size / 8 * 8..].load_le64_padded())
  }

  max(u32(hash >> 32), empty_tag + 1)
}

// With `load_le64`, a key that was just made from a number takes a detour through a vector
// register, which delays every probe. Written like this it doesn't, and one in memory is still
// read whole.
inline fn word_at(key: [u8], at: Size) -> u64 {
  require at + 8 <= key.size
  claim result == key.load_le64(at)

  var low: u32 = 0, high: u32 = 0
  for k in 0..4 {
    low |= u32(key[at + k]) << (8 * k)
    high |= u32(key[at + 4 + k]) << (8 * k)
  }

  u64(low) | (u64(high) << 32)
}

// The order of visits has each entry once, and nothing else.
internal proof fn Table.visits_each_entry_once(self) {
  claim is_permutation(@visits(), @entries()) and @visits().size == @size

  layout.shuffle_keeps_entries(@slots.cells(), @order)
}

// So does the order of questions.
internal proof fn Table.asks_about_each_entry_once(self) {
  claim @questions().size == @size and @questions().all_distinct(entry => entry.key)
  claim every entry in @questions() { @listed(entry.key) == entry.value } by {
    @finds_listed(entry.key)
  }

  claim every entry in @entries() { @questions().has(entry) }

  parts.all_wait_at_first(@slots.cells(), @order.finer())
  prove every entry in @questions() {
    @listed(entry.key) == entry.value and entry.tag == published_tag(@salt, entry.key)
  } by {
    @finds_listed(entry.key)
  }
}

// Neither the history nor the values have any say in the order of visits.
internal proof fn Table.same_keys_same_order(self, other: Table<key_size, value_size>) {
  require @has_setup_of(other)
  require every key: [u8; key_size] { (@listed(key) is none) == (other.listed(key) is none) }

  claim @visits().map(entry => entry.key) == other.visits().map(entry => entry.key)

  @keys_are_within(other)
  other.keys_are_within(self)
  layout.keys_decide_slots(@slots.cells(), other.slots.cells(), @slots.blank())
  layout.values_dont_matter(@slots.cells(), other.slots.cells())
  @order.one_side_fits(other.order, @slots.count)
  layout.values_dont_move_visits(@slots.cells(), other.slots.cells(), @order)
}

// The package's main promise. It holds for any two tables, however they came about.
internal proof fn Table.same_contents_same_bytes(self, other: Table<key_size, value_size>) {
  spec same_contents = every key: [u8; key_size] { @listed(key) == other.listed(key) }

  require @has_setup_of(other)

  claim (@bytes() == other.bytes()) == same_contents
  claim if same_contents {
    @entries() == other.entries()
      and @visits() == other.visits()
      and @questions() == other.questions()
      and @checksum() == other.checksum()
  }

  @slots.same_cells_same_bytes(other.slots)
  if same_contents {
    @is_within(other)
    other.is_within(self)
    layout.only_one_layout(@slots.cells(), other.slots.cells(), @slots.blank())
    @order.one_side_fits(other.order, @slots.count)
  } else {
    prove if @slots.cells() == other.slots.cells() { same_contents } by {
      @same_cells_same_list(other)
    }
  }
}

// A part has just the entries whose keys belong to it, each once, from strongest to weakest.
internal proof fn Table.part_has_its_units(self, number: Int, part_count: Int) {
  spec units = @part_units(number, part_count)

  require is_in_range(number, part_count)

  claim parts.is_ranked(units)
  claim every unit in units {
    @entries().has(unit) and @is_in_part(unit.key, number, part_count)
  }

  claim every entry in @entries() {
    if @is_in_part(entry.key, number, part_count) { units.has(entry) }
  }

  Part.new(number, part_count).has_its_units(@slots.cells())
}

// Two peers have the same bytes for a part exactly when they hold the same units in it.
internal proof fn Table.same_units_same_part(
  self,
  other: Table<key_size, value_size>,
  number: Int,
  part_count: Int,
) {
  spec same_units = every key: [u8; key_size] {
    if @is_in_part(key, number, part_count) { @listed(key) == other.listed(key) }
  }

  require @has_setup_of(other), is_in_range(number, part_count)

  claim (@part_bytes(number, part_count) == other.part_bytes(number, part_count)) == same_units

  (ours, theirs) = (@part_units(number, part_count), other.part_units(number, part_count))
  if same_units {
    @part_is_within(other, number, part_count)
    other.part_is_within(self, number, part_count)
    @part_has_its_units(number, part_count)
    other.part_has_its_units(number, part_count)
    parts.one_ranking(ours, theirs)
  } else {
    @part_reads_back(number, part_count)
    other.part_reads_back(number, part_count)
    prove every key: [u8; key_size] {
      if ours == theirs and @is_in_part(key, number, part_count) {
        @listed(key) == other.listed(key)
      }
    } by {
      @part_lists(key, number, part_count)
      other.part_lists(key, number, part_count)
    }
  }
}

// Two tables with the same bytes are alike in all else too, so nothing can ever tell them apart.
internal proof fn Table.bytes_decide_everything(self, other: Table<key_size, value_size>) {
  require @has_setup_of(other)
  claim if @bytes() == other.bytes() { identical(self, other) }

  @order.one_side_fits(other.order, @slots.count)
}

// The table's claims are written in terms of these definitions, which are never built.

// The table as a plain list.
internal spec fn Table.entries(self) -> [Cell] { layout.entries(@slots.cells()) }

// Its slots, and its entries, in the order of visits.
internal spec fn Table.shuffled(self) -> [Cell] { layout.shuffled(@slots.cells(), @order) }
internal spec fn Table.visits(self) -> [Cell] { layout.entries(@shuffled()) }

// Its entries in the order of questions.
internal spec fn Table.questions(self) -> [Cell] {
  parts.waiting(@slots.cells(), @order.finer(), 0).reversed()
}

spec fn yes_count() -> Int { call_test.calls.count(call => call.result == true) }

spec fn got_a_yes(key: [u8]) -> Bool {
  any call_test(asked, _, _) returned true { asked == key }
}

// Whether the keys that got a yes are gone, and every other key is as it was.
spec fn Table.has_just_the_spared(self, was: Table<key_size, value_size>) -> Bool {
  every key: [u8; key_size] {
    @listed(key) == if got_a_yes(key) { none } else { was.listed(key) }
  }
}

// Whether the questions so far have left just this much of the stack.
spec fn is_rest_of(stack: [Cell], rest: [Cell]) -> Bool {
  rest.is_prefix_of(stack) and rest.size + call_test.calls.size == stack.size
}

// The value that a search of that list finds, with no hashing.
internal spec fn Table.listed(self, key: [u8]) -> [u8]? {
  opaque

  entry = try @entries().first_where(entry => entry.key == key)
  entry.value
}

// Whether every other key has the same value in both tables, or is in neither.
internal spec fn Table.agrees_except(self, key: [u8], other: Table<key_size, value_size>) -> Bool {
  every each_key: [u8; key_size] {
    each_key == key or @listed(each_key) == other.listed(each_key)
  }
}

internal spec fn Table.was_made_with(self, capacity: Int, seed: u64) -> Bool {
  @capacity == capacity and @salt == splitmix.mix(seed) ^ splitmix.mix(~u64(@capacity))
}

// Whether two tables have the same capacity and hash function.
internal spec fn Table.has_setup_of(self, other: Table<key_size, value_size>) -> Bool {
  @capacity == other.capacity and @salt == other.salt
}

spec fn is_in_range(number: Int, part_count: Int) -> Bool { 0 <= number < part_count <= 65_536 }

// A part's units from strongest to weakest, and its bytes.
internal spec fn Table.part_units(self, number: Int, part_count: Int) -> [Cell] {
  if is_in_range(number, part_count) {
    Part.new(number, part_count).units(@slots.cells())
  } else {
    []
  }
}

internal spec fn Table.part_bytes(self, number: Int, part_count: Int) -> [u8] {
  parts.encoded(@part_units(number, part_count))
}

internal spec fn Table.is_in_part(self, key: [u8], number: Int, part_count: Int) -> Bool {
  parts.part_of(published_tag(@salt, key), part_count) == number
}

// The units in a part's bytes, or none of them if the bytes have the wrong length.
spec fn units_in<key_size, value_size>(salt: u64, bytes: [u8]) -> [Cell] {
  if not has_right_length<key_size, value_size>(bytes) { return [] }
  range_list(0, Int(bytes.load_le32(0))).map(index => {
    start = 4 + index * (key_size + value_size)
    key = bytes[start..start + key_size]
    Cell {
      tag: published_tag(salt, key),
      key,
      value: bytes[start + key_size..start + key_size + value_size],
    }
  })
}

spec fn has_right_length<key_size, value_size>(bytes: [u8]) -> Bool {
  bytes.size >= 4 and bytes.size == 4 + Int(bytes.load_le32(0)) * (key_size + value_size)
}

spec fn could_be_part(units: [Cell], number: Int, part_count: Int) -> Bool {
  parts.is_ranked(units) and every unit in units { parts.part_of(unit.tag, part_count) == number }
}

// The value that a search of some units finds.
spec fn value_among(units: [Cell], key: [u8]) -> [u8]? {
  last = try units.last()
  if last.key == key { last.value } else { value_among(units[..units.size - 1], key) }
}

// Whether these bytes meet everything that a Table with this setup claims of its own.
spec fn Table.could_have(self, bytes: [u8]) -> Bool {
  if bytes.size != @slots.memory.size { return false }
  cells = slots.cells_in<key_size, value_size>(bytes, @slots.count)
  layout.is_in_order(cells)
    and layout.is_clean(cells, @slots.blank())
    and layout.entry_count(cells) <= @capacity
    and @has_tags_of(cells)
}

spec fn Table.has_tags_of(self, cells: [Cell]) -> Bool {
  every cell in cells {
    if cell.is_full() { cell.tag == published_tag(@salt, cell.key) }
  }
}

// The tag as README.md defines it.
spec fn published_tag(salt: u64, key: [u8]) -> u32 {
  opaque

  claim result != empty_tag

  u32(max(hash_of_words(salt, key, (key.size + 7) / 8) >> 32, 1))
}

// The hash of a key's first words. A word has 8 bytes, or what's left at the end.
spec fn hash_of_words(salt: u64, key: [u8], words: Int) -> u64 {
  if words <= 0 { return salt }
  word = key[min(8 * words - 8, key.size)..min(8 * words, key.size)]
  splitmix.mix(hash_of_words(salt, key, words - 1) ^ word.load_le64_padded())
}
