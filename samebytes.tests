import codec
import random
import ./plain { Entry, PlainTable }

fn id(n: u32) -> [u8; 4] { n.le_bytes() }

test "a value is found under its key, and can be replaced" {
  var units = Table<4, 1>.new(10)
  units.put(id(7), [70])
  units.put(id(8), [80])
  units.put(id(7), [71])
  expect units.get(id(7)) == [71] and units.get(id(8)) == [80] and units.get(id(9)) is none
  expect units.size == 2
}

test "a full table refuses a new key and stays as it was, but takes a new value" {
  var units = Table<4, 1>.new(2)
  units.put(id(1), [10])
  units.put(id(2), [20])
  before = copy units.bytes()
  expect units.put(id(3), [30]) fails Full {}
  expect units.bytes() == before and units.size == 2
  units.put(id(2), [21])
  expect units.get(id(2)) == [21]
}

test "a table with no capacity refuses everything" {
  var units = Table<4, 1>.new(0)
  expect units.put(id(1), [10]) fails Full {}
  expect not units.has(id(1))
}

// The claims take their limit from Capacity, so they'd still hold if it were lower.
test "a capacity can be anything from 0 to 2^31, and nothing else" {
  expect Capacity.of(0) is not none and Capacity.of(1 << 31) is not none
  expect Capacity.of(-1) is none and Capacity.of((1 << 31) + 1) is none
}

test "an entry of zeros isn't mistaken for an empty slot" {
  var units = Table<4, 1>.new(3)
  empty = copy units.bytes()
  expect not units.has(id(0))
  units.put(id(0), [0])
  expect units.get(id(0)) == [0] and units.bytes() != empty
}

test "removing an entry returns its value, makes room and leaves no trace" {
  var units = Table<4, 1>.new(1)
  units.put(id(1), [10])
  expect units.remove(id(2)) is none
  expect units.remove(id(1)) == [10]
  expect units.bytes().all(byte => byte == 0) and units.size == 0
  expect units.put(id(2), [20]) succeeds
}

fn table_of(ids: [u32]) -> Table<4, 1> {
  var units = Table<4, 1>.new(5)
  for n in ids { units.put(id(n), [u8(n)]) }
  units
}

fn keys_of(units: Table<4, 1>) -> List<[u8; 4]> {
  var keys = List<[u8; 4]>()
  units.each((key, _) => keys.push(key))
  keys
}

test "peers with the same units have the same checksum, and visit them in the same order" {
  ours = table_of([1, 2, 3, 4])
  var theirs = table_of([4, 9, 3, 2, 1])
  expect theirs.checksum() != ours.checksum()
  _ = theirs.remove(id(9))
  expect theirs.checksum() == ours.checksum() and keys_of(theirs) == keys_of(ours)
  theirs.put(id(3), [0])
  expect theirs.checksum() != ours.checksum()
}

// The slots are scanned 64 at a time. These capacities give 63, 65, 127, 129 and 401 slots, and
// then 256 and 257, which fill a square of blocks and just overflow it.
test "each and edit_each visit every entry once, in the order that README.md gives" (seed: u64) {
  capacity = each(47, 48, 95, 96, 300, 191, 192)
  var units = Table<4, 4>.new(capacity, seed)
  for n in 0..capacity { units.put(id(u32(n)), id(0)) }
  entries = List.filled_by(capacity, n => Entry { key: id(u32(n)).list(), value: [] })

  var edited = List<[u8; 4]>(), visited = List<([u8; 4], [u8; 4])>()
  units.edit_each((key, edit value) => {
    edited.push(key)
    value = key
  })

  units.each((key, value) => visited.push((key, value)))
  expect edited.map(key => key.list())
    == PlainTable { capacity, seed, entry_size: 4, entries }.visits()

  expect visited == edited.map(key => (key, key))
}

fn long_id(n: Int) -> [u8; 8] { u64(n).le_bytes() }

fn units_with(ids: [Int], capacity: Capacity) -> Table<8, 16> {
  var units = Table<8, 16>.new(capacity)
  for n in ids { units.put(long_id(n), [1; 16]) }
  units
}

fn ids_below(end: Size) -> List<Int> { List.filled_by(end, n => n) }

fn visited_ids(units: Table<8, 16>) -> List<Int> {
  var ids = List<Int>()
  units.each((key, _) => ids.push(Int(key.load_le64(0))))
  ids
}

test "full tables have the same order however they were filled, and a refusal keeps it" {
  capacity = each(0, 1, 47, 48, 95, 96, 1000)
  var units = units_with(ids_below(capacity), capacity)
  noted = visited_ids(units)
  expect noted.sorted() == ids_below(capacity)
  expect visited_ids(units_with(ids_below(capacity).reversed(), capacity)) == noted
  expect units.put(long_id(capacity), [1; 16]) fails Full {}
  expect visited_ids(units) == noted
}

test "the order of visits doesn't depend on the history or the values" {
  var units = units_with(ids_below(100_000), capacity: 150_000), edited = List<Int>()
  noted = visited_ids(units)
  units.put(long_id(100_000), [1; 16])
  expect units.remove(long_id(100_000)) is not none
  expect units.remove(long_id(7)) is not none
  units.put(long_id(7), [1; 16])
  expect units.remove(long_id(200_000)) is none
  units.put(long_id(8), [3; 16])
  units.edit_each((key, edit value) => {
    edited.push(Int(key.load_le64(0)))
    value = [2; 16]
  })

  expect edited == noted and visited_ids(units) == noted
}

test "a table of a hundred thousand units keeps its size and its checksum" {
  units = units_with(ids_below(100_000), capacity: 150_000)
  expect units.bytes().size == 5_600_028 and units.checksum() == 17_796_515_388_580_536_113
}

// Peers on different versions have to visit in the same order. These ids were worked out in another
// language, from README.md.
test "the order of visits is the published one" {
  ids = visited_ids(units_with(ids_below(100_000), capacity: 150_000))
  expect [0, 1, 100, 50_000, 99_999].map(position => ids[position])
    == [74491, 28532, 35428, 82958, 6980]
  expect List.filled_by(ids.size, position => position * ids[position]).sum() == 249_399_591_639_437
}

data Stopped {}

test "each stops at its closure's first failure" {
  var visits = 0
  expect table_of([1, 2, 3]).each((_, _) => {
    visits += 1
    fail Stopped {}
  }) fails Stopped {}

  expect visits == 1
}

// Peers may run different versions of the package, so the format mustn't drift. These bytes were
// worked out in another language, from the format's description.
test "the format is the one that README.md gives" {
  var units = Table<9, 1>.new(3, seed: 7)
  units.put(to_array<9>("archer   "), [30])
  units.put(to_array<9>("knight   "), [90])
  units.put(to_array<9>("catapults"), [60])
  expect units.bytes()[..20].chunks(4).map(tag => codec.hex(tag))
    == ["0cbcc8d1", "00000000", "00000000", "6378dc61", "3b310b61"]

  expect units.bytes()[20..]
    == concat(["knight   ", [u8(90)], [u8(0); 20], "archer   ", [u8(30)], "catapults", [u8(60)]])
}

// The nine entries fill the table, and its last byte isn't zero.
fn checksum_at_sizes<key_size, value_size>() -> u64 {
  var units = Table<key_size, value_size>.new(9, seed: 7)
  for n in 0..9 {
    units.put(counting_from<key_size>(u8(n)), counting_from<value_size>(u8(100 + n)))
  }

  units.checksum()
}

// These come from the same program in another language, which has its own XXH64.
test "the checksum is the published one, whatever the table's length and the key's" {
  expect checksum_at_sizes<4, 4>() == 0x0ab0_3cd0_470e_ed56    // 156 bytes
  expect checksum_at_sizes<4, 1>() == 0x0416_c58d_90a3_1800    // 117
  expect checksum_at_sizes<25, 1>() == 0x39d4_aa4b_2bac_705e   // 390
  expect checksum_at_sizes<33, 2>() == 0x17cb_27d6_ac19_0d04   // 507
  expect checksum_at_sizes<64, 1>() == 0x5452_214e_b5eb_347d   // 897
  expect checksum_at_sizes<100, 3>() == 0x12a9_1da8_3a48_19b7  // 1,391
}

fn expect_plain_tag<key_size>(seed: u64) {
  var rng = random.new(seed), key = [u8(0); key_size]
  for edit byte in key { byte = u8(rng.below(256)) }
  plain = PlainTable { capacity: 3, seed, entry_size: key_size }
  expect tag_of(Table<key_size, 0>.new(3, seed).salt, key) == plain.tag(key)
}

test "a tag takes in the whole of a long key" (seed: u64) {
  expect_plain_tag<25>(seed)
  expect_plain_tag<32>(seed)
  expect_plain_tag<71>(seed)
  expect_plain_tag<300>(seed)
}

// How many slots a probe passes to find each of the keys, in all.
fn total_probe_length(units: Table<4, 0>) -> Int {
  var total = 0
  for slot in 0..units.slots.count {
    tag = units.slots.tag_at(slot)
    if tag != empty_tag {
      total += (slot - home_of(units, tag)).floor_mod(units.slots.count)
    }
  }

  total
}

fn home_of(units: Table<4, 0>, tag: u32) -> Int { Int(~tag) * units.slots.count / (1 << 32) }

// In a full table with a random hash, keys are 1.5 slots from home on average, and the farthest is
// about 10. Crowding makes those hundreds. The few keys that wrap around go further whatever the
// hash, since they lose to the whole first run, so they only count toward the average.
fn expect_short_probes(units: Table<4, 0>) {
  for slot in 0..units.slots.count {
    tag = units.slots.tag_at(slot)
    if tag != empty_tag { expect slot - home_of(units, tag) <= 50 }
  }

  expect total_probe_length(units) <= 3 * units.size
}

test "ids in a pattern are spread over the table" {
  stride = each(1, 256, 1 << 16, 1 << 22)
  var units = Table<4, 0>.new(1000)
  for n in 0..1000 { units.put(id(u32(n * stride)), []) }
  expect_short_probes(units)
}

test "the first entries of a large table are spread over a smaller one" {
  var large = Table<4, 0>.new(2000), small = Table<4, 0>.new(500)
  for n in 0..2000 { large.put(id(u32(n)), []) }
  large.each((key, value) => if small.size < small.capacity { small.put(key, value) })
  expect small.size == 500
  expect_short_probes(small)
}

fn set_of(first_id: Int, count: Int, capacity: Capacity, seed: u64) -> Table<4, 0> {
  var units = Table<4, 0>.new(capacity, seed)
  for n in first_id..first_id + count { units.put(id(u32(n)), []) }
  units
}

// The keys that `each` visits at these positions, which are in rising order.
fn keys_visited_at(units: Table<4, 0>, positions: [Int]) -> List<[u8; 4]> {
  var keys = List<[u8; 4]>(), position = 0
  units.each((key, _) => {
    if position == positions[keys.size] { keys.push(key) }
    if keys.size == positions.size { fail Stopped {} }
    position += 1
  }) catch _ {}

  keys
}

// Units that are visited together may be neighbors, so picking them makes probes somewhat longer.
// But that mustn't grow with the table, as it does when they crowd into one part of it.
const crowded_probe_length = 150

// The game picks a batch of any size, from anywhere in the order, and side by side or spaced out.
test "replacing units by their places in the order of visits doesn't crowd the rest" (seed: u64) {
  set_time_limit(120s)
  unit_count = 4000
  var rng = random.new(seed), units = set_of(0, unit_count, capacity: 6000, seed: seed)
  batch = 1 + rng.below(unit_count >> rng.below(12))
  spacing = 1 + rng.below(min(3, unit_count / batch))

  // A small batch starts near the front, or just getting to it would take up all of the time.
  latest_start = min(unit_count - batch * spacing, 20 * batch)
  start = [0, rng.below(latest_start + 1), latest_start][rng.below(3)]
  positions = List.filled_by(batch, n => start + n * spacing)
  for first_id in unit_count..4 * unit_count by batch {
    for key in keys_visited_at(units, positions) { expect units.remove(key) is not none }
    for n in first_id..first_id + batch { units.put(id(u32(n)), []) }
  }

  expect total_probe_length(units) < crowded_probe_length * units.size
}

test "making room with a limit doesn't crowd the units that are spared" (seed: u64) {
  set_time_limit(120s)
  unit_count = 4000
  var rng = random.new(seed), units = set_of(0, unit_count, capacity: 6000, seed: seed)
  batch = 1 + rng.below(unit_count >> rng.below(12))
  spacing = 1 + rng.below(min(3, unit_count / batch))
  for first_id in unit_count..4 * unit_count by batch {
    var questions = 0
    removed = units.remove_where((_, _) => {
      questions += 1
      questions % spacing == 0
    }, limit: batch)

    expect removed == batch
    for n in first_id..first_id + batch { units.put(id(u32(n)), []) }
  }

  expect total_probe_length(units) < crowded_probe_length * units.size
}

test "copying units in the order of visits doesn't crowd a table like their own" (seed: u64) {
  set_time_limit(120s)
  capacity = 12_000
  var rng = random.new(seed), ours = set_of(0, capacity - rng.below(capacity / 2), capacity, seed)
  theirs = set_of(capacity, capacity - rng.below(capacity / 2), capacity, seed)
  expect theirs.each((key, value) => ours.put(key, value)) fails Full {}
  expect total_probe_length(ours) < crowded_probe_length * ours.size
}

// A step's first number picks one of a few keys, so that steps often name the same one.
type Step =
  | put(u8, u8)
  | remove(u8)
  | remove_where(u32, u8)
  | add_to_each(u8)
  | load(u32, u8)
  | load_part(u32, u8, u8)

type SmallCapacity = Int where 0 <= it <= 12

// Takes the steps in a real table and a plain one, and compares everything after each.
fn compare<key_size, value_size>(take start: PlainTable, keys: [[u8; key_size]], steps: [Step]) {
  var plain = start, real = Table<key_size, value_size>.new(plain.capacity, plain.seed)
  for step in steps {
    match step {
      :put(pick, fill) => {
        (key, value) = (keys[Int(pick) % keys.size], counting_from<value_size>(fill))
        if plain.put(key, value) {
          real.put(key, value)
        } else {
          expect real.put(key, value) fails Full {}
        }
      }
      :remove(pick) => {
        key = keys[Int(pick) % keys.size]
        expect real.remove(key).map(value => value.list()) == plain.get(key)
        plain.remove(key)
      }
      :remove_where(answers, limit) => {
        compare_removals(edit real, edit plain, answers, limit: Int(limit % 16) - 1)
      }
      :add_to_each(amount) => {
        real.edit_each((key, edit value) => add_to(edit value, amount, key))
        for edit entry in plain.entries { add_to(edit entry.value, amount, entry.key) }
      }
      :load(picks, fill) => {
        plain = peer_of<key_size, value_size>(plain, keys, picks, fill)
        real.load(plain.bytes())
      }
      :load_part(picks, pick, split) => {
        peer = peer_of<key_size, value_size>(plain, keys, picks, fill: pick)
        part_count = [1, 2, 3, 7, 65_536][Int(split) % 5]
        number = plain.part_of(keys[Int(pick) % keys.size], part_count)
        bytes = peer.part_bytes(number, part_count)
        if plain.take_part(peer, number, part_count) {
          real.load_part(number, part_count, bytes)
        } else {
          expect real.load_part(number, part_count, bytes) fails Full {}
        }
      }
    }

    bytes = plain.bytes()
    expect real.bytes() == bytes and real.checksum() == xxh.xxh64(bytes)
    expect real.size == plain.entries.size
    for key in keys {
      expect real.get(key).map(value => value.list()) == plain.get(key)
      expect real.has(key) == (plain.get(key) is not none)
    }

    var visited = List<Entry>()
    real.each((key, value) => visited.push(Entry { key: key.list(), value: value.list() }))
    expect visited.sorted_by(entry => entry.key[..])
      == plain.entries.sorted_by(entry => entry.key[..])

    expect visited.map(entry => entry.key + entry.value) == plain.visits()
  }

  for part_count in [1, 2, 5, 16] { compare_parts(real, plain, part_count) }
}

// Each question is answered by the next bit, so the test goes by its own notes and not by the unit.
fn compare_removals<key_size, value_size>(
  edit real: Table<key_size, value_size>,
  edit plain: PlainTable,
  answers: u32,
  limit: Int,
) {
  var asked = List<Entry>(), expected = List<Entry>()
  removed = real.remove_where((key, value) => {
    answer(edit asked, Entry { key: key.list(), value: value.list() }, answers)
  }, limit)

  expect removed == plain.remove_where(limit, entry => answer(edit expected, entry, answers))
  expect asked == expected and real.bytes() == plain.bytes()
}

fn answer(edit asked: List<Entry>, take entry: Entry, answers: u32) -> Bool {
  bit = asked.size % 32
  asked.push(entry)
  (answers >> bit) & 1 == 1
}

fn compare_parts<key_size, value_size>(
  real: Table<key_size, value_size>,
  plain: PlainTable,
  part_count: Int,
) {
  var checksums = List.filled(part_count, u64(0))
  real.part_checksums(part_count, edit checksums)
  for number in 0..part_count {
    bytes = plain.part_bytes(number, part_count)
    expect checksums[number] == xxh.xxh64(bytes)
    var space = List.filled(bytes.size + 1, u8(7))
    expect real.part_size(number, part_count) == bytes.size
    expect real.write_part(number, part_count, edit space) == bytes.size
    expect space == bytes + [u8(7)]
  }
}

// A table with the same setup, and as many as fit of the keys whose bits are set.
fn peer_of<key_size, value_size>(
  plain: PlainTable,
  keys: [[u8; key_size]],
  picks: u32,
  fill: u8,
) -> PlainTable {
  var peer = PlainTable { ..plain, entries: [] }
  for n, key in keys {
    if (picks >> n) & 1 == 1 { _ = peer.put(key, counting_from<value_size>(fill +% u8(n))) }
  }

  peer
}

fn add_to(edit value: [u8], amount: u8, key: [u8]) {
  for edit byte in value { byte = byte +% amount +% (key.first() else 0) }
}

fn counting_from<size>(first: u8) -> [u8; size] {
  var bytes = [u8(0); size]
  for at in 0..size { bytes[at] = first +% u8(at) }
  bytes
}

// Each of these keys differs from the key of all zeros in one byte at most.
fn compare_sizes<key_size, value_size>(capacity: Int, seed: u64, steps: [Step]) {
  keys = List.filled_by(16, n => {
    var key = [u8(0); key_size]
    if key_size > 0 { key[n * 5 % key_size] = u8(n) }
    key
  })

  plain = PlainTable { capacity, seed, entry_size: key_size + value_size }
  compare<key_size, value_size>(plain, keys, steps)
}

test "it agrees with a plain list, at any size of key and value" (
  capacity: SmallCapacity,
  seed: u64,
  steps: List<Step>,
) {
  compare_sizes<0, 3>(capacity, seed, steps)
  compare_sizes<1, 0>(capacity, seed, steps)
  compare_sizes<4, 1>(capacity, seed, steps)
  compare_sizes<8, 16>(capacity, seed, steps)
  compare_sizes<19, 5>(capacity, seed, steps)
  compare_sizes<35, 2>(capacity, seed, steps)
}

// The weakest tags have their homes at the end of the table, so their keys wrap around to the
// start, where the strongest have theirs. A hash that starts with 0 shares the tag 1.
fn clashing_keys(plain: PlainTable) -> List<[u8; 8]> {
  highs: List<u32> = [0, 1, 0x3000_0000, 0xd000_0000, 0xffff_ffff]
  highs.flat_map(high => List.filled_by(3, low => plain.key_hashing_to(high, u32(low))))
}

test "it agrees with a plain list when tags tie and keys wrap around" (
  capacity: SmallCapacity,
  seed: u64,
  steps: List<Step>,
) {
  plain = PlainTable { capacity, seed, entry_size: 10 }
  compare<8, 2>(plain, clashing_keys(plain), steps)
}

// A probe compares four tags at once. These keys have eight tags between them, in close pairs, so
// their ties and runs are often longer than that, anywhere in the table.
test "it agrees with a plain list when keys crowd together" (seed: u64) {
  var rng = random.new(seed)
  plain = PlainTable { capacity: 12 + rng.below(20), seed, entry_size: 10 }
  highs = List.filled_by(4, _ => u32(rng.below(0xffff_ffff)))
  keys = List.filled_by(24, n => {
    plain.key_hashing_to(highs[rng.below(4)] + u32(rng.below(2)), u32(n))
  })

  steps = List.filled_by(60, n => {
    pick = u8(rng.below(keys.size))
    if rng.below(3) == 0 { Step.remove(pick) } else { Step.put(pick, u8(n)) }
  })

  loads = List.filled_by(10, _ => {
    Step.load_part(u32(rng.below(1 << 24)), u8(rng.below(256)), u8(rng.below(256)))
  })

  removals = List.filled_by(3, _ => {
    Step.remove_where(u32(rng.below(1 << 24)), u8(rng.below(256)))
  })

  compare<8, 2>(plain, keys, steps + loads + removals)
}

test "remove_where agrees with a plain list for all answers about keys that tie and wrap around" {
  var full_plain = PlainTable { capacity: 8, seed: 0, entry_size: 9 }, full = Table<8, 1>.new(8)
  keys = clashing_keys(full_plain)

  // The last key changes the order of the parts.
  for pick in [0, 1, 3, 6, 9, 12, 13, each(2, 7, 10, 14)] {
    expect full_plain.put(keys[pick], [u8(pick)])
    full.put(keys[pick], [u8(pick)])
  }

  for answers in 0..256 {
    var real = copy full, plain = copy full_plain
    compare_removals(edit real, edit plain, u32(answers), limit: 8)
  }
}

// These capacities are on both sides of the first two steps in the number of parts.
test "remove_where asks in the order that README.md gives" (seed: u64, answers: u32, limit: u8) {
  capacity = each(47, 48, 191, 192)
  var real = Table<4, 1>.new(capacity, seed), plain = PlainTable { capacity, seed, entry_size: 5 }
  for n in 0..capacity {
    real.put(id(u32(n)), [u8(n)])
    plain.entries.push(Entry { key: id(u32(n)).list(), value: [u8(n)] })
  }

  compare_removals(edit real, edit plain, answers, Int(limit))
}

// Makes every call from every state that the table can reach with these keys, and expects each set
// of keys to have one layout, which no other set has. It doesn't ask what the layout should be.
fn explore_every_history(capacity: Int, keys: [[u8; 8]]) {
  empty = Table<8, 0>.new(capacity)
  var layouts = Map.of_pairs([(0, copy empty.bytes())]), waiting = [(0, empty)].list()
  while waiting.pop() is some((held, before)) {
    for pick, key in keys {
      var next = copy before
      is_held = held & (1 << pick) != 0
      expect before.has(key) == is_held
      if is_held {
        expect next.remove(key) is not none
      } else if held.count_ones() < capacity {
        next.put(key, [])
      } else {
        expect next.put(key, []) fails Full {}
        expect next.bytes() == before.bytes()
        continue
      }

      now_held = held ^ (1 << pick)
      if layouts.get(now_held) is some(layout) {
        expect next.bytes() == layout
      } else {
        layouts[now_held] = copy next.bytes()
        waiting.push((now_held, next))
      }
    }
  }

  expect layouts.size
    == List.filled_by(1 << keys.size, n => n).count(n => n.count_ones() <= capacity)
  expect Set.of(layouts.values()).size == layouts.size
}

test "in a small table, every history that ends with the same keys ends with the same bytes" {
  plain = PlainTable { capacity: each(0..=10), seed: 0, entry_size: 8 }
  keys = clashing_keys(plain)
  explore_every_history(plain.capacity, [0, 1, 2, 3, 4, 6, 9, 10, 12, 13].map(pick => keys[pick]))
}

test "a large table agrees with a plain one after a long turnover at full load" (seed: u64) {
  capacity = 500
  var rng = random.new(seed), real = Table<4, 4>.new(capacity, seed), model = Map<u32, u32>()
  for tick in 0..5000 {
    n = u32(rng.below(2 * capacity))
    if model.size == capacity {
      expect real.remove(id(n)) == model.swap_remove(n).map(id)
    } else {
      real.put(id(n), id(u32(tick)))
      model[n] = u32(tick)
    }
  }

  entries = model.map((n, value) => Entry { key: id(n).list(), value: id(value).list() })
  plain = PlainTable { capacity, seed, entry_size: 8, entries }
  var visited = List<List<u8>>()
  real.each((key, value) => visited.push(concat([key, value])))
  expect real.bytes() == plain.bytes() and visited == plain.visits()
}
