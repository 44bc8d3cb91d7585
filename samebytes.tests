import ./plain { PlainTable }

fn id(n: u32) -> [u8; 4] { n.le_bytes() }

test "a value is found under its key, and can be replaced" {
  var units = Table<4, 1>.new(10)
  units.put(id(7), [70])
  units.put(id(8), [80])
  units.put(id(7), [71])
  expect units.get(id(7)) == [71] and units.get(id(8)) == [80] and units.get(id(9)) is none
  expect units.size == 2
}

test "a full table refuses a new key and stays as it was, but takes a new value" {
  var units = Table<4, 1>.new(2)
  units.put(id(1), [10])
  units.put(id(2), [20])
  before = copy units.bytes()
  expect units.put(id(3), [30]) fails Full {}
  expect units.bytes() == before and units.size == 2
  units.put(id(2), [21])
  expect units.get(id(2)) == [21]
}

test "a table with no capacity refuses everything" {
  var units = Table<4, 1>.new(0)
  expect units.put(id(1), [10]) fails Full {}
  expect not units.has(id(1))
}

test "an entry of zeros isn't mistaken for an empty slot" {
  var units = Table<4, 1>.new(3)
  empty = copy units.bytes()
  expect not units.has(id(0))
  units.put(id(0), [0])
  expect units.get(id(0)) == [0] and units.bytes() != empty
}

// A step's first number picks one of a few keys, so that steps often name the same one.
type Step = put(u8, u8)
type SmallCapacity = Int where 0 <= it <= 12

// Takes the steps in a real table and a plain one, and compares everything after each.
fn compare<key_size, value_size>(take start: PlainTable, keys: [[u8; key_size]], steps: [Step]) {
  var plain = start, real = Table<key_size, value_size>.new(plain.capacity, plain.seed)
  for step in steps {
    match step {
      :put(pick, fill) => {
        (key, value) = (keys[Int(pick) % keys.size], counting_from<value_size>(fill))
        if plain.put(key, value) {
          real.put(key, value)
        } else {
          expect real.put(key, value) fails Full {}
        }
      }
    }

    expect real.bytes() == plain.bytes() and real.size == plain.entries.size
    for key in keys {
      expect real.get(key).map(value => value.list()) == plain.get(key)
      expect real.has(key) == (plain.get(key) is not none)
    }
  }
}

fn counting_from<size>(first: u8) -> [u8; size] {
  var bytes = [u8(0); size]
  for at in 0..size { bytes[at] = first +% u8(at) }
  bytes
}

// Each of these keys differs from the key of all zeros in one byte at most.
fn compare_sizes<key_size, value_size>(capacity: Int, seed: u64, steps: [Step]) {
  keys = List.filled_by(16, n => {
    var key = [u8(0); key_size]
    if key_size > 0 { key[n * 5 % key_size] = u8(n) }
    key
  })

  plain = PlainTable { capacity, seed, entry_size: key_size + value_size }
  compare<key_size, value_size>(plain, keys, steps)
}

test "it agrees with a plain list, at any size of key and value" (
  capacity: SmallCapacity,
  seed: u64,
  steps: List<Step>,
) {
  compare_sizes<0, 3>(capacity, seed, steps)
  compare_sizes<1, 0>(capacity, seed, steps)
  compare_sizes<4, 1>(capacity, seed, steps)
  compare_sizes<8, 16>(capacity, seed, steps)
  compare_sizes<19, 5>(capacity, seed, steps)
}

// The weakest tags have their homes at the end of the table, so their keys wrap around to the
// start, where the strongest have theirs. A hash that starts with 0 shares the tag 1.
fn clashing_keys(plain: PlainTable) -> List<[u8; 8]> {
  highs: List<u32> = [0, 1, 0x3000_0000, 0xd000_0000, 0xffff_ffff]
  highs.flat_map(high => List.filled_by(3, low => plain.key_hashing_to(high, u32(low))))
}

test "it agrees with a plain list when tags tie and keys wrap around" (
  capacity: SmallCapacity,
  seed: u64,
  steps: List<Step>,
) {
  plain = PlainTable { capacity, seed, entry_size: 10 }
  compare<8, 2>(plain, clashing_keys(plain), steps)
}
