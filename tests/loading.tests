import random
import samebytes { BadContents, Table, WrongLength }
import ../plain { PlainTable }
import ./tables { expect_same, id, large, small }

test "a full table loads a peer's bytes, stays in step with it, and can load an empty table" {
  var ann = large(0, 100_000), bo = large(500_000, 150_000)
  bo.load(ann.bytes())
  expect bo.size == 100_000 and bo.checksum() == 17_796_515_388_580_536_113
  expect_same(bo, ann)

  expect ann.remove(id(7)) is not none and bo.remove(id(7)) is not none
  ann.put(id(100_000), [1; 16])
  bo.put(id(100_000), [1; 16])
  expect_same(bo, ann)

  bo.load(List.filled(5_600_028, u8(0)))
  expect_same(bo, large(0, 0))
}

test "damaged bytes are refused and change nothing, unless only a value differs" {
  var bo = large(1, 1), bytes = copy large(0, 100_000).bytes()
  expect bo.load(bytes[..bytes.size - 1]) fails WrongLength {}
  expect_same(bo, large(1, 1))
  expect bo.load(bytes + [u8(0)]) fails WrongLength {}
  expect bo.load([]) fails WrongLength {}
  expect bo.load(bytes[..bytes.size - 1] + [u8(1)]) fails BadContents {}
  expect_same(bo, large(1, 1))
  expect bo.load(large(0, 100_000, seed: 1).bytes()) fails BadContents {}
  expect_same(bo, large(1, 1))

  entry = bytes.find_bytes(concat([id(77_777), [u8(1); 16]])) else panic("Ann holds that id")
  bytes[entry + 8] = 9
  bo.load(bytes)
  expect bo.get(id(77_777)) == [9, 1, 1, 1, 1, 1, 1, 1, 1, 1, 1, 1, 1, 1, 1, 1]
  expect bo.bytes() == bytes
}

// The bytes of a small table with these keys in its slots, where a dash is an empty one.
fn with_slots(slots: Str) -> List<u8> {
  plain = PlainTable { capacity: 4, seed: 0, entry_size: 2 }
  var tags = List<u8>(), entries = List<u8>()
  for word in slots.words() {
    if word.to_int() is some(key) {
      tags.put_le32(plain.tag([u8(key)]))
      entries.extend([u8(key), u8(key + 16)])
    } else {
      tags.put_le32(0)
      entries.extend([0, 0])
    }
  }

  tags + entries
}

test "keys that are out of order, past a gap, repeated or too many are refused" {
  var bo = small([5])
  slots = each("4 1 3 - - 2", "4 3 - 1 - 2", "4 3 3 - - 2", "4 0 3 1 - 2")
  expect bo.load(with_slots(slots)) fails BadContents {}
  expect_same(bo, small([5]))
}

test "keys that wrapped around are loaded, and move back when others are removed" {
  var bo = small([])
  bo.load(with_slots("4 3 1 - - 2"))
  expect_same(bo, small([1, 2, 3, 4]))
  expect bo.remove([2]) == [18] and bo.remove([4]) == [20]
  expect_same(bo, small([1, 3]))
}

// Expects the real table to accept just what the plain one does.
fn expect_plain_verdict<key_size, value_size>(plain: PlainTable, bytes: [u8]) -> Bool {
  var real = Table<key_size, value_size>.new(plain.capacity, plain.seed)
  real.load(plain.bytes())
  loaded = plain.with_bytes(bytes, key_size) else {
    expect real.load(bytes) fails BadContents {}
    expect real.bytes() == plain.bytes() and real.size == plain.entries.size
    return false
  }

  real.load(bytes)
  expect real.bytes() == bytes and real.size == loaded.entries.size
  true
}

// These five keys tie and wrap around. Each set of them that fits has one layout.
test "of all the ways to put some keys in five slots, only the real layouts are accepted" {
  set_time_limit(120s)
  plain = PlainTable { capacity: 3, seed: 0, entry_size: 8 }
  highs: List<u32> = each(
    [1, 1, 2, 0x4000_0000, 0xffff_ffff],
    [9, 0x4000_0000, 0x4000_0000, 0x5000_0000, 0xc000_0000],
  )
  keys = List.filled_by(5, n => plain.key_hashing_to(highs[n], u32(n))) + [[u8(0); 8]]
  var accepted = 0
  for way in 0..6.pow(5) {
    picks = List.filled_by(5, slot => way / 6.pow(slot) % 6)
    tags = picks.flat_map(pick => (highs.get(pick) else 0).le_bytes().list())
    bytes = tags + picks.flat_map(pick => keys[pick].list())
    accepted += Int(expect_plain_verdict<8, 0>(plain, bytes))
  }

  expect accepted == 1 + 5 + 10 + 10
}

fn damage_one_byte<key_size, value_size>(seed: u64) {
  var rng = random.new(seed)
  var plain = PlainTable { capacity: rng.below(9), seed, entry_size: key_size + value_size }
  for _ in 0..rng.below(12) {
    entry = List.filled_by(key_size + value_size, _ => u8(rng.below(4)))
    _ = plain.put(entry[..key_size], entry[key_size..])
  }

  for _ in 0..10 {
    var bytes = plain.bytes()
    at = rng.below(bytes.size)
    bytes[at] ^= u8(1) << rng.below(8)
    _ = expect_plain_verdict<key_size, value_size>(plain, bytes)
  }
}

test "bytes with a flipped bit are accepted just if some table has them" (seed: u64) {
  damage_one_byte<0, 0>(seed)
  damage_one_byte<0, 3>(seed)
  damage_one_byte<1, 1>(seed)
  damage_one_byte<4, 0>(seed)
  damage_one_byte<19, 5>(seed)
}
