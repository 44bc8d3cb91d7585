import codec
import samebytes { BadContents, Full, Table, WrongLength }
import ../plain { Entry, PlainTable }
import ./tables { Large, checksums, expect_same, id, large, part_bytes, small }

fn hex(digits: Str) -> List<u8> {
  codec.from_hex(digits.replace(" ", "")) else panic("not hex")
}

test "a peer finds the three parts that differ, and takes just those" {
  var ann = large(0, 100_000), bo = large(0, 100_001)
  bo.put(id(7), [2; 16])
  expect bo.remove(id(8)) is not none
  (hers, his) = (checksums(ann, 1024), checksums(bo, 1024))
  differing = List.filled_by(1024, number => number).filter(number => hers[number] != his[number])
  expect differing == [99, 173, 469]
  for number in differing { bo.load_part(number, 1024, part_bytes(ann, number, 1024)) }
  expect_same(bo, ann)
}

test "a part that's loaded under another number of parts may lose units, which the checksum shows" {
  var ann = Large.new(1000)
  for n in 0..900 { ann.put(id(n), [1; 16]) }
  var bo = copy ann
  expect bo.checksum() == 1_962_405_867_147_884_066
  (of_16, of_32) = (part_bytes(ann, 0, 16), part_bytes(ann, 0, 32))
  expect of_16.size == 1516 and of_32.size == 988

  expect bo.load_part(0, 32, of_16) fails BadContents {}
  expect_same(bo, ann)

  bo.load_part(0, 16, of_32)
  expect bo.size == 878 and bo.checksum() == 13_824_806_977_221_303_326

  bo.load_part(0, 16, of_16)
  expect bo.size == 900 and bo.checksum() == ann.checksum()
}

test "a full table refuses a part that grows, until another has shrunk" {
  var ann = small([1, 2, 3, 4]), bo = small([0, 2, 4, 5])
  expect bo.load_part(1, 2, part_bytes(ann, 1, 2)) fails Full {}
  expect_same(bo, small([0, 2, 4, 5]))
  bo.load_part(0, 2, part_bytes(ann, 0, 2))
  bo.load_part(1, 2, part_bytes(ann, 1, 2))
  expect_same(bo, ann)
}

test "a full table can load a part that keeps its size" {
  var ann = small([1, 2, 3, 4])
  ann.load_part(1, 2, hex("03 00 00 00 02 12 03 99 01 11"))
  expect ann.size == 4 and ann.get([3]) == [0x99]
}

test "a part's bytes have to be exactly as long as their count calls for" {
  var ann = small([1, 2, 3, 4])
  bytes = hex(
    each("", "00 00 00", "ff ff ff ff", "02 00 00 00 02 12", "00 00 00 00 00", "02 00 00 00 04 14")
  )
  expect ann.load_part(1, 2, bytes) fails WrongLength {}
  expect_same(ann, small([1, 2, 3, 4]))
}

// The last of these wouldn't fit either.
test "a key that's from another part, out of order or repeated is refused" {
  var ann = small([1, 2, 3, 4])
  bytes = hex(
    each(
      "01 00 00 00 04 14",
      "02 00 00 00 03 13 02 12",
      "02 00 00 00 02 12 02 12",
      "02 00 00 00 02 12 02 13",
      "04 00 00 00 02 12 03 13 01 11 01 11",
    )
  )

  expect ann.load_part(1, 2, bytes) fails BadContents {}
  expect_same(ann, small([1, 2, 3, 4]))
}

test "loading an empty part removes its units, even those that wrapped around" {
  var ann = small([1, 2, 3, 4])
  ann.load_part(1, 2, hex("00 00 00 00"))
  expect_same(ann, small([4]))
}

test "keys with the same tag have to come in order too" {
  plain = PlainTable { capacity: 4, seed: 0, entry_size: 8 }
  keys = [plain.key_hashing_to(5, 0).list(), plain.key_hashing_to(5, 1).list()].sorted()
  var units = Table<8, 0>.new(4)
  expect units.load_part(0, 1, hex("02 00 00 00") + keys[0] + keys[1]) fails BadContents {}
  units.load_part(0, 1, hex("02 00 00 00") + keys[1] + keys[0])
  expect units.size == 2
}

// Any count fits these four bytes.
test "a table whose units have no bytes takes one of them, and no more" {
  var units = Table<0, 0>.new(5)
  expect units.load_part(0, 1, hex("ff ff ff ff")) fails BadContents {}
  units.load_part(0, 1, hex("01 00 00 00"))
  expect units.size == 1 and part_bytes(units, 0, 1) == hex("01 00 00 00")
}

type FewKeys = List<u8> where it.size <= 5

test "any keys are loaded just if they're a part's bytes and they fit" (
  keys: FewKeys,
  number: Bool,
) {
  bytes = u32(keys.size).le_bytes().list() + keys.flat_map(key => [key % 8, key].list())
  var ann = small([1, 2, 3, 4]), plain = PlainTable { capacity: 4, seed: 0, entry_size: 2 }
  var peer = copy plain
  for key in [u8(1), 2, 3, 4] { expect plain.put([key], [key + 16]) }

  // The bytes may have more units than `put` would allow.
  for key in keys {
    peer.remove([key % 8])
    peer.entries.push(Entry { key: [key % 8], value: [key] })
  }

  if peer.part_bytes(Int(number), 2) != bytes {
    expect ann.load_part(Int(number), 2, bytes) fails BadContents {}
  } else if plain.take_part(peer, Int(number), 2) {
    ann.load_part(Int(number), 2, bytes)
  } else {
    expect ann.load_part(Int(number), 2, bytes) fails Full {}
  }

  expect ann.bytes() == plain.bytes() and ann.size == plain.entries.size
}
