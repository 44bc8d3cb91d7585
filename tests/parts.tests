import codec
import samebytes { OutOfRange, Table, TooLittleSpace }
import xxh
import ../plain { PlainTable }
import ./tables { checksums, expect_same, large, part_bytes, small }

test "a part has its units from strongest to weakest, whichever slots they were pushed to" {
  ann = small([1, 2, 3, 4])
  expect codec.hex(part_bytes(ann, 0, 2)) == "010000000414"
  expect codec.hex(part_bytes(ann, 1, 2)) == "03000000021203130111"
  expect part_bytes(small([1, 2, 3]), 1, 2) == part_bytes(ann, 1, 2)
}

test "the parts of a large table have the published bytes" {
  ann = large(0, 100_000)
  expect [99, 173, 469].map(number => ann.part_size(number, 1024)) == [2692, 2356, 2212]
  expect xxh.xxh64(part_bytes(ann, 99, 1024)) == 17_992_452_438_440_164_534
  expect ann.part_size(0, 1) == 2_400_004
  expect xxh.xxh64(part_bytes(ann, 0, 1)) == 10_427_016_482_028_674_838
}

test "each part of an empty table is four zeros" {
  (number, part_count) = each((0, 1), (1, 2), (99, 1024), (0, 65_536), (65_535, 65_536))
  expect part_bytes(large(0, 0), number, part_count) == [0, 0, 0, 0]
}

test "too little space is refused, and is left as it was" {
  var space = List.filled(each(0, 3, 2691), u8(7))
  expect large(0, 100_000).write_part(99, 1024, edit space) fails TooLittleSpace {}
  expect space.all(byte => byte == 7)
}

test "a part or a number of parts that's out of range is refused" {
  (least, most) = (Int.min_value(), Int.max_value())
  (number, part_count) =
    each((2, 2), (-1, 2), (0, 0), (0, 65_537), (-2, -1), (least, most), (most, least))
  var ann = small([1, 2, 3, 4]), space = [u8(7); 20]
  expect ann.part_size(number, part_count) fails OutOfRange {}
  expect ann.write_part(number, part_count, edit space) fails OutOfRange {}
  expect ann.load_part(number, part_count, [0, 0, 0, 0]) fails OutOfRange {}
  expect ann.load_part(number, part_count, []) fails OutOfRange {}
  expect space == [7; 20]
  expect_same(ann, small([1, 2, 3, 4]))
}

test "keys on either side of the edge between two parts go to the right one" (
  pick: u16,
  seed: u64,
) {
  part_count = each(2, 3, 7, 1000, 65_535, 65_536)
  number = 1 + Int(pick) % (part_count - 1)
  edge = 0xffff_ffff - (number << 32) / part_count
  var plain = PlainTable { capacity: 8, seed, entry_size: 8 }, real = Table<8, 0>.new(8, seed)
  for high in [0, 1, edge - 2, edge - 1, edge, edge + 1, 0xffff_ffff] {
    key = plain.key_hashing_to(u32(high), 0)
    expect plain.put(key, [])
    real.put(key, [])
  }

  for near in [0, number - 1, number, part_count - 1] {
    expect part_bytes(real, near, part_count) == plain.part_bytes(near, part_count)
  }
}

test "the parts have the published checksums" {
  ann = large(0, 100_000)
  expect checksums(ann, 1024)[99] == 17_992_452_438_440_164_534
  expect checksums(ann, 1) == [10_427_016_482_028_674_838]
  expect checksums(small([1, 2, 3, 4]), 2)[1] == 2_216_445_818_249_088_783
  for part_count in [1, 1024, 65_536] {
    expect checksums(large(0, 0), part_count).all(sum => sum == 4_246_796_580_750_024_372)
  }
}

test "checksums go at the start of their space, and a refusal writes none" {
  var ann = small([1, 2, 3, 4]), space = [u64(7); 3]
  for part_count in [0, -1, 65_537, Int.min_value(), Int.max_value()] {
    expect ann.part_checksums(part_count, edit space) fails OutOfRange {}
  }

  expect ann.part_checksums(4, edit space) fails TooLittleSpace {}
  expect space == [7; 3]
  ann.part_checksums(2, edit space)
  expect space[..2] == checksums(ann, 2) and space[2] == 7
}
