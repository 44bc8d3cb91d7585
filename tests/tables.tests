// The tables that the tests of loading and of parts share.

import samebytes { Table }

pub type Large = Table<8, 16>
pub type Small = Table<1, 1>

pub fn id(n: Int) -> [u8; 8] { u64(n).le_bytes() }

pub fn large(first_id: Int, count: Int, seed: u64 = 0) -> Large {
  var units = Large.new(150_000, seed)
  for n in first_id..first_id + count { units.put(id(n), [1; 16]) }
  units
}

// Each value is its key plus 16.
pub fn small(keys: [u8]) -> Small {
  var units = Small.new(4)
  for key in keys { units.put([key], [key + 16]) }
  units
}

pub fn visits<key_size, value_size>(units: Table<key_size, value_size>) -> List<[u8; key_size]> {
  var keys = List<[u8; key_size]>()
  units.each((key, _) => keys.push(key))
  keys
}

pub fn expect_same<key_size, value_size>(
  ours: Table<key_size, value_size>,
  theirs: Table<key_size, value_size>,
) {
  expect ours.size == theirs.size
  expect ours.bytes() == theirs.bytes()
  expect visits(ours) == visits(theirs)
}

pub fn part_bytes<key_size, value_size>(
  units: Table<key_size, value_size>,
  number: Int,
  part_count: Int,
) -> List<u8> {
  var bytes = List.filled(units.part_size(number, part_count), u8(0))
  expect units.write_part(number, part_count, edit bytes) == bytes.size
  bytes
}

pub fn checksums<key_size, value_size>(
  units: Table<key_size, value_size>,
  part_count: Size,
) -> List<u64> {
  var sums = List.filled(part_count, u64(0))
  units.part_checksums(part_count, edit sums)
  sums
}
