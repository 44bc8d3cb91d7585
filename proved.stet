// This file is only here for its proofs, and the package's users can't import it. A generic
// function's claims are checked at the sizes that something calls it with.
import ./samebytes { Table }

// `each` and `edit_each` don't make this claim themselves, since it would forbid their callers'
// closures to allocate.
fn use_every_call<key_size, value_size>(
  edit units: Table<key_size, value_size>,
  key: [u8; key_size],
  value: [u8; value_size],
) {
  claim never allocates

  units.put(key, value)
  units.edit_each((_, edit each_value) => each_value = value)
  units.each((each_key, _) => _ = units.get(each_key))
  _ = (units.has(key), units.checksum(), units.bytes().size)
  _ = units.remove(key)
}

pub fn use_a_set(key: [u8; 4]) {
  var units = Table<4, 0>.new(100)
  use_every_call(edit units, key, [])
}

pub fn use_whole_words(key: [u8; 8], value: [u8; 16]) {
  var units = Table<8, 16>.new(100)
  use_every_call(edit units, key, value)
}

pub fn use_odd_sizes(key: [u8; 19], value: [u8; 5]) {
  var units = Table<19, 5>.new(100)
  use_every_call(edit units, key, value)
}

pub fn use_long_keys(key: [u8; 35], value: [u8; 2]) {
  var units = Table<35, 2>.new(100)
  use_every_call(edit units, key, value)
}
