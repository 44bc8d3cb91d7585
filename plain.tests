// The slow and obvious table that the tests compare the real one with. It's a list of entries, and
// works its bytes out from nothing each time. It shares no code with the package.

import splitmix

pub data Entry { key: List<u8>, value: List<u8> }

pub data PlainTable { capacity: Int, seed: u64, entry_size: Int, entries: List<Entry> = [] }

pub fn PlainTable.get(self, key: [u8]) -> List<u8>? {
  entry = try @entries.first_where(entry => entry.key == key)
  copy entry.value
}

// Returns false if there's no room.
pub fn PlainTable.put(edit self, key: [u8], value: [u8]) -> Bool {
  if @get(key) is none and @entries.size == @capacity { return false }
  @remove(key)
  @entries.push(Entry { key: copy key, value: copy value })
  true
}

pub fn PlainTable.remove(edit self, key: [u8]) { @entries.retain(entry => entry.key != key) }

// Places the keys from strongest to weakest, each in the first free slot from its home. Returns
// each slot's tag and entry.
fn PlainTable.slots(self) -> (List<u32>, List<List<u8>>) {
  slot_count = @capacity * 4 / 3 + 1
  var tags = List.filled(slot_count, u32(0))
  var entries = List.filled(slot_count, List.filled(@entry_size, u8(0)))
  for entry in reverse @entries.sorted_by(entry => (@tag(entry.key), entry.key[..])) {
    tag = @tag(entry.key)
    var slot = (0xffff_ffff - Int(tag)) * slot_count / (1 << 32)
    while tags[slot] != 0 { slot = (slot + 1) % slot_count }
    tags[slot] = tag
    entries[slot] = entry.key + entry.value
  }

  (tags, entries)
}

pub fn PlainTable.bytes(self) -> List<u8> {
  (tags, entries) = @slots()
  tags.flat_map(tag => tag.le_bytes().list()) + entries.flatten()
}

// The table with this setup that has these bytes, if there is one. It puts in whatever entries it
// finds there, and sees whether that gives the same bytes.
pub fn PlainTable.with_bytes(self, bytes: [u8], key_size: Int) -> PlainTable? {
  var other = PlainTable { ..self, entries: [] }
  if bytes.size != other.bytes().size { return none }
  slot_count = bytes.size / (4 + @entry_size)
  for slot in 0..slot_count {
    entry = bytes[4 * slot_count + slot * @entry_size..][..@entry_size]
    if bytes.load_le32(4 * slot) != 0 and not other.put(entry[..key_size], entry[key_size..]) {
      return none
    }
  }

  if other.bytes() == bytes { other } else { none }
}

// Each key followed by its value, in the order of visits that README.md gives.
pub fn PlainTable.visits(self) -> List<List<u8>> {
  (tags, entries) = @slots()
  var side = 1, visits = List<List<u8>>()
  while 64 * side * side < tags.size { side += 1 }
  sum = @entries.sum(entry => Int(@tag(entry.key)))
  shifts = List.filled_by(2 * side, i => Int(splitmix.mix(u64(sum ^ i)) >> 32) * side / (1 << 32))
  for y in 0..side {
    for x in 0..side {
      row = (y + shifts[x]) % side
      block = row * side + (x + shifts[side + row]) % side
      for slot in 64 * block..min(64 * block + 64, tags.size) {
        if tags[slot] != 0 { visits.push(entries[slot]) }
      }
    }
  }

  visits
}

// The entries in the order of questions that README.md gives.
fn PlainTable.questions(self) -> List<Entry> {
  var wide = 2, questions = List<Entry>()
  while 16 * wide * wide < @capacity * 4 / 3 + 1 { wide += 2 }
  sum = @entries.sum(entry => Int(@tag(entry.key)))
  shifts = List.filled_by(2 * wide, i => Int(splitmix.mix(u64(sum ^ i)) >> 32) * wide / (1 << 32))
  weakest_first = @entries.sorted_by(entry => (@tag(entry.key), entry.key[..]))
  for y in 0..wide {
    for x in 0..wide {
      row = (y + shifts[x]) % wide
      number = row * wide + (x + shifts[wide + row]) % wide
      questions += weakest_first.filter(entry => @part_of(entry.key, wide * wide) == number)
    }
  }

  questions
}

pub fn PlainTable.remove_where(edit self, limit: Int, test: fn(Entry) -> Bool) -> Int {
  var removed = 0
  for entry in @questions() {
    if removed < limit and test(entry) {
      @remove(entry.key)
      removed += 1
    }
  }

  removed
}

pub fn PlainTable.part_of(self, key: [u8], parts: Int) -> Int {
  ((0xffff_ffff - Int(@tag(key))) * parts) >> 32
}

pub fn PlainTable.part_bytes(self, number: Int, parts: Int) -> List<u8> {
  units = @entries.filter(entry => @part_of(entry.key, parts) == number)
  var bytes = u32(units.size).le_bytes().list()
  for entry in reverse units.sorted_by(entry => (@tag(entry.key), entry.key[..])) {
    bytes += entry.key + entry.value
  }

  bytes
}

// Takes a peer's units for one part. Returns false if there's no room.
pub fn PlainTable.take_part(edit self, peer: PlainTable, number: Int, parts: Int) -> Bool {
  entries = @entries.filter(entry => @part_of(entry.key, parts) != number)
    + peer.entries.filter(entry => @part_of(entry.key, parts) == number)

  if entries.size > @capacity { return false }
  @entries = entries
  true
}

pub fn PlainTable.tag(self, key: [u8]) -> u32 {
  var hash = @salt()
  for word in key.chunks(8) { hash = splitmix.mix(hash ^ word.load_le64_padded()) }
  if hash >> 32 == 0 { 1 } else { u32(hash >> 32) }
}

fn PlainTable.salt(self) -> u64 { splitmix.mix(@seed) ^ splitmix.mix(~u64(@capacity)) }

// Runs the hash backward, to find the key whose hash has these two halves. Random keys would almost
// never share a tag, or have the first or the last one.
pub fn PlainTable.key_hashing_to(self, high: u32, low: u32) -> [u8; 8] {
  var n = (u64(high) << 32) | u64(low)
  n = (n ^ (n >> 31) ^ (n >> 62)) *% 0x3196_42b2_d24d_8ec3
  n = (n ^ (n >> 27) ^ (n >> 54)) *% 0x96de_1b17_3f11_9089
  (n ^ (n >> 30) ^ (n >> 60) ^ @salt()).le_bytes()
}

test "a key can be made with any tag" (seed: u64, high: u32, low: u32) {
  plain = PlainTable { capacity: 5, seed, entry_size: 8 }
  expect plain.tag(plain.key_hashing_to(high, low)) == max(high, 1)
}
