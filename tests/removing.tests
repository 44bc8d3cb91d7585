import samebytes { Full }
import ./tables { Large, expect_same, id }

const living_checksum: u64 = 8_796_114_101_705_799_748

fn ids_below(end: Size) -> List<Int> { List.filled_by(end, n => n) }

fn is_dead(value: [u8; 16]) -> Bool { value == [0; 16] }

// The multiples of 100 are dead.
fn army(ids: [Int]) -> Large {
  var units = Large.new(150_000)
  for n in ids { units.put(id(n), [u8(n % 100 != 0); 16]) }
  units
}

// These return how many were removed, and the ids that the test was asked about.
fn clear_dead(edit units: Large) -> (Int, List<Int>) {
  var asked = List<Int>()
  removed = units.remove_where((key, value) => note_and_test(edit asked, key, value))
  (removed, asked)
}

fn clear_some_dead(edit units: Large, limit: Int) -> (Int, List<Int>) {
  var asked = List<Int>()
  removed = units.remove_where((key, value) => note_and_test(edit asked, key, value), limit)
  (removed, asked)
}

fn note_and_test(edit asked: List<Int>, key: [u8; 8], value: [u8; 16]) -> Bool {
  asked.push(Int(key.load_le64(0)))
  is_dead(value)
}

test "with no limit, each unit is asked about once, and just the dead go" {
  var ann = army(ids_below(100_000))
  (removed, asked) = clear_dead(edit ann)
  expect removed == 1000 and asked.sorted() == ids_below(100_000)
  expect ann.size == 99_000 and ann.checksum() == living_checksum
  expect_same(ann, army(ids_below(100_000).filter(n => n % 100 != 0)))

  before = copy ann.bytes()
  (removed_again, asked_again) = clear_dead(edit ann)
  expect removed_again == 0 and asked_again.size == 99_000 and ann.bytes() == before
}

test "a limit that isn't reached makes no difference" {
  var ann = army(ids_below(100_000))
  (removed, asked) = clear_some_dead(edit ann, limit: each(5000, Int.max_value()))
  expect removed == 1000 and asked.size == 100_000 and ann.checksum() == living_checksum
}

test "peers with the same units are asked the same questions, up to the limit" {
  var ann = army(ids_below(100_000)), bo = army(ids_below(100_000).reversed()), cy = army([])
  cy.load(ann.bytes())
  (removed, asked) = clear_some_dead(edit ann, limit: 400)
  expect removed == 400 and ann.size == 99_600
  expect asked.count(n => n % 100 == 0) == 400 and asked[asked.size - 1] % 100 == 0
  expect clear_some_dead(edit bo, limit: 400) == (400, asked)
  expect clear_some_dead(edit cy, limit: 400) == (400, asked)
  expect_same(bo, ann)
  expect_same(cy, ann)
  expect clear_dead(edit ann).0 == 600
  expect ann.checksum() == living_checksum
}

test "a limit of 0 or less asks nothing and removes nothing" {
  var ann = army(ids_below(100_000))
  before = copy ann.bytes()
  (removed, asked) = clear_some_dead(edit ann, limit: each(0, -1, Int.min_value()))
  expect removed == 0 and asked.is_empty() and ann.bytes() == before
}

test "a test that always says yes leaves all zeros, and an empty table is asked nothing" {
  var ann = army(ids_below(100_000)), roomless = Large.new(0)
  expect ann.remove_where((_, _) => true) == 100_000
  expect ann.bytes().all(byte => byte == 0) and ann.checksum() == 14_034_389_216_572_668_684
  expect clear_dead(edit ann) == (0, [])
  expect clear_dead(edit roomless) == (0, [])
}

test "clearing the dead from a full table makes room for just as many" {
  var units = Large.new(10)
  for n in 0..10 { units.put(id(n), [u8(n != 3 and n != 7); 16]) }
  expect clear_dead(edit units).0 == 2
  expect units.checksum() == 16_272_454_521_938_362_044
  units.put(id(10), [1; 16])
  units.put(id(11), [1; 16])
  expect units.put(id(12), [1; 16]) fails Full {}
}

// Peers on different versions have to be asked in the same order. These ids were worked out in
// another language, from README.md.
test "the order of questions is the published one" {
  var ann = army(ids_below(100_000))
  (_, ids) = clear_dead(edit ann)
  expect [0, 1, 100, 50_000, 99_999].map(position => ids[position])
    == [68766, 488, 89208, 94192, 47432]
  expect List.filled_by(ids.size, position => position * ids[position]).sum() == 249_942_473_017_139
}

test "the order of questions is also the published one when it takes more than 65,536 parts" {
  var units = Large.new(1_000_000)
  for n in 0..10 { units.put(id(n), [0; 16]) }
  expect clear_dead(edit units) == (10, [4, 2, 1, 7, 6, 3, 8, 5, 9, 0])
}

// A full table makes room for three recruits, a hundred times. Returns the ids that each round was
// asked about. The first units' values are all 1s, and the recruits' are all 2s.
fn keep_recruiting(edit units: Large, reuses_ids: Bool) -> List<List<Int>> {
  for n in 0..1000 { units.put(id(n), [1; 16]) }
  var rounds = List<List<Int>>()
  for round in 0..100 {
    var asked = List<Int>()
    _ = units.remove_where((key, _) => {
      asked.push(Int(key.load_le64(0)))
      true
    }, limit: 3)

    for index, freed in asked {
      units.put(id(if reuses_ids { freed } else { 1000 + 3 * round + index }), [2; 16])
    }

    rounds.push(asked)
  }

  rounds
}

fn veteran_count(units: Large) -> Int {
  var count = 0
  units.each((_, value) => count += Int(value == [1; 16]))
  count
}

test "recruits that reuse the freed ids are asked about first in every round" {
  var units = Large.new(1000)
  expect keep_recruiting(edit units, reuses_ids: true) == List.filled(100, [729, 923, 42].list())
  expect veteran_count(units) == 997 and units.checksum() == 14_475_420_605_010_114_052
}

test "recruits with fresh ids change the questions, so the older units go too" {
  var units = Large.new(1000)
  _ = keep_recruiting(edit units, reuses_ids: false)
  expect veteran_count(units) == 747 and units.checksum() == 7_840_985_628_175_749_499
}
