// Times two ways that a game might use a hundred thousand units, and checks that each gives the
// answers that the package's first version gave. To run just one, pass `churn` or `match`.

import random
import samebytes { Table }

type Units = Table<8, 16>
type Problem = usage | lost_unit | different_answers

const unit_count = 100_000
const capacity = 150_000

fn key_of(id: Int) -> [u8; 8] { u64(id).le_bytes() }

fn value_of(position: u64, speed: u64) -> [u8; 16] {
  var value = [u8(0); 16]
  value.store_le64(0, position)
  value.store_le64(8, speed)
  value
}

fn starting_units() -> Units {
  var units = Units.new(capacity)
  for id in 0..unit_count { units.put(key_of(id), value_of(0, u64(id))) }
  units
}

// Half of the operations are lookups, a quarter are puts and a quarter are removals. Half of the
// ids are in the table at any time. Returns a digest of the answers and the final bytes.
fn churn() -> u64 {
  var units = starting_units(), rng = random.new(1), digest: u64 = 0
  for step in 0..50_000_000 {
    id = rng.below(2 * unit_count)
    match rng.below(4) {
      0 => units.put(key_of(id), value_of(u64(step), u64(id)))
      1 => if units.remove(key_of(id)) is some(value) { digest = digest +% value.load_le64(8) }
      else => if units.get(key_of(id)) is some(value) { digest = digest +% value.load_le64(0) }
    }
  }

  digest ^ units.checksum()
}

// Returns a digest of every tick's checksum.
fn play_match() -> u64 {
  var units = starting_units(), rng = random.new(2), digest: u64 = 0
  var living = List.filled_by(unit_count, id => id), next_id = unit_count
  for _ in 0..3000 {
    units.edit_each((_, edit value) => {
      value.store_le64(0, value.load_le64(0) +% value.load_le64(8))
    })

    for _ in 0..10_000 {
      key = key_of(living[rng.below(living.size)])
      value = units.get(key) else fail Problem.lost_unit
      units.put(key, value_of(value.load_le64(0), value.load_le64(8) +% 1))
    }

    for _ in 0..1000 {
      id = living.swap_remove(rng.below(living.size))
      if units.remove(key_of(id)) is none { fail Problem.lost_unit }
    }

    for _ in 0..1000 {
      units.put(key_of(next_id), value_of(0, u64(next_id)))
      living.push(next_id)
      next_id += 1
    }

    digest = digest.rotate_left(1) ^ units.checksum()
  }

  digest
}

fn measure(name: Str) {
  start = Clock.monotonic()
  (digest, expected) = match name {
    "churn" => (churn(), u64(0x0a8b_a859_a9df_13d0))
    "match" => (play_match(), u64(0x9247_f84e_5cda_c166))
    else => fail Problem.usage
  }

  Console.print("{name}: {Clock.monotonic() - start}")
  if digest != expected { fail Problem.different_answers }
}

fn main() {
  if Env.args().is_empty() {
    measure("churn")
    measure("match")
  }

  for name in Env.args() { measure(name.text()) }
}
