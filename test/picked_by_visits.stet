// Times a game that picks its units by the order of visits. Each load has a time limit, and gives
// up once it's past it.

import samebytes { Table }

type Units = Table<8, 16>
type Problem = lost_unit | wrong_size | different_bytes | different_order | too_slow

data Enough {}

const unit_count = 100_000
const capacity = 150_000
const operations = 10_000_000

fn key_of(id: Int) -> [u8; 8] { u64(id).le_bytes() }

fn table_of(ids: [Int]) -> Units {
  var units = Units.new(capacity)
  for id in ids { units.put(key_of(id), [1; 16]) }
  units
}

fn ids_from(first: Int, count: Size) -> List<Int> { List.filled_by(count, n => first + n) }

// Passes over some units, takes the next ones that `each` visits, and stops it there.
fn pick(units: Units, skipped: Int, batch: Int, edit ids: List<Int>) {
  ids.clear()
  var visits = 0
  units.each((key, _) => {
    visits += 1
    if visits > skipped { ids.push(Int(key.load_le64(0))) }
    if ids.size == batch { fail Enough {} }
  }) catch _ {}
}

fn visited_ids(units: Units) -> List<Int> {
  var ids = List<Int>()
  units.each((key, _) => ids.push(Int(key.load_le64(0))))
  ids
}

// Each round removes the units that it picks, and puts in as many new ones with the next ids.
fn keep_replacing(name: Str, skipped: Int, batch: Int) {
  var units = table_of(ids_from(0, unit_count)), picked = List<Int>(), next_id = unit_count
  var done = 0, next_look = 0
  start = Clock.monotonic()
  while done < operations {
    pick(units, skipped, batch, edit picked)
    for id in picked {
      if units.remove(key_of(id)) is none { fail Problem.lost_unit }
    }

    for _ in 0..batch {
      units.put(key_of(next_id), [1; 16])
      next_id += 1
    }

    done += 2 * batch
    if done >= next_look {
      if Clock.monotonic() - start >= 10s { break }
      next_look = done + 1000
    }
  }

  elapsed = Clock.monotonic() - start
  Console.print("{name}: {done} operations in {elapsed}")
  if elapsed >= 10s { fail Problem.too_slow }
  if units.size != unit_count { fail Problem.wrong_size }

  ids = visited_ids(units)
  peer = table_of(ids.sorted())
  if peer.bytes() != units.bytes() { fail Problem.different_bytes }
  if visited_ids(peer) != ids { fail Problem.different_order }
}

fn time_to_copy_until_full() -> Duration {
  var ours = table_of(ids_from(0, 120_000))
  theirs = table_of(ids_from(1_000_000, 120_000))
  start = Clock.monotonic()
  theirs.each((key, value) => ours.put(key, value)) catch _ {}
  elapsed = Clock.monotonic() - start
  if ours.size != capacity { fail Problem.wrong_size }
  elapsed
}

// The limit is so short that a busy machine could pause one try for all of it.
fn copy_until_full() {
  var best = time_to_copy_until_full()
  for _ in 0..2 { best = min(best, time_to_copy_until_full()) }
  Console.print("copying until full: {best}")
  if best >= 100ms { fail Problem.too_slow }
}

fn main() {
  for batch in [1, 10, 100, 3000, 30_000] {
    keep_replacing("the first {batch}", skipped: 0, batch: batch)
  }

  keep_replacing("the last 10000", skipped: unit_count - 10_000, batch: 10_000)
  copy_until_full()
}
