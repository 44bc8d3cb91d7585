// Times `remove_where`, both in single calls and in a game that keeps making room for recruits.

import samebytes { Table }

type Units = Table<8, 16>
type Problem = wrong_count | different_bytes | too_slow

const unit_count = 100_000
const operations = 10_000_000

fn table_of(ids: [Int], capacity: Int) -> Units {
  var units = Units.new(capacity)
  for id in ids { units.put(u64(id).le_bytes(), [1; 16]) }
  units
}

fn ids_in(units: Units) -> List<Int> {
  var ids = List<Int>()
  units.each((key, _) => ids.push(Int(key.load_le64(0))))
  ids.sorted()
}

// The limit is so short that a busy machine could pause one try for all of it, so the best counts.
fn time_calls(start: Units) {
  for percent in [0, 1, 50, 100] {
    survivors = table_of(ids_in(start).filter(id => id % 100 >= percent), start.capacity)
    var best = 1h
    for _ in 0..10 {
      var units = copy start
      began = Clock.monotonic()
      removed = units.remove_where((key, _) => Int(key.load_le64(0)) % 100 < percent)
      best = min(best, Clock.monotonic() - began)
      if removed != start.size - survivors.size { fail Problem.wrong_count }
      if units.bytes() != survivors.bytes() { fail Problem.different_bytes }
    }

    Console.print("  removing {percent}%: {best}")
    if best >= 20ms { fail Problem.too_slow }
  }
}

// Each round removes the first units that it's asked about, and puts in as many with the next ids.
// It gives up once it's past its time limit.
fn keep_making_room(edit units: Units, batch: Int) {
  began = Clock.monotonic()
  for first_id in unit_count..unit_count + operations / 2 by batch {
    if units.remove_where((_, _) => true, limit: batch) != batch { fail Problem.wrong_count }
    for id in first_id..first_id + batch {
      units.put(u64(id).le_bytes(), [1; 16])
      if id % 1000 == 0 and Clock.monotonic() - began >= 10s { fail Problem.too_slow }
    }
  }

  Console.print("making room for {batch}, capacity {units.capacity}: {Clock.monotonic() - began}")
}

// Only the newest unit gets a yes, so each round asks about half of the others first. Each question
// counts as an operation.
fn keep_finding_one(edit units: Units) {
  began = Clock.monotonic()
  var done = 0, newest = u64(unit_count - 1)
  while done < operations {
    removed = units.remove_where((key, _) => {
      done += 1
      key.load_le64(0) == newest
    }, limit: 1)

    if removed != 1 { fail Problem.wrong_count }
    newest += 1
    units.put(newest.le_bytes(), [1; 16])
    done += 1
    if Clock.monotonic() - began >= 10s { fail Problem.too_slow }
  }

  Console.print("finding the one unit that may go: {Clock.monotonic() - began}")
}

fn main() {
  ids = List.filled_by(unit_count, id => id)
  Console.print("a new table")
  time_calls(table_of(ids, capacity: 150_000))
  for batch in [1, 100, 30_000] {
    var full = table_of(ids, capacity: unit_count), roomy = table_of(ids, capacity: 150_000)
    keep_making_room(edit full, batch)
    keep_making_room(edit roomy, batch)
    time_calls(roomy)
  }

  var units = table_of(ids, capacity: 150_000)
  keep_finding_one(edit units)
}
