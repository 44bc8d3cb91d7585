// Times ten million random operations on a hundred thousand units, and checks every answer against
// an array. It takes other numbers as its arguments: UNITS OPERATIONS.

import random
import samebytes { Table }

type Units = Table<8, 16>
type Problem = usage | wrong_answer | different_bytes | too_slow

// The state of a unit that isn't in the table. Any other is the tick when it was last written.
const absent = -1

fn key_of(id: Int) -> [u8; 8] { u64(id).le_bytes() }

fn value_of(id: Int, tick: Int) -> [u8; 16] {
  var value = [u8(0); 16]
  value.store_le64(0, u64(id))
  value.store_le64(8, u64(tick))
  value
}

fn expected(written: [Int], id: Int) -> [u8; 16]? {
  if written[id] == absent { none } else { value_of(id, written[id]) }
}

// Half of the operations are lookups, a quarter are puts and a quarter are removals. Half of the
// ids are in the table at any time, so about half of each kind find their key.
fn churn(edit units: Units, edit written: [Int], operations: Int) {
  var rng = random.new(1)
  for tick in 0..operations {
    id = rng.below(written.size)
    match rng.below(4) {
      0 => {
        has_room = written[id] != absent or units.size < units.capacity
        units.put(key_of(id), value_of(id, tick)) catch _ {
          if has_room { fail Problem.wrong_answer }
          continue
        }

        if not has_room { fail Problem.wrong_answer }
        written[id] = tick
      }
      1 => {
        if units.remove(key_of(id)) != expected(written, id) { fail Problem.wrong_answer }
        written[id] = absent
      }
      else => if units.get(key_of(id)) != expected(written, id) { fail Problem.wrong_answer }
    }
  }
}

// A peer that's only told the outcome, and in the opposite order.
fn rebuild(capacity: Int, written: [Int]) -> Units {
  var units = Units.new(capacity)
  for id, tick in reverse written {
    if tick != absent { units.put(key_of(id), value_of(id, tick)) }
  }

  units
}

fn measure(unit_count: Int, capacity: Int, operations: Int) -> Duration {
  var written = List.filled_by(2 * unit_count, id => if id % 2 == 0 { 0 } else { absent })
  var units = rebuild(capacity, written)
  start = Clock.monotonic()
  churn(edit units, edit written, operations)
  elapsed = Clock.monotonic() - start
  Console.print("{operations} operations on {unit_count} units, capacity {capacity}: {elapsed}")
  if units.bytes() != rebuild(capacity, written).bytes() { fail Problem.different_bytes }
  elapsed
}

fn main() {
  match Env.args() {
    [] => for capacity in [150_000, 100_000] {
      if measure(100_000, capacity, 10_000_000) > 10s { fail Problem.too_slow }
    }
    [units, operations] => {
      unit_count = units.to_int() else fail Problem.usage
      if not (1 <= unit_count <= samebytes.max_capacity) { fail Problem.usage }
      _ = measure(unit_count, unit_count, operations.to_int() else fail Problem.usage)
    }
    else => fail Problem.usage
  }
}
