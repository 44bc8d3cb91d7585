// Two peers hear of the same battle in different orders, and check that they still agree.
import samebytes { Table }

// A key is a unit's id, and a value is its position and health.
type Units = Table<8, 16>
data Unit { x: u32, y: u32, health: u64 }
type Event = spawn(u64, Unit) | die(u64)

fn encode(unit: Unit) -> [u8; 16] {
  var value = [u8(0); 16]
  value.store_le32(0, unit.x)
  value.store_le32(4, unit.y)
  value.store_le64(8, unit.health)
  value
}

fn decode(value: [u8; 16]) -> Unit {
  Unit { x: value.load_le32(0), y: value.load_le32(4), health: value.load_le64(8) }
}

fn replay(events: [Event]) -> Units {
  var units = Units.new(capacity: 4)
  for event in events {
    match event {
      :spawn(id, unit) => units.put(id.le_bytes(), encode(unit))
      :die(id) => _ = units.remove(id.le_bytes())
    }
  }

  units
}

fn march_east(edit units: Units) {
  units.edit_each((_, edit value) => {
    unit = decode(value)
    value = encode(Unit { ..unit, x: unit.x + 1 })
  })
}

// Across a network, each peer would send just its checksum.
fn compare(moment: Str, ann: Units, bo: Units) {
  verdict = if ann.bytes() == bo.bytes() { "in sync" } else { "DIVERGED" }
  Console.print("{moment}: Ann {ann.checksum().hex(16)}, Bo {bo.checksum().hex(16)}, {verdict}")
}

fn main() {
  archer = Event.spawn(1, Unit { x: 3, y: 4, health: 30 })
  knight = Event.spawn(2, Unit { x: 5, y: 4, health: 90 })
  scout = Event.spawn(3, Unit { x: 9, y: 1, health: 10 })
  catapult = Event.spawn(4, Unit { x: 0, y: 2, health: 60 })

  var ann = replay([archer, knight, scout, catapult, :die(3)])
  var bo = replay([catapult, scout, :die(3), knight, archer])
  compare("After the battle", ann, bo)

  march_east(edit ann)
  compare("Only Ann has marched", ann, bo)
  march_east(edit bo)
  compare("Bo has caught up", ann, bo)

  bo.each((key, value) => Console.print("Unit {key.load_le64(0)} is {decode(value)}"))
}
