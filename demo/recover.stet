import samebytes { Full, Table }

type Units = Table<8, 16>

const part_count = 16

// Across a network, Ann would send the number and the part count with the bytes, and Bo would load
// the bytes with those two.
fn take_part(edit bo: Units, ann: Units, number: Int, edit space: [u8]) {
  size = ann.write_part(number, part_count, edit space)
  bo.load_part(number, part_count, space[..size])
  Console.print("Bo took part {number}")
}

fn main() {
  // Both tables are full. Only Bo has unit 0, and only Ann has unit 1000.
  var ann = Units.new(capacity: 1000), bo = Units.new(capacity: 1000)
  for id in 0..1000 {
    ann.put(u64(id + 1).le_bytes(), [30; 16])
    bo.put(u64(id).le_bytes(), [30; 16])
  }

  var hers = [u64(0); part_count], his = [u64(0); part_count]
  ann.part_checksums(part_count, edit hers)
  bo.part_checksums(part_count, edit his)

  // Any part fits in this, even one that has every unit.
  var space = List.filled(4 + ann.capacity * (8 + 16), u8(0))

  // A part that grows may not fit until the others have shrunk, so it waits for a second round.
  var waiting = List<Int>()
  for number in 0..part_count {
    if hers[number] != his[number] {
      take_part(edit bo, ann, number, edit space) catch Full(_) { waiting.push(number) }
    }
  }

  for number in waiting { take_part(edit bo, ann, number, edit space) }

  Console.print("{waiting} had to wait")  // [9] had to wait

  // A part that's accepted may still be the wrong one, so they compare whole checksums at the end.
  Console.print("{ann.checksum() == bo.checksum()}")  // true
}
