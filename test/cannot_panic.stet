// A program that mustn't panic or hang can use every call. `stet prove` rejects this one if a call
// gains a guard that can't be proved, or a loop that may not end.

must not panic
must terminate

import samebytes { Table }

pub fn use_calls(edit units: Table<8, 16>, key: [u8; 8], value: [u8; 16]) {
  var parity: u8 = 0
  units.put(key, value)
  units.edit_each((each_key, edit each_value) => each_value[0] = each_key[0])
  units.each((_, each_value) => parity ^= each_value[0])
  Console.print("{units.has(key)} {units.get(key) is none} {parity}")
  Console.print("{units.bytes().size} {units.checksum()}")
  Console.print("{units.remove(key) is none}")
}

// The limit may be anything.
pub fn clear_dead(edit units: Table<8, 16>, limit: Int) {
  Console.print("{units.remove_where((_, value) => value[0] == 0, limit)}")
}

// The numbers and the bytes may be anything.
pub fn recover(edit units: Table<8, 16>, number: Int, part_count: Int, edit bytes: [u8]) {
  var checksums = [u64(0); 4]
  units.part_checksums(part_count, edit checksums)
  Console.print("{checksums[0]} {units.part_size(number, part_count)}")
  Console.print("{units.write_part(number, part_count, edit bytes)}")
  units.load_part(number, part_count, bytes)
  units.load(bytes) catch _ { Console.print("refused") }
}

fn main() {
  var units = Table<8, 16>.new(100)
  use_calls(edit units, [1; 8], [2; 16])
  clear_dead(edit units, 1)
  var bytes = [u8(0); 4]
  recover(edit units, 0, 1, edit bytes)
}
