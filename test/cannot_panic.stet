// A program that mustn't panic can use every call but `remove`, which keeps a guard on the size.
// `stet prove` rejects this one if any other call gains a guard that can't be proved.

must not panic

import samebytes { Table }

fn main() {
  var units = Table<8, 16>.new(100), parity: u8 = 0
  units.put([1; 8], [2; 16])
  units.edit_each((key, edit value) => value[0] = key[0])
  units.each((_, value) => parity ^= value[0])
  Console.print("{units.has([1; 8])} {units.get([2; 8]) is none} {parity}")
  Console.print("{units.bytes().size} {units.checksum()}")
}
