# Writes games that make the package's calls, with arguments that may be anything. A release only
# proves what its game reaches, so a call that's accepted among others may be rejected alone.

# Where a call says how much it wrote, the game relies on that without testing it.
calls=(
  'units.put(any_key(), any_value())'
  'Console.print("{units.get(any_key()) is none}")'
  'Console.print("{units.has(any_key())}")'
  'Console.print("{units.remove(any_key()) is none}")'
  'Console.print("{units.remove_where((key, _) => key == any_key())}")'
  'Console.print("{units.remove_where((_, value) => value == any_value(), any_int())}")'
  'units.each((key, _) => Console.print("{units.has(key)}"))'
  'units.each((key, _) => if key == any_key() { fail samebytes.Full {} })'
  'units.edit_each((_, edit value) => value = any_value())'
  'Console.print("{units.bytes().size} {units.size} {units.capacity}")'
  'Console.print("{units.checksum()}")'
  'units.load(any_bytes())'
  'var sums = List.filled(any_bytes().size, u64(0)), part_count = any_int()
  units.part_checksums(part_count, edit sums)
  Console.print("{sums[..part_count]}")'
  'Console.print("{units.part_size(any_int(), any_int())}")'
  'var space = any_bytes()
  size = units.write_part(any_int(), any_int(), edit space)
  Console.print(space[..size].utf8_lossy())'
  'units.load_part(any_int(), any_int(), any_bytes())'
)

any_capacity='samebytes.Capacity.of(any_int()) else 100'

# game KEY_SIZE VALUE_SIZE CAPACITY CALL… prints a game that makes those calls on a new table.
game() {
  cat <<END
import game/samebytes { Table }

pub fn any_bytes() -> List<u8> { Random.bytes(Random.below(1_000_000)) }
pub fn any_int() -> Int { Int.wrap(Random.bytes(8).load_le64(0)) }
pub fn any_key() -> [u8; $1] { any_array() }
pub fn any_value() -> [u8; $2] { any_array() }

fn any_array<size>() -> [u8; size] {
  var array = [u8(0); size]
  array.copy_from(Random.bytes(size))
  array
}

fn main() {
  var units = Table<$1, $2>.new($3, seed: u64.wrap(any_int()))
$(printf '  %s\n' "${@:4}")
}
END
}

# release_every_call LINES KEY_SIZE VALUE_SIZE CAPACITY
release_every_call() { release "every call at <$2, $3>" "$1" "$(game "${@:2}" "${calls[@]}")"; }

# This takes the same, and releases one game for each call.
release_each_call() {
  for call in "${calls[@]}"; do
    name=$(grep -o 'units\.[a-z_]*(' <<< "$call" | sed -n 1p)
    release "just $name…) at <$2, $3>" "$1" "$(game "${@:2}" "$call")"
  done
}

# A call that's added to the package has to be added above.
for name in $(sed -nE 's/^pub (inline )?fn Table\.([a-z_]+).*/\2/p' "$package/samebytes.stet"); do
  if [[ "$(game 8 16 100 "${calls[@]}")" != *".$name("* ]]; then
    echo "no game calls $name"
    exit 1
  fi
done
