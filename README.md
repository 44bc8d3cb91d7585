# samebytes
A fixed-capacity hash table whose bytes depend only on what it holds. Peers in a lockstep game can
compare or checksum its memory to see whether they hold the same units, whatever order those were
added and removed in. Nothing needs sorting, and nothing is allocated after `new`.

Add it to a program with `stet add DIR game/samebytes`, where DIR is this folder.

```stet
import game/samebytes { Table }

fn main() {
  // Keys have 8 bytes and values have 16.
  var ann = Table<8, 16>.new(capacity: 1000), bo = Table<8, 16>.new(capacity: 1000)
  (archer, knight, scout) = (u64(1).le_bytes(), u64(2).le_bytes(), u64(3).le_bytes())

  ann.put(archer, [30; 16])
  ann.put(knight, [90; 16])

  bo.put(scout, [10; 16])
  bo.put(knight, [90; 16])
  bo.put(archer, [30; 16])
  _ = bo.remove(scout)

  Console.print("{ann.bytes() == bo.bytes()}")  // true
  Console.print("{ann.checksum() == bo.checksum()}")  // true
}
```

`stet run demo/main.stet` runs a longer example, which packs a record into each value.

| Call | What it does |
|-|-|
| `Table<key_size, value_size>.new(capacity, seed = 0)` | Makes a table with room for exactly `capacity` entries, up to 2^31. The seed chooses the hash function. |
| `put(key, value)` | Adds an entry or replaces its value. If the key is new and there's no room, it fails with `Full` and changes nothing. |
| `get(key)`, `has(key)` | Return a copy of the value or none, and whether there is one. |
| `remove(key)` | Takes an entry out and returns its value, or none. |
| `remove_where(test)`, `remove_where(test, limit)` | Takes out the entries that the test says yes to, and returns how many. |
| `each(visit)`, `edit_each(change)` | Visit every entry, in an order that all peers share. The second can change values. |
| `bytes()` | Lends the table's memory. |
| `checksum()` | Returns the XXH64 hash of the bytes. |
| `load(bytes)` | Replaces all that the table holds, from another's `bytes()`. |
| `part_checksums(part_count, edit space)` | Writes the checksum of every part at the start of a `[u64]`. |
| `part_size(number, part_count)` | Says how many bytes a part has. |
| `write_part(number, part_count, edit space)` | Writes a part's bytes at the start of a `[u8]`, and returns how many there are. |
| `load_part(number, part_count, bytes)` | Replaces the units of one part, and keeps the others. |
| `size`, `capacity` | Say how many entries it holds, and how many it has room for. |

- All peers need the same sizes, capacity and seed. Keys and values are byte arrays, so give each
  state of a unit just one encoding.
- The order of visits depends only on the capacity, the seed and the keys held, and not on the history
  or the values. Two units needn't stay in the same order once any key is added or removed.
- A closure can't change the table that's calling it, and those of `edit_each` and `remove_where` can't
  read it either.
- The hashes aren't cryptographic. They catch accidents, but a cheat could forge a checksum, or
  choose keys that make the table slow, and those may come in a part that you load.

## Clearing away the dead
`remove_where` hands your test each key and its value, and removes the units that get a yes. The test
can't fail, but may keep notes of its own.

```stet
var fallen = List<[u8; 8]>()
dead = ann.remove_where((key, value) => {
  if value[0] == 0 { fallen.push(key) }
  value[0] == 0
})

// Makes room for ten recruits, if that many units are badly hurt. Give the recruits fresh ids.
retired = ann.remove_where((_, value) => value[0] < 20, limit: 10)
```

No unit is asked about twice. With a limit, the call asks no more once it has removed that many, so a
limit of 0 or less asks nothing. Otherwise it asks about every unit. Who goes under a limit is decided
by [the order of questions](#the-order-of-questions), which all peers share.

**The same keys give the same questions.** If you make room and give the recruits the ids that were just
freed, the table has the same keys as before. So the next call asks in the same order, and a test that
always says yes removes those recruits, round after round, while the older units stay. Give each recruit
a fresh id, as from a counter that only goes up, and the questions are shuffled anew. If you have to reuse
ids, put a count of how often each has been used in the key too.

## Bringing a peer back into step
For a saved game, a rollback or a player who rejoins, `load` takes a whole table's bytes. It accepts
exactly those that some table with the same sizes, capacity and seed could have. It can't tell that a
value was damaged, so compare checksums too.

If only a few units differ, view both tables as the same number of parts, from 1 to 65,536
(`max_parts`), and send just the parts whose checksums differ. This is demo/recover.stet.

```stet
import game/samebytes { Full, Table }

type Units = Table<8, 16>

const part_count = 16

// Across a network, Ann would send the number and the part count with the bytes, and Bo would load
// the bytes with those two.
fn take_part(edit bo: Units, ann: Units, number: Int, edit space: [u8]) {
  size = ann.write_part(number, part_count, edit space)
  bo.load_part(number, part_count, space[..size])
  Console.print("Bo took part {number}")
}

fn main() {
  // Both tables are full. Only Bo has unit 0, and only Ann has unit 1000.
  var ann = Units.new(capacity: 1000), bo = Units.new(capacity: 1000)
  for id in 0..1000 {
    ann.put(u64(id + 1).le_bytes(), [30; 16])
    bo.put(u64(id).le_bytes(), [30; 16])
  }

  var hers = [u64(0); part_count], his = [u64(0); part_count]
  ann.part_checksums(part_count, edit hers)
  bo.part_checksums(part_count, edit his)

  // Any part fits in this, even one that has every unit.
  var space = List.filled(4 + ann.capacity * (8 + 16), u8(0))

  // A part that grows may not fit until the others have shrunk, so it waits for a second round.
  var waiting = List<Int>()
  for number in 0..part_count {
    if hers[number] != his[number] {
      take_part(edit bo, ann, number, edit space) catch Full(_) { waiting.push(number) }
    }
  }

  for number in waiting { take_part(edit bo, ann, number, edit space) }

  Console.print("{waiting} had to wait")  // [9] had to wait

  // A part that's accepted may still be the wrong one, so they compare whole checksums at the end.
  Console.print("{ann.checksum() == bo.checksum()}")  // true
}
```

It prints this.

```text
Bo took part 15
Bo took part 9
[9] had to wait
true
```

**A part's bytes don't say which part they are.** So send both the part's number and the number of parts
with them, and compare whole checksums after recovery. If the peers disagree on those numbers, a load may
be accepted and lose units without warning. For example, the bytes of part 0 of 32 are also a valid part 0
of 16, and loading them as that removes the units in its other half.

Two rounds are always enough, since a part that doesn't grow is never refused as full. Take all the
parts that differ before you play on. A part's keys are neighbors in the table, so a game that loads
parts unevenly, or works out its keys' parts in order to choose them, can crowd them and make its calls
slow.

The bytes and numbers that these calls are given may be anything. A call fails with the first of these
that applies, and then changes nothing and writes nothing.

| Failure | Calls | When |
|-|-|-|
| `OutOfRange` | All four on parts | The number of parts isn't from 1 to 65,536, or there's no part with that number. |
| `TooLittleSpace` | `part_checksums`, `write_part` | The answer doesn't fit in the space. |
| `WrongLength` | `load` | The bytes aren't as long as the table's own. |
| | `load_part` | The bytes aren't exactly as long as their count calls for. |
| `BadContents` | `load` | No table with this setup has these bytes. That includes having too many units. |
| | `load_part` | A key belongs to another part, is repeated, or is out of order. |
| `Full` | `load_part` | The table would end with more units than its capacity. Those being replaced count as gone. |

## The format
It's the same on every machine, and all numbers are little-endian. `mix` is SplitMix64's finalizer.
- **Slots.** There are `n = capacity + capacity / 3 + 1`, so the load stays under 75%. The bytes are
  n tags of 32 bits, and then n entries, each a key followed by its value. An empty slot's tag and
  entry are all zeros.
- **Tag.** Start with `h = mix(seed) ^ mix(~capacity)`, in 64 bits. For each 8 bytes of the key,
  the last padded with zeros, set `h = mix(h ^ word)`. The tag is `max(h >> 32, 1)`.
- **Priority.** The key with the larger tag is stronger. If the tags tie, it's the key that sorts
  later, byte by byte.
- **Layout.** A key's home is slot `((2^32 - 1 - tag) * n) >> 32`. The table is always as if the keys
  had been placed from strongest to weakest, each in the first free slot from its home, wrapping
  around at the end.
- **Parts.** Of P parts, numbered from 0, a key is in part `((2^32 - 1 - tag) * P) >> 32`, whichever
  slot it was pushed to.
- **A part's bytes** are the number of its units, in 32 bits, and then each key followed by its value,
  from strongest to weakest. Its checksum is the XXH64 of those bytes, with seed 0.

None of this changes between versions.

## The order of visits
`each` and `edit_each` go through the slots in blocks of 64, and the keys held decide how the blocks
are shuffled. So a game can keep replacing the first units that it finds, without crowding the rest
into one part of the table. Every version from this one on keeps this order. Earlier ones went in the
order of the slots, so their peers can't play with these, though the bytes are the same.
- **Blocks.** Block b is slots `64 * b` to `64 * b + 63`. Let `side` be the smallest positive number
  with `64 * side * side >= n`.
- **Shifts.** Let `sum` be the sum of the tags of all the keys held, which fits in 64 bits. Then
  `shift(i) = ((mix(sum ^ i) >> 32) * side) >> 32`.
- **Turns.** For each t from 0 to `side * side - 1`, with division rounding down, let
  `row = (t / side + shift(t % side)) % side` and `column = (t % side + shift(side + row)) % side`.
  Turn t visits the slots of block `row * side + column` from lowest to highest, and skips those
  that are empty or past the end of the table.

## The order of questions
`remove_where` goes through the table in small parts, which are shuffled as the blocks above are. So a
game can keep making room with a limit, without crowding the units that are spared. This isn't the
order of visits. It depends only on the capacity, the seed and the keys held when the call starts, and
not on the history, the values, the limit or the answers. It never changes between versions.
- **Parts.** Let `wide` be twice the `side` above. The table is viewed as `P = wide * wide` parts, by
  the format's rule, though here P may be more than 65,536.
- **Shifts.** Let `sum` be the sum of the tags of all the keys held when the call starts. Then
  `shift(i) = ((mix(sum ^ i) >> 32) * wide) >> 32`.
- **Turns.** For each t from 0 to `P - 1`, with division rounding down, let
  `row = (t / wide + shift(t % wide)) % wide` and `column = (t % wide + shift(wide + row)) % wide`.
  Turn t asks about the units of part `row * wide + column`, from weakest to strongest.

## Speed
With 100,000 units in room for 150,000, a whole load, the checksums of 1,024 parts and a `remove_where`
with a simple test each take under 20 ms, and ten million operations take seconds.
- The times are for a native build, with 8-byte keys and 16-byte values. Larger units and other builds,
  such as JavaScript, take longer.
- Each question that a removal asks counts as one of the ten million operations. So a `remove_where`
  with a limit of 1, which has to pass 50,000 units that get a no, counts as that many.

These were measured with a hundred thousand units, on one core of a busy shared Xeon server. With room
for 150,000, the table takes 5.6 MB.

| Load | Time | Program |
|-|-|-|
| Fifty million random lookups, puts and removals | 2.5 to 3.4 s | test/game_loads.stet |
| A match of 3,000 ticks. Each edits every unit, rewrites 10,000, replaces 1,000 and takes the checksum | 4.2 to 7.2 s | test/game_loads.stet |
| Ten million random operations with each answer checked, even in a full table | 0.7 to 0.9 s | test/ten_million.stet |
| Ten million operations that keep replacing the first 1 to 30,000 units visited, or the last 10,000 | 0.6 to 1.3 s | test/picked_by_visits.stet |
| One `remove_where` that removes none, 1%, half or all of the units | 3 to 7 ms | test/removal_times.stet |
| Ten million operations that keep making room with a limit of 1 to 30,000, even in a full table | 0.3 to 2.7 s | test/removal_times.stet |
| Ten million operations that are nearly all questions, with a limit of 1 and just one unit that may go | 0.3 s | test/removal_times.stet |
| Loading a whole table | 3 to 4 ms | test/recovery_times.stet |
| The checksums of 1,024 parts | 2 to 3 ms | test/recovery_times.stet |
| Writing each of 65,536 parts, and loading it into a full table | 13 to 16 ms | test/recovery_times.stet |

The checksum is about a third of a tick. A whole pass of `each` takes about a millisecond, and one
that's stopped only pays for the slots that it has passed. So picking the last few units visited costs
a whole pass each round. A `remove_where` that reaches its limit only pays for the parts that it has
passed. Writing or loading a part takes time by its share of the table. To time a
program, run `stet build test/game_loads.stet -o tmp/bench && tmp/bench`.

## What's proved, and what's tested
These are proved for any capacity, seed, keys and values, but only at the sizes `<0, 3>`, `<4, 0>`,
`<8, 16>`, `<19, 5>`, `<35, 2>` and `<100, 1000>`. To prove them at another size, add it to
proved.stet. The examples all use `<8, 16>`. A table's *setup* is its sizes, capacity and seed.
- **Same contents, same bytes.** Two tables with the same capacity and seed have the same bytes
  exactly when they have the same entries. They then have the same checksum and order of visits too.
- **Lookups agree with a list.** `get`, `has` and `remove` give what a search of all the entries
  would, and `size` is how many there are. `put` and `remove` change their own key's entry and no
  other. So after any history of them, the table holds just what a plain map of that capacity would.
- **Refusals.** `put` is refused exactly when the key is new and the table is full. That changes
  nothing, and nor does a `remove` that returns none.
- **Visits.** `each` and `edit_each` hand your closure every entry once. If the closure fails, `each`
  stops there and fails too. `edit_each` keeps each edit, and changes only values. Both go in the order
  of visits given above.
- **Same keys, same order.** Two tables with the same capacity, seed and keys have the same order of
  visits, whatever their histories and values.
- **Clearing the dead.** After `remove_where`, the keys that got a yes are gone, and every other key is
  as it was. It returns how many went. It asks in the order of questions given above, which has every
  unit once. It stops asking once it has removed as many as its limit. If it never does, it asks about
  every unit.
- **Same units, same questions.** Two tables with the same capacity, seed and entries have the same
  order of questions, so with the same limit and answers they're asked the same ones.
- **Loading a table.** `load` accepts the bytes of any table with its setup, and nothing can then tell
  the two apart. It accepts no bytes that break the format or have too many units, and says whether
  their length was wrong. A refusal changes nothing.
- **Parts.** `part_size`, `write_part` and `part_checksums` give the sizes, bytes and checksums of the
  format above. They're refused just as listed, and write nothing but their answer. Two tables with the
  same setup have the same bytes for a part exactly when they hold the same units in it.
- **Loading a part.** `load_part` fails with the first of its failures that applies, and then changes
  nothing. Otherwise the part holds just the units in the bytes, and every other key is as it was. A
  part from a peer with the same setup is refused only if it doesn't fit.
- **Loads leave no trace.** All of these claims hold after any load. Two tables with the same setup and
  entries have the same bytes, and then their private fields are the same too.
- **The format.** The number of slots, the places of the bytes, the tags and the homes are as given
  above, and the checksum is the XXH64 of all the bytes. Every slot from a key's home up to its own
  holds a stronger key, empty slots are zeros, and only one layout fits those rules.
- **Every call ends, and none panics.** No call but `new` allocates. But a closure that you pass could
  hang, panic or allocate. And `new` panics if the capacity is below 0 or above 2^31, and could run out
  of memory.

A game that adds the package, and says `must not panic` and `must terminate`, can use every call and be
released, with no tests or proofs of its own. Its release proves those two lines at the game's own sizes.

The proofs cover the quick ways to find a key, shift entries and skip empty slots. They rely on the
claims of Stet's own libraries.

The proofs about `each`, `edit_each` and `remove_where` are made with the closures in this package, and
not with yours. For the order of `edit_each`, and for what `remove_where` asks and is told, they follow a
small helper that calls the closure. `remove_where`'s helper is proved to ask once and return the answer.

These are only tested:
- A game with those two lines can be released. test/careful_games.sh and test/every_call.sh add the package
  to a new project, and release the recovery example and a game that uses every call. slow/each_call.sh
  does that for each call alone and for other sizes, and is run by hand.
- The one layout is the one that you get by placing the keys from strongest to weakest. After each
  of many generated steps, the tests compare the table with a plain list, which works out its bytes in
  that way. They also try every history of ten keys that tie and wrap around, at each capacity up to
  ten. Those tests use some other sizes too.
- Any bytes that `load` accepts can also be reached by `put`. The tests try every way to arrange five
  keys in five slots, and bytes with a flipped bit, against the plain list.
- Two rounds of taking parts bring a full table into step. Only each single load is proved.
- `edit_each` and `remove_where` call your closure only through those helpers, and values have no say in
  the order of questions. The tests compare the orders of visits and questions with the plain list's.
- The bytes, parts, checksums and orders of visits and questions don't change between versions. Some are
  pinned to values from a program in another language or from the owner, and the first two runs under
  Speed have to give the first version's checksums.
- Speed, and that keys are spread well. Loading, parts, `remove_where` and the ten million operations
  have time limits. Those operations are checked against an array, and their final bytes against a table
  that was filled in another order.
- Picking units by the order of visits, or by a limit on `remove_where`, doesn't crowd the table. Those
  runs have time limits too. Other tests pick a random number of units at a time, and measure how far keys
  end up from home.

Tables that differ can have the same checksum by chance, since it has only 64 bits.

The claims that users rely on are in samebytes.stet and proved.stet. layout.stet, order.stet and
parts.stet define their terms, and proofs/ has the lemmas.
