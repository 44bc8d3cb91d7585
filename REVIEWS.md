# Reviews

## 2027-01-07, at 89c7030
One bug was found. No call gave a wrong answer, lost a unit or panicked.

### Bug: a game that says `must not panic` or `must terminate` can't be released if it exchanges parts
**Input.** Make a project with `stet new . tool`, add this package with `stet add DIR game/samebytes`,
put this in src/main.stet, and run `stet check --fix` and `stet release`.

```stet
must not panic

import game/samebytes { Table }

fn main() {
  var units = Table<8, 16>.new(100), space = [u8(0); 4]
  _ = units.write_part(0, 4, edit space)
}
```

**The right answer** is a release. README.md said, "A program that says `must not panic` or
`must terminate` can use every call, as test/cannot_panic.stet does." `<8, 16>` is a proved size.

**What it did.** The release fails: "`write_part` may panic … It reaches an unproved guard at
deps/game.samebytes/parts.stet:87, and 5 other places that may panic."
- With `units.load_part(0, 4, space)` as the call, it fails in the same way. With `must terminate`,
  that call fails too, with four of "Can't prove that this loop ends … Its author needs to fix it."
- test/cannot_panic.stet is proved where it is, so the gate is green. Copied into the game, with only
  its import changed, it's rejected for five loops and six calls. Those include `remove`, `remove_where`,
  `part_size` and `part_checksums`, which pass once the lines with `write_part` and `load_part` are gone.
- README.md's recovery example is rejected too, once it says `must not panic`.
- Running `stet prove deps` first passes, and doesn't help. `must only panic explicitly` is accepted.

README.md now names this gap. Take that out when it's mended.

### Known gaps, for the owner to decide
- **A cheat's part can freeze a peer.** README.md and NOTES.md allow this. With 100,000 units in room for
  150,000, one valid part of 1.2 MB, whose 50,000 keys all have tag 1, took 14 s to load. A
  `remove_where` of all the units then took 6 s. Nothing tells the game that the table is crowded.
- **A damaged value loads without warning.** README.md says to compare checksums too, and they did differ.
- **The size in README.md's examples, `<4, 2>`, isn't one of the six that are proved.** Adding it and
  `<16, 64>` to proved.stet worked, with no other change.

### What was tried
- A Python model written from README.md, against a built caller, for 37,500 rounds of puts, removals,
  visits, edits, loads, parts and `remove_where`. Every answer, question and byte agreed. It used six
  sizes, including `<0, 0>`, capacities from 0 to 433 on both sides of a change of `side`, and the
  extremes of a limit. Keys were made to tie, to wrap around and to sit at the edges of parts.
- Ten million operations that make room by a limit of 1 to 99,990, with seven kinds of test, in a full
  table and a roomy one: 0.2 to 2.3 s. A hundred million took 7 s. One `remove_where` afterward still
  took under 6 ms, at the best of five. With 1,000-byte values, removing every unit took 17 to 22 ms.
- Ten million of those operations with room for ten million units, but only 100,000 held: 6 s.
- Two rounds of recovery between full tables, with 1 to 65,536 parts, and with few or all of the units
  different: the bytes always matched, in under 40 ms.
- Loading only half of the parts into an empty table, and then filling it: under 50 ms.
- In a game that adds the package, tests that print, keep notes, fill another table or call
  `remove_where` on another table. They all ran, and the game was released.
