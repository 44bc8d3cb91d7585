# Reviews

## 2027-01-07, at 89c7030
One bug was found. No call gave a wrong answer, lost a unit or panicked.

### Bug: a game that says `must not panic` or `must terminate` can't be released if it exchanges parts
**Input.** Make a project with `stet new . tool`, add this package with `stet add DIR game/samebytes`,
put this in src/main.stet, and run `stet check --fix` and `stet release`.

```stet
must not panic

import game/samebytes { Table }

fn main() {
  var units = Table<8, 16>.new(100), space = [u8(0); 4]
  _ = units.write_part(0, 4, edit space)
}
```

**The right answer** is a release. README.md said, "A program that says `must not panic` or
`must terminate` can use every call, as test/cannot_panic.stet does." `<8, 16>` is a proved size.

**What it did.** The release fails: "`write_part` may panic … It reaches an unproved guard at
deps/game.samebytes/parts.stet:87, and 5 other places that may panic."
- With `units.load_part(0, 4, space)` as the call, it fails in the same way. With `must terminate`,
  that call fails too, with four of "Can't prove that this loop ends … Its author needs to fix it."
- test/cannot_panic.stet is proved where it is, so the gate is green. Copied into the game, with only
  its import changed, it's rejected for five loops and six calls. Those include `remove`, `remove_where`,
  `part_size` and `part_checksums`, which pass once the lines with `write_part` and `load_part` are gone.
- README.md's recovery example is rejected too, once it says `must not panic`.
- Running `stet prove deps` first passes, and doesn't help. `must only panic explicitly` is accepted.

README.md now names this gap. Take that out when it's mended.

### Known gaps, for the owner to decide
- **A cheat's part can freeze a peer.** README.md and NOTES.md allow this. With 100,000 units in room for
  150,000, one valid part of 1.2 MB, whose 50,000 keys all have tag 1, took 14 s to load. A
  `remove_where` of all the units then took 6 s. Nothing tells the game that the table is crowded.
- **A damaged value loads without warning.** README.md says to compare checksums too, and they did differ.
- **The size in README.md's examples, `<4, 2>`, isn't one of the six that are proved.** Adding it and
  `<16, 64>` to proved.stet worked, with no other change.

### What was tried
- A Python model written from README.md, against a built caller, for 37,500 rounds of puts, removals,
  visits, edits, loads, parts and `remove_where`. Every answer, question and byte agreed. It used six
  sizes, including `<0, 0>`, capacities from 0 to 433 on both sides of a change of `side`, and the
  extremes of a limit. Keys were made to tie, to wrap around and to sit at the edges of parts.
- Ten million operations that make room by a limit of 1 to 99,990, with seven kinds of test, in a full
  table and a roomy one: 0.2 to 2.3 s. A hundred million took 7 s. One `remove_where` afterward still
  took under 6 ms, at the best of five. With 1,000-byte values, removing every unit took 17 to 22 ms.
- Ten million of those operations with room for ten million units, but only 100,000 held: 6 s.
- Two rounds of recovery between full tables, with 1 to 65,536 parts, and with few or all of the units
  different: the bytes always matched, in under 40 ms.
- Loading only half of the parts into an empty table, and then filling it: under 50 ms.
- In a game that adds the package, tests that print, keep notes, fill another table or call
  `remove_where` on another table. They all ran, and the game was released.

## 2027-01-07, at e8081c2
No new bug was found, and no call gave a wrong answer, lost a unit or panicked. The code hasn't changed
since the review above, so its bug is still open.

### One more case for whoever mends that bug
`must only panic explicitly` isn't always a way around it. Copy demo/recover.stet, which is README.md's
recovery example, to src/main.stet of a game that adds the package, mend its import, and put that line
at the top. It should be released, since `write_part` claims that what it writes fits the space. But
`stet release` fails with "Can't prove `size <= space.size` for `space[..size]`". The same `take_part` at
`<8, 16>` is rejected in the game too, and is proved in the package's own demo/ folder. The game is
released once it tests the size itself.

### For the owner to decide
- **The 20 ms limits don't hold for large units, or in JavaScript.** NOTES.md's rules 15 and 19 name no
  sizes or target. The ticket's cases and README.md's times are all at `<8, 16>`, so this isn't counted as
  a bug. These are the best of five, with 100,000 units in room for 150,000.

  | Sizes and build | `remove_where`, from none to all | `load` | 1,024 checksums |
  |-|-|-|-|
  | `<8, 16>` | 3 to 4 ms | 4 ms | 3 ms |
  | `<8, 256>` | 9 to 12 ms | 29 ms | 8 ms |
  | `<100, 1000>` | 31 to 34 ms | 78 ms | 23 ms |
  | `<8, 16>`, as Wasm | 8 to 10 ms | 11 ms | 7 ms |
  | `<8, 16>`, as JavaScript | 23 to 31 ms | 37 ms | 18 ms |

- **A game that reuses ids keeps removing its newest recruits.** In a full table of 100,000, make room
  with a test that always says yes and a limit of 10, and give the recruits the ids that were freed. After
  100,000 rounds, only 10 of the first units had gone. That follows from the published order, since the
  keys are the same each time, but README.md doesn't warn of it.
- **Peers who disagree on the number of parts lose units without warning.** A part's bytes don't say which
  part they are. Part 0 of 32, loaded as part 0 of 16, was accepted, and took Bo from 900 units to 878.
  The format allows it, and only comparing checksums again would show it.
- **Loading parts unevenly,** which NOTES.md excuses, cost 1.5 s in place of a few ms. Bo took 8 of a full
  Ann's 16 parts, and then filled his room for 150,000 with other units. Recovery then took 1.2 s.

### What was tried
- Other targets. The package's tests pass with `--js` and `--wasm`. Native, JavaScript and Wasm builds
  gave the same checksums at nine sizes, after the same puts and removals.
- The largest capacity, 2^31, with 1,000 units and the largest seed. The orders of visits and questions
  matched a Python model of README.md, and a part was emptied and loaded back. `remove_where` took 41 s
  there, since its time goes by the capacity.
- 48 runs of ten million operations, half of them in a full table: picks by visits with strides and
  offsets, a stale list of visits, promotions, moves between two tables with one setup, and draining a
  table one unit at a time. Each took under 7 s, and left the same bytes as a table that was filled anew.
- A released game that adds the package: the checksums of the ticket's cases 3 and 5, 20,000 rollbacks
  against a peer that never rolled back, and four tasks sharing one table. All agreed.
- Saved bytes that were cut short, doubled or half zeroed, or came from another seed, capacity or sizes,
  were refused and changed nothing. A file of all zeros loads as an empty table, as the format says.
- Misuse: a closure that changes its table, a test that reads it or fails, writing to `bytes()` or `size`,
  and loading a table's own bytes, fresh or stale. The compiler refused each.
- Shipping. `stet release` of the package passes, in 12 minutes on a busy machine, and so does
  `stet publish`. Without `write_part` and `load_part`, a game with `must not panic` and `must terminate`
  is released at `<8, 16>` and at `<4, 2>`, and one can claim `never allocates` of its own calls.
