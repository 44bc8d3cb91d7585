# Notes

## Open questions about the spec
- May a new version change the order of visits? Rules 6 and 7 conflict, and today 7 wins. A game
  that keeps replacing the first units that `each` visits leaves the survivors in one long run. With
  100,000 units, room for 150,000 and 100 replaced at a time, 600,000 operations take 45 s, against
  0.025 s when the units are picked at random. README.md warns of it. The cure would be to visit
  blocks of slots in a scattered order that changes with the keys held. When a caller imitated that,
  ten million operations took 1 to 3 s. Just starting at a different slot each time was still slow
  for batches of 30,000. The bytes would stay, but peers on different versions would visit in
  different orders, and so could really diverge.
- Must the table hold up against a peer who cheats? The spec speaks only of divergence, so it's
  assumed not. One who picks the keys can make 100,000 puts take 15 s, and one who picks the values
  can give a different table the same checksum. A cryptographic hash would stop the second, and one
  with a secret seed the first, but they'd change the format and be slower.
- May a new version change the bytes and the checksum? The spec leaves the layout and the hash to
  the builder, but README.md has since published them, and peers on different versions would seem to
  diverge. So they're kept. That's what now limits the package: the format fixes all of its memory,
  of which the tags are a seventh in a `<8, 16>` table, and XXH64 is a third of a match's time.

## What must always hold
1. Two peers who hold the same units have the same bytes, however they came by them. Nothing that
   was removed or overwritten leaves a trace.
2. Two peers who hold different units never have the same bytes.
3. Looking a unit up gives what a plain list of the entries would give. No unit is lost, doubled
   or brought back by a change to another one.
4. An insertion is refused only when the key is new and the table is full, and then nothing changes.
5. Once a table is set up, using it never allocates.
6. Ten million operations on a hundred thousand units take seconds at most. Keys that are
   picked by the order of visits, or by a cheat, break this today (see the questions above).
7. Every version gives the same bytes, checksum and order of visits for the same entries.
8. `each` and `edit_each` visit every entry once, and `edit_each` changes only values.
9. Every call ends, and none panics, unless the caller's closure or capacity is at fault.

## Other rules
- A checksum, `each` and `edit_each` look at every slot, so their time goes by the capacity and not by
  the size.
- A key or a value may have no bytes. A table with empty values is a set.
- A capacity below 0 or above 2^31 is the caller's mistake, and panics. A capacity of 0 is allowed.
