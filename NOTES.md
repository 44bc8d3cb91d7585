# Notes

## Open questions about the spec
None.

## What must always hold
1. Two peers who hold the same units have the same bytes, however they came by them. Nothing that
   was removed or overwritten leaves a trace.
2. Two peers who hold different units never have the same bytes.
3. Looking a unit up gives what a plain list of the entries would give. No unit is lost, doubled
   or brought back by a change to another one.
4. An insertion is refused only when the key is new and the table is full, and then nothing changes.
5. Once a table is set up, using it never allocates.
6. Ten million operations on a hundred thousand units take seconds at most, also when the game picks
   the units by the order of visits. But picking only the last few units visited may cost a whole
   pass each round, and there's to be no call that avoids it.
7. The bytes and the checksum never change between versions, and nor do a part's keys, bytes and
   checksum. Nor, from now on, does the order of visits that README.md gives. The owner let it change
   just once, since rule 6 outranked the old one.
8. `each` and `edit_each` visit every entry once, and `edit_each` changes only values.
9. Every call ends, and none panics, unless the caller's closure or capacity is at fault.
10. Peers who hold the same keys visit them in the same order, which `each` and `edit_each` share. It
    depends on nothing but the capacity, the seed and the keys held: not on history, and not on values.
11. `load` accepts exactly the bytes that some table with the same sizes, capacity and seed could have.
12. After any load that's accepted, whole or of a part, a table can't be told from one that was given
    the same units one by one: not by its bytes, size, lookups or order of visits, nor by anything done
    to it later. A part that's loaded holds exactly the units in its bytes, and the others keep theirs.
13. Whatever bytes, part number and number of parts a load is given, it ends without a panic, and if
    it's refused, nothing changes. A call that's refused writes nothing into the game's space either.
14. Two peers with the same sizes, capacity and seed have the same bytes for a part exactly when they
    hold the same units in that part.
15. With 100,000 units in room for 150,000, loading the whole table takes under 20 ms, and so do the
    checksums of 1,024 parts. Writing or loading a part takes time by its share of the table.

## Other rules
- The table needn't resist a cheat who chooses keys or values, and README.md has to keep saying that
  it doesn't. Rules 6 and 15 don't cover a cheat's keys, or a game that loads parts unevenly, or works
  out its keys' parts in order to choose them.
- A checksum, `each` and `edit_each` look at every slot, so their time goes by the capacity and not by
  the size. An `each` that's stopped only pays for the slots that it has passed.
- A key or a value may have no bytes. A table with empty values is a set.
- A capacity below 0 or above 2^31 is the caller's mistake, and panics. A capacity of 0 is allowed.
