# Notes

## Open questions about the spec
None.

## What must always hold
1. Two peers who hold the same units have the same bytes, however they came by them. Nothing that
   was removed or overwritten leaves a trace.
2. Two peers who hold different units never have the same bytes.
3. Looking a unit up gives what a plain list of the entries would give. No unit is lost, doubled
   or brought back by a change to another one.
4. An insertion is refused only when the key is new and the table is full, and then nothing changes.
5. Once a table is set up, using it never allocates.
6. Ten million operations on a hundred thousand units take seconds at most, also when the game picks
   the units by the order of visits, or lets a limit on `remove_where` pick them. Each question that a
   removal asks counts as one of the ten million operations. Picking only the last few units visited
   may cost a whole pass each round, and there's to be no call that avoids it.
7. The bytes and the checksum never change between versions, and nor do a part's keys, bytes and
   checksum. Nor, from now on, does the order of visits that README.md gives. The owner let it change
   just once, since rule 6 outranked the old one. The order of `remove_where`'s questions, which
   README.md has to give, never changes either.
8. `each` and `edit_each` visit every entry once, and `edit_each` changes only values.
9. Every call ends, and none panics, unless the caller's closure or capacity is at fault.
10. Peers who hold the same keys visit them in the same order, which `each` and `edit_each` share. It
    depends on nothing but the capacity, the seed and the keys held: not on history, and not on values.
11. `load` accepts exactly the bytes that some table with the same sizes, capacity and seed could have.
12. After any load that's accepted, whole or of a part, a table can't be told from one that was given
    the same units one by one: not by its bytes, size, lookups or order of visits, nor by anything done
    to it later. A part that's loaded holds exactly the units in its bytes, and the others keep theirs.
13. Whatever bytes, part number and number of parts a load is given, it ends without a panic, and if
    it's refused, nothing changes. A call that's refused writes nothing into the game's space either.
14. Two peers with the same sizes, capacity and seed have the same bytes for a part exactly when they
    hold the same units in that part.
15. With 100,000 units in room for 150,000, loading the whole table takes under 20 ms, and so do the
    checksums of 1,024 parts. Writing or loading a part takes time by its share of the table.
16. After `remove_where`, exactly the units that got a yes are gone, and every other unit keeps its
    value. It returns how many went. Its test can't fail, or read or change the table.
17. `remove_where` asks about no unit twice. It asks no more once it has removed as many as its limit,
    so a limit of 0 or less asks nothing. If it never gets there, or has no limit, it asks about every unit.
18. Peers who hold the same units, and give `remove_where` the same limit and answers, are asked the
    same questions in the same order.
19. With 100,000 units in room for 150,000, `remove_where` with a simple test takes under 20 ms, however
    many it removes.
20. A game that adds the package, and says `must not panic` and `must terminate`, can use every call and
    be released, with no extra tests or proofs of its own.

## Other rules
- The times in rules 6, 15 and 19 are for a native build, with 8-byte keys and 16-byte values. Larger
  units and other builds take longer.
- The table needn't resist a cheat who chooses keys or values, and README.md has to keep saying that
  it doesn't. Rules 6 and 15 don't cover a cheat's keys, or a game that loads parts unevenly, or works
  out its keys' parts in order to choose them.
- A checksum, `each`, `edit_each` and `remove_where` look at every slot, so their time goes by the
  capacity and not by the size. An `each` that's stopped, or a `remove_where` that reaches its limit,
  only pays for the slots that it has passed.
- A key or a value may have no bytes. A table with empty values is a set.
- A capacity below 0 or above 2^31 is the caller's mistake, and panics. A capacity of 0 is allowed.
