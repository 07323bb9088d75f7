# Notes

## Open questions about the spec
None is open. The owner has decided these:
- **Cells may be negative, unless they're given a floor.** Without one, writing 70 evenly over 100,
  0 and 0 gives 90, -10 and -10.
- **A cell with no room passes its share on.** Adding 1 evenly to the largest `Int` and 0 gives the
  unit to the second cell.
- **In proportion, unlocked cells that are all zero get equal shares.** If they cancel out, as 5 and
  -5 do, the write is refused, and the caller can ask again for an even spread.
- **In proportion, cells that differ in sign are all scaled by the same factor.** Raising the total
  of 30 and -10 from 20 to 40 gives 60 and -20. Cells that nearly cancel out swing far, so writing
  100 over 1,000 and -999 gives 100,000 and -99,900.
- **An address has one name for each axis.** Q1 with Green tea is a subtotal, but January plus Q3
  isn't.
- **The "other totals that changed" leave out the one that was written.**
- **It's fast enough on many axes.** Filling or writing costs one addition for each total over each
  cell, which takes seconds for a million cells on six axes.
- **The only size limit is 2^48 cells and totals.** A table far below it can run out of memory and
  end the program, which README.md warns of.
- **An undo doesn't get past a lock or a limit that was set after the write.** It's refused whole if
  it would change a cell that's locked now, or put one beyond its present limits.
- **An undo goes by values alone.** Keeping each list with its own table, and using it once, is the
  caller's job. An undo may move a total that was typed later, and reports it when it does.
- **In proportion, cells that differ in sign are never stopped at a limit,** however small the
  negative one is.

## Rules that must always hold
1. Every subtotal is the exact sum of its cells.
2. A total that I wrote reads back exactly, and no cell outside it has moved.
3. A locked cell never changes.
4. No cell is ever below its floor or above its ceiling.
5. Every total within an address's reach can be written evenly, and none outside it can be written.
   The same goes for proportion, unless the unlocked cells differ in sign. A refused write changes
   nothing.
6. A cell stops at its limit only if its share would pass it. The others get their shares of the
   rest to within one unit. Leftover units go to the largest remainders, and between equal
   remainders to the earlier position.
7. A write tells me of every cell and every other total that changed, and of nothing else.
8. A group stands for the positions that I described, in that order. Every name that I gave is
   found, and any other address is refused.
9. A fill changes only the cells under its address, and a refused one changes nothing.
10. Setting or clearing a limit replaces that limit on every cell under its address, locked or not.
    It moves no cell and leaves every other limit alone, and a refused one changes nothing.
11. Undoing a write that I've just made puts every cell and every total back exactly.
12. An undo moves only the listed cells, and tells me of every cell and total that changed, and of
    nothing else.
13. An undo is refused if a listed cell no longer holds the value that the write gave it. A refused
    undo changes nothing.
14. No call panics, whatever I pass it, unless memory or the caller's stack runs out.
15. README.md's sum never tells me that a plan takes less memory than it does, apart from 5 MB that
    any program may take.

## Other rules
- For each plan of over 100 MB that README.md lists, the real peak is at least a third of its sum.
- Locking a group locks its cells, and doesn't hold its total while they move. Unlocking any address
  frees its cells, however they were locked.
- A limit on a group is a limit on each of its cells, and not on its total. It's refused if a cell
  is already beyond it, with the index of the first. A cell may equal its limit.
- A cell without a floor or a ceiling is limited by that end of the 64-bit range, and stops there as
  at any other limit. It reads back as having none, while a limit that was set there reads back as
  that number.
- An address's reach is its locked cells at their values, plus the others all at their floors, or
  all at their ceilings.
- In proportion, cells at zero get nothing until all the others have stopped, and then share the
  rest evenly.
- In proportion, no cell is stopped where the unlocked cells differ in sign. The write is refused as
  `:no_proportions` if a rounded share would break a limit.
- Writing a total's present value succeeds. Any other write is refused for the first that applies of
  a total beyond ±2^111 (`:out_of_range`), `:all_locked`, a total outside the address's reach
  (`:out_of_range`) and `:no_proportions`.
- Names are matched exactly, including case and spaces. Two axes may use the same names.
- A group may be empty. Its total is 0, and it counts as locked, since no cell could absorb a write.
  Its reach is 0 to 0, and any limit on it is accepted and does nothing.
- The axes and their groups are fixed once a table is made.
- A table with no axes is one cell, whose address is the empty list.
- `fill` is for loading values, and returns no list of changes. It checks the address, then the
  number of values, then all the locks, and then the limits.
- An undo checks the whole list's form, then that every cell still holds its `after`, then all the
  locks, and then the limits. Each refusal gives the index in the list of the first cell at fault.
- Each entry's form is checked for its address, then for being a cell, then for coming after the
  entry before it, and then for both of its values fitting in 64 bits. So in a, b, a the second a is
  out of order, and in a, a it's repeated. A group of one position is a total, and not a cell.
- An undo accepts a list that was made by hand. An entry whose `before` is its `after` moves
  nothing, so a lock doesn't refuse it, and it isn't reported.
- Changed cells are listed in order of position. Changed totals are in the same order, with each
  axis's groups after all of its positions, and each group after the groups inside it.
