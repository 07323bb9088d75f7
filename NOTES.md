# Notes

## Open questions about the spec
- **Can cells be negative?** The spec says both "integer array" and "whole numbers". They can, so
  lowering a total may take a cell below zero, and that isn't a reason to refuse it. Writing 70
  evenly over 100, 0 and 0 gives 90, -10 and -10, and writing 40 over a locked 100 and an unlocked
  30 makes that -60. The alternative is to stop cells at zero, and refuse what they then can't
  absorb.
- **Should a table that's too big for memory be refused?** The spec gives no size, so the only limit
  is 2^48 cells and totals, and a table far below it can end the program. The alternatives are a
  limit that the caller passes to `Table.new`, or storing only the cells that aren't zero.
- **How many axes must it be fast for?** Filling or writing costs one addition for each total over
  each cell, which takes seconds for a million cells on six axes. Adding up one axis at a time would
  make a large fill faster, though a write would still have to list every total that changed.
- **What is "in proportion" when the unlocked cells add up to zero?** If they're all zero they're
  equal, and get equal shares. If they cancel out, as 5 and -5 do, the write is refused, and the
  caller can ask again for an even spread.
- **What is "in proportion" when their signs differ?** Each cell is scaled by the same factor, so
  raising the total of 30 and -10 from 20 to 40 gives 60 and -20. Cells that nearly cancel out swing
  far, so writing 100 over 1,000 and -999 gives 100,000 and -99,900. The alternatives are to share
  by their sizes, ignoring signs, or to refuse.
- **Should a cell with no room pass its share on?** It doesn't. Adding 1 evenly to the largest `Int`
  and 0 is refused, since the unit falls to the first cell, though the second could hold it.
- **Is "any mix of groups and single positions" one name for each axis?** It's taken that way, so
  Q1 with Green tea is a subtotal, but January plus Q3 isn't.
- **Do the "other totals that changed" include the one that was written?** They don't.

## Rules that must always hold
1. Every subtotal is the exact sum of its cells.
2. A total that I wrote reads back exactly, and no cell outside it has moved.
3. A locked cell never changes.
4. A write is refused only if the unlocked cells can't absorb it in the spread that I asked for, and
   then nothing changes.
5. Each cell gets its share to within one unit. Leftover units go to the largest remainders, and
   between equal remainders to the earlier position.
6. A write tells me of every cell and every other total that changed, and of nothing else.
7. A group stands for the positions that I described, in that order. Every name that I gave is
   found, and any other address is refused.
8. A fill changes only the cells under its address, and a refused one changes nothing.
9. No call panics, whatever I pass it, unless memory or the caller's stack runs out.

## Other rules
- Locking a group locks its cells, and doesn't hold its total while they move. Unlocking any address
  frees its cells, however they were locked.
- Names are matched exactly, including case and spaces. Two axes may use the same names.
- A group may be empty. Its total is 0, and it counts as locked, since no cell could absorb a write.
- The axes and their groups are fixed once a table is made.
- A table with no axes is one cell, whose address is the empty list.
- `fill` is for loading values, and returns no list of changes. It checks the address, then the
  number of values, and then the locks.
- A total beyond ±2^111, which no table's cells add up to, is refused as `:out_of_range` even where
  the cells are all locked or cancel out.
- Changed cells are listed in order of position. Changed totals are in the same order, with each
  axis's groups after all of its positions, and each group after the groups inside it.
