# Notes

## Rules that must always hold
1. Every subtotal is the exact sum of its cells.
2. A total that I wrote reads back exactly, and no cell outside it has moved.
3. A locked cell never changes.
4. No cell is ever below its floor or above its ceiling.
5. A call that's refused changes nothing.
6. Every total within an address's reach can be written evenly, and none outside it can be written.
   The same goes for proportion, unless the unlocked cells differ in sign.
7. A cell stops at its limit only if its share would pass it. The others get their shares of the
   rest to within one unit. Leftover units go to the largest remainders, and between equal
   remainders to the earlier position.
8. A write or an undo tells me of every cell and total that changed, and of nothing else. A write
   leaves out the total that I wrote.
9. A group stands for the positions that I described, in that order. Every name that I gave is
   found, and any other address is refused.
10. A fill changes only the cells under its address.
11. Setting or clearing a limit replaces that limit on every cell under its address, locked or not.
    It moves no cell, and leaves every other limit alone.
12. Undoing a write that I've just made puts every cell and every total back exactly.
13. An undo moves only the listed cells, and is refused if one of them no longer holds the value
    that the write gave it.
14. No call panics, whatever I pass it, unless memory or the caller's stack runs out.
15. README.md's sum never tells me that a plan takes less memory than it does, apart from 5 MB that
    any program may take.

## Other rules
- Names are matched exactly, including case and spaces. Two axes may use the same names.
- The axes and their groups are fixed once a table is made.
- A table with no axes is one cell, whose address is the empty list.
- A group may be empty. Its total is 0, and it counts as locked, since no cell could absorb a write.
  Its reach is 0 to 0, and any limit on it is accepted and does nothing.
- Locking a group doesn't hold its total while its cells move, since it locks the cells themselves.
  Unlocking any address frees its cells, however they were locked.
- A limit that's set at the very end of an `Int`'s range reads back as that number, and not as none.
- An undo accepts a list that was made by hand. An entry whose `before` is its `after` moves
  nothing, so a lock doesn't refuse it, and it isn't reported.
- An undo checks each entry's form for its address, then for being a cell, then for coming after the
  entry before it, and then for both of its values fitting in 64 bits. So in a, b, a the second a is
  out of order, and in a, a it's repeated. A group of one position is a total, and not a cell.
- For each plan of over 100 MB that README.md lists, the real peak is at least a third of its sum.
