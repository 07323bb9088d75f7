# Reviews

## 2027-01-09, after undo was added (d0fd52e)
**No bug was found.**

### What was tried
Everything was called from separate projects that added the package with `stet add`.
- 960,000 random calls, in an ordinary build and a release, compared with a new model that uses
  exact fractions. They had no axes to three, nested and empty groups, look-alike Unicode names,
  many ties, mixed signs, locks, limits, values at both ends of an `Int`, totals up to ±2^127, and
  undos of recent, old and damaged lists. Every answer, order and refusal's wording matched.
- A million cells or more on one, two, four and six axes, with equal, huge and widely different
  values. No write or undo of the grand total took over 2.2 s. Writing one cell and undoing it took
  1 to 17 µs. Groups nested 10,000 deep took 2.4 s to describe.
- README.md's example, its advice on `tasks.isolated`, and what it says an importer's `must` lines
  can be. All held, and `stet prove deps` proved the package's claims in the importer.
- In a copy, three panics and an endless loop were put in code that no table call reaches, such as
  `Axis.new` and a failure's wording. The prover reported all four.

### For the owner to decide
These follow the ticket or NOTES.md, but could hurt a user. Each has one axis, with cells a, b and c.
1. **An undo can't tell whose changes it's given.** Write 0 in proportion over 10, 30 and 60. Given
   those changes, a different plan with the same names, whose cells are all 0, becomes 10, 30 and 60
   with no refusal. The first plan also accepts them a second time, if it's filled with zeros again.
   Should keeping each list with its own plan, and using it once, be left to the caller?
2. **Later work that ends on the same value is wiped out.** With a at 10, write 15, 99 and then 15
   to it. Undoing the *first* write succeeds and gives 10, so the last 15 that was typed is lost. The
   ticket's test by value allows this, though it also says "An undo mustn't wipe out later work".
3. **An undo can move a total that was typed later.** Over 10, 20 and 30, write 61 evenly, which
   moves only a. Lock a, write 100 evenly, and unlock a. Undoing the first write succeeds, and the
   total becomes 99. The undo does report that, as in the ticket's case 3.
4. **A lock or a limit that's set after a write blocks its whole undo.** Over 10, 20 and 30, write 66
   evenly and lock c. The undo fails with `LockedCell` at index 2. With a floor of 21 on b instead,
   it fails with `ValueBeyondLimit` at index 1. This is the open question in NOTES.md.

Two other gaps are as the owner has already decided. Writing 100 in proportion over 1,000 and -999
gives 100,000 and -99,900, and four axes of 1,000 positions pass the size limit and run out of memory.
