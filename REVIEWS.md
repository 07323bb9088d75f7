# Reviews

## 2027-01-09, after undo was added (d0fd52e)
**No bug was found.**

### What was tried
Everything was called from separate projects that added the package with `stet add`.
- 960,000 random calls, in an ordinary build and a release, compared with a new model that uses
  exact fractions. They had no axes to three, nested and empty groups, look-alike Unicode names,
  many ties, mixed signs, locks, limits, values at both ends of an `Int`, totals up to ±2^127, and
  undos of recent, old and damaged lists. Every answer, order and refusal's wording matched.
- A million cells or more on one, two, four and six axes, with equal, huge and widely different
  values. No write or undo of the grand total took over 2.2 s. Writing one cell and undoing it took
  1 to 17 µs. Groups nested 10,000 deep took 2.4 s to describe.
- README.md's example, its advice on `tasks.isolated`, and what it says an importer's `must` lines
  can be. All held, and `stet prove deps` proved the package's claims in the importer.
- In a copy, three panics and an endless loop were put in code that no table call reaches, such as
  `Axis.new` and a failure's wording. The prover reported all four.

### For the owner to decide
These follow the ticket or NOTES.md, but could hurt a user. Each has one axis, with cells a, b and c.
1. **An undo can't tell whose changes it's given.** Write 0 in proportion over 10, 30 and 60. Given
   those changes, a different plan with the same names, whose cells are all 0, becomes 10, 30 and 60
   with no refusal. The first plan also accepts them a second time, if it's filled with zeros again.
   Should keeping each list with its own plan, and using it once, be left to the caller?
2. **Later work that ends on the same value is wiped out.** With a at 10, write 15, 99 and then 15
   to it. Undoing the *first* write succeeds and gives 10, so the last 15 that was typed is lost. The
   ticket's test by value allows this, though it also says "An undo mustn't wipe out later work".
3. **An undo can move a total that was typed later.** Over 10, 20 and 30, write 61 evenly, which
   moves only a. Lock a, write 100 evenly, and unlock a. Undoing the first write succeeds, and the
   total becomes 99. The undo does report that, as in the ticket's case 3.
4. **A lock or a limit that's set after a write blocks its whole undo.** Over 10, 20 and 30, write 66
   evenly and lock c. The undo fails with `LockedCell` at index 2. With a floor of 21 on b instead,
   it fails with `ValueBeyondLimit` at index 1. This is the open question in NOTES.md.

Two other gaps are as the owner has already decided. Writing 100 in proportion over 1,000 and -999
gives 100,000 and -99,900, and four axes of 1,000 positions pass the size limit and run out of memory.

## 2027-01-09, a second review of the same code (ba6b95c)
**No bug was found.**

### What was tried
This looked where the review above didn't, from separate projects that used `stet add`.
- **Other targets.** 120,000 random calls gave the same answers and wording as a new exact-fraction
  model, natively, from Python, as Wasm, and as JavaScript in a development build and a release.
  Many values were near 2^31, 2^53 and 2^63. In a copy, the package's tests passed as JavaScript and
  as Wasm, and `stet release` passed.
- **Sharing and saving.** Eight tasks wrote and undid overlapping totals of one shared table, and it
  still added up. A copy of a table stayed apart from its original. Changes at both ends of an `Int`
  could be undone after a trip through JSON.
- **Forging.** An importer can't change a table's locks or an axis's name directly, build a `Member`
  by hand, read a table from JSON or bytes, or import a private module.
- **Awkward input.** Over 1.2 million cells, values that were sorted, reversed, peaked or
  interleaved, and ceilings that doubled along the axis, took at most 1.8 s. An undo of 1,100 cells
  along a diagonal took 18 ms. Three million rounds of limits, writes and undos stayed at 13 MB.

### For the owner to decide
None of these breaks a rule, but each could hurt a user.
1. **A long axis takes far more memory than README.md's figures suggest.** It gives 16 bytes for
   each address and 9 for each cell, which is 30 MB for one axis of 1.2 million positions. Each such
   table took about 200 MB, even when five were made from the same `Axis`. README.md tells callers
   to check sizes first, and one who goes by those figures would allow nearly seven times too much.
2. **Each axis with a single position doubles the totals,** though it adds no cells. Take 12 months
   in 4 groups by 1,000 products in 40 groups, and write 1,000,000 evenly to the grand total. That
   took 7 ms and 13 MB. With eight more axes of one position each, such as a lone scenario or
   currency, it took 5 s and 2.9 GB, and reported 4.5 million totals. README.md does warn that the
   levels multiply, but such an axis doesn't look as if it has two.
3. **Small steps all land on one cell.** Over 10, 30 and 60, raising the total by 1 thirty times
   gives 40, 30, 60 evenly, and 10, 30, 90 in proportion. Writing 130 once gives 20, 40, 70 and
   13, 39, 78. That follows SPEC.md's rule for leftover units, but a slider or a spinner would skew
   a plan, unless its program undoes each step before it writes the next. README.md doesn't say so.
4. **One small negative cell changes what a floor does.** With a floor of 900 on the first of 1,000,
   1,000 and 1, writing 1,500 in proportion gives 900, 599 and 1. If the last is -1, the write is
   refused as `:no_proportions`. That's the exception that README.md describes.

### A fault in the toolchain
`stet run --js` stopped with "Never at compiler/ir/memory/plan/survey.stet:27. This is a bug in
Stet" on a program whose own module wrapped a table in `export fn`s. It ran once those were `pub fn`,
and as it was with `--release`, with `--wasm` and natively. Two small programs with exports and no
table didn't show it, and nor did README.md's example or the demo.
