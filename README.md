# subtotals
This Stet package is for programs in which people plan with numbers, such as budgets and sales
forecasts. It keeps a table of integers whose axes are grouped into hierarchies, such as months
inside quarters and products inside ranges. You can read a total at any level, or type over it and
have the difference spread down to its unlocked cells, within any floors and ceilings that you set.
A write can be undone.

## Getting started
Add the package to your project, where DIR is this folder. If you have no project yet,
`stet new NAME tool empty` makes one, and these commands go in its folder.

    stet add DIR planning/subtotals

This program makes a plan of two teas over six months, raises one quarter's total, and then undoes
that. Save it as src/main.stet, and run it with `stet run src/main.stet`.

```stet
import planning/subtotals { Axis, Changes, Member, Table }

fn main() {
  // An axis's own name stands for all of it, so "Half" is all six months.
  months = Axis.new("Half", [
    Member.group_of("Q1", ["Jan", "Feb", "Mar"]),
    Member.group_of("Q2", ["Apr", "May", "Jun"]),
  ])

  teas = Axis.new("Tea", [Member.position("Green"), Member.position("Black")])
  var plan = Table.new([months, teas])

  // Each month gets a value for Green, and then one for Black. Q2's cells stay at 0.
  plan.fill(["Jan", "Tea"], [10, 20])
  plan.fill(["Feb", "Tea"], [10, 30])
  plan.fill(["Mar", "Tea"], [10, 20])

  // Raise Green's total for Q1 from 30 to 35. January is locked, so the other two share the 5.
  plan.lock(["Jan", "Tea"])
  changes = plan.write(["Q1", "Green"], 35, :in_proportion)
  print_cells(changes)
  Console.print("{plan.total(["Half", "Tea"])} in all")

  // To undo a write, hand back what it returned. The undo returns what it changed in turn.
  undone = plan.undo(changes)
  print_cells(undone)
  Console.print("{plan.total(["Half", "Tea"])} once that's undone")
}

fn print_cells(changes: Changes) {
  for change in changes.cells {
    Console.print("{change.address.join(" ")}: {change.before} to {change.after}")
  }
}
```
```text
Feb Green: 10 to 13
Mar Green: 10 to 12
105 in all
Feb Green: 13 to 10
Mar Green: 12 to 10
100 once that's undone
```
The exact shares are 2.5 each, and the leftover unit goes to February because it comes first.
demo/main.stet is a longer example, which prints a whole table and handles a refused write.

## Calls
An *address* has one name for each axis, in the table's order. That may be a position, a group, or
the axis's own name, which stands for all of it. Any call that takes an address checks that first,
and fails with an `AddressError` that gives its wrong length, or else its first unknown name. A call
that fails changes nothing.

| Call | What it does |
|-|-|
| `Member.position(name)` | Describes one position. |
| `Member.group(name, members)` | Describes a group of positions and other groups, to any depth. |
| `Member.group_of(name, names)` | Describes a group of positions alone. |
| `Axis.new(name, members)` | Fails with an `AxisError` if it has no positions, or uses a name twice. |
| `Table.new(axes)` | Makes a table of unlocked zeros, without limits. Fails with `TooLarge` above 2^48 cells and totals. |
| `total(address)` | Returns a total, or one cell's value. |
| `cells(address)` | Returns the cells under it in order of position, with the last axis changing fastest. So `["Q1", "Tea"]` above gives Jan Green, Jan Black, Feb Green and so on. |
| `fill(address, values)` | Loads values into those cells, in that order, and returns no list of changes. Fails with `WrongCount` unless there's one for each cell, or else `LockedCell` if one that's locked would change, or else `ValueBeyondLimit` if a value is beyond its cell's limits. |
| `write(address, total, spread)` | Overwrites a total or a cell, and returns the `cells` and the other `totals` that changed, each with its `address`, `before` and `after`. |
| `undo(changes)` | Puts back the cells that a write changed, and returns the `cells` and all the `totals` that this changed. See "Undoing a write". |
| `lock(address)`, `unlock(address)` | Locks or unlocks every cell under it. |
| `is_locked(address)` | Says whether every cell under it is locked. |
| `set_floor(address, floor)`, `set_ceiling(address, ceiling)` | Replaces that limit on every cell under it, locked or not. It limits each cell, and not their total. It moves no cell, and fails with `CellBeyondLimit` if one is already beyond it. |
| `clear_floor(address)`, `clear_ceiling(address)` | Takes that limit off every cell under it. |
| `limits(address)` | Returns each cell's `Limits`, in the order of `cells`. Its `floor` and `ceiling` are `none` where it has none. |
| `reach(address)` | Returns its `lowest` and `highest` total: the locked cells at their values, plus the others all at their floors, or all at their ceilings. |

`LockedCell`, `ValueBeyondLimit` and `CellBeyondLimit` have the `index` of the first such cell, in
the order of `cells`, or for an undo in the list that it was given.

A cell is an `Int`, and may be negative unless you give it a floor. It may equal its limit. Without
a floor or a ceiling it's limited by that end of an `Int`'s range, and stops there as at any other
limit. That end is what `Limits.lowest()` and `highest()` then return. A total is an `i128`, so it
can't overflow. A copy of a table has its own cells, locks and limits.

### The order of changes
Changed cells are listed in order of position, with the last axis changing fastest. Changed totals
are in the same order, with each axis's groups after all of its positions, and each group after the
groups inside it. So the months above come in the order Jan to Jun, Q1, Q2 and then Half. A write's
`totals` leave out the one that was written.

## How a write is spread
`:evenly` gives each unlocked cell the same share of the difference. `:in_proportion` scales them
all by the same factor, or spreads evenly if they're all zero. Each cell's share is rounded down,
and the leftover units go to the largest remainders, or in a tie to the earlier position. Where
cells differ in sign a share can be negative, and -0.5 is then -1 with a remainder of 0.5. Lowering
a total works out the shares for raising it by as much, and takes those away. Rounding adds up
over many small writes, so see "Spinners and sliders" if you make them.

A cell whose exact share would take it past its limit stops at that limit. What's left is shared
afresh among the other unlocked cells, by their values before the write, until none would pass, and
only then are their shares rounded. So writing 122 evenly over 2, 50 and 100, with a floor of 0,
gives 0, 36 and 86. In proportion, cells at zero get nothing until all the others have stopped, and
then share the rest evenly.

There's one exception. In proportion, where some unlocked cells are positive and some negative, no
cell is stopped, however small the negative ones are. The write is refused unless every rounded
share is within its cell's limits. Such cells are still scaled by one factor, so raising the total
of 30 and -10 from 20 to 40 gives 60 and -20. Cells that nearly cancel out swing far, and writing
100 over 1,000 and -999 gives 100,000 and -99,900.

Writing the value that a total already has always succeeds. Any other write fails with the first
`Refusal` that applies:

| Refusal | When |
|-|-|
| `:out_of_range` | The total is beyond ±2^111, which no table could hold. |
| `:all_locked` | There's no unlocked cell under the address. |
| `:out_of_range` | The total is outside the address's `reach`. |
| `:no_proportions` | Under that exception, the unlocked cells cancel out, as 5 and -5 do, or the result would break a limit. |

## Undoing a write
Typing the old total doesn't always bring a plan back. Cells of 10, 30 and 60, written to 0 and then
to 100, become 34, 33 and 33. So keep the `Changes` that a write returned, and pass them to `undo`.
Each of their `cells` goes back to its `before`, and their `totals` are ignored. The table keeps no
history, so the write needn't be the latest one. An empty list succeeds and changes nothing.

It returns what it changed, in the same form and order as a write does, and includes the total that
had been typed over. Undoing that result redoes the write.

An undo goes by values alone, so it's your job to keep each list with its own table, and to use it
once. It may move a total that was typed later, and reports it when it does.

An undo fails with the first of these that applies. Each has the `index`, in the list of cells, of
the first entry at fault.

| Failure | When |
|-|-|
| `MalformedChange` | The list isn't well formed. Its `flaw` is `:unknown_address` with the `AddressError`, `:not_a_cell` for a total, `:repeated`, `:out_of_order`, or `:out_of_range` for a value that doesn't fit in an `Int`. |
| `StaleChange` | A cell no longer holds its `after`, so the undo would wipe out later work. |
| `LockedCell` | A cell that's locked now would change. |
| `ValueBeyondLimit` | A cell's `before` is beyond the limits that it has now. |

## Spinners and sliders
**Many small writes skew a plan.** Each write is rounded by itself, so the leftover units keep going
to the same cells. Over 10, 30 and 60, raising the total by 1 thirty times gives 10, 30 and 90 in
proportion, and 40, 30 and 60 evenly. Writing 130 once gives 13, 39 and 78, or 20, 40 and 70.

To end up where one write would, undo each step before you write the next:

```stet
import planning/subtotals { Axis, Changes, Member, Refusal, Table }

fn main() {
  teas = Axis.new("Tea", ["Green", "Black", "White"].map(name => Member.position(name)))
  var plan = Table.new([teas])
  plan.fill(["Tea"], [10, 30, 60])

  var step = Changes {}
  for total in 101..=130 {
    undone = plan.undo(step)

    // If this step is refused, go back to the one before it.
    step = plan.write(["Tea"], total, :in_proportion) catch Refusal(_) { plan.undo(undone) }
  }

  Console.print("{plan.cells(["Tea"])}")
}
```
```text
[13, 39, 78]
```
Start again from `Changes {}` when the user lets go, or edits anything else. A step's changes are
measured from where the steps began, so to keep a screen up to date, show `undone` and then `step`.

## Memory
Running out of memory ends the program, and `TooLarge` doesn't protect you from that. Four axes of
1,000 positions are within its limit. So work out this sum before you build a plan, above all if
your users choose the sizes. Or else do the work inside `tasks.isolated`, with a memory limit.

Start with five numbers:
- **axes** is the number of axes.
- **names** is the number of names on each axis, *added* together. An axis has one for each
  position, one for each group and one for itself, so 12 months in 4 quarters have 17.
- **addresses** is those same numbers, *multiplied* together. **An axis of one position doubles the
  addresses,** though it adds no cells, since it has two names: the position's and its own.
- **length** is the number of bytes in the longest name.
- **depth** is the most groups that any position or group is inside, not counting the axis itself.
  That's 0 without groups, 1 for months in quarters, and 2 if the quarters are in years.

Then add up the rows that apply:

| What | Bytes |
|-|-|
| Describing the axes | names × (depth + 4) × (100 + 2 × length) |
| Each table | 1,000 × (axes + 1) + names × (200 + 4 × length + 12 × depth) + addresses × 30 |
| Each table's limits | addresses × 70 |
| Working space | addresses × (200 + 30 × depth) |
| Each list of changes | 500 + changes × (200 + axes × (60 + 2 × length)) |

- **Describing the axes** counts once, however many tables you make from them. It has room for you
  to keep one list of the names, and every `Member` that you made along the way.
- **Each table** that you hold counts in full, and so does each copy of one, since it has its own
  copy of the axes. Its **limits** only count if you give it any floor or ceiling.
- **Working space** is left out if you only make tables and call `total`. Any other call needs it,
  even a write that changes one cell. Count it once, or once for each call that runs at the same
  time. It has room for the values that one `fill` is given, or that `cells` or `limits` returns.
- **Each list of changes** is what one write or undo returns. Count all that you hold at once,
  including the one being returned, even if you ignore it. So an undo needs two, with the one that
  it's given. **changes** is a list's cells plus its totals. That's never more than **addresses**,
  so use that for a write to the grand total. For a write to one cell, it's at most (depth + 2) to
  the power of axes.

Your program's peak is no more than that sum, plus 5 MB that any program may take, plus any other
data of its own. For plans on different axes, add up their sums.

**This holds for an optimized native build,** which is what `stet build` and `stet release` make,
and was measured on x86-64 Linux. It doesn't cover JavaScript, Wasm, or a development build such as
`stet run` makes, which can take more.

### A worked example
Take 24 months in 8 groups, by 1,000 products in 40 groups, by 50 stores in 5 groups, with names of
at most 8 bytes. Make one table without limits, and write its grand total. The axes have 33, 1,041
and 56 names, so axes is 3, names is 1,130, addresses is 1,923,768, length is 8 and depth is 1.

| What | Worked out | Bytes |
|-|-|-:|
| Describing the axes | 1,130 × (1 + 4) × (100 + 2 × 8) | 655,400 |
| One table | 1,000 × (3 + 1) + 1,130 × (200 + 4 × 8 + 12 × 1) + 1,923,768 × 30 | 57,992,760 |
| Working space | 1,923,768 × (200 + 30 × 1) | 442,466,640 |
| One list of changes | 500 + 1,923,768 × (200 + 3 × (60 + 2 × 8)) | 823,373,204 |
| The sum | | 1,324,488,004 |

The sum allows for the worst case, so a plan usually takes less. These have names of 8 bytes unless
they say otherwise, and a MB is a million bytes.

| Plan | Sum | Real peak |
|-|-:|-:|
| The worked example | 1,324 MB | 520 MB |
| The same, with names of 38 bytes | 1,671 MB | 710 MB |
| One table of 1.2 million positions in 1,200 groups, with no other calls | 1,026 MB | 440 MB |
| The same, with names of 38 bytes | 1,530 MB | 600 MB |
| Five tables from that one axis, with names of 8 bytes | 2,342 MB | 1,350 MB |
| 12 months in 4 groups by 1,000 products in 40 groups, writing the grand total | 12 MB | 5 MB |
| The same, with four more axes of one position | 260 MB | 120 MB |
| The same, with eight | 5,528 MB | 3,080 MB |

## Speed
Every total is stored, so reading one needs no adding up. Changing a cell updates each total over
it, so three axes of three levels mean 27 additions. In test/large_plan.stet, which has 1.2 million
cells, writing one cell took about 2 µs. Writing the grand total took about 0.6 s, and returned 1.9
million changes. Undoing either write takes about as long as making it.

Limits take no memory until you set one, and give it back when you clear them from the whole table
in one call. With a different ceiling on each of those 1.2 million cells, a write that stopped most
of them also took about 0.6 s. `reach` isn't stored, so it visits every cell under its address.

The levels of the axes multiply, so more axes cost far more. With a million cells on six axes of two
to six levels, each cell is under 2,880 totals. Filling them all took 8 s, and writing the grand
total took 12 s and returned 15 million changes.

## What's proved
The compiler proves these for every table and every input.

**The table always adds up.** Every total is the exact sum of the cells that you described as being
under it, at any depth of groups. A locked cell never changes, and no cell is ever beyond its floor
or its ceiling.

**Each call does what the table of calls says.** A fill, a lock or a limit affects just the cells
under its address. Only `lock` and `unlock` change which cells are locked. Only setting or clearing
a limit changes that limit, and doing so moves no cell.

**A write is exact and fair.** The total reads back exactly, and only the unlocked cells under it
have moved. They stop at their limits and share the rest as "How a write is spread" describes, down
to which of them get the leftover units. Every total within an address's `reach` can be written,
apart from the exception given there, and none outside it can.

**An undo puts things back.** It takes each listed cell from its `after` to its `before`, and moves
no other. Undoing a write or an undo that was just made always succeeds, and restores the whole
table.

**Every change is reported.** A write or an undo returns just the cells and totals that changed,
once each, with the right address and values, except that a write leaves out the total written.

**A call fails just when this page says.** It gives the first failure that applies, with the right
`index` or `flaw`, and changes nothing. No call panics or runs forever.

Most of the claims behind these are on the calls in subtotals.stet, and those about undoing a write
that was just made are in proved.stet. In your own project, `stet prove deps` proves them all again.

### What the proofs leave out
An undo protects later work only by checking that each listed cell still holds its `after`. It can't
tell that a cell was changed and then changed back, or that the list came from another table.

The proofs don't cover running out of memory, which a table can do far below the size limit, or a
caller that has already used up the stack. They take as given the claims of Stet's own library,
including `big`, which works out the very large shares.

Some indexes and arithmetic keep their run-time checks, though they're proved never to fail. A
program that imports the package doesn't inherit that proof, so it can't say `must not panic` in a
file that calls a table. It can say `must only panic explicitly`.

## What's only tested
- Tests check that changes are listed as "The order of changes" says, and the wording of each
  failure. They also check that a table without limits stores nothing for them.
- test/large_plan.stet checks that a plan of 1.2 million cells works, with limits and without, and
  that its writes can be undone. It prints its times, and sets no limit on them.
- test/memory.sh reads the sum under "Memory" from this page. It compares that with the real peak of
  large plans like those above, and of 300 that it draws with all kinds of shapes and calls.
- test/readme.sh runs this page's examples, and checks that they print what it shows.

tests/against_model.tests also compares a table with a plain list of cells, on generated hierarchies
and calls, with values and limits up to both ends of an `Int`'s range. That model stops cells a
round at a time, as "How a write is spread" describes. The test undoes earlier writes too, and lists
that it has damaged.
