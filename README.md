# subtotals
A Stet package for a table of integers whose axes are grouped into hierarchies, such as months
inside quarters and products inside ranges. You can read a total at any level, or type over it and
have the difference spread down to its unlocked cells.

Add it to your project, where DIR is this folder:

    stet add DIR planning/subtotals

```stet
import planning/subtotals { Axis, Member, Table }

fn main() {
  months = Axis.new("Half", [
    Member.group_of("Q1", ["Jan", "Feb", "Mar"]),
    Member.group_of("Q2", ["Apr", "May", "Jun"]),
  ])

  teas = Axis.new("Tea", [Member.position("Green"), Member.position("Black")])
  var plan = Table.new([months, teas])
  plan.fill(["Q1", "Tea"], [10, 20, 10, 30, 10, 20])
  plan.lock(["Jan", "Tea"])

  changes = plan.write(["Q1", "Green"], 35, :in_proportion)
  for change in changes.cells {
    Console.print("{change.address.join(" ")}: {change.before} to {change.after}")
  }

  Console.print("{plan.total(["Half", "Tea"])} in all")
}
```
```text
Feb Green: 10 to 13
Mar Green: 10 to 12
105 in all
```
demo/main.stet is a longer example, which prints a whole table and handles a refused write.

## Calls
An *address* has one name for each axis, in the table's order. That may be a position, a group, or
the axis's own name, which stands for all of it. A call that fails changes nothing, and any call
that takes an address fails with an `AddressError` if it names nothing.

| Call | What it does |
|-|-|
| `Member.position(name)` | Describes one position. |
| `Member.group(name, members)` | Describes a group of positions and other groups, to any depth. |
| `Member.group_of(name, names)` | Describes a group of positions alone. |
| `Axis.new(name, members)` | Fails with an `AxisError` if it has no positions, or uses a name twice. |
| `Table.new(axes)` | Makes a table of unlocked zeros. Fails with `TooLarge` above 2^48 cells and totals. |
| `total(address)` | Returns a total, or one cell's value. |
| `cells(address)` | Returns the cells under it in order of position, with the last axis changing fastest. |
| `fill(address, values)` | Sets those cells, in that order. Fails with `WrongCount`, or with `LockedCell` if one that's locked would change. |
| `write(address, total, spread)` | Overwrites a total or a cell, and returns the `cells` and the other `totals` that changed, each with its `address`, `before` and `after`. |
| `lock(address)`, `unlock(address)` | Locks or unlocks every cell under it. |
| `is_locked(address)` | Says whether every cell under it is locked. |

A cell is an `Int`, and may be negative. A total is an `i128`, so it can't overflow.

## How a write is spread
`:evenly` gives each unlocked cell the same share of the difference. `:in_proportion` scales them
all by the same factor, or spreads evenly if they're all zero. Each cell's share is rounded down,
and the leftover units go to the largest remainders, or in a tie to the earlier position. Where
cells differ in sign a share can be negative, and -0.5 is then -1 with a remainder of 0.5. Lowering
a total works out the shares for raising it by as much, and takes those away.

Writing the value that a total already has always succeeds. Any other write may fail with a
`Refusal`:

| Refusal | When |
|-|-|
| `:all_locked` | There's no unlocked cell under the address. |
| `:no_proportions` | The spread is `:in_proportion`, and the unlocked cells cancel out, as 5 and -5 do. |
| `:out_of_range` | A cell's share, once it's rounded, would take it outside the range of an `Int`, even if other cells have room. A total beyond ±2^111, which no table could hold, always gets this refusal. |

## Size and speed
Every total is stored, so reading one needs no adding up. That takes 16 bytes for each possible
address and 9 more for each cell, however many are zero. Changing a cell updates each total over it,
so three axes of three levels mean 27 additions. In test/large_plan.stet, which has 1.2 million
cells, writing one cell took about 2 µs. Writing the grand total took about 0.6 s, and the program
peaked at 500 MB with the 1.9 million changes that this returned.

The levels of the axes multiply, so more axes cost far more. With a million cells on six axes of two
to six levels, each cell is under 2,880 totals. Filling them all took 8 s, and writing the grand
total took 12 s and returned 15 million changes.

`TooLarge` doesn't protect you from a table that's too big for the machine. Four axes of 1,000
positions are within its limit, and `Table.new` then runs out of memory, which ends the program. If
your users choose the sizes, check them first, or call it inside `tasks.isolated` with a memory
limit.

## What's proved
These hold for every input:
- A group holds the positions that you described, in that order, at any depth, and an axis has just
  those members. An axis is only refused if it has no positions or uses a name twice, and a table
  only if it's above the size limit.
- Every call accepts an address that has one of each axis's names. Any other address gets an
  `AddressError`, which gives its wrong length or its first unknown name.
- `cells` returns the cells that you described as being under an address, in order of position.
- Every total is the exact sum of those cells.
- `fill` sets those cells and no others. Given a known address, it's refused just when the number of
  values is wrong, or one would change a locked cell, and `LockedCell` has the index of the first.
- `lock` and `unlock` affect just the cells under their address, and nothing else changes which
  cells are locked. `is_locked` is true just when they're all locked. A locked cell never changes.
- A written total reads back exactly, and only the unlocked cells under it have moved.
- Each cell's share is less than a unit from its exact share. Leftover units go to the largest
  remainders, with ties settled by position.
- A write to a known address is only refused as the table of refusals says, and the reason that it
  gives is true.
- A write returns exactly the cells and the other totals that changed, once each. `total` reads each
  one's `before` at its address before the write, and its `after` afterward.
- A call that fails changes nothing.
- No call panics or runs forever.

The proofs don't cover running out of memory, which a table can do far below the size limit, or a
caller that has already used up the stack. They take as given the claims of Stet's own library,
including `big`, which works out the very large shares.

Some indexes and arithmetic keep their run-time checks, though they're proved never to fail. A
program that imports the package doesn't inherit that proof, so it can't say `must not panic` in a
file that calls a table. It can say `must only panic explicitly`.

## What's only tested
- That the lists of changes are in the order that NOTES.md gives.
- The wording of each failure.
- That a plan of 1.2 million cells works. test/large_plan.stet prints its times, and sets no limit
  on them. Its memory was measured by hand.

tests/model.tests also compares a table with a plain list of cells, on generated hierarchies and
calls, with values up to both ends of an `Int`'s range.
