# subtotals
A Stet package for a table of integers whose axes are grouped into hierarchies, such as months
inside quarters and products inside ranges. You can read a total at any level, or type over it and
have the difference spread down to its unlocked cells.

Add it to your project, where DIR is this folder:

    stet add DIR planning/subtotals

```stet
import planning/subtotals { Axis, Member, Table }

fn main() {
  months = Axis.new("Half", [
    Member.group_of("Q1", ["Jan", "Feb", "Mar"]),
    Member.group_of("Q2", ["Apr", "May", "Jun"]),
  ])

  teas = Axis.new("Tea", [Member.position("Green"), Member.position("Black")])
  var plan = Table.new([months, teas])
  plan.fill(["Q1", "Tea"], [10, 20, 10, 30, 10, 20])
  plan.lock(["Jan", "Tea"])

  changes = plan.write(["Q1", "Green"], 35, :in_proportion)
  for change in changes.cells {
    Console.print("{change.address.join(" ")}: {change.before} to {change.after}")
  }

  Console.print("{plan.total(["Half", "Tea"])} in all")
}
```
```text
Feb Green: 10 to 13
Mar Green: 10 to 12
105 in all
```
demo/main.stet is a longer example, which prints a whole table and handles a refused write.

## Calls
An *address* has one name for each axis, in the table's order. That may be a position, a group, or
the axis's own name, which stands for all of it. A call that fails changes nothing, and any call
that takes an address fails with an `AddressError` if it names nothing.

| Call | What it does |
|-|-|
| `Member.position(name)` | Describes one position. |
| `Member.group(name, members)` | Describes a group of positions and other groups, to any depth. |
| `Member.group_of(name, names)` | Describes a group of positions alone. |
| `Axis.new(name, members)` | Fails with an `AxisError` if it has no positions, or uses a name twice. |
| `Table.new(axes)` | Makes a table of unlocked zeros. Fails with `TooLarge` above 2^48 cells and totals. |
| `total(address)` | Returns a total, or one cell's value. |
| `cells(address)` | Returns the cells under it in order of position, with the last axis changing fastest. |
| `fill(address, values)` | Sets those cells, in that order. Fails with `WrongCount`, or with `LockedCell` if one that's locked would change. |
| `write(address, total, spread)` | Overwrites a total or a cell, and returns the `cells` and the other `totals` that changed, each with its `address`, `before` and `after`. |
| `lock(address)`, `unlock(address)` | Locks or unlocks every cell under it. |
| `is_locked(address)` | Says whether every cell under it is locked. |

A cell is an `Int`, and may be negative. A total is an `i128`, so it can't overflow.

## How a write is spread
`:evenly` gives each unlocked cell the same share of the difference. `:in_proportion` scales them
all by the same factor, or spreads evenly if they're all zero. Each cell gets the whole units of its
share, and the leftover units go to the largest remainders, or in a tie to the earlier position.
Lowering a total takes units away in that same order.

Writing the value that a total already has always succeeds. Any other write may fail with a `Refusal`:

| Refusal | When |
|-|-|
| `:all_locked` | There's no unlocked cell under the address. |
| `:no_proportions` | The spread is `:in_proportion`, and the unlocked cells cancel out, as 5 and -5 do. |
| `:out_of_range` | A cell's share would take it outside the range of an `Int`. |

## Size and speed
Every total is stored, so reading one needs no adding up. That takes 16 bytes for each possible
address and 9 more for each cell, however many are zero. Changing a cell updates each total over it,
so three axes of three levels mean 27 additions. In test/large_plan.stet, which has 1.2 million
cells, writing one cell took about 2 µs. Writing the grand total took about 0.6 s, and the program
peaked at 500 MB with the 1.9 million changes that this returned.

## What's proved
These hold for every table, and every call that returns or fails:
- Every total is the exact sum of its cells.
- A written total reads back exactly, and only the unlocked cells under it have moved.
- A locked cell never changes, and only `lock` and `unlock` change which cells are locked.
- Each cell's share is less than a unit from its exact share. Leftover units go to the largest
  remainders, with ties settled by position.
- A write to a known address is only refused for one of the three reasons above, or for a total so
  large that no cells could hold it. The table is then unchanged.
- A write returns exactly the cells and the other totals that changed, once each, with their
  addresses and their values before and after.

The proofs start from a finished `Axis`. It's only tested that an axis has the positions, order and
groups that you described, and that each of its names is found. So are `is_locked`, when `fill` is
refused, and that `fill` leaves other cells alone. tests/model.tests checks those and the rules
above against a plain list of cells, on generated hierarchies, with values up to both ends of an
`Int`'s range. A few additions in working out the shares are checked for overflow at run time.
