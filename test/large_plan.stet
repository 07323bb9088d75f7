// Checks and times a plan of 24 months by 1,000 products by 50 stores, which has 1.2 million cells.

import subtotals { Axis, Member, Table }

fn axis(name: Str, groups: Size, positions_in_each: Size) -> Axis {
  Axis.new(name, List.filled_by(groups, group => {
    positions = List.filled_by(positions_in_each, at => "{name} {group * positions_in_each + at}")
    Member.group_of("{name} group {group}", positions)
  }))
}

fn timed<E>(label: Str, work: fn() -> Text fails E) fails E {
  start = Clock.monotonic()
  outcome = work()
  Console.print("{label}: {outcome}, in {(Clock.monotonic() - start).ms()} ms")
}

const everything: List<Text> = ["month", "product", "store"]

fn check_grand_total(plan: Table, expected: i128) {
  if plan.total(everything) != expected or plan.cells(everything).sum() != expected {
    panic("the grand total and the sum of the cells should both be {expected}")
  }
}

fn main() {
  var plan = Table.new([axis("month", 8, 3), axis("product", 40, 25), axis("store", 5, 10)])
  values = List.filled_by(24 * 1000 * 50, at => at * 7919 % 1000)
  timed("Fill every cell", () => {
    plan.fill(everything, values)
    "the total is {plan.total(everything)}"
  })

  check_grand_total(plan, values.sum())

  for spread in subtotals.Spread.all {
    wanted = plan.total(everything) + 123_456_789
    timed("Write the grand total, {spread.name}", () => {
      changes = plan.write(everything, wanted, spread)
      "{changes.cells.size} cells and {changes.totals.size} totals changed"
    })

    check_grand_total(plan, wanted)
  }

  timed("Write 100,000 single cells", () => {
    for n in 0..100_000 {
      _ = plan.write(["month {n % 24}", "product {n % 997}", "store {n % 49}"], n, :evenly)
    }

    "the total is {plan.total(everything)}"
  })

  check_grand_total(plan, plan.total(everything))
}
