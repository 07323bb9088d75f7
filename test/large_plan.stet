// Checks and times a plan of 24 months by 1,000 products by 50 stores, which has 1.2 million cells.

import subtotals { Axis, Member, Table }

fn axis(name: Str, groups: Size, positions_in_each: Size) -> Axis {
  Axis.new(name, List.filled_by(groups, group => {
    positions = List.filled_by(positions_in_each, at => "{name} {group * positions_in_each + at}")
    Member.group_of("{name} group {group}", positions)
  }))
}

fn timed<E>(label: Str, work: fn() -> Text fails E) fails E {
  start = Clock.monotonic()
  outcome = work()
  Console.print("{label}: {outcome}, in {(Clock.monotonic() - start).ms()} ms")
}

const cell_count = 24 * 1000 * 50
const everything: List<Text> = ["month", "product", "store"]

fn check_grand_total(plan: Table, expected: i128) {
  if plan.total(everything) != expected or plan.cells(everything).sum() != expected {
    panic("the grand total and the sum of the cells should both be {expected}")
  }
}

fn main() {
  var plan = Table.new([axis("month", 8, 3), axis("product", 40, 25), axis("store", 5, 10)])
  values = List.filled_by(cell_count, at => at * 7919 % 1000)
  timed("Fill every cell", () => {
    plan.fill(everything, values)
    "the total is {plan.total(everything)}"
  })

  check_grand_total(plan, values.sum())

  for spread in subtotals.Spread.all {
    wanted = plan.total(everything) + 123_456_789
    timed("Write the grand total, {spread.name}", () => {
      changes = plan.write(everything, wanted, spread)
      "{changes.cells.size} cells and {changes.totals.size} totals changed"
    })

    check_grand_total(plan, wanted)
  }

  timed("Write 100,000 single cells", () => {
    for n in 0..100_000 {
      _ = plan.write(["month {n % 24}", "product {n % 997}", "store {n % 49}"], n, :evenly)
    }

    "the total is {plan.total(everything)}"
  })

  check_grand_total(plan, plan.total(everything))

  undo_and_redo(edit plan)
  undo_single_cells(edit plan)
  for spread in subtotals.Spread.all { write_within_limits(plan, spread) }
}

fn undo_and_redo(edit plan: Table) {
  before = plan.cells(everything)
  wanted = plan.total(everything) + 123_456_789
  var changes = plan.write(everything, wanted, :evenly)
  after = plan.cells(everything)
  other_totals = changes.totals.size
  for (label, expected) in [("Undo a write to the grand total", before), ("Redo it", after)] {
    timed(label, () => {
      changes = plan.undo(changes)
      "{changes.cells.size} cells and {changes.totals.size} totals changed"
    })

    if plan.cells(everything) != expected { panic("every cell should have gone back") }
    if changes.cells.size != cell_count or changes.totals.size != other_totals + 1 {
      panic("it should report what the write did, and the grand total too")
    }

    check_grand_total(plan, expected.sum())
  }
}

fn undo_single_cells(edit plan: Table) {
  before = plan.cells(everything)
  writes = List.filled_by(100_000, n => {
    plan.write(["month {n % 24}", "product {n % 997}", "store {n % 49}"], -1 - n, :evenly)
  })

  timed("Undo 100,000 writes to single cells", () => {
    for write in reverse writes { _ = plan.undo(write) }
    "the total is {plan.total(everything)}"
  })

  if plan.cells(everything) != before { panic("every cell should have gone back") }
  check_grand_total(plan, before.sum())
}

// Gives every cell a ceiling of its own, and raises the grand total so far that most of them stop.
fn write_within_limits(start: Table, spread: subtotals.Spread) {
  var plan = copy start
  ceilings = List.filled_by(cell_count, at => 100_000 + at * 7919 % cell_count)
  timed("Set a ceiling on each cell", () => {
    for at, ceiling in ceilings {
      address: List<Text> = ["month {at / 50_000}", "product {at / 50 % 1000}", "store {at % 50}"]
      plan.set_ceiling(address, ceiling)
    }

    "the total can reach {plan.reach(everything).highest}"
  })

  wanted = plan.reach(everything).highest - 1_000_000_000
  timed("Write the grand total within them, {spread.name}", () => {
    "{plan.write(everything, wanted, spread).cells.size} cells changed"
  })

  check_grand_total(plan, wanted)
  var stopped = 0
  for at, value in plan.cells(everything) {
    if value > ceilings[at] { panic("the cell at index {at} is above its ceiling") }
    if value == ceilings[at] { stopped += 1 }
  }

  if stopped < cell_count * 9 / 10 { panic("most cells should have stopped, and {stopped} did") }
}
