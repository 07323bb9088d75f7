// A planner types over the totals of a sales plan.

import subtotals { Axis, Member, Spread, Table }

const rows: List<Text> = ["Jan", "Feb", "Mar", "Q1", "Apr", "May", "Jun", "Q2", "Half"]
const columns: List<Text> = ["Green", "Black", "Tea", "Coffee", "All"]

fn main() {
  months = Axis.new("Half", [
    Member.group_of("Q1", ["Jan", "Feb", "Mar"]),
    Member.group_of("Q2", ["Apr", "May", "Jun"]),
  ])

  products =
    Axis.new("All", [Member.group_of("Tea", ["Green", "Black"]), Member.position("Coffee")])
  var plan = Table.new([months, products])
  plan.fill(["Q1", "All"], [10, 20, 5, 10, 30, 5, 10, 20, 10])
  print_table(plan)

  Console.print("\nJanuary is over, so it's locked.")
  plan.lock(["Jan", "All"])
  type_over(edit plan, ["Q1", "Tea"], 110, :in_proportion)
  type_over(edit plan, ["Q2", "Coffee"], 20, :evenly)
  type_over(edit plan, ["Jan", "Tea"], 50, :evenly)

  Console.print("")
  print_table(plan)
}

fn type_over(edit plan: Table, address: [Text], total: Int, spread: Spread) {
  Console.print("\nWriting {total} to {address.join(" ")}, {spread.name.replace("_", " ")}:")
  changes = plan.write(address, total, spread) catch subtotals.Refusal(refusal) {
    Console.print("  Refused, because {refusal}.")
    return
  }

  for change in changes.cells {
    Console.print("  {change.address.join(" ")} goes from {change.before} to {change.after}.")
  }

  Console.print("  {changes.totals.size} other totals changed.")
}

// A star marks what is locked.
fn print_table(plan: Table) {
  Console.print("    {columns.map(column => column.pad_start(7)).join(" ")}")
  for row in rows {
    entries = columns.map(column => {
      mark = if plan.is_locked([row, column]) { "*" } else { "" }
      "{mark}{plan.total([row, column])}".pad_start(7)
    })

    Console.print("{row.pad_end(4)}{entries.join(" ")}")
  }
}
