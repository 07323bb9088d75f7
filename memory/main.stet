// Checks that a program's peak memory is within what README.md says its plan takes.
//
// A peak never falls, so test/memory.sh runs this once for each plan, with that plan's number.
// Without one, it prints how many there are. The known plans come first, and then the drawn ones.

import unix { Process }
import ./drawn { draw_plan, drawn_plans }
import ./known { Case, known_cases }
import ./plan { Plan }
import ./readme
import ./run { Counts, Run, carry_out }

// What any program may take.
const allowance = 5_000_000

// The bytes that README.md says a plan takes, if it holds these lists of changes at once.
fn readme_sum(plan: Plan, held: Counts) -> Int {
  sizes = readme.Sizes {
    axes: plan.axes.size,
    names: plan.axes.sum(shape => shape.names()),
    addresses: plan.addresses(),
    length: plan.length,
    depth: plan.axes.map(shape => shape.counts.size - 1).max() else 0,
  }

  sizes.sum(readme.Uses {
    tables: plan.tables,
    has_limits: plan.calls.has(:set_limits),
    makes_calls: not plan.calls.is_empty(),
    lists: held.lists,
    changes: held.cells + held.totals,
  })
}

data Usage { peak: Int, held: Counts }

fn measure(plan: Plan) -> Usage {
  run = carry_out(plan)
  :ok(_, _, peak) = Process.resource_usage() else panic("the peak can't be read")

  // This has to come after the peak is read, which keeps the compiler from freeing any of it early.
  check_run(run, plan)
  Usage { peak, held: run.history.most }
}

// A peak means nothing unless the work was really done.
fn check_run(run: Run, plan: Plan) {
  if run.describers.sum(each => each.named) != plan.axes.sum(shape => shape.names())
      or run.tables.any(table => table.is_locked(run.axes.map(axis => axis.name)))
      or run.history.lists.sum(list => list.cells.size) != run.history.held.cells {
    panic("the plan wasn't carried out as it was described")
  }

  if run.readings.any(each => each.cell_count != each.limit_count or each.sum > each.highest) {
    panic("the cells don't match their limits")
  }
}

fn check_plan(plan: Plan) -> Usage {
  usage = measure(plan)
  sum = readme_sum(plan, usage.held)
  Console.print("{usage.peak / 1_000_000} MB, of a sum of {sum / 1_000_000} MB: {plan}")
  if usage.peak - allowance > sum { panic("the plan took more than README.md says") }
  usage
}

fn check_case(case: Case) {
  Usage { peak, held } = check_plan(case.plan)
  if peak - allowance < readme_sum(case.plan, held) / 3 {
    panic("README.md says over three times what it took")
  }

  if (held.cells, held.totals) != (case.cells, case.totals) {
    panic("it returned {held.cells} cells and {held.totals} totals")
  }
}

fn main() {
  known = known_cases()
  [argument] = Env.args() else {
    Console.print("{known.size + drawn_plans}")
    return
  }

  number = argument.to_int() else panic("give a plan's number")
  if known.get(number) is some(case) { check_case(case) } else { _ = check_plan(draw_plan(number)) }
}
