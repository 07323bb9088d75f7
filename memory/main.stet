// Checks that a program's peak memory is within what README.md says its plan takes.
//
// A peak never falls, so test/memory.sh runs this once for each plan, with that plan's number.
// Without one, it prints how many there are.

import ./drawn { draw_plan, drawn_plans }
import ./known { Case, cases }
import ./plan { Plan }
import ./readme
import ./run { Counts, Usage, carry_out }

// What any program may take.
const allowance = 5_000_000

// The bytes that README.md says a plan takes, if it holds these lists of changes at once.
fn readme_sum(plan: Plan, held: Counts) -> Int {
  sizes = readme.Sizes {
    axes: plan.axes.size,
    names: plan.axes.sum(shape => shape.names()),
    addresses: plan.addresses(),
    length: plan.length,
    depth: plan.axes.map(shape => shape.counts.size - 1).max() else 0,
  }

  sizes.sum(readme.Uses {
    tables: plan.tables,
    has_limits: plan.calls.has(:set_limits),
    makes_calls: not plan.calls.is_empty(),
    lists: held.lists,
    changes: held.cells + held.totals,
  })
}

fn check_plan(plan: Plan) -> Usage {
  usage = carry_out(plan)
  sum = readme_sum(plan, usage.held)
  Console.print("{usage.peak / 1_000_000} MB, of a sum of {sum / 1_000_000} MB: {plan}")
  if usage.peak - allowance > sum { panic("the plan took more than README.md says") }
  usage
}

fn check_case(case: Case) {
  Usage { peak, held } = check_plan(case.plan)
  if peak - allowance < readme_sum(case.plan, held) / 3 {
    panic("README.md says over three times what it took")
  }

  if (held.cells, held.totals) != (case.cells, case.totals) {
    panic("it returned {held.cells} cells and {held.totals} totals")
  }
}

fn main() {
  lean = cases()
  kept = lean.map(case => Case { ..case, plan: Plan { ..case.plan, keeps_description: true } })
  known = lean + kept
  [argument] = Env.args() else {
    Console.print("{known.size + drawn_plans}")
    return
  }

  number = argument.to_int() else panic("give a plan's number")
  if known.get(number) is some(case) { check_case(case) } else { _ = check_plan(draw_plan(number)) }
}
