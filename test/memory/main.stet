// Checks that a program's peak memory is within what README.md says its plan takes.
//
// A peak never falls, so test/memory.sh runs this once for each plan, with that plan's number.
// Without one, it prints how many there are.

import subtotals { Axis, Changes, Member, Table }
import unix { Process }

// What any program may take.
const allowance = 5_000_000

// `counts` has the number of members at each level, so [4, 3] is 4 groups of 3 positions.
data Shape { counts: List<Size> }

Shape is Shown {
  fn text(self) -> Text { @counts.map(count => "{count}").join("x") }
}

// A call to the first table's grand total.
type Call = write_evenly(Int)

data Plan {
  axes: List<Shape>,
  // Every name has this many bytes.
  length: Size = 8,
  tables: Size = 1,
  calls: List<Call> = [],
  // Whether the program keeps a list of its names, and every Member that it made along the way.
  keeps_description: Bool = false,
}

// A plan that's known to return this many cells and totals, and to take a third of its sum or more.
data Case { plan: Plan, cells: Size = 0, totals: Size = 0 }

fn cases() -> List<Case> {
  long = Plan { axes: [Shape { counts: [1200, 1000] }] }
  months_by_products: List<Shape> = [Shape { counts: [4, 3] }, Shape { counts: [40, 25] }]
  lone = Shape { counts: [1] }
  four_lone = Plan {
    axes: months_by_products + List.filled(4, lone),
    calls: [:write_evenly(1_000_000)],
  }

  eight_lone = Plan { ..four_lone, axes: months_by_products + List.filled(8, lone) }
  wide = Plan {
    axes: [Shape { counts: [8, 3] }, Shape { counts: [40, 25] }, Shape { counts: [5, 10] }],
    calls: [:write_evenly(12_000_000)],
  }

  [
    Case { plan: long },
    Case { plan: Plan { ..long, tables: 5 } },
    Case { plan: Plan { ..long, length: 38 } },
    Case { plan: four_lone, cells: 12_000, totals: 271_151 },
    Case { plan: eight_lone, cells: 12_000, totals: 4_518_431 },
    Case { plan: wide, cells: 1_200_000, totals: 723_767 },
    Case { plan: Plan { ..wide, length: 38 }, cells: 1_200_000, totals: 723_767 },
  ]
}

// The bytes that README.md says a plan takes.
fn readme_sum(plan: Plan) -> Int {
  var cells = 1
  for shape in plan.axes {
    for count in shape.counts { cells *= count }
  }

  plan.tables * (16 * plan.addresses() + 9 * cells)
}

fn Shape.names(self) -> Int {
  var names = 1
  for count in reverse @counts { names = count * names + 1 }
  names
}

fn Plan.addresses(self) -> Int {
  var addresses = 1
  for shape in @axes { addresses *= shape.names() }
  addresses
}

// Makes one axis's members, and names them by counting.
type Describer {
  length: Size,
  keeps_all: Bool,
  named: Size = 0,
  names: List<Text> = [],
  levels: List<List<Member>> = [],
}

fn name_of(number: Size, length: Size) -> Text { number.to_radix(36, length) }

fn Describer.name(edit self) -> Text {
  name = name_of(@named, @length)
  @named += 1
  if @keeps_all { @names.push(name) }
  name
}

fn Describer.axis(edit self, shape: Shape) -> Axis {
  name = @name()
  members = @members(shape.counts)
  axis = Axis.new(name, members)
  if @keeps_all { @levels.push(members) }
  axis
}

// allow(may-not-terminate): each call has one level fewer, and no shape has many.
fn Describer.members(edit self, counts: [Size]) -> List<Member> {
  var members = List<Member>()
  for _ in 0..counts[0] {
    name = @name()
    if counts.size == 1 {
      members.push(Member.position(name))
    } else {
      inner = @members(counts[1..])
      members.push(Member.group(name, inner))
      if @keeps_all { @levels.push(inner) }
    }
  }

  members
}

data Usage { peak: Int, cells: Size, totals: Size }

// Builds a plan, makes its calls and holds on to all that they return.
fn carry_out(plan: Plan) -> Usage {
  var describers = List.filled(plan.axes.size, Describer {
    length: plan.length,
    keeps_all: plan.keeps_description,
  })

  axes = List.filled_by(plan.axes.size, at => describers[at].axis(plan.axes[at]))
  var tables = List.filled_by(plan.tables, _ => Table.new(axes))
  everything = axes.map(axis => axis.name)
  var lists = List<Changes>()
  for call in plan.calls {
    edit table = tables[0]
    match call {
      :write_evenly(total) => lists.push(table.write(everything, total, :evenly))
    }
  }

  :ok(_, _, peak) = Process.resource_usage() else panic("the peak can't be read")

  // Reading these now keeps the compiler from freeing them any earlier.
  if describers.sum(each => each.named) != plan.axes.sum(shape => shape.names())
      or not tables.all(table => table.total(axes.map(axis => axis.name)) >= 0) {
    panic("the plan wasn't built as it was described")
  }

  Usage {
    peak,
    cells: lists.sum(list => list.cells.size),
    totals: lists.sum(list => list.totals.size),
  }
}

fn check(case: Case) {
  usage = carry_out(case.plan)
  sum = readme_sum(case.plan)
  Console.print("{usage.peak / 1_000_000} MB, of a sum of {sum / 1_000_000} MB: {case.plan}")
  if usage.peak - allowance > sum { panic("the plan took more than README.md says") }
  if usage.peak - allowance < sum / 3 { panic("README.md says over three times what it took") }
  if (usage.cells, usage.totals) != (case.cells, case.totals) {
    panic("it returned {usage.cells} cells and {usage.totals} totals")
  }
}

fn main() {
  known = cases()
  kept = known.map(case => Case { ..case, plan: Plan { ..case.plan, keeps_description: true } })
  all = known + kept
  [number] = Env.args() else {
    Console.print("{all.size}")
    return
  }

  check(all[number.to_int() else panic("give a plan's number")])
}
