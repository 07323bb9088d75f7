// Checks that a program's peak memory is within what README.md says its plan takes.
//
// A peak never falls, so test/memory.sh runs this once for each plan, with that plan's number.
// Without one, it prints how many there are.

import random { Rng }
import subtotals { Axis, Changes, Member, Spread, Table }
import unix { Process }
import ./readme

// What any program may take.
const allowance = 5_000_000

// `counts` has the number of members at each level, so [4, 3] is 4 groups of 3 positions, and
// [4, 3, 0] is 4 groups of 3 empty groups. A ragged axis has one more position after each level's
// groups.
data Shape { counts: List<Size>, is_ragged: Bool = false }

Shape is Shown {
  fn text(self) -> Text {
    "{if @is_ragged { "ragged " } else { "" }}{@counts.map(count => "{count}").join("x")}"
  }
}

// Each is made on the first table's grand total, apart from `set_limits`, which is on every table.
type Call =
  | write_evenly(Int)
  | add_one(Spread)
  | fill(lowest: Int)
  | undo_the_latest
  | set_limits
  | read_everything
  | drop_the_lists

data Plan {
  axes: List<Shape>,
  // Every name has this many bytes.
  length: Size = 8,
  tables: Size = 1,
  calls: List<Call> = [],
  // How many times the calls are made.
  rounds: Size = 1,
  // Whether the program keeps a list of its names, and every Member that it made along the way.
  keeps_description: Bool = false,
}

// A plan that's known to return this many cells and totals, and to take a third of its sum or more.
data Case { plan: Plan, cells: Size = 0, totals: Size = 0 }

fn cases() -> List<Case> {
  long = Plan { axes: [Shape { counts: [1200, 1000] }] }
  months_by_products: List<Shape> = [Shape { counts: [4, 3] }, Shape { counts: [40, 25] }]
  lone = Shape { counts: [1] }
  four_lone = Plan {
    axes: months_by_products + List.filled(4, lone),
    calls: [:write_evenly(1_000_000)],
  }

  eight_lone = Plan { ..four_lone, axes: months_by_products + List.filled(8, lone) }
  wide = Plan {
    axes: [Shape { counts: [8, 3] }, Shape { counts: [40, 25] }, Shape { counts: [5, 10] }],
    calls: [:write_evenly(12_000_000)],
  }

  [
    Case { plan: long },
    Case { plan: Plan { ..long, tables: 5 } },
    Case { plan: Plan { ..long, length: 38 } },
    Case { plan: four_lone, cells: 12_000, totals: 271_151 },
    Case { plan: eight_lone, cells: 12_000, totals: 4_518_431 },
    Case { plan: wide, cells: 1_200_000, totals: 723_767 },
    Case { plan: Plan { ..wide, length: 38 }, cells: 1_200_000, totals: 723_767 },
    // For its size, an axis of about this many names takes the most in each table.
    Case { plan: Plan { axes: [Shape { counts: [1, 33] }], length: 1, tables: 30_000 } },
  ]
}

const drawn_plans = 300

// Draws a plan that's small enough to be quick. Most are large enough to show above the allowance.
fn draw_plan(seed: Int) -> Plan {
  var rng = random.new(seed)

  // allow(may-not-terminate): the seeds are fixed, and each soon gives a plan of the right size.
  loop {
    axis_count = pick(edit rng, [0, 1, 1, 1, 1, 2, 2, 3, 5, 9, 13])
    tables = pick(edit rng, [0, 1, 1, 1, 1, 1, 1, 5, 129, 4097, 65_537])
    calls = List.filled_by(if tables == 0 { 0 } else { rng.below(5) }, _ => pick<Call>(edit rng, [
      :write_evenly(1 << 40),
      :add_one(:evenly),
      :add_one(:in_proportion),
      :fill(0),
      :fill(-100),
      :undo_the_latest,
      :set_limits,
      :read_everything,
      :drop_the_lists,
    ]))

    plan = Plan {
      axes: List.filled_by(axis_count, _ => draw_shape(edit rng, axis_count)),
      // These are just past the sizes that an allocator rounds up to.
      length: pick(edit rng, [4, 4, 4, 17, 33, 129, 1361]),
      tables,
      calls,
      rounds: pick(edit rng, [1, 1, 1, 3, 4097]),
      keeps_description: rng.below(2) == 0,
    }

    if 2e7 <= plan.bulk() <= 1e8 { return plan }
  }
}

// The more axes a plan has, the shorter each is. A list has the most spare room when it's just past
// a power of two, so the counts are too.
fn draw_shape(edit rng: Rng, axis_count: Size) -> Shape {
  if axis_count > 5 { return Shape { counts: [pick(edit rng, [1, 1, 1, 2])] } }

  depth = pick(edit rng, [0, 0, 1, 1, 2, 3, 7, 31])
  var counts = List<Size>()
  for _ in 0..=depth {
    counts.push(if depth > 3 { 1 } else { pick(edit rng, [1, 2, 5]) })
  }

  counts[rng.below(counts.size)] = (1 << rng.below(19 / axis_count)) + rng.below(2)
  is_ragged = rng.below(3) == 0
  if is_ragged and rng.below(2) == 0 { counts.push(0) }
  Shape { counts, is_ragged }
}

fn pick<T: Copy>(edit rng: Rng, choices: [T]) -> T { choices[rng.below(choices.size)] }

// A rough measure of a plan's bytes and its time, which doesn't rely on README.md's.
fn Plan.bulk(self) -> F64 {
  name = F64(100 + @length)
  names = F64(@axes.sum(shape => shape.names() * (shape.counts.size + @tables)))
  addresses = F64(@addresses())
  calls = F64(@calls.size * @rounds) * F64(if @calls.has(:set_limits) { @tables } else { 1 })
  names * name
    + F64(@tables) * (200.0 + addresses * 25.0)
    + calls * addresses * F64(@axes.size + 1) * name
}

// The bytes that README.md says a plan takes, if it holds these lists of changes at once.
fn readme_sum(plan: Plan, held: Counts) -> Int {
  sizes = readme.Sizes {
    axes: plan.axes.size,
    names: plan.axes.sum(shape => shape.names()),
    addresses: plan.addresses(),
    length: plan.length,
    depth: plan.axes.map(shape => shape.counts.size - 1).max() else 0,
  }

  sizes.sum(readme.Uses {
    tables: plan.tables,
    has_limits: plan.calls.has(:set_limits),
    makes_calls: not plan.calls.is_empty(),
    lists: held.lists,
    changes: held.cells + held.totals,
  })
}

fn Shape.extra_positions(self, level: Int) -> Int { Int(@is_ragged and level < @counts.size - 1) }

fn Shape.names(self) -> Int {
  var names = 1
  for level, count in reverse @counts { names = count * names + @extra_positions(level) + 1 }
  names
}

fn Plan.addresses(self) -> Int {
  var addresses = 1
  for shape in @axes { addresses *= shape.names() }
  addresses
}

// Makes one axis's members, and names them by counting.
type Describer {
  length: Size,
  keeps_all: Bool,
  named: Size = 0,
  names: List<Text> = [],
  levels: List<List<Member>> = [],
}

fn name_of(number: Size, length: Size) -> Text { number.to_radix(36, length) }

fn Describer.name(edit self) -> Text {
  name = name_of(@named, @length)
  @named += 1
  if @keeps_all { @names.push(name) }
  name
}

fn Describer.axis(edit self, shape: Shape) -> Axis {
  name = @name()
  members = @members(shape, 0)
  axis = Axis.new(name, members)
  if @keeps_all { @levels.push(members) }
  axis
}

// allow(may-not-terminate): each call is a level further down, and no shape has many.
fn Describer.members(edit self, shape: Shape, level: Int) -> List<Member> {
  var members = List<Member>()
  for _ in 0..shape.counts[level] {
    name = @name()
    if level == shape.counts.size - 1 {
      members.push(Member.position(name))
    } else {
      inner = @members(shape, level + 1)
      members.push(Member.group(name, inner))
      if @keeps_all { @levels.push(inner) }
    }
  }

  for _ in 0..shape.extra_positions(level) { members.push(Member.position(@name())) }
  members
}

// The lists of changes that a program holds, and the most that it has held at once.
type History { lists: List<Changes> = [], held: Counts = Counts {}, most: Counts = Counts {} }
data Counts { lists: Size = 0, cells: Size = 0, totals: Size = 0 }

fn History.keep(edit self, take changes: Changes) {
  @held.lists += 1
  @held.cells += changes.cells.size
  @held.totals += changes.totals.size
  @lists.push(changes)
  if @held.cells + @held.totals >= @most.cells + @most.totals { @most = @held }
}

fn make_call(call: Call, axes: [Axis], plan: Plan, edit tables: [Table], edit history: History) {
  everything = axes.map(axis => axis.name)
  match call {
    :write_evenly(total) => history.keep(tables[0].write(everything, total, :evenly))
    :add_one(spread) =>
      history.keep(tables[0].write(everything, tables[0].total(everything) + 1, spread))
    :fill(lowest) => {
      count = tables[0].cells(everything).size
      tables[0].fill(everything, List.filled_by(count, at => lowest + (at * 7919 + 999) % 1000))
    }
    :undo_the_latest => if history.lists.last() is some(latest) {
      changes = tables[0].undo(latest) catch subtotals.StaleChange(_) { return }
      history.keep(changes)
    }
    // Going name by name along an axis makes the lists of limits grow by steps.
    :set_limits => for edit table in tables {
      var address = copy everything
      for number in 1..(plan.axes.first()?.names() else 2) {
        if not address.is_empty() { address[0] = name_of(number, plan.length) }
        table.set_floor(address, -(1 << 50))
        table.set_ceiling(address, 1 << 50)
      }
    }
    :read_everything => {
      (cells, limits) = (tables[0].cells(everything), tables[0].limits(everything))
      if cells.size != limits.size or cells.sum() > tables[0].reach(everything).highest {
        panic("the cells don't match their limits")
      }
    }
    :drop_the_lists => history = History { most: history.most }
  }
}

data Usage { peak: Int, held: Counts }

// Builds a plan, makes its calls and holds on to what they return.
fn carry_out(plan: Plan) -> Usage {
  var describers = List.filled(plan.axes.size, Describer {
    length: plan.length,
    keeps_all: plan.keeps_description,
  })

  axes = List.filled_by(plan.axes.size, at => describers[at].axis(plan.axes[at]))
  var tables = List.filled_by(plan.tables, _ => Table.new(axes))
  var history = History {}
  for _ in 0..plan.rounds {
    for call in plan.calls { make_call(call, axes, plan, edit tables, edit history) }
  }

  :ok(_, _, peak) = Process.resource_usage() else panic("the peak can't be read")

  // Reading these now keeps the compiler from freeing them any earlier.
  if describers.sum(each => each.named) != plan.axes.sum(shape => shape.names())
      or tables.any(table => table.is_locked(axes.map(axis => axis.name)))
      or history.lists.sum(list => list.cells.size) != history.held.cells {
    panic("the plan wasn't carried out as it was described")
  }

  Usage { peak, held: history.most }
}

fn check_plan(plan: Plan) -> Usage {
  usage = carry_out(plan)
  sum = readme_sum(plan, usage.held)
  Console.print("{usage.peak / 1_000_000} MB, of a sum of {sum / 1_000_000} MB: {plan}")
  if usage.peak - allowance > sum { panic("the plan took more than README.md says") }
  usage
}

fn check_case(case: Case) {
  Usage { peak, held } = check_plan(case.plan)
  if peak - allowance < readme_sum(case.plan, held) / 3 {
    panic("README.md says over three times what it took")
  }

  if (held.cells, held.totals) != (case.cells, case.totals) {
    panic("it returned {held.cells} cells and {held.totals} totals")
  }
}

fn main() {
  lean = cases()
  kept = lean.map(case => Case { ..case, plan: Plan { ..case.plan, keeps_description: true } })
  known = lean + kept
  [argument] = Env.args() else {
    Console.print("{known.size + drawn_plans}")
    return
  }

  number = argument.to_int() else panic("give a plan's number")
  if known.get(number) is some(case) { check_case(case) } else { _ = check_plan(draw_plan(number)) }
}
