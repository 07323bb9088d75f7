// Carries out a plan, which is the work whose memory is measured. It checks nothing itself, and
// returns what main.stet needs for that.

import subtotals { Axis, Changes, Member, Table }
import ./plan { Call, Plan, Shape }

// Makes one axis's members, and names them by counting.
pub data Describer {
  length: Size,
  keeps_all: Bool,
  named: Size = 0,
  names: List<Text> = [],
  levels: List<List<Member>> = [],
}

fn name_of(number: Size, length: Size) -> Text { number.to_radix(36, length) }

fn Describer.name(edit self) -> Text {
  name = name_of(@named, @length)
  @named += 1
  if @keeps_all { @names.push(name) }
  name
}

fn Describer.axis(edit self, shape: Shape) -> Axis {
  name = @name()
  members = @members(shape, 0)
  axis = Axis.new(name, members)
  if @keeps_all { @levels.push(members) }
  axis
}

// allow(may-not-terminate): each call is a level further down, and no shape has many.
fn Describer.members(edit self, shape: Shape, level: Int) -> List<Member> {
  var members = List<Member>()
  for _ in 0..shape.counts[level] {
    name = @name()
    if level == shape.counts.size - 1 {
      members.push(Member.position(name))
    } else {
      inner = @members(shape, level + 1)
      members.push(Member.group(name, inner))
      if @keeps_all { @levels.push(inner) }
    }
  }

  for _ in 0..shape.extra_positions(level) { members.push(Member.position(@name())) }
  members
}

// The lists of changes that a program holds, and the most that it has held at once.
pub data History { lists: List<Changes> = [], held: Counts = Counts {}, most: Counts = Counts {} }
pub data Counts { lists: Size = 0, cells: Size = 0, totals: Size = 0 }

fn History.keep(edit self, take changes: Changes) {
  @held.lists += 1
  @held.cells += changes.cells.size
  @held.totals += changes.totals.size
  @lists.push(changes)
  if @held.cells + @held.totals >= @most.cells + @most.totals { @most = @held }
}

// What came of reading all of a table's cells, their limits and their reach.
pub data Reading { cell_count: Size, limit_count: Size, sum: i128, highest: i128 }

// All that a program holds as it carries out a plan.
pub data Run {
  describers: List<Describer>,
  axes: List<Axis>,
  tables: List<Table>,
  history: History = History {},
  readings: List<Reading> = [],
}

// Builds a plan, makes its calls and holds on to what they return.
pub fn carry_out(plan: Plan) -> Run {
  var describers = List.filled(plan.axes.size, Describer {
    length: plan.length,
    keeps_all: plan.keeps_description,
  })

  axes = List.filled_by(plan.axes.size, at => describers[at].axis(plan.axes[at]))
  var run = Run { tables: List.filled_by(plan.tables, _ => Table.new(axes)), describers, axes }
  for _ in 0..plan.rounds {
    for call in plan.calls { run.make_call(call, plan) }
  }

  run
}

fn Run.make_call(edit self, call: Call, plan: Plan) {
  everything = @axes.map(axis => axis.name)
  match call {
    :write_evenly(total) => @history.keep(@tables[0].write(everything, total, :evenly))
    :add_one(spread) =>
      @history.keep(@tables[0].write(everything, @tables[0].total(everything) + 1, spread))
    :fill(lowest) => {
      count = @tables[0].cells(everything).size
      @tables[0].fill(everything, List.filled_by(count, at => lowest + (at * 7919 + 999) % 1000))
    }
    :undo_the_latest => if @history.lists.last() is some(latest) {
      changes = @tables[0].undo(latest) catch subtotals.StaleChange(_) { return }
      @history.keep(changes)
    }
    :set_limits => for edit table in @tables { set_limits(edit table, everything, plan) }
    :read_everything => @readings.push(read_all(@tables[0], everything))
    :drop_the_lists => @history = History { most: @history.most }
  }
}

// Going name by name along an axis makes the lists of limits grow by steps.
fn set_limits(edit table: Table, everything: [Text], plan: Plan) {
  var address = copy everything
  for number in 1..(plan.axes.first()?.names() else 2) {
    if not address.is_empty() { address[0] = name_of(number, plan.length) }
    table.set_floor(address, -(1 << 50))
    table.set_ceiling(address, 1 << 50)
  }
}

fn read_all(table: Table, everything: [Text]) -> Reading {
  (cells, limits) = (table.cells(everything), table.limits(everything))
  Reading {
    cell_count: cells.size,
    limit_count: limits.size,
    sum: cells.sum(value => i128(value)),
    highest: table.reach(everything).highest,
  }
}
