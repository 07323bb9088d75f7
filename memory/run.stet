// Carries out a plan, which is the work whose memory is measured.

import subtotals { Axis, Changes, Member, Table }
import unix { Process }
import ./plan { Call, Plan, Shape }

// Makes one axis's members, and names them by counting.
type Describer {
  length: Size,
  keeps_all: Bool,
  named: Size = 0,
  names: List<Text> = [],
  levels: List<List<Member>> = [],
}

fn name_of(number: Size, length: Size) -> Text { number.to_radix(36, length) }

fn Describer.name(edit self) -> Text {
  name = name_of(@named, @length)
  @named += 1
  if @keeps_all { @names.push(name) }
  name
}

fn Describer.axis(edit self, shape: Shape) -> Axis {
  name = @name()
  members = @members(shape, 0)
  axis = Axis.new(name, members)
  if @keeps_all { @levels.push(members) }
  axis
}

// allow(may-not-terminate): each call is a level further down, and no shape has many.
fn Describer.members(edit self, shape: Shape, level: Int) -> List<Member> {
  var members = List<Member>()
  for _ in 0..shape.counts[level] {
    name = @name()
    if level == shape.counts.size - 1 {
      members.push(Member.position(name))
    } else {
      inner = @members(shape, level + 1)
      members.push(Member.group(name, inner))
      if @keeps_all { @levels.push(inner) }
    }
  }

  for _ in 0..shape.extra_positions(level) { members.push(Member.position(@name())) }
  members
}

// The lists of changes that a program holds, and the most that it has held at once.
type History { lists: List<Changes> = [], held: Counts = Counts {}, most: Counts = Counts {} }
pub data Counts { lists: Size = 0, cells: Size = 0, totals: Size = 0 }

fn History.keep(edit self, take changes: Changes) {
  @held.lists += 1
  @held.cells += changes.cells.size
  @held.totals += changes.totals.size
  @lists.push(changes)
  if @held.cells + @held.totals >= @most.cells + @most.totals { @most = @held }
}

fn make_call(call: Call, axes: [Axis], plan: Plan, edit tables: [Table], edit history: History) {
  everything = axes.map(axis => axis.name)
  match call {
    :write_evenly(total) => history.keep(tables[0].write(everything, total, :evenly))
    :add_one(spread) =>
      history.keep(tables[0].write(everything, tables[0].total(everything) + 1, spread))
    :fill(lowest) => {
      count = tables[0].cells(everything).size
      tables[0].fill(everything, List.filled_by(count, at => lowest + (at * 7919 + 999) % 1000))
    }
    :undo_the_latest => if history.lists.last() is some(latest) {
      changes = tables[0].undo(latest) catch subtotals.StaleChange(_) { return }
      history.keep(changes)
    }
    // Going name by name along an axis makes the lists of limits grow by steps.
    :set_limits => for edit table in tables {
      var address = copy everything
      for number in 1..(plan.axes.first()?.names() else 2) {
        if not address.is_empty() { address[0] = name_of(number, plan.length) }
        table.set_floor(address, -(1 << 50))
        table.set_ceiling(address, 1 << 50)
      }
    }
    :read_everything => {
      (cells, limits) = (tables[0].cells(everything), tables[0].limits(everything))
      if cells.size != limits.size or cells.sum() > tables[0].reach(everything).highest {
        panic("the cells don't match their limits")
      }
    }
    :drop_the_lists => history = History { most: history.most }
  }
}

pub data Usage { peak: Int, held: Counts }

// Builds a plan, makes its calls and holds on to what they return.
pub fn carry_out(plan: Plan) -> Usage {
  var describers = List.filled(plan.axes.size, Describer {
    length: plan.length,
    keeps_all: plan.keeps_description,
  })

  axes = List.filled_by(plan.axes.size, at => describers[at].axis(plan.axes[at]))
  var tables = List.filled_by(plan.tables, _ => Table.new(axes))
  var history = History {}
  for _ in 0..plan.rounds {
    for call in plan.calls { make_call(call, axes, plan, edit tables, edit history) }
  }

  :ok(_, _, peak) = Process.resource_usage() else panic("the peak can't be read")

  // Reading these now keeps the compiler from freeing them any earlier.
  if describers.sum(each => each.named) != plan.axes.sum(shape => shape.names())
      or tables.any(table => table.is_locked(axes.map(axis => axis.name)))
      or history.lists.sum(list => list.cells.size) != history.held.cells {
    panic("the plan wasn't carried out as it was described")
  }

  Usage { peak, held: history.most }
}
