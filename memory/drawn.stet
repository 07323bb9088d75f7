// Draws plans with all kinds of shapes and calls.

import random { Rng }
import ./plan { Call, Plan, Shape }

pub const drawn_plans = 300

// A smaller plan would seldom show above the 5 MB that any program may take. With larger ones, it
// would take too long to carry out all of them on every run of the gate.
const least_bulk = 2e7
const most_bulk = 1e8

pub fn draw_plan(seed: Int) -> Plan {
  var rng = random.new(seed)

  // allow(may-not-terminate): the seeds are fixed, and each soon gives a plan of the right size.
  loop {
    axis_count = pick(edit rng, [0, 1, 1, 1, 1, 2, 2, 3, 5, 9, 13])
    tables = pick(edit rng, [0, 1, 1, 1, 1, 1, 1, 5, 129, 4097, 65_537])
    calls = List.filled_by(if tables == 0 { 0 } else { rng.below(5) }, _ => pick<Call>(edit rng, [
      :write_evenly(1 << 40),
      :add_one(:evenly),
      :add_one(:in_proportion),
      :fill(0),
      :fill(-100),
      :undo_the_latest,
      :set_limits,
      :read_everything,
      :drop_the_lists,
    ]))

    plan = Plan {
      axes: List.filled_by(axis_count, _ => draw_shape(edit rng, axis_count)),
      // These are just past the sizes that an allocator rounds up to.
      length: pick(edit rng, [4, 4, 4, 17, 33, 129, 1361]),
      tables,
      calls,
      rounds: pick(edit rng, [1, 1, 1, 3, 4097]),
      keeps_description: rng.below(2) == 0,
    }

    if least_bulk <= bulk(plan) <= most_bulk { return plan }
  }
}

// The more axes a plan has, the shorter each is. A list has the most spare room when it's just past
// a power of two, so the counts are too.
fn draw_shape(edit rng: Rng, axis_count: Size) -> Shape {
  if axis_count > 5 { return Shape { counts: [pick(edit rng, [1, 1, 1, 2])] } }

  depth = pick(edit rng, [0, 0, 1, 1, 2, 3, 7, 31])
  var counts = List<Size>()
  for _ in 0..=depth {
    counts.push(if depth > 3 { 1 } else { pick(edit rng, [1, 2, 5]) })
  }

  counts[rng.below(counts.size)] = (1 << rng.below(19 / axis_count)) + rng.below(2)
  is_ragged = rng.below(3) == 0
  if is_ragged and rng.below(2) == 0 { counts.push(0) }
  Shape { counts, is_ragged }
}

fn pick<T: Copy>(edit rng: Rng, choices: [T]) -> T { choices[rng.below(choices.size)] }

// These are round guesses at what things take, in bytes. They only choose which plans are tried, so
// they needn't be exact, and no plan is judged by them. But changing one draws other plans.
const bytes_beside_each_name = 100
const bytes_for_each_table = 200.0
const bytes_for_each_address = 25.0

// A rough measure of a plan's bytes and its time. It doesn't rely on README.md's sum, so that a
// mistake there can't keep out the plans that would show it.
fn bulk(plan: Plan) -> F64 {
  name_bytes = F64(bytes_beside_each_name + plan.length)
  addresses = F64(plan.addresses())

  // A name is copied at each level of groups as it's described, and again into each table.
  name_copies = F64(plan.axes.sum(shape => shape.names() * (shape.counts.size + plan.tables)))
  tables = F64(plan.tables) * (bytes_for_each_table + addresses * bytes_for_each_address)

  // Any call may report every address, with a name for each axis and one's worth for the rest.
  tables_called = if plan.calls.has(:set_limits) { plan.tables } else { 1 }
  calls = F64(plan.calls.size * plan.rounds) * F64(tables_called)
  name_copies * name_bytes + tables + calls * addresses * F64(plan.axes.size + 1) * name_bytes
}
