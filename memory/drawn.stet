// Draws plans with all kinds of shapes and calls.

import random { Rng }
import ./plan { Call, Plan, Shape }

pub const drawn_plans = 300

// Draws a plan that's small enough to be quick. Most are large enough to show above the allowance.
pub fn draw_plan(seed: Int) -> Plan {
  var rng = random.new(seed)

  // allow(may-not-terminate): the seeds are fixed, and each soon gives a plan of the right size.
  loop {
    axis_count = pick(edit rng, [0, 1, 1, 1, 1, 2, 2, 3, 5, 9, 13])
    tables = pick(edit rng, [0, 1, 1, 1, 1, 1, 1, 5, 129, 4097, 65_537])
    calls = List.filled_by(if tables == 0 { 0 } else { rng.below(5) }, _ => pick<Call>(edit rng, [
      :write_evenly(1 << 40),
      :add_one(:evenly),
      :add_one(:in_proportion),
      :fill(0),
      :fill(-100),
      :undo_the_latest,
      :set_limits,
      :read_everything,
      :drop_the_lists,
    ]))

    plan = Plan {
      axes: List.filled_by(axis_count, _ => draw_shape(edit rng, axis_count)),
      // These are just past the sizes that an allocator rounds up to.
      length: pick(edit rng, [4, 4, 4, 17, 33, 129, 1361]),
      tables,
      calls,
      rounds: pick(edit rng, [1, 1, 1, 3, 4097]),
      keeps_description: rng.below(2) == 0,
    }

    if 2e7 <= bulk(plan) <= 1e8 { return plan }
  }
}

// The more axes a plan has, the shorter each is. A list has the most spare room when it's just past
// a power of two, so the counts are too.
fn draw_shape(edit rng: Rng, axis_count: Size) -> Shape {
  if axis_count > 5 { return Shape { counts: [pick(edit rng, [1, 1, 1, 2])] } }

  depth = pick(edit rng, [0, 0, 1, 1, 2, 3, 7, 31])
  var counts = List<Size>()
  for _ in 0..=depth {
    counts.push(if depth > 3 { 1 } else { pick(edit rng, [1, 2, 5]) })
  }

  counts[rng.below(counts.size)] = (1 << rng.below(19 / axis_count)) + rng.below(2)
  is_ragged = rng.below(3) == 0
  if is_ragged and rng.below(2) == 0 { counts.push(0) }
  Shape { counts, is_ragged }
}

fn pick<T: Copy>(edit rng: Rng, choices: [T]) -> T { choices[rng.below(choices.size)] }

// A rough measure of a plan's bytes and its time, which doesn't rely on README.md's.
fn bulk(plan: Plan) -> F64 {
  name = F64(100 + plan.length)
  names = F64(plan.axes.sum(shape => shape.names() * (shape.counts.size + plan.tables)))
  addresses = F64(plan.addresses())
  calls = F64(plan.calls.size * plan.rounds)
    * F64(if plan.calls.has(:set_limits) { plan.tables } else { 1 })
  names * name
    + F64(plan.tables) * (200.0 + addresses * 25.0)
    + calls * addresses * F64(plan.axes.size + 1) * name
}
