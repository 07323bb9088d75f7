// Says what a write or an undo changed, in the caller's own names.

must only panic explicitly

import ./address { address_of, is_named }
import ./ascending { is_ascending_below }
import ./axis { Axis }
import ./grid

pub data Change { address: List<Text>, before: i128, after: i128 }

// The cells are in order of position. After a write, `totals` leaves out the total that was
// written.
pub data Changes { cells: List<Change> = [], totals: List<Change> = [] }

// Holds the values of just those subtotals that a write or an undo could change, so that a small
// change to a large table stays cheap.
pub type Snapshot {
  pub readonly watched: List<Int>,
  values: List<i128>,
  pub readonly all: ProofOnly<List<i128>>,
}
  claim is_ascending_below(@watched, @all.size) and @values.size == @watched.size
  claim every i, subtotal in @watched { @values[i] == @all[subtotal] }

pub fn Snapshot.new(subtotals: [i128], take watched: List<Int>) -> Snapshot {
  proved require is_ascending_below(watched, subtotals.size)
  claim result.all == subtotals and result.watched == old watched

  Snapshot {
    values: watched.map(subtotal => subtotals[subtotal]),
    watched,
    all: proof_only(subtotals),
  }
}

pub fn Snapshot.changes(self, axes: [Axis], written: Int?, now: [i128]) -> Changes {
  proved require axes.size <= grid.max_axes
  proved require now.size == grid.subtotal_count(axes) and now.size == @all.size
  proved require every subtotal in 0..now.size {
    @watched.has(subtotal) or now[subtotal] == @all[subtotal]
  }

  claim Outcome { axes, written, before: @all, after: now }.is_reported_by(result)

  spec outcome = Outcome { axes, written, before: @all, after: now }
  var cells = List<Change>(), totals = List<Change>()
  for i, subtotal in @watched {
    invariant outcome.describes(cells, @watched[..i].filter(n => outcome.changed_cell(n)))
    invariant outcome.describes(totals, @watched[..i].filter(n => outcome.changed_total(n)))

    (before, after) = (@values[i], now[subtotal])
    if after == before { continue }
    change = Change { address: address_of(axes, subtotal), before, after }
    if grid.is_cell(axes, subtotal) {
      cells.push(change)
    } else if subtotal != written {
      totals.push(change)
    }
  }

  proof filter_finds_all(@watched, now.size, n => outcome.changed_cell(n))
  proof filter_finds_all(@watched, now.size, n => outcome.changed_total(n))
  Changes { cells, totals }
}

// All of a table's subtotals, before and after a change. An undo has no `written` one.
pub spec data Outcome { axes: List<Axis>, written: Int?, before: List<i128>, after: List<i128> }

// Exactly those that differ are listed, once each and in order.
pub spec fn Outcome.is_reported_by(self, changes: Changes) -> Bool {
  all = range_list(0, @after.size)
  @describes(changes.cells, all.filter(n => @changed_cell(n)))
    and @describes(changes.totals, all.filter(n => @changed_total(n)))
}

pub spec fn Outcome.changed_cell(self, subtotal: Int) -> Bool {
  @before.get(subtotal) != @after.get(subtotal) and grid.has_only_positions(@axes, subtotal)
}

spec fn Outcome.changed_total(self, subtotal: Int) -> Bool {
  @before.get(subtotal) != @after.get(subtotal)
    and not grid.has_only_positions(@axes, subtotal)
    and subtotal != @written
}

spec fn Outcome.describes(self, changes: [Change], subtotals: [Int]) -> Bool {
  changes.size == subtotals.size and every i, change in changes {
    is_named(@axes, subtotals[i], change.address)
      and @before.get(subtotals[i]) == change.before
      and @after.get(subtotals[i]) == change.after
  }
}

proof fn filter_finds_all(watched: [Int], count: Int, test: fn(Int) -> Bool) {
  require is_ascending_below(watched, count), every n in 0..count { watched.has(n) or not test(n) }
  claim watched.filter(test) == range_list(0, count).filter(test)

  all = range_list(0, count)
  prove every n in watched { all[n] == n and all.has(n) }

  // Each list has all that the other has, and both are in order.
  prove every n in watched.filter(test) { all.filter(test).has(n) }
  prove every n in all.filter(test) { watched.filter(test).has(n) }
  same_members_sorted(watched.filter(test), all.filter(test), (a, b) => a < b)
}
