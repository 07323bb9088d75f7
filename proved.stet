// The rules that are about several calls, each as a function that makes them. This file is only
// here for its proofs, and the package's users can't import it.

import ./subtotals { Changes, Spread, Table, reverting_restores }

// Undoing a write that was just made succeeds, and puts the whole table back exactly.
pub fn write_then_undo(edit table: Table, address: [Text], total: i128, spread: Spread) {
  claim succeeds and identical(table, old table)

  write = table.write(address, total, spread) catch _ { return }
  spec changed = table
  _ = table.undo(write)
  proof reverting_restores(old table, changed, table, write)
}

// So does undoing an undo, which redoes the write.
pub fn undo_then_redo(edit table: Table, write: Changes) {
  claim succeeds and identical(table, old table)

  undo = table.undo(write) catch _ { return }
  spec changed = table
  _ = table.undo(undo)
  proof reverting_restores(old table, changed, table, undo)
}
