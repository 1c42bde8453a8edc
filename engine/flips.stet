// Finds moves and flips for all the cells of a line at once.
//
// A hole holds neither side's disc, so a run stops at one just as it does at an empty cell.
part proofs/flips

import ./grid { Axis, Cell, Cells, backward, forward, only, run_backward, run_forward }
import ./rules

// Returns the enemy discs that a disc placed on the cell would turn over.
pub inline fn flips(own: Cells, enemy: Cells, cell: Cell) -> Cells {
  claim result == flipped(own, enemy, cell)
  claim result & ~enemy == 0
  claim if own & enemy == 0 and not grid.has(own | enemy, cell) {
    every other in 0..64 {
      grid.has(result, other) == rules.is_trapped(own, enemy, cell, other)
    }
  } by bits

  claim if own & enemy == 0 and not grid.has(own | enemy, cell) {
    (result != 0) == rules.traps_any(own, enemy, cell)
  } by {
    cases cell
  }

  disc = only(cell)
  var found: Cells = 0
  for axis in 0..4 {
    invariant found == flipped_before(own, enemy, cell, axis)

    ahead = run_forward(disc, enemy, axis)
    behind = run_backward(disc, enemy, axis)
    trapped_ahead = if forward(ahead, axis) & own != 0 { ahead } else { 0 }
    trapped_behind = if backward(behind, axis) & own != 0 { behind } else { 0 }
    found |= trapped_ahead | trapped_behind
  }

  found
}

// The same, for proofs that don't need to see its shifts.
pub spec fn flipped(own: Cells, enemy: Cells, cell: Cell) -> Cells {
  opaque

  claim result & ~enemy == 0

  flipped_before(own, enemy, cell, 4)
}

// What the disc turns over along the axes before this one.
pub spec fn flipped_before(own: Cells, enemy: Cells, cell: Cell, axis: Int) -> Cells {
  (if axis > 0 { flipped_along(own, enemy, cell, 0) } else { 0 })
    | (if axis > 1 { flipped_along(own, enemy, cell, 1) } else { 0 })
    | (if axis > 2 { flipped_along(own, enemy, cell, 2) } else { 0 })
    | (if axis > 3 { flipped_along(own, enemy, cell, 3) } else { 0 })
}

pub spec fn flipped_along(own: Cells, enemy: Cells, cell: Cell, axis: Axis) -> Cells {
  opaque

  claim result & ~enemy == 0

  ahead = run_forward(only(cell), enemy, axis)
  behind = run_backward(only(cell), enemy, axis)
  (if forward(ahead, axis) & own != 0 { ahead } else { 0 })
    | (if backward(behind, axis) & own != 0 { behind } else { 0 })
}

// The sides have no cell in common, and neither has this one.
pub spec fn is_free(own: Cells, enemy: Cells, cell: Cell) -> Bool {
  own & enemy == 0 and not grid.has(own | enemy, cell)
}

// The cell is an empty one of a board that has both sides' discs on it.
pub spec fn is_empty(board: Cells, own: Cells, enemy: Cells, cell: Cell) -> Bool {
  own & enemy == 0 and (own | enemy) & ~board == 0 and grid.has(board & ~(own | enemy), cell)
}

// Returns the empty cells on which a disc would turn something over.
pub inline fn placements(own: Cells, enemy: Cells, empty: Cells) -> Cells {
  claim if own & enemy == 0 {
    every cell in 0..64 {
      grid.has(result, cell) == (grid.has(empty, cell) and rules.traps_any(own, enemy, cell))
    }
  } by bits

  var ends: Cells = 0
  for axis in 0..4 {
    ahead = run_forward(own, enemy, axis)
    behind = run_backward(own, enemy, axis)
    ends |= forward(ahead, axis) | backward(behind, axis)
  }

  ends & empty
}

pub proof fn some_placement(own: Cells, enemy: Cells, empty: Cells) {
  require own & enemy == 0
  claim (placements(own, enemy, empty) != 0) == rules.can_place(own, enemy, empty)
}
