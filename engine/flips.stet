// Finds moves and flips for all the cells of a line at once.
//
// A hole holds neither side's disc, so a run stops at one just as it does at an empty cell.
import ./grid { Cell, Cells, backward, forward, only, run_backward, run_forward }
import ./rules

// Returns the enemy discs that a disc placed on the cell would turn over.
pub inline fn flips(own: Cells, enemy: Cells, cell: Cell) -> Cells {
  claim result & ~enemy == 0
  claim if own & enemy == 0 and not grid.has(own | enemy, cell) {
    every other in 0..64 {
      grid.has(result, other) == rules.is_trapped(own, enemy, cell, other)
    }
  } by bits

  claim if own & enemy == 0 and not grid.has(own | enemy, cell) {
    (result != 0) == rules.traps_any(own, enemy, cell)
  } by {
    cases cell
  }

  disc = only(cell)
  var flipped: Cells = 0
  for axis in 0..4 {
    ahead = run_forward(disc, enemy, axis)
    behind = run_backward(disc, enemy, axis)
    trapped_ahead = if forward(ahead, axis) & own != 0 { ahead } else { 0 }
    trapped_behind = if backward(behind, axis) & own != 0 { behind } else { 0 }
    flipped |= trapped_ahead | trapped_behind
  }

  flipped
}

// Returns the empty cells on which a disc would turn something over.
pub inline fn placements(own: Cells, enemy: Cells, empty: Cells) -> Cells {
  claim if own & enemy == 0 {
    every cell in 0..64 {
      grid.has(result, cell) == (grid.has(empty, cell) and rules.traps_any(own, enemy, cell))
    }
  } by bits

  var ends: Cells = 0
  for axis in 0..4 {
    ahead = run_forward(own, enemy, axis)
    behind = run_backward(own, enemy, axis)
    ends |= forward(ahead, axis) | backward(behind, axis)
  }

  ends & empty
}

pub proof fn some_placement(own: Cells, enemy: Cells, empty: Cells) {
  require own & enemy == 0
  claim (placements(own, enemy, empty) != 0) == rules.can_place(own, enemy, empty)
}
