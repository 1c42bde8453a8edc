// Finds discs that no later play can flip.
//
// A disc only flips along one of the four axes, so it's permanent if it's safe along each. It's
// safe along an axis if it's next to a hole or an edge, if its stretch of the line has no empty
// cell, or if it's next to a permanent disc of its own side, which would have to flip with it.
// The line table gives the first permanent discs, and the rest spread from those.
import ./grid { Cells, backward, forward, run_backward, run_forward }
import ./rails { Rail }

// What depends on the board's shape alone, so that a search works it out once.
pub type Shape {
  pub readonly board: Cells,

  // A disc on one of these is permanent at once.
  pub readonly corners: Cells,

  pub readonly walled: [Cells; 4],
  rails: List<Rail>,
}

pub fn Shape.new(board: Cells) -> Shape {
  var walled = [u64(0); 4]
  for axis in 0..4 { walled[axis] = grid.walled(board, axis) }
  corners = walled[0] & walled[1] & walled[2] & walled[3]
  Shape { board, corners, walled, rails: rails.find(board) }
}

// Returns permanent discs of `own`. It makes no difference whose turn it is.
pub inline fn Shape.permanent(self, own: Cells, enemy: Cells) -> Cells {
  discs = own | enemy
  empty = @board & ~discs
  var safe = [u64(0); 4]
  for axis in 0..4 {
    in_open_stretch = run_forward(empty, discs, axis) | run_backward(empty, discs, axis)
    safe[axis] = @walled[axis] | ~in_open_stretch
  }

  var found: Cells = 0
  for rail in @rails { found |= rail.permanent(own, enemy) & own }
  loop {
    var supported = own
    for axis in 0..4 {
      supported &= safe[axis] | forward(found, axis) | backward(found, axis)
    }

    if supported & ~found == 0 { return found }
    found |= supported
  }
}
