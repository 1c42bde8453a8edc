// Finds discs that no later play can flip.
//
// A disc only flips along one of the four axes, so it's permanent if it's safe along each. It's
// safe along an axis if it's next to a hole or an edge, if its stretch of the line has no empty
// cell, or if it's next to a permanent disc of its own side, which would have to flip with it.
import ./grid { Axis, Cells, backward, forward, run_backward, run_forward }

// What depends on the board's shape alone, so that a search works it out once.
pub type Shape { pub readonly board: Cells, walled: [Cells; 4] }

pub fn Shape.new(board: Cells) -> Shape {
  var walled = [u64(0); 4]
  for axis in 0..4 { walled[axis] = walled_along(board, axis) }
  Shape { board, walled }
}

// Returns the cells that have a hole or an edge on at least one side, along the axis.
fn walled_along(board: Cells, axis: Axis) -> Cells {
  board & ~(forward(board, axis) & backward(board, axis))
}

// Returns permanent discs of `own`. It makes no difference whose turn it is.
pub inline fn Shape.permanent(self, own: Cells, enemy: Cells) -> Cells {
  discs = own | enemy
  empty = @board & ~discs
  var safe = [u64(0); 4]
  for axis in 0..4 {
    in_open_stretch = run_forward(empty, discs, axis) | run_backward(empty, discs, axis)
    safe[axis] = @walled[axis] | ~in_open_stretch
  }

  var found: Cells = 0
  loop {
    var supported = own
    for axis in 0..4 {
      supported &= safe[axis] | forward(found, axis) | backward(found, axis)
    }

    if supported & ~found == 0 { return found }
    found |= supported
  }
}
