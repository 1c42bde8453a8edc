// Finds discs that no later play can flip.
//
// A disc only flips along one of the four axes, so it's permanent if it's safe along each. It's
// safe along an axis if it's next to a hole or an edge, if its stretch of the line has no empty
// cell, or if it's next to a permanent disc of its own side, which would have to flip with it.
// The line table gives the first permanent discs, and the rest spread from those.
part proofs/permanent

import ./flips { flipped, flipped_along, is_empty }
import ./grid { Axis, Cell, Cells, backward, forward, has, only, run_backward, run_forward }
import ./rails { Rail }

// What depends on the board's shape alone, so that a search works it out once.
pub type Shape {
  pub readonly board: Cells,

  // A disc on one of these is permanent at once.
  pub readonly corners: Cells,

  pub readonly walled: [Cells; 4],
  rails: List<Rail>,
}
  claim every axis in 0..4 { @walled[axis] == grid.walled(@board, axis) }
  claim every rail in @rails { rail.is_on(@board) }

pub fn Shape.new(board: Cells) -> Shape {
  claim result.board == board

  var walled = [u64(0); 4]
  for axis in 0..4 { walled[axis] = grid.walled(board, axis) }
  corners = walled[0] & walled[1] & walled[2] & walled[3]
  Shape { board, corners, walled, rails: rails.find(board) }
}

// Neither the line table nor the neighbor masks would add a disc of `own` to the set.
pub spec fn Shape.is_closed(self, own: Cells, enemy: Cells, set: Cells) -> Bool {
  opaque
  (every rail in @rails { rail.marks(own, enemy) & own & ~set == 0 })
    and supported_by(@board, own, enemy, set) & ~set == 0
}

// The line table and the neighbor masks lead to all of these discs of `own`.
pub spec fn Shape.secures(self, own: Cells, enemy: Cells, kept: Cells) -> Bool {
  opaque
  every set: Cells { not @is_closed(own, enemy, set) or kept & ~set == 0 }
}

// Returns permanent discs of `own`. It makes no difference whose turn it is.
pub inline fn Shape.permanent(self, own: Cells, enemy: Cells) -> Cells {
  claim if own & enemy == 0 {
    @secures(own, enemy, result) and @is_closed(own, enemy, result)
  }

  discs = own | enemy
  empty = @board & ~discs
  var safe = [u64(0); 4]
  for axis in 0..4 {
    invariant every done in 0..axis {
      safe[done] == @walled[done] | ~open_along(@board, discs, done)
    }

    in_open_stretch = run_forward(empty, discs, axis) | run_backward(empty, discs, axis)
    safe[axis] = @walled[axis] | ~in_open_stretch
  }

  var found: Cells = 0
  proof nothing_is_secured(self, own, enemy)
  for at, rail in @rails {
    invariant if own & enemy == 0 {
      @secures(own, enemy, found) and @has_marks(own, enemy, found, at)
    }

    proof if own & enemy == 0 { marks_are_secured(self, own, enemy, found, at) }
    found |= rail.permanent(own, enemy) & own
  }

  loop {
    invariant if own & enemy == 0 {
      @secures(own, enemy, found) and @has_marks(own, enemy, found, @rails.size)
    }

    decreases u64.max_value() - found

    var supported = own
    for axis in 0..4 {
      invariant supported == supported_before(@board, own, enemy, found, axis)

      prove safe[axis] | forward(found, axis) | backward(found, axis)
        == held_along(@board, discs, found, axis)
      proof one_more_axis(@board, own, enemy, found, axis)
      supported &= safe[axis] | forward(found, axis) | backward(found, axis)
    }

    proof if own & enemy == 0 { support_is_secured(self, own, enemy, found) }
    if supported & ~found == 0 { return found }
    found |= supported
  }
}
