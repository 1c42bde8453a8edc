// Finds the cells that a game can still reach. An empty cell that nobody can ever play stops a line
// just as a hole does, but it would make an ending look deeper to the search than it is.
part proofs/reach

import ./flips { flipped, flipped_along, is_empty }
import ./grid { Axis, Cell, Cells, backward, forward, has, only, run_backward, run_forward }
import ./perfect { is_position, margin, placing }

// The cells that each side may ever hold, which can overlap, and those that were empty at first.
pub type Reach { black: Cells, white: Cells, empty: Cells }

pub fn Reach.new(board: Cells, black: Cells, white: Cells) -> Reach {
  claim if is_position(board, black, white) { result.covers(board, black, white) }
  claim terminates

  var reach = Reach { black, white, empty: board & ~(black | white) }
  loop {
    invariant if is_position(board, black, white) { reach.holds(board, black, white) }
    decreases (~reach.black, ~reach.white)

    black_gains = gains(reach.black, reach.white, reach.empty)
    white_gains = gains(reach.white, reach.black, reach.empty)
    if black_gains & ~reach.black == 0 and white_gains & ~reach.white == 0 { return reach }
    proof gains_are_on_the_board(reach.black, reach.white, reach.empty)
    proof gains_are_on_the_board(reach.white, reach.black, reach.empty)
    proof reach.holds_with_more(board, black, white, black_gains, white_gains)
    reach = Reach { ..reach, black: reach.black | black_gains, white: reach.white | white_gains }
  }
}

// The board, without the empty cells that it shows can never be played. There may be others.
pub fn Reach.cells(self) -> Cells { @black | @white }

// No play from the position leaves its cells. It makes no difference whose turn it is.
pub spec fn Reach.covers(self, board: Cells, own: Cells, enemy: Cells) -> Bool {
  (@holds(board, own, enemy) or @holds(board, enemy, own))
    and gained(@black, @white, @empty) & ~@black == 0
    and gained(@white, @black, @empty) & ~@white == 0
}

// It's on the board, and allows for what each cell has now.
spec fn Reach.holds(self, board: Cells, black: Cells, white: Cells) -> Bool {
  is_position(board, black, white)
    and (@black | @white | @empty) & ~board == 0
    and (black & ~@black) | (white & ~@white) | (board & ~(black | white | @empty)) == 0
}

// Returns what `own` could place or flip in one move, if each cell held whichever suited it.
fn gains(own: Cells, enemy: Cells, empty: Cells) -> Cells {
  claim result == gained(own, enemy, empty)

  gains_along(own, enemy, empty, 0)
    | gains_along(own, enemy, empty, 1)
    | gains_along(own, enemy, empty, 2)
    | gains_along(own, enemy, empty, 3)
}

inline fn gains_along(own: Cells, enemy: Cells, empty: Cells, axis: Axis) -> Cells {
  (ahead, behind) = (between(own, empty, enemy, axis), between(empty, own, enemy, axis))
  ahead | behind | ((forward(ahead, axis) | backward(behind, axis)) & empty)
}

// Returns the runs of `through` that have a cell of `start` behind them and one of `end` ahead.
inline fn between(start: Cells, end: Cells, through: Cells, axis: Axis) -> Cells {
  run_forward(forward(start, axis) & through, through, axis)
    & run_backward(backward(end, axis) & through, through, axis)
}
