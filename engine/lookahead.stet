// A rough search of a few moves, which sharpens the network's estimates above large trees.
import ./children { Child, judge, promote_best, push_all }
import ./network { per_disc }
import ./permanent { Shape }

// No estimate reaches this, in either direction.
pub const beyond = 1 << 28

// The network is seldom off by more than this, so a position that's further out isn't searched.
const doubt = 10 * per_disc

pub type Lookahead {
  // The children of each position on the line that's being looked at.
  stack: List<Child> = [],

  pub readonly positions: Int = 0,

  // It looks no further once it has seen more than this, since the search is then sure to give up.
  max_positions: Int,
}

pub fn Lookahead.new(max_positions: Int? = none) -> Lookahead {
  Lookahead { max_positions: max(max_positions else Int.max_value(), 0) }
}

// Returns an estimate of the position's margin after `depth` more moves. Outside the floor and the
// ceiling it's only a bound. It goes no deeper once it has seen more positions than its budget.
pub simd fn Lookahead.estimate(
  edit self,
  shape: Shape,
  position: Child,
  depth: Size,
  floor: Int,
  ceiling: Int,
  budget: Int = Int.max_value(),
) -> Int {
  decreases depth

  is_open = floor - doubt < position.estimate < ceiling + doubt
  is_spent = budget < 0 or @positions > @max_positions
  if depth == 0 or position.moves == 0 or not is_open or is_spent { return position.estimate }

  (start, seen) = (@stack.size, @positions)
  push_all(edit @stack, shape.board, position)
  judge(edit @stack[start..], shape, position)
  @positions += @stack.size - start
  for edit child in @stack[start..] { child.promise = -child.estimate }

  var best = -beyond
  for next in start..@stack.size {
    promote_best(edit @stack[next..])
    (child, left) = (copy @stack[next], budget - (@positions - seen))

    // allow(deep-input): Each call fills a cell.
    best = max(best, -@estimate(shape, child, depth - 1, -ceiling, -max(floor, best), left))
    if best >= ceiling { break }
  }

  @stack.truncate(start)
  best
}
