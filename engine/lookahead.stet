// A rough search of a few moves, which sharpens the network's estimates above large trees.
import ./children { Child, judge, promote_best, push_all }
import ./network { per_disc }
import ./permanent { Shape }

// No estimate reaches this, in either direction.
pub const beyond = 1 << 28

// The network is seldom off by more than this, so a position that's further out isn't searched.
const doubt = 10 * per_disc

pub type Lookahead {
  // The children of each position on the line that's being looked at.
  stack: List<Child> = [],

  pub readonly positions: Int = 0,
}

pub fn Lookahead.new() -> Lookahead { Lookahead {} }

// Returns an estimate of the position's margin after `depth` more moves. Outside the floor and the
// ceiling it's only a bound.
pub simd fn Lookahead.estimate(
  edit self,
  shape: Shape,
  position: Child,
  depth: Size,
  floor: Int,
  ceiling: Int,
) -> Int {
  decreases depth

  if depth == 0 or position.moves == 0 or not floor - doubt < position.estimate < ceiling + doubt {
    return position.estimate
  }

  start = @stack.size
  push_all(edit @stack, shape.board, position)
  judge(edit @stack[start..], shape, position)
  @positions += @stack.size - start
  for edit child in @stack[start..] { child.promise = -child.estimate }

  var best = -beyond
  for next in start..@stack.size {
    promote_best(edit @stack[next..])
    child = copy @stack[next]

    // allow(deep-input): Each call fills a cell.
    best = max(best, -@estimate(shape, child, depth - 1, -ceiling, -max(floor, best)))
    if best >= ceiling { break }
  }

  @stack.truncate(start)
  best
}
