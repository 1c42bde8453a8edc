// Guesses which moves will cut a search short. A bad guess costs time, and never changes an answer.
//
// The weights here are those that gave the smallest searches of random endings.
import ./children { Child, are_alike, judge }
import ./grid { Cells, spread }
import ./lookahead { Lookahead, beyond }
import ./margins { Bar }
import ./network { per_disc }
import ./permanent { Shape }
import ./rays { placements }
import ./regions

// With this many empty cells, the network saves more than it costs.
pub const judged_cells = 12

// With this many, so does looking ahead. It goes a move deeper for every two more, up to a depth
// that still takes only a moment.
const lookahead_cells = 18
const deepest_look = 6

// A worker can't stop partway through weighing a position's moves, or guessing at its share of the
// margins. So each of those looks at about this many positions at most, to keep a round short.
pub const longest_look = 20_000

// With fewer, a few more probes cost less than a guess at the margin.
const guessed_cells = 6

// A move's estimate only has to be sharp when it's this near the bar.
const window = 10 * per_disc

// Sets the promise of the parent's children.
pub inline fn weigh(
  edit children: [Child],
  edit ahead: Lookahead,
  shape: Shape,
  parent: Child,
  bar: Bar,
) {
  claim are_alike(old children, children)

  empty = shape.board & ~(parent.own | parent.enemy)
  if empty.count_ones() >= judged_cells {
    weigh_by_network(edit children, edit ahead, shape, parent, bar)
  } else {
    for edit child in children { child.promise = quick_promise(shape, empty, child) }
  }
}

// Prefers moves that leave the enemy few replies, since those lead to small trees as well as to
// wins. A reply in a region of one cell is worse still, since the enemy then has its last move.
inline fn quick_promise(shape: Shape, empty: Cells, child: Child) -> i32 {
  rest = empty & ~child.enemy
  i32(
    6 * Int(child.enemy & empty & shape.corners != 0)
      - 8 * child.moves.count_ones()
      - 8 * (child.moves & grid.lone(rest)).count_ones()
      - 3 * (child.moves & shape.corners).count_ones()
      - 2 * (spread(child.enemy) & rest).count_ones()
  )
}

simd fn weigh_by_network(
  edit children: [Child],
  edit ahead: Lookahead,
  shape: Shape,
  parent: Child,
  bar: Bar,
) {
  claim are_alike(old children, children)

  judge(edit children, shape, parent)
  empty = shape.board & ~(parent.own | parent.enemy)
  depth = ((empty.count_ones() - lookahead_cells + 2) / 2).clamp(0, deepest_look)
  (target, odd) = (per_disc * bar + per_disc / 2, regions.odd(empty))
  last = ahead.positions + longest_look
  for at, edit child in children {
    if depth > 0 {
      budget = (last - ahead.positions) / (children.size - at)
      deeper = ahead.estimate(shape, child, depth, -target - window, window - target, budget)
      child.estimate = i32((3 * deeper + child.estimate) / 4)
    }

    child.promise = promise(child, empty, odd, target)
  }
}

// Rates a move by its estimate, for passing a bar. `empty` is the empty cells before the move.
pub fn promise_for(child: Child, empty: Cells, bar: Bar) -> i32 {
  promise(child, empty, regions.odd(empty), per_disc * bar + per_disc / 2)
}

// A lead counts for less once it's safe, and it's traded against the size of the tree.
inline fn promise(child: Child, empty: Cells, odd: Cells, target: Int) -> i32 {
  lead = -Int(child.estimate) - target
  value = 5 * lead + 7 * min(lead, 10 * per_disc) + 100 * Int(child.enemy & odd != 0)
  i32(value - tree_size(empty & ~child.enemy, child))
}

// 16 times the logarithm, to base 2, of one more than the index.
const logarithms: [u8; 16] = [0, 16, 25, 32, 37, 41, 45, 48, 51, 53, 55, 57, 59, 61, 63, 64]

// Rates the replies that the enemy has now, and those that it may have later.
inline fn tree_size(empty: Cells, child: Child) -> Int {
  frontier = spread(empty)
  (97 + 5 * empty.count_ones()) * Int(logarithms[min(child.moves.count_ones(), 15)])
    + 250 * (spread(child.enemy) & empty).count_ones()
    + 100 * ((frontier & child.enemy).count_ones() - (frontier & child.own).count_ones())
    - 30 * child.own.count_ones()
}

// Returns a bar near the position's margin, since one that's far from it takes many more probes.
pub simd fn first_bar(
  edit ahead: Lookahead,
  shape: Shape,
  own: Cells,
  enemy: Cells,
  budget: Int,
) -> Bar {
  empty = shape.board & ~(own | enemy)
  if empty.count_ones() < guessed_cells { return 0 }

  depth = ((empty.count_ones() - 8) / 2).clamp(1, deepest_look + 1)
  position = Child { own, enemy, moves: placements(own, enemy, empty) }
  guess = ahead.estimate(shape, position, depth, -beyond, beyond, budget)

  // A game that fills the board has a margin of the board's parity, so the bar goes between two.
  parity = shape.board.count_ones() % 2
  (2 * (guess - per_disc * parity).floor_div(2 * per_disc) + parity + 1).clamp(-64, 63)
}
