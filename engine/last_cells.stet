// Searches the last eight empty cells, where nearly all of a search's positions are.
//
// Each of the cells keeps one lane of a row, so a position makes and weighs all of its moves at
// once.
import ./grid { Cells, spread }
import ./last_three
import ./margins { Bar, Margin, final_margin, no_margin, opposite }
import ./pruning { Pruner }
import ./rays { Rays, placements }
import ./rows { Lane, Row, lanes_where, least, one_each, row }

pub const most_cells = 8

// With this few, weighing the moves costs more than it saves.
const few_cells = 5

// It's above the cost of any move.
const no_move: u64 = 1 << 16

// A disc for each of the cells, and the region that it was in at the start.
type Lanes { discs: Row, rays: Rays, regions: Row }

// Returns a bound on the margin of `own`, who is to move, with at most `most_cells` empty cells.
pub simd fn probe(edit pruner: Pruner, own: Cells, enemy: Cells, bar: Bar) -> Margin {
  empty = pruner.shape.board & ~(own | enemy)
  discs = one_each(empty)

  // Three steps nearly always cover a region, and a miss only changes the order of the moves.
  var regions = discs
  for _ in 0..3 { regions = row(k => spread(regions[k]) & empty) }
  Lanes { discs, rays: Rays.new(discs), regions }.probe(edit pruner, own, enemy, empty, bar)
}

inline fn Lanes.probe(
  self,
  edit pruner: Pruner,
  own: Cells,
  enemy: Cells,
  empty: Cells,
  bar: Bar,
) -> Margin {
  if empty.count_ones() > few_cells {
    @probe_remembered(edit pruner, own, enemy, empty, bar)
  } else {
    @probe_few(edit pruner, own, enemy, empty, bar)
  }
}

simd fn Lanes.probe_remembered(
  self,
  edit pruner: Pruner,
  own: Cells,
  enemy: Cells,
  empty: Cells,
  bar: Bar,
) -> Margin {
  pruner.positions += 1
  (low, high) = pruner.recent.get(own, enemy)
  if low > bar { return low }
  if high <= bar { return high }
  bound = @probe_weighed(edit pruner, own, enemy, empty, bar)
  pruner.recent.put(own, enemy, bound, bar)
  bound
}

// Starts with the move that leaves the fewest replies, and favors corners and odd regions.
inline fn Lanes.probe_weighed(
  self,
  edit pruner: Pruner,
  own: Cells,
  enemy: Cells,
  empty: Cells,
  bar: Bar,
) -> Margin {
  if pruner.cutoff(own, enemy, bar) is some(ceiling) { return ceiling }

  flipped = @flips(own, enemy, empty)
  var untried = lanes_where(k => flipped[k] != 0).count_ones()
  if untried == 0 { return @probe_pass(edit pruner, own, enemy, empty, bar) }

  corners = pruner.shape.corners
  (next_own, next_enemy) = (row(k => enemy ^ flipped[k]), row(k => own | flipped[k] | @discs[k]))
  var costs = row(k => {
    rest = empty ^ @discs[k]
    replies = placements(next_own[k], next_enemy[k], rest)
    cost = 4 * replies.count_ones()
      + 2 * (replies & corners).count_ones()
      + 2 * (replies & grid.lone(rest)).count_ones()
      + 2 * Int(@discs[k] & corners == 0)
      + 3 * Int(not @is_odd(k, empty))
    if flipped[k] != 0 { u64(8 * cost + k) } else { no_move }
  })

  var best = no_margin
  loop {
    cheapest = least(costs)
    lane = Int(cheapest % 8)
    rest = empty & ~next_enemy[lane]
    bound = -@probe(edit pruner, next_own[lane], next_enemy[lane], rest, opposite(bar))
    if bound > bar { return bound }
    best = max(best, bound)
    untried -= 1
    if untried == 0 { return best }
    costs = row(k => if costs[k] == cheapest { no_move } else { costs[k] })
  }
}

// The only order here is that odd regions go first.
simd fn Lanes.probe_few(
  self,
  edit pruner: Pruner,
  own: Cells,
  enemy: Cells,
  empty: Cells,
  bar: Bar,
) -> Margin {
  pruner.positions += 1
  if empty.count_ones() == few_cells and pruner.cutoff(own, enemy, bar) is some(ceiling) {
    return ceiling
  }

  flipped = @flips(own, enemy, empty)
  legal = lanes_where(k => flipped[k] != 0)
  if legal == 0 { return @probe_pass(edit pruner, own, enemy, empty, bar) }

  odd = lanes_where(k => @is_odd(k, empty))
  var untried = u64(legal & odd) | (u64(legal & ~odd) << 8), best = no_margin
  loop {
    lane = untried.trailing_zeros() % 8
    (next_own, next_enemy) = (enemy ^ flipped[lane], own | flipped[lane] | @discs[lane])
    rest = empty ^ @discs[lane]
    bound = if empty.count_ones() == 4 {
      pruner.positions += 1
      -last_three.probe(next_own, next_enemy, rest, opposite(bar))
    } else {
      -@probe_few(edit pruner, next_own, next_enemy, rest, opposite(bar))
    }

    if bound > bar { return bound }
    best = max(best, bound)
    untried &= untried - 1
    if untried == 0 { return best }
  }
}

inline fn Lanes.probe_pass(
  self,
  edit pruner: Pruner,
  own: Cells,
  enemy: Cells,
  empty: Cells,
  bar: Bar,
) -> Margin {
  flipped = @flips(enemy, own, empty)
  if lanes_where(k => flipped[k] != 0) == 0 { return final_margin(own, enemy) }
  -@probe(edit pruner, enemy, own, empty, opposite(bar))
}

// A lane whose cell has been filled gets no flips.
inline fn Lanes.flips(self, own: Cells, enemy: Cells, empty: Cells) -> Row {
  flipped = @rays.flips(own, enemy)
  row(k => if @discs[k] & empty != 0 { flipped[k] } else { 0 })
}

inline fn Lanes.is_odd(self, lane: Lane, empty: Cells) -> Bool {
  u64((@regions[lane] & empty).count_ones()) & 1 != 0
}
