// Searches the last eight empty cells, where nearly all of a search's positions are.
//
// Each of the cells keeps one lane of a row, so a position makes and weighs all of its moves at
// once.
part proofs/last_cells

import ./flips
import ./grid { Cells, first, has, only, spread }
import ./last_three
import ./margins { Bar, Margin, final_margin, no_margin, opposite }
import ./perfect { best_placing, is_bound, is_position, margin, placing }
import ./pruning { Pruner }
import ./rays { Rays, placements }
import ./rows { Lane, Row, is_spread, lanes_where, least, one_each, row }

pub const most_cells = 8

// With this few, weighing the moves costs more than it saves.
const few_cells = 5

// It's above the cost of any move.
const no_move: u64 = 1 << 16

// A disc for each of the cells, and the region that it was in at the start.
type Lanes { discs: Row, rays: Rays, regions: Row }

// `empty` is the position's empty cells, and each of them has a lane.
spec fn Lanes.fit(self, board: Cells, own: Cells, enemy: Cells, empty: Cells) -> Bool {
  is_position(board, own, enemy)
    and empty == board & ~(own | enemy)
    and @rays.discs == @discs
    and is_spread(@discs, empty)
}

// Returns a bound on the margin of `own`, who is to move, with at most `most_cells` empty cells.
pub simd fn probe(edit pruner: Pruner, own: Cells, enemy: Cells, bar: Bar) -> Margin {
  spec board = old pruner.shape.board
  proved require pruner.is_true(board),
    is_position(board, own, enemy),
    (board & ~(own | enemy)).count_ones() <= most_cells
  claim pruner.is_true(board), is_bound(margin(board, own, enemy), bar, result)

  empty = pruner.shape.board & ~(own | enemy)
  discs = one_each(empty)
  proof rows.eight_cells_fit(discs, empty)

  // Three steps nearly always cover a region, and a miss only changes the order of the moves.
  var regions = discs
  for _ in 0..3 { regions = row(k => spread(regions[k]) & empty) }
  Lanes { discs, rays: Rays.new(discs), regions }.probe(edit pruner, own, enemy, empty, bar)
}

inline fn Lanes.probe(
  self,
  edit pruner: Pruner,
  own: Cells,
  enemy: Cells,
  empty: Cells,
  bar: Bar,
) -> Margin {
  spec board = old pruner.shape.board
  proved require pruner.is_true(board), @fit(board, own, enemy, empty)
  claim pruner.is_true(board), is_bound(margin(board, own, enemy), bar, result)

  if empty.count_ones() > few_cells {
    @probe_remembered(edit pruner, own, enemy, empty, bar)
  } else {
    @probe_few(edit pruner, own, enemy, empty, bar)
  }
}

simd fn Lanes.probe_remembered(
  self,
  edit pruner: Pruner,
  own: Cells,
  enemy: Cells,
  empty: Cells,
  bar: Bar,
) -> Margin {
  spec board = old pruner.shape.board
  proved require pruner.is_true(board), @fit(board, own, enemy, empty)
  claim pruner.is_true(board), is_bound(margin(board, own, enemy), bar, result)

  pruner.positions += 1
  (low, high) = pruner.recent.get(own, enemy)
  if low > bar { return low }
  if high <= bar { return high }
  bound = @probe_weighed(edit pruner, own, enemy, empty, bar)
  pruner.recent.put(own, enemy, bound, bar)
  bound
}

// Starts with the move that leaves the fewest replies, and favors corners and odd regions.
inline fn Lanes.probe_weighed(
  self,
  edit pruner: Pruner,
  own: Cells,
  enemy: Cells,
  empty: Cells,
  bar: Bar,
) -> Margin {
  spec board = old pruner.shape.board
  proved require pruner.is_true(board), @fit(board, own, enemy, empty)
  claim pruner.is_true(board), is_bound(margin(board, own, enemy), bar, result)

  if pruner.cutoff(own, enemy, bar) is some(ceiling) { return ceiling }

  flipped = @flips(own, enemy, empty)
  proof lanes_have_the_moves(self, board, own, enemy, empty, flipped)
  var untried = lanes_where(k => flipped[k] != 0).count_ones()
  prove untried == count_other_than(flipped, 0)
  if untried == 0 { return @probe_pass(edit pruner, own, enemy, empty, bar) }

  corners = pruner.shape.corners
  (next_own, next_enemy) = (row(k => enemy ^ flipped[k]), row(k => own | flipped[k] | @discs[k]))
  var costs = row(k => {
    rest = empty ^ @discs[k]
    replies = placements(next_own[k], next_enemy[k], rest)
    cost = 4 * replies.count_ones()
      + 2 * (replies & corners).count_ones()
      + 2 * (replies & grid.lone(rest)).count_ones()
      + 2 * Int(@discs[k] & corners == 0)
      + 3 * Int(not @is_odd(k, empty))
    if flipped[k] != 0 { u64(8 * cost + k) } else { no_move }
  })

  var best = no_margin
  loop {
    invariant pruner.is_true(board),
      best <= bar,
      untried == count_other_than(costs, no_move),
      untried > 0
    invariant every k in 0..8 {
      if costs[k] == no_move {
        margin_of(@discs[k], board, own, enemy) <= best
      } else {
        costs[k] < no_move and costs[k] % 8 == k and flipped[k] != 0
      }
    }

    cheapest = least(costs)
    lane = Int(cheapest % 8)
    prove costs[lane] == cheapest and cheapest != no_move
    rest = empty & ~next_enemy[lane]
    proof lane_is_played(self, board, own, enemy, empty, lane)
    bound = -@probe(edit pruner, next_own[lane], next_enemy[lane], rest, opposite(bar))
    if bound > bar { return bound }
    best = max(best, bound)
    untried -= 1
    prove every k in 0..8 { (costs[k] == cheapest) == (k == lane) }
    proof if untried == 0 { no_lane_is_better(self, board, own, enemy, empty, best) }
    if untried == 0 { return best }
    costs = row(k => if costs[k] == cheapest { no_move } else { costs[k] })
  }
}

// The only order here is that odd regions go first.
simd fn Lanes.probe_few(
  self,
  edit pruner: Pruner,
  own: Cells,
  enemy: Cells,
  empty: Cells,
  bar: Bar,
) -> Margin {
  spec board = old pruner.shape.board
  proved require pruner.is_true(board), @fit(board, own, enemy, empty)
  claim pruner.is_true(board), is_bound(margin(board, own, enemy), bar, result)

  pruner.positions += 1
  if empty.count_ones() == few_cells and pruner.cutoff(own, enemy, bar) is some(ceiling) {
    return ceiling
  }

  flipped = @flips(own, enemy, empty)
  proof lanes_have_the_moves(self, board, own, enemy, empty, flipped)
  legal = lanes_where(k => flipped[k] != 0)
  if legal == 0 { return @probe_pass(edit pruner, own, enemy, empty, bar) }

  odd = lanes_where(k => @is_odd(k, empty))
  var untried = u64(legal & odd) | (u64(legal & ~odd) << 8), best = no_margin
  loop {
    invariant pruner.is_true(board), best <= bar, untried != 0, untried < 1 << 16
    invariant every k in 0..8 {
      if is_waiting(untried, k) {
        flipped[k] != 0
      } else {
        margin_of(@discs[k], board, own, enemy) <= best
      }
    }

    lane = untried.trailing_zeros() % 8
    proof next_lane_is_taken(untried)
    proof lane_is_played(self, board, own, enemy, empty, lane)
    (next_own, next_enemy) = (enemy ^ flipped[lane], own | flipped[lane] | @discs[lane])
    rest = empty ^ @discs[lane]
    bound = if empty.count_ones() == 4 {
      pruner.positions += 1
      -last_three.probe(next_own, next_enemy, rest, opposite(bar))
    } else {
      -@probe_few(edit pruner, next_own, next_enemy, rest, opposite(bar))
    }

    if bound > bar { return bound }
    best = max(best, bound)
    untried &= untried - 1
    proof if untried == 0 { no_lane_is_better(self, board, own, enemy, empty, best) }
    if untried == 0 { return best }
  }
}

inline fn Lanes.probe_pass(
  self,
  edit pruner: Pruner,
  own: Cells,
  enemy: Cells,
  empty: Cells,
  bar: Bar,
) -> Margin {
  spec board = old pruner.shape.board
  proved require pruner.is_true(board), @fit(board, own, enemy, empty)
  proved require best_placing(board, own, enemy, 64) == no_margin
  claim pruner.is_true(board), is_bound(margin(board, own, enemy), bar, result)

  flipped = @flips(enemy, own, empty)
  proof lanes_have_the_moves(self, board, enemy, own, empty, flipped)
  if lanes_where(k => flipped[k] != 0) == 0 { return final_margin(own, enemy) }
  -@probe(edit pruner, enemy, own, empty, opposite(bar))
}

// A lane whose cell has been filled gets no flips.
inline fn Lanes.flips(self, own: Cells, enemy: Cells, empty: Cells) -> Row {
  proved require own & enemy == 0,
    (own | enemy) & empty == 0,
    @rays.discs == @discs,
    is_spread(@discs, empty)
  claim every k in 0..8 { result[k] == flips_of(@discs[k], own, enemy, empty) }

  flipped = @rays.flips(own, enemy)
  prove every k in 0..8 {
    @discs[k] & empty == 0 or flipped[k] == flips_of(@discs[k], own, enemy, empty)
  } by {
    if @discs[k] & empty != 0 { lane_has_a_cell(@discs, own, enemy, empty, k) }
  }

  row(k => if @discs[k] & empty != 0 { flipped[k] } else { 0 })
}

inline fn Lanes.is_odd(self, lane: Lane, empty: Cells) -> Bool {
  u64((@regions[lane] & empty).count_ones()) & 1 != 0
}
