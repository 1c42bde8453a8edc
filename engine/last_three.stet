// Searches the last three empty cells without leaving the vectors.
//
// A row here has two halves, for two different moves, and each half has a lane for each axis.
part proofs/last_three

import ./flips { flipped, flipped_along, is_empty }
import ./grid { Axis, Cell, Cells, first, has, only }
import ./margins { Bar, Margin, final_margin, no_margin, opposite }
import ./perfect { best_placing, is_bound, is_position, margin, placing }
import ./rays { trapped }
import ./rows { Row, lanes_where, row }

const steps: [rays.Step; 8] = [1, 8, 7, 9, 1, 8, 7, 9]

type Rays { ahead: [Cells; 4], behind: [Cells; 4] }

const rays_from: [Rays; 64] = build_rays()

fn build_rays() -> [Rays; 64] {
  var built = [Rays { ahead: [0; 4], behind: [0; 4] }; 64]
  for cell in 0..64 {
    disc = grid.only(cell)
    for axis in 0..4 {
      built[cell].ahead[axis] = grid.run_forward(disc, ~disc, axis)
      built[cell].behind[axis] = grid.run_backward(disc, ~disc, axis)
    }
  }

  built
}

// Returns a bound on the margin of `own`, who is to move. `empty` has to be three cells.
pub inline fn probe(own: Cells, enemy: Cells, empty: Cells, bar: Bar) -> Margin {
  proved require own & enemy == 0, (own | enemy) & empty == 0, empty.count_ones() == 3
  claim is_bound(margin(own | enemy | empty, own, enemy), bar, result)

  // A cell by itself is an odd region beside an even one, so it goes first.
  lone = grid.lone(empty)
  a = first(if lone != 0 { lone } else { empty })
  cells = (a, first(empty ^ only(a)), 63 - (empty ^ only(a)).leading_zeros())

  board = own | enemy | empty
  proof three_cells_are_found(own, enemy, empty, a)
  bound = place_any(board, own, enemy, cells, bar)
  if bound != no_margin { return bound }
  passed = place_any(board, enemy, own, cells, opposite(bar))
  if passed != no_margin { -passed } else { final_margin(own, enemy) }
}

// Tries the cells in order. It returns `no_margin` if none of them is legal.
inline fn place_any(
  board: Cells,
  own: Cells,
  enemy: Cells,
  cells: (Cell, Cell, Cell),
  bar: Bar,
) -> Margin {
  proved require has_left(board, own, enemy, cells.0, cells.1, cells.2),
    cells.0 != cells.1,
    cells.0 != cells.2,
    cells.1 != cells.2
  spec best_margin = best_placing(board, own, enemy, 64)
  claim (result == no_margin) == (best_margin == no_margin), is_bound(best_margin, bar, result)

  (a, b, c) = cells
  proof best_of_those_left(board, own, enemy, a, b, c)
  proof left_in_any_order(board, own, enemy, a, b, c)
  taken = taken_at([own; 8], [enemy; 8], a, b)
  legal = lanes_where(k => taken[k] & enemy != 0)
  proof taking_is_placing(board, own, enemy, a, b, c, taken[0])
  proof taking_is_placing(board, own, enemy, b, a, c, taken[4])
  prove (legal & 0x0f != 0) == (taken[0] & enemy != 0)
    and (legal & 0xf0 != 0) == (taken[4] & enemy != 0)
  var best = no_margin
  if legal & 0x0f != 0 {
    best = after(board, own | only(a), enemy, row(k => taken[k & 3]), (b, c), bar)
    if best > bar { return best }
  }

  if legal & 0xf0 != 0 {
    best = max(best, after(board, own | only(b), enemy, row(k => taken[k | 4]), (a, c), bar))
    if best > bar { return best }
  }

  last = taken_at([own; 8], [enemy; 8], c, c)
  proof taking_is_placing(board, own, enemy, c, a, b, last[0])
  proof taking_is_placing(board, own, enemy, c, a, b, last[4])
  if lanes_where(k => last[k] & enemy != 0) == 0 { return best }
  max(best, after(board, own | only(c), enemy, last, (a, b), bar))
}

// Returns a bound on the margin of `own`, once it has taken those discs and two cells are left.
inline fn after(
  board: Cells,
  own: Cells,
  enemy: Cells,
  taken: Row,
  cells: (Cell, Cell),
  bar: Bar,
) -> Margin {
  spec next_own = enemy & ~taken[0]
  spec next_enemy = own | taken[0]
  proved require every k in 0..8 {
    enemy & ~taken[k] == next_own and own | taken[k] == next_enemy
  }

  proved require has_left(board, next_own, next_enemy, cells.0, cells.1, cells.1),
    cells.0 != cells.1
  claim is_bound(-margin(board, next_own, next_enemy), bar, result)

  (mover, other) = (row(k => enemy & ~taken[k]), row(k => own | taken[k]))
  if place_either(board, mover, other, cells, opposite(bar)) is some(bound) { return -bound }
  place_either(board, other, mover, cells, bar) else final_margin(other[0], mover[0])
}

// Plays the last two cells in both orders at once. It returns none if `own` can play neither.
inline fn place_either(
  board: Cells,
  own: Row,
  enemy: Row,
  cells: (Cell, Cell),
  bar: Bar,
) -> Margin? {
  proved require every k in 0..8 { own[k] == own[0] and enemy[k] == enemy[0] }
  proved require has_left(board, own[0], enemy[0], cells.0, cells.1, cells.1), cells.0 != cells.1
  spec best_margin = best_placing(board, own[0], enemy[0], 64)
  claim (result is none) == (best_margin == no_margin)
  claim if result is some(bound) { is_bound(best_margin, bar, bound) }

  (a, b) = cells
  proof best_of_those_left(board, own[0], enemy[0], a, b, b)
  taken = taken_at(own, enemy, a, b)

  // `held` includes the last cell, which is harmless since a cell isn't on its own rays. So these
  // scores are the margin plus `offset`, and 0 is left for an illegal move.
  left = row(k => enemy[k] & ~taken[k])
  held = row(k => board ^ left[k])
  offset = board.count_ones() + 2
  lost = taken_at(left, held, b, a)
  proof two_cells_score(board, own[0], enemy[0], a, b, taken[0], lost[0])
  proof two_cells_score(board, own[0], enemy[0], b, a, taken[4], lost[4])
  scores =
    row(k => if left[k] != enemy[k] { 2 * u64((held[k] & ~lost[k]).count_ones()) } else { 0 })
  best = highest(scores)
  if best == 0 { return none }

  // If the enemy can't play the last cell, that score is too low, which seldom matters.
  stuck = lanes_where(k => (left[k] != enemy[k]) & (lost[k] & held[k] == 0))
  if (best - offset > bar) | (stuck == 0) { return best - offset }
  won = taken_at(held, left, b, a)
  proof last_cell_is_won(board, own[0], enemy[0], a, b, taken[0], won[0])
  proof last_cell_is_won(board, own[0], enemy[0], b, a, taken[4], won[4])
  gains =
    row(k => if won[k] & left[k] != 0 { 2 * u64((won[k] & left[k]).count_ones()) + 2 } else { 1 })
  highest(row(k => if (left[k] != enemy[k]) & (lost[k] & held[k] == 0) {
    scores[k] + gains[k]
  } else {
    scores[k]
  })) - offset
}

// Returns the discs that a move on `low` would trap in one half, and a move on `high` in the other,
// with the own discs that trap them.
inline fn taken_at(own: Row, enemy: Row, low: Cell, high: Cell) -> Row {
  claim if is_halved(own) and is_halved(enemy) {
    is_halved(result)
      and takes(own[0], enemy[0], low, result[0])
      and takes(own[4], enemy[4], high, result[4])
  }

  ahead = halves(rays_from[low].ahead, rays_from[high].ahead)
  behind = halves(rays_from[low].behind, rays_from[high].behind)
  by_axis = row(k => trapped(own[k], enemy[k], ahead[k], behind[k], steps[k]))
  prove every k in 0..8 {
    takes_along(own[k], enemy[k], if k < 4 { low } else { high }, k % 4, by_axis[k])
  } by {
    table_has_the_rays(if k < 4 { low } else { high }, k % 4)
    rays_take_by_the_rules(own[k], enemy[k], if k < 4 { low } else { high }, k % 4)
  }

  proof axes_add_up(own[0], enemy[0], low, by_axis[0], by_axis[1], by_axis[2], by_axis[3])
  proof axes_add_up(own[4], enemy[4], high, by_axis[4], by_axis[5], by_axis[6], by_axis[7])
  pairs = row(k => by_axis[k] | by_axis[k ^ 1])
  row(k => pairs[k] | pairs[k ^ 2])
}

// The lanes of each half are alike.
spec fn is_halved(words: Row) -> Bool {
  words[1] == words[0]
    and words[2] == words[0]
    and words[3] == words[0]
    and words[5] == words[4]
    and words[6] == words[4]
    and words[7] == words[4]
}

// `taken` has the enemy discs that the rules flip, and at most some own discs besides. Whatever is
// on the cell itself is ignored.
spec fn takes(own: Cells, enemy: Cells, cell: Cell, taken: Cells) -> Bool {
  opaque
  own & enemy != 0 or taken & ~own == flipped(own & ~only(cell), enemy & ~only(cell), cell)
}

// These cells are empty, and no others are.
spec fn has_left(board: Cells, own: Cells, enemy: Cells, a: Cell, b: Cell, c: Cell) -> Bool {
  is_position(board, own, enemy) and board & ~(own | enemy) == only(a) | only(b) | only(c)
}

inline fn highest(scores: Row) -> Int {
  claim result == max(scores[0], scores[4])

  Int(row(k => max(scores[k], scores[k ^ 4]))[0])
}

inline fn halves(low: [u64; 4], high: [u64; 4]) -> Row {
  claim every k in 0..8 {
    result[k] == if k < 4 { low[k] } else { high[k - 4] }
  }

  var words = [u64(0); 8]
  for axis in 0..4 { words[axis] = low[axis] }
  for axis in 0..4 { words[4 + axis] = high[axis] }
  words
}
