// Plays the last two cells in both orders at once, with almost no branches to mispredict.
//
// Each half of a row stands for one order, and has a lane for each axis.
import ./grid { Cell, Cells, first }
import ./margins { Margin, final_margin }
import ./rays { trapped }
import ./rows { Row, row }

const steps: [rays.Step; 8] = [1, 8, 7, 9, 1, 8, 7, 9]

type Rays { ahead: [Cells; 4], behind: [Cells; 4] }

const rays_from: [Rays; 64] = build_rays()

fn build_rays() -> [Rays; 64] {
  var built = [Rays { ahead: [0; 4], behind: [0; 4] }; 64]
  for cell in 0..64 {
    disc = grid.only(cell)
    for axis in 0..4 {
      built[cell].ahead[axis] = grid.run_forward(disc, ~disc, axis)
      built[cell].behind[axis] = grid.run_backward(disc, ~disc, axis)
    }
  }

  built
}

// Returns the exact margin of `own`, who is to move. `empty` has to be two cells.
pub inline fn margin(own: Cells, enemy: Cells, empty: Cells) -> Margin {
  board = own | enemy | empty
  (a, b) = (first(empty), 63 - empty.leading_zeros())
  if best_share(board, own, enemy, a, b) is some(share) { return share - board.count_ones() }
  if best_share(board, enemy, own, a, b) is some(share) { return board.count_ones() - share }
  final_margin(own, enemy)
}

// Returns the most that `own` can end with, at 2 for a disc and 1 for a cell that stays empty, or
// none if it can't place a disc.
inline fn best_share(board: Cells, own: Cells, enemy: Cells, a: Cell, b: Cell) -> Int? {
  ahead = halves(rays_from[a].ahead, rays_from[b].ahead)
  behind = halves(rays_from[a].behind, rays_from[b].behind)
  taken = joined(row(k => trapped(own, enemy, ahead[k], behind[k], steps[k])))

  // `held` includes the last cell, which is harmless since a cell isn't on its own rays.
  left = row(k => enemy & ~taken[k])
  held = row(k => board ^ left[k])
  (last_ahead, last_behind) = (row(k => ahead[k ^ 4]), row(k => behind[k ^ 4]))
  lost = joined(row(k => trapped(left[k], held[k], last_ahead[k], last_behind[k], steps[k])))
  won = joined(row(k => trapped(held[k], left[k], last_ahead[k], last_behind[k], steps[k])))

  // These are 2 too high, which leaves 0 for an illegal move.
  shares = row(k => {
    (is_lost, is_won) = (lost[k] & held[k] != 0, won[k] & left[k] != 0)
    kept = if is_lost { held[k] & ~lost[k] } else { held[k] | won[k] }
    last_share: u64 = if is_lost { 0 } else if is_won { 2 } else { 1 }
    if taken[k] & enemy != 0 { 2 * u64(kept.count_ones()) + last_share } else { 0 }
  })

  best = row(k => max(shares[k], shares[k ^ 4]))[0]
  if best == 0 { none } else { Int(best) - 2 }
}

inline fn halves(low: [u64; 4], high: [u64; 4]) -> Row {
  var words = [u64(0); 8]
  for axis in 0..4 { words[axis] = low[axis] }
  for axis in 0..4 { words[4 + axis] = high[axis] }
  words
}

// Gives each lane all the cells of its half.
inline fn joined(words: Row) -> Row {
  pairs = row(k => words[k] | words[k ^ 1])
  row(k => pairs[k] | pairs[k ^ 2])
}
