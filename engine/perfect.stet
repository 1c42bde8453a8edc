// The margin of perfect play, by plain minimax. Only claims use it.
import ./flips { flipped, is_empty }
import ./grid { Cell, Cells, has, only }
import ./margins { no_margin }
import ./rules

// The sides have no cell in common, and no disc is in a hole.
pub spec fn is_position(board: Cells, own: Cells, enemy: Cells) -> Bool {
  own & enemy == 0 and (own | enemy) & ~board == 0
}

// The final margin of `own`, who is to move, if both sides play their best.
pub spec fn margin(board: Cells, own: Cells, enemy: Cells) -> Int {
  opaque

  decreases (board & ~(own | enemy), 66)
  claim -64 <= result <= 64

  (placing, passing) = (best_placing(board, own, enemy, 64), best_placing(board, enemy, own, 64))
  if placing != no_margin { return placing }
  if passing != no_margin { -passing } else { own.count_ones() - enemy.count_ones() }
}

// The best margin that a placement on one of the first `count` cells leads to.
pub spec fn best_placing(board: Cells, own: Cells, enemy: Cells, count: Int) -> Int {
  opaque

  require 0 <= count <= 64
  decreases (board & ~(own | enemy), count + 1)
  claim no_margin <= result <= 64

  if count == 0 { return no_margin }
  max(best_placing(board, own, enemy, count - 1), placing(board, own, enemy, count - 1))
}

// The margin that a placement leads to, or `no_margin` if it's illegal.
pub spec fn placing(board: Cells, own: Cells, enemy: Cells, cell: Cell) -> Int {
  opaque

  decreases (board & ~(own | enemy), 0)
  claim no_margin <= result <= 64

  turned = flipped(own, enemy, cell)
  if not is_empty(board, own, enemy, cell) or turned == 0 { return no_margin }
  placing_fills_a_cell(board, own, enemy, cell, turned)
  -margin(board, enemy & ~turned, own | turned | only(cell))
}

pub proof fn placing_fills_a_cell(
  board: Cells,
  own: Cells,
  enemy: Cells,
  cell: Cell,
  turned: Cells,
) {
  require is_empty(board, own, enemy, cell), turned & ~enemy == 0

  spec (next_own, next_enemy) = (enemy & ~turned, own | turned | only(cell))
  claim is_position(board, next_own, next_enemy)
  claim board & ~(next_own | next_enemy) == board & ~(own | enemy) & ~only(cell)
  claim board & ~(next_own | next_enemy) < board & ~(own | enemy)
}

pub proof fn best_is_the_highest(board: Cells, own: Cells, enemy: Cells, count: Int) {
  require 0 <= count <= 64

  spec best = best_placing(board, own, enemy, count)
  claim every cell in 0..count { placing(board, own, enemy, cell) <= best }
  claim best == no_margin or any cell in 0..count { placing(board, own, enemy, cell) == best }

  if count > 0 { best_is_the_highest(board, own, enemy, count - 1) }
}

// No placement leads to more than this.
pub spec fn is_most(board: Cells, own: Cells, enemy: Cells, bound: Int) -> Bool {
  every cell in 0..64 { placing(board, own, enemy, cell) <= bound }
}

pub proof fn best_is_at_most(board: Cells, own: Cells, enemy: Cells, bound: Int) {
  require bound >= no_margin
  claim is_most(board, own, enemy, bound) == (best_placing(board, own, enemy, 64) <= bound)

  best_is_the_highest(board, own, enemy, 64)
}

// The set has the legal placements, and no other cell.
pub spec fn is_moves(board: Cells, own: Cells, enemy: Cells, moves: Cells) -> Bool {
  opaque
  every cell in 0..64 {
    has(moves, cell) == (placing(board, own, enemy, cell) != no_margin)
  }
}

pub proof fn placements_are_the_moves(board: Cells, own: Cells, enemy: Cells, moves: Cells) {
  require is_position(board, own, enemy)
  require every cell in 0..64 {
    has(moves, cell) == (has(board & ~(own | enemy), cell) and rules.traps_any(own, enemy, cell))
  }

  claim is_moves(board, own, enemy, moves)

  prove every cell in 0..64 {
    has(moves, cell) == (placing(board, own, enemy, cell) != no_margin)
  } by {
    prove flips.flips(own, enemy, cell) == flipped(own, enemy, cell)
  }
}

pub proof fn no_moves_means_no_placing(board: Cells, own: Cells, enemy: Cells, moves: Cells) {
  require is_moves(board, own, enemy, moves)
  claim (moves == 0) == (best_placing(board, own, enemy, 64) == no_margin)

  best_is_the_highest(board, own, enemy, 64)
}

// A probe's answer is true: see margins.stet.
pub spec fn is_bound(margin: Int, bar: Int, bound: Int) -> Bool {
  if bound > bar { margin >= bound } else { margin <= bound }
}

// A side that can place a disc has the margin of its best placement, and one that can't has to
// pass.
pub proof fn place_or_pass(board: Cells, own: Cells, enemy: Cells) {
  spec best = best_placing(board, own, enemy, 64)
  claim margin(board, own, enemy)
    == if best != no_margin {
      best
    } else if best_placing(board, enemy, own, 64) != no_margin {
      -margin(board, enemy, own)
    } else {
      own.count_ones() - enemy.count_ones()
    }
}

// What a placement on an empty cell leads to.
pub proof fn placing_on(board: Cells, own: Cells, enemy: Cells, cell: Cell) {
  require is_empty(board, own, enemy, cell)

  spec turned = flipped(own, enemy, cell)
  spec (next_own, next_enemy) = (enemy & ~turned, own | turned | only(cell))
  claim is_position(board, next_own, next_enemy)
  claim board & ~(next_own | next_enemy) == board & ~(own | enemy) & ~only(cell)
  claim placing(board, own, enemy, cell)
    == if turned == 0 { no_margin } else { -margin(board, next_own, next_enemy) }

  placing_fills_a_cell(board, own, enemy, cell, turned)
}
