// Why a game is the same on just the cells that it can reach, by induction on the empty cells.
part of reach

// These hide the shifts from proofs that don't need to see them.
spec fn gained(own: Cells, enemy: Cells, empty: Cells) -> Cells {
  opaque
  gained_along(own, enemy, empty, 0)
    | gained_along(own, enemy, empty, 1)
    | gained_along(own, enemy, empty, 2)
    | gained_along(own, enemy, empty, 3)
}

spec fn gained_along(own: Cells, enemy: Cells, empty: Cells, axis: Axis) -> Cells {
  opaque

  claim every cell in 0..64 { not has(result, cell) or has(enemy | empty, cell) } by bits

  gains_along(own, enemy, empty, axis)
}

proof fn gains_are_on_the_board(own: Cells, enemy: Cells, empty: Cells) {
  spec most = gained(own, enemy, empty)
  claim most & ~(enemy | empty) == 0

  grid.apart_by_cells(most, ~(enemy | empty))
}

pub proof fn Reach.keeps_the_margin(self, board: Cells, own: Cells, enemy: Cells) {
  require @covers(board, own, enemy)
  decreases (board & ~(own | enemy), 2)

  claim is_position(@cells(), own, enemy)
  claim margin(@cells(), own, enemy) == margin(board, own, enemy)
  claim every cell in 0..64 {
    placing(@cells(), own, enemy, cell) == placing(board, own, enemy, cell)
  }

  prove every cell in 0..64 {
    placing(@cells(), own, enemy, cell) == placing(board, own, enemy, cell)
      and placing(@cells(), enemy, own, cell) == placing(board, enemy, own, cell)
  } by {
    @keeps_a_placing(board, own, enemy, cell)  // This is for a move.
    @keeps_a_placing(board, enemy, own, cell)  // This is for the reply to a pass.
  }

  perfect.best_is_the_highest(board, own, enemy, 64)
  perfect.best_is_the_highest(board, enemy, own, 64)
  perfect.best_is_the_highest(@cells(), own, enemy, 64)
  perfect.best_is_the_highest(@cells(), enemy, own, 64)
}

proof fn Reach.keeps_a_placing(self, board: Cells, own: Cells, enemy: Cells, cell: Cell) {
  require @covers(board, own, enemy)
  decreases (board & ~(own | enemy), 1)

  claim placing(@cells(), own, enemy, cell) == placing(board, own, enemy, cell)

  turned = flipped(own, enemy, cell)
  if is_empty(board, own, enemy, cell) and turned != 0 {
    perfect.placing_fills_a_cell(board, own, enemy, cell, turned)
    @covers_a_placement(board, own, enemy, cell)
    @keeps_the_margin(board, enemy & ~turned, own | turned | only(cell))
  }
}

pub proof fn Reach.covers_a_placement(self, board: Cells, own: Cells, enemy: Cells, cell: Cell) {
  spec turned = flipped(own, enemy, cell)

  require @covers(board, own, enemy), is_empty(board, own, enemy, cell), turned != 0

  claim is_empty(@cells(), own, enemy, cell)
  claim @covers(board, enemy & ~turned, own | turned | only(cell))

  if @holds(board, own, enemy) {
    placement_is_gained(own, enemy, cell, @black, @white, @empty)
    @holds_after(board, own, enemy, cell, turned, gained(@black, @white, @empty))
  } else {
    placement_is_gained(own, enemy, cell, @white, @black, @empty)
    Reach { black: @white, white: @black, empty: @empty }.holds_after(
      board,
      own,
      enemy,
      cell,
      turned,
      gained(@white, @black, @empty),
    )
  }
}

proof fn Reach.holds_after(
  self,
  board: Cells,
  own: Cells,
  enemy: Cells,
  cell: Cell,
  turned: Cells,
  most: Cells,
) {
  require @holds(board, own, enemy), is_empty(board, own, enemy, cell), turned & ~enemy == 0
  require (turned | only(cell)) & ~most == 0, most & ~@black == 0
  claim is_empty(@cells(), own, enemy, cell)
  claim @holds(board, own | turned | only(cell), enemy & ~turned)
}

proof fn Reach.holds_with_more(
  self,
  board: Cells,
  black: Cells,
  white: Cells,
  more_black: Cells,
  more_white: Cells,
) {
  require more_black & ~(@white | @empty) == 0, more_white & ~(@black | @empty) == 0
  claim if @holds(board, black, white) {
    Reach { ..self, black: @black | more_black, white: @white | more_white }.holds(
      board, black, white,
    )
  }
}

proof fn placement_is_gained(
  own: Cells,
  enemy: Cells,
  cell: Cell,
  own_most: Cells,
  enemy_most: Cells,
  empty: Cells,
) {
  spec turned = flipped(own, enemy, cell)

  require flips.is_free(own, enemy, cell), has(empty, cell), turned != 0
  require (own & ~own_most) | (enemy & ~enemy_most) == 0

  claim (turned | only(cell)) & ~gained(own_most, enemy_most, empty) == 0

  line_is_gained(own, enemy, cell, own_most, enemy_most, empty, 0)
  line_is_gained(own, enemy, cell, own_most, enemy_most, empty, 1)
  line_is_gained(own, enemy, cell, own_most, enemy_most, empty, 2)
  line_is_gained(own, enemy, cell, own_most, enemy_most, empty, 3)
  unfold flipped(own, enemy, cell)
  lines_add_up(
    only(cell),
    [
      flipped_along(own, enemy, cell, 0),
      flipped_along(own, enemy, cell, 1),
      flipped_along(own, enemy, cell, 2),
      flipped_along(own, enemy, cell, 3),
    ],
    [
      gained_along(own_most, enemy_most, empty, 0),
      gained_along(own_most, enemy_most, empty, 1),
      gained_along(own_most, enemy_most, empty, 2),
      gained_along(own_most, enemy_most, empty, 3),
    ],
  )
}

proof fn lines_add_up(disc: Cells, turned: [Cells; 4], most: [Cells; 4]) {
  spec all = turned[0] | turned[1] | turned[2] | turned[3]

  require every axis in 0..4 {
    turned[axis] == 0 or (turned[axis] | disc) & ~most[axis] == 0
  }

  claim all == 0 or (all | disc) & ~(most[0] | most[1] | most[2] | most[3]) == 0
}

proof fn line_is_gained(
  own: Cells,
  enemy: Cells,
  cell: Cell,
  own_most: Cells,
  enemy_most: Cells,
  empty: Cells,
  axis: Axis,
) {
  spec turned = flipped_along(own, enemy, cell, axis)
  spec most = gained_along(own_most, enemy_most, empty, axis)

  require flips.is_free(own, enemy, cell), has(empty, cell)
  require (own & ~own_most) | (enemy & ~enemy_most) == 0

  claim turned == 0 or (turned | only(cell)) & ~most == 0

  prove every other in 0..64 { not has(turned, other) or has(most, other) } by bits
  prove every other in 0..64 { not has(turned, other) or has(most, cell) } by bits
  cells_are_gained(turned, cell, most)
}

proof fn cells_are_gained(turned: Cells, cell: Cell, most: Cells) {
  require every other in 0..64 {
    not has(turned, other) or (has(most, other) and has(most, cell))
  }

  claim turned == 0 or (turned | only(cell)) & ~most == 0
}
