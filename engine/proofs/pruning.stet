// Why permanent discs bound the margin of perfect play, by induction on the empty cells.
part of pruning

pub proof fn kept_discs_bound_the_margin(
  shape: Shape,
  own: Cells,
  enemy: Cells,
  own_kept: Cells,
  enemy_kept: Cells,
) {
  spec board = shape.board

  require is_position(board, own, enemy)
  require own_kept == 0 or shape.secures(own, enemy, own_kept),
    enemy_kept == 0 or shape.secures(enemy, own, enemy_kept)
  decreases (board & ~(own | enemy), 2)

  claim -margin_ceiling(board, own_kept)
    <= perfect.margin(board, own, enemy)
    <= margin_ceiling(board, enemy_kept)

  prove every cell in 0..64 {
    is_between(board, perfect.placing(board, own, enemy, cell), own_kept, enemy_kept)
  } by {
    kept_discs_bound_a_placement(shape, own, enemy, own_kept, enemy_kept, cell)
  }

  prove every cell in 0..64 {
    is_between(board, perfect.placing(board, enemy, own, cell), enemy_kept, own_kept)
  } by {
    kept_discs_bound_a_placement(shape, enemy, own, enemy_kept, own_kept, cell)
  }

  perfect.best_is_the_highest(board, own, enemy, 64)
  perfect.best_is_the_highest(board, enemy, own, 64)
  if own_kept != 0 { shape.secured_discs_are_held(own, enemy, own_kept) }
  if enemy_kept != 0 { shape.secured_discs_are_held(enemy, own, enemy_kept) }
  margins.ceiling_holds(board, enemy_kept, own, enemy)
  margins.ceiling_holds(board, own_kept, enemy, own)
}

spec fn is_between(board: Cells, margin: Int, own_kept: Cells, enemy_kept: Cells) -> Bool {
  margin == no_margin
    or -margin_ceiling(board, own_kept) <= margin <= margin_ceiling(board, enemy_kept)
}

proof fn kept_discs_bound_a_placement(
  shape: Shape,
  own: Cells,
  enemy: Cells,
  own_kept: Cells,
  enemy_kept: Cells,
  cell: Cell,
) {
  spec board = shape.board

  require own_kept == 0 or shape.secures(own, enemy, own_kept),
    enemy_kept == 0 or shape.secures(enemy, own, enemy_kept)
  decreases (board & ~(own | enemy), 1)

  claim is_between(board, perfect.placing(board, own, enemy, cell), own_kept, enemy_kept)

  if is_empty(board, own, enemy, cell) {
    turned = flipped(own, enemy, cell)
    perfect.placing_fills_a_cell(board, own, enemy, cell, turned)
    shape.secured_discs_stay(own, enemy, cell, own_kept, enemy_kept)
    kept_discs_bound_the_margin(
      shape,
      enemy & ~turned,
      own | turned | only(cell),
      enemy_kept,
      own_kept,
    )
  }
}
