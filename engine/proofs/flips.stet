// Which discs a placement can flip along an axis.
part of flips

// Along the axis, each flipped disc is between two that the mover ends up with.
pub proof fn flips_are_flanked(own: Cells, enemy: Cells, cell: Cell, axis: Axis) {
  spec turned = flipped_along(own, enemy, cell, axis)
  spec held = own | turned | only(cell)
  claim if is_free(own, enemy, cell) {
    every other in 0..64 {
      not grid.has(turned, other)
        or (grid.has(forward(held, axis), other) and grid.has(backward(held, axis), other))
    }
  } by bits
}

// So one that has a hole or an edge beside it along an axis doesn't flip along that axis.
pub proof fn walled_discs_stay(board: Cells, own: Cells, enemy: Cells, cell: Cell, axis: Axis) {
  require is_empty(board, own, enemy, cell)
  claim flipped_along(own, enemy, cell, axis) & grid.walled(board, axis) == 0

  turned = flipped_along(own, enemy, cell, axis)
  flips_are_flanked(own, enemy, cell, axis)
  flanked_is_not_walled(board, own | turned | only(cell), turned, axis)
}

proof fn flanked_is_not_walled(board: Cells, held: Cells, turned: Cells, axis: Axis) {
  require held & ~board == 0
  require every other in 0..64 {
    not grid.has(turned, other)
      or (grid.has(forward(held, axis), other) and grid.has(backward(held, axis), other))
  }

  claim turned & grid.walled(board, axis) == 0
}

// The flips are those of the four axes together.
pub proof fn flipped_cell_by_cell(own: Cells, enemy: Cells, cell: Cell, other: Cell) {
  spec turned = flipped(own, enemy, cell)
  claim grid.has(turned, other)
    == any axis in 0..4 { grid.has(flipped_along(own, enemy, cell, axis), other) }
  claim every axis in 0..4 { flipped_along(own, enemy, cell, axis) & ~turned == 0 }

  unfold flipped(own, enemy, cell)
  grid.union_of_four(
    flipped_along(own, enemy, cell, 0),
    flipped_along(own, enemy, cell, 1),
    flipped_along(own, enemy, cell, 2),
    flipped_along(own, enemy, cell, 3),
    other,
  )
}
