// Why a ray finds what `flips` does, one axis at a time.
part of rays

proof fn disc_is_found(cell: Cell) {
  claim grid.only(cell).leading_zeros() & 63 == 63 - cell
  claim (grid.only(cell).leading_zeros() & 63) ^ 63 == cell
}

proof fn axis_adds_its_flips(
  own: Cells,
  enemy: Cells,
  cell: Cell,
  axis: Axis,
  ahead: Cells,
  behind: Cells,
) {
  spec (through, step) = (enemy & flippable[axis], steps[axis])
  claim if is_free(own, enemy, cell) {
    (with_trapped(ahead, run_ahead(through, from_first[axis] <<% cell, step), own)
          | with_trapped(behind, run_behind(through, from_last[axis] >> (63 - cell), step), own))
        & enemy
      == ((ahead | behind) & enemy) | flipped_along(own, enemy, cell, axis)
  } by {
    cases axis, cell
  }
}

proof fn one_more_axis(own: Cells, enemy: Cells, cell: Cell, axis: Axis) {
  claim flipped_before(own, enemy, cell, axis + 1)
    == flipped_before(own, enemy, cell, axis) | flipped_along(own, enemy, cell, axis)
}
