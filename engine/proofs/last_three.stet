// Why the last three cells are searched by the rules.
part of last_three

spec fn takes_along(own: Cells, enemy: Cells, cell: Cell, axis: Axis, taken: Cells) -> Bool {
  opaque
  own & enemy != 0
    or taken & ~own == flipped_along(own & ~only(cell), enemy & ~only(cell), cell, axis)
}

proof fn table_has_the_rays(cell: Cell, axis: Axis) {
  claim rays_from[cell].ahead[axis] == grid.run_forward(only(cell), ~only(cell), axis) by {
    cases axis, cell
  }

  claim rays_from[cell].behind[axis] == grid.run_backward(only(cell), ~only(cell), axis) by {
    cases axis, cell
  }
}

proof fn rays_take_by_the_rules(own: Cells, enemy: Cells, cell: Cell, axis: Axis) {
  spec ahead = grid.run_forward(only(cell), ~only(cell), axis)
  spec behind = grid.run_backward(only(cell), ~only(cell), axis)
  claim takes_along(own, enemy, cell, axis, trapped(own, enemy, ahead, behind, steps[axis])) by {
    cases axis, cell
  }
}

proof fn axes_add_up(own: Cells, enemy: Cells, cell: Cell, a: Cells, b: Cells, c: Cells, d: Cells) {
  claim if takes_along(own, enemy, cell, 0, a)
      and takes_along(own, enemy, cell, 1, b)
      and takes_along(own, enemy, cell, 2, c)
      and takes_along(own, enemy, cell, 3, d) {
    takes(own, enemy, cell, (a | b) | (c | d))
  }
}
