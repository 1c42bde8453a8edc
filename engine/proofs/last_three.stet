// Why the last three cells are searched by the rules.
part of last_three

spec fn takes_along(own: Cells, enemy: Cells, cell: Cell, axis: Axis, taken: Cells) -> Bool {
  opaque
  own & enemy != 0
    or taken & ~own == flipped_along(own & ~only(cell), enemy & ~only(cell), cell, axis)
}

proof fn table_has_the_rays(cell: Cell, axis: Axis) {
  claim rays_from[cell].ahead[axis] == grid.run_forward(only(cell), ~only(cell), axis)

  claim rays_from[cell].behind[axis] == grid.run_backward(only(cell), ~only(cell), axis)
}

proof fn rays_take_by_the_rules(own: Cells, enemy: Cells, cell: Cell, axis: Axis) {
  spec ahead = grid.run_forward(only(cell), ~only(cell), axis)
  spec behind = grid.run_backward(only(cell), ~only(cell), axis)
  claim takes_along(own, enemy, cell, axis, trapped(own, enemy, ahead, behind, steps[axis])) by {
    cases axis, cell
  }
}

proof fn axes_add_up(own: Cells, enemy: Cells, cell: Cell, a: Cells, b: Cells, c: Cells, d: Cells) {
  claim if takes_along(own, enemy, cell, 0, a)
      and takes_along(own, enemy, cell, 1, b)
      and takes_along(own, enemy, cell, 2, c)
      and takes_along(own, enemy, cell, 3, d) {
    takes(own, enemy, cell, (a | b) | (c | d))
  }

  grid.masks_spread(a, b, c, d, ~own)
}

proof fn three_cells_are_found(own: Cells, enemy: Cells, empty: Cells, a: Cell) {
  require own & enemy == 0, (own | enemy) & empty == 0, empty.count_ones() == 3, has(empty, a)

  spec rest = empty ^ only(a)
  spec (b, c) = (first(rest), 63 - rest.leading_zeros())
  claim rest != 0
    and a != b
    and a != c
    and b != c
    and has_left(own | enemy | empty, own, enemy, a, b, c)
    and has_left(own | enemy | empty, enemy, own, a, b, c)

  grid.one_fewer(empty, a)
  two_cells_are_found(rest)
  any_order(only(a), only(b), only(c))
  prove (own | enemy | empty) & ~(own | enemy) == empty
}

proof fn two_cells_are_found(cells: Cells) {
  require cells.count_ones() == 2

  spec (b, c) = (first(cells), 63 - cells.leading_zeros())
  claim cells != 0 and b != c and cells == only(b) | only(c)

  prove has(cells, b) and has(cells, c)
  prove b != c by bits
  grid.one_fewer(cells, b)
  prove has(cells ^ only(b), c)
  grid.one_fewer(cells ^ only(b), c)
  prove cells ^ only(b) ^ only(c) == 0
}

proof fn left_in_any_order(board: Cells, own: Cells, enemy: Cells, a: Cell, b: Cell, c: Cell) {
  require has_left(board, own, enemy, a, b, c)
  claim has_left(board, own, enemy, b, a, c), has_left(board, own, enemy, c, a, b)

  any_order(only(a), only(b), only(c))
}

proof fn any_order(a: Cells, b: Cells, c: Cells) {
  claim a | b | c == a | (b | c), a | b | c == b | a | c, a | b | c == c | a | b
}

proof fn best_of_those_left(board: Cells, own: Cells, enemy: Cells, a: Cell, b: Cell, c: Cell) {
  require has_left(board, own, enemy, a, b, c)
  claim best_placing(board, own, enemy, 64) == max(
    max(placing(board, own, enemy, a), placing(board, own, enemy, b)),
    placing(board, own, enemy, c),
  )

  perfect.best_is_the_highest(board, own, enemy, 64)
}

proof fn only_those_are_left(empty: Cells, a: Cell, b: Cell, c: Cell, cell: Cell) {
  require empty == only(a) | only(b) | only(c)
  claim has(empty, cell) == (cell == a or cell == b or cell == c)
}

proof fn one_is_filled(a: Cell, b: Cell, c: Cell) {
  require a != b, a != c
  claim (only(a) | only(b) | only(c)) & ~only(a) == only(b) | only(c) | only(c)
}

proof fn taking_is_placing(
  board: Cells,
  own: Cells,
  enemy: Cells,
  a: Cell,
  b: Cell,
  c: Cell,
  taken: Cells,
) {
  require has_left(board, own, enemy, a, b, c), a != b, a != c, takes(own, enemy, a, taken)

  spec (next_own, next_enemy) = (enemy & ~taken, own | only(a) | taken)
  claim taken & enemy == flipped(own, enemy, a), (next_own == enemy) == (taken & enemy == 0)
  claim next_own == enemy & ~flipped(own, enemy, a),
    next_enemy == own | flipped(own, enemy, a) | only(a)
  claim has_left(board, next_own, next_enemy, b, c, c)
  claim placing(board, own, enemy, a)
    == if taken & enemy == 0 { no_margin } else { -margin(board, next_own, next_enemy) }

  only_those_are_left(board & ~(own | enemy), a, b, c, a)
  prove own & ~only(a) == own and enemy & ~only(a) == enemy
  taken_is_flipped(own, enemy, only(a), taken, flipped(own, enemy, a))
  perfect.placing_on(board, own, enemy, a)
  one_is_filled(a, b, c)
}

proof fn taken_is_flipped(own: Cells, enemy: Cells, disc: Cells, taken: Cells, turned: Cells) {
  require own & enemy == 0, taken & ~own == turned, turned & ~enemy == 0
  claim (enemy & ~taken == enemy) == (turned == 0)
  claim taken & enemy == turned,
    enemy & ~taken == enemy & ~turned,
    own | disc | taken == own | turned | disc
}

// Filling the last cell ends the game.
proof fn last_placement(board: Cells, own: Cells, enemy: Cells, cell: Cell) {
  require has_left(board, own, enemy, cell, cell, cell)

  spec turned = flipped(own, enemy, cell)
  claim best_placing(board, own, enemy, 64)
    == if turned == 0 {
      no_margin
    } else {
      own.count_ones() - enemy.count_ones() + 2 * turned.count_ones() + 1
    }

  (next_own, next_enemy) = (enemy & ~turned, own | turned | only(cell))
  only_those_are_left(board & ~(own | enemy), cell, cell, cell, cell)
  best_of_those_left(board, own, enemy, cell, cell, cell)
  perfect.placing_on(board, own, enemy, cell)
  full_board_is_over(board, next_own, next_enemy)
  full_board_is_over(board, next_enemy, next_own)
  perfect.place_or_pass(board, next_own, next_enemy)
  grid.counts_add_up(enemy, next_own, turned)
  grid.counts_add_up(own | turned, own, turned)
  grid.counts_add_up(next_enemy, own | turned, only(cell))
}

proof fn full_board_is_over(board: Cells, own: Cells, enemy: Cells) {
  require board & ~(own | enemy) == 0
  claim best_placing(board, own, enemy, 64) == no_margin

  perfect.best_is_the_highest(board, own, enemy, 64)
}

// What the mover gains over its score if the enemy can't play the last cell.
spec fn gain(left: Cells, held: Cells, last: Cell) -> Int {
  opaque

  claim result > 0

  won = flipped(held & ~only(last), left, last)
  if won != 0 { 2 * won.count_ones() + 2 } else { 1 }
}

// Ties a half's score in `place_either` to the margin of playing `cell` and then `last`.
proof fn two_cells_score(
  board: Cells,
  own: Cells,
  enemy: Cells,
  cell: Cell,
  last: Cell,
  taken: Cells,
  lost: Cells,
) {
  spec left = enemy & ~taken
  spec held = board ^ left
  spec score = 2 * (held & ~lost).count_ones()

  require has_left(board, own, enemy, cell, last, last), cell != last
  require takes(own, enemy, cell, taken), takes(left, held, last, lost)

  claim score > 0, (left == enemy) == (placing(board, own, enemy, cell) == no_margin)
  claim left == enemy
    or placing(board, own, enemy, cell)
      == score
        - (board.count_ones() + 2)
        + if lost & held == 0 { gain(left, held, last) } else { 0 }

  mine = own | only(cell) | taken
  taking_is_placing(board, own, enemy, cell, last, last, taken)
  held_has_the_last_cell(board, left, mine, last)
  turned = flipped(left, mine, last)
  lost_discs_are_counted(left, mine, only(last), lost, turned)
  last_placement(board, left, mine, last)
  last_placement(board, mine, left, last)
  perfect.place_or_pass(board, left, mine)
  perfect.place_or_pass(board, mine, left)
}

proof fn held_has_the_last_cell(board: Cells, left: Cells, mine: Cells, last: Cell) {
  require has_left(board, left, mine, last, last, last)

  spec held = board ^ left
  claim held == mine | only(last),
    held & ~only(last) == mine,
    left & ~only(last) == left,
    left & held == 0,
    mine & only(last) == 0
  claim only(last).count_ones() == 1
  claim board.count_ones() == left.count_ones() + mine.count_ones() + 1

  grid.counts_add_up(board, left, held)
  grid.counts_add_up(held, mine, only(last))
}

proof fn lost_discs_are_counted(left: Cells, mine: Cells, last: Cells, lost: Cells, turned: Cells) {
  spec held = mine | last

  require left & held == 0, mine & last == 0, lost & ~left == turned, turned & ~mine == 0

  claim lost & held == turned
  claim (held & ~lost).count_ones() == mine.count_ones() + last.count_ones() - turned.count_ones()
  claim turned.count_ones() <= mine.count_ones(), turned != 0 or turned.count_ones() == 0
}

proof fn last_cell_is_won(
  board: Cells,
  own: Cells,
  enemy: Cells,
  cell: Cell,
  last: Cell,
  taken: Cells,
  won: Cells,
) {
  spec left = enemy & ~taken
  spec held = board ^ left

  require has_left(board, own, enemy, cell, last, last), cell != last
  require takes(own, enemy, cell, taken), takes(held, left, last, won)

  claim gain(left, held, last)
    == if won & left != 0 { 2 * (won & left).count_ones() + 2 } else { 1 }

  taking_is_placing(board, own, enemy, cell, last, last, taken)
  held_has_the_last_cell(board, left, own | only(cell) | taken, last)
  turned = flipped(held & ~only(last), left, last)
  taken_is_flipped(held, left, 0, won, turned)
}
