// Why `push_all` makes every legal placement, and why the order of the children doesn't matter.
part of children

pub proof fn placements_are_the_moves(board: Cells, own: Cells, enemy: Cells) {
  require is_position(board, own, enemy)

  spec empty = board & ~(own | enemy)
  claim is_moves(board, own, enemy, placements(own, enemy, empty))

  rays.placements_follow_the_rules(own, enemy, empty)
  perfect.placements_are_the_moves(board, own, enemy, placements(own, enemy, empty))
}

spec fn has_best_cell(board: Cells, parent: Child, cells: Cells) -> Bool {
  any cell in 0..64 {
    has(cells, cell) and placing(board, parent.own, parent.enemy, cell) == parent.margin(board)
  }
}

spec fn are_made_or_waiting(board: Cells, parent: Child, made: [Child], waiting: Cells) -> Bool {
  opaque
  waiting & ~parent.moves == 0
    and (every child in made { parent.leads_to(board, child) })
    and (has_best_cell(board, parent, waiting)
      or any child in made { -child.margin(board) == parent.margin(board) })
}

proof fn all_are_waiting(board: Cells, parent: Child) {
  require parent.is_on(board), parent.moves != 0
  claim are_made_or_waiting(board, parent, [], parent.moves)

  perfect.no_moves_means_no_placing(board, parent.own, parent.enemy, parent.moves)
  perfect.place_or_pass(board, parent.own, parent.enemy)
  perfect.best_is_the_highest(board, parent.own, parent.enemy, 64)
}

proof fn next_is_free(board: Cells, parent: Child, made: [Child], waiting: Cells) {
  require parent.is_on(board), are_made_or_waiting(board, parent, made, waiting), waiting != 0

  spec cell = first(waiting)
  claim lowest(waiting) == only(cell), has(waiting, cell), has(parent.moves, cell)
  claim flips.is_free(parent.own, parent.enemy, cell),
    flips.is_empty(board, parent.own, parent.enemy, cell)
  claim placing(board, parent.own, parent.enemy, cell) != no_margin

  prove placing(board, parent.own, parent.enemy, cell) != no_margin
}

proof fn moves_are_empty(board: Cells, parent: Child) {
  require parent.is_on(board)
  claim parent.moves & (parent.own | parent.enemy) == 0
}

proof fn disc_shows_its_move(board: Cells, parent: Child, disc: Cells, turned: Cells) {
  spec (own, enemy) = (parent.own, parent.enemy)

  require is_position(board, own, enemy),
    parent.moves & (own | enemy) == 0,
    turned & ~enemy == 0,
    disc & ~(parent.moves & board) == 0

  claim (own | turned | disc) & parent.moves == disc, enemy ^ turned == enemy & ~turned
  claim board ^ (own | enemy | disc) == board & ~((enemy ^ turned) | (own | turned | disc))
}

proof fn one_more_is_made(
  board: Cells,
  parent: Child,
  made: [Child],
  waiting: Cells,
  child: Child,
) {
  require parent.is_on(board), are_made_or_waiting(board, parent, made, waiting), waiting != 0

  spec (own, enemy, cell) = (parent.own, parent.enemy, first(waiting))
  spec turned = flips.flipped(own, enemy, cell)

  require child.own == enemy ^ turned, child.enemy == own | turned | only(cell)
  require child.moves == placements(child.own, child.enemy, board ^ (own | enemy | only(cell)))

  claim are_made_or_waiting(board, parent, made + [child], waiting ^ only(cell))

  next_is_free(board, parent, made, waiting)
  moves_are_empty(board, parent)
  disc_shows_its_move(board, parent, only(cell), turned)
  perfect.placing_on(board, own, enemy, cell)
  perfect.best_is_the_highest(board, own, enemy, 64)
  placements_are_the_moves(board, child.own, child.enemy)
  prove first(only(cell)) == cell and only(cell) != 0
  prove parent.leads_to(board, child)
  prove every other in 0..64 {
    other == cell or has(waiting ^ only(cell), other) == has(waiting, other)
  }

  prove (waiting ^ only(cell)) & ~parent.moves == 0
}

pub proof fn Child.alike_children_do(self, board: Cells, before: [Child], after: [Child]) {
  require @has_children(board, before), are_alike(before, after)
  claim @has_children(board, after)
}

pub proof fn Child.any_order_does(self, board: Cells, before: [Child], after: [Child]) {
  require @has_children(board, before), is_permutation(after, before)
  claim @has_children(board, after)
}

pub proof fn Child.passing_is_the_move(self, board: Cells, replies: Cells) {
  require @is_on(board), @moves == 0, is_moves(board, @enemy, @own, replies)
  claim if replies == 0 {
    @margin(board) == @own.count_ones() - @enemy.count_ones()
  } else {
    @has_children(board, [Child { own: @enemy, enemy: @own, moves: replies }])
  }

  perfect.no_moves_means_no_placing(board, @enemy, @own, replies)
  perfect.place_or_pass(board, @own, @enemy)
}
