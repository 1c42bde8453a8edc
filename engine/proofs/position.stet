// Puts together the permanent discs of the two sides.
part of position

proof fn placing_keeps_permanent_discs(position: Position, next: Position, cell: Cell) {
  spec (own, enemy) = (position.discs(position.turn), position.discs(position.turn.other()))
  spec turned = flips.flipped(own, enemy, cell)

  require grid.has(position.empty(), cell), next.board == position.board
  require next.discs(position.turn) == own | turned | grid.only(cell),
    next.discs(position.turn.other()) == enemy & ~turned

  claim position.permanent() & ((position.black ^ next.black) | ~next.permanent()) == 0

  shape = Shape.new(position.board)
  shape.permanent_discs_stay(own, enemy, cell)
  (black, white) = (
    shape.permanent(position.black, position.white),
    shape.permanent(position.white, position.black),
  )
  (next_black, next_white) =
    (shape.permanent(next.black, next.white), shape.permanent(next.white, next.black))
  prove position.permanent() == black | white and next.permanent() == next_black | next_white
  both_sides_keep(position, next, black, white, next_black, next_white)
}

proof fn both_sides_keep(
  position: Position,
  next: Position,
  black: Cells,
  white: Cells,
  next_black: Cells,
  next_white: Cells,
) {
  require black & ~(position.black & next.black & next_black) == 0
  require white & ~(position.white & next.white & next_white) == 0
  claim (black | white) & ((position.black ^ next.black) | ~(next_black | next_white)) == 0
}

pub proof fn Position.placements_are_the_moves(self, side: Side) {
  spec (own, enemy) = (@discs(side), @discs(side.other()))
  claim perfect.is_moves(@board, own, enemy, @placements(side))
  claim (@placements(side) == 0)
    == (perfect.best_placing(@board, own, enemy, 64) == margins.no_margin)

  perfect.placements_are_the_moves(@board, own, enemy, @placements(side))
  perfect.no_moves_means_no_placing(@board, own, enemy, @placements(side))
}

// The margin of a move for the side that makes it, or `no_margin` if it's illegal.
pub spec fn Position.margin_after(self, move: Move) -> Int {
  match move {
    :place(cell) => perfect.placing(@board, @discs(@turn), @discs(@turn.other()), cell)
    :pass => if @is_over() or @placements(@turn) != 0 {
      margins.no_margin
    } else {
      @perfect_margin()
    }
  }
}

pub proof fn Position.margin_of_a_move(self, move: Move) {
  claim @margin_after(move)
    == if try_move(self, move) is some(next) { -next.perfect_margin() } else { margins.no_margin }

  @placements_are_the_moves(:black)
  @placements_are_the_moves(:white)
  if move is :place(cell) {
    prove grid.has(@placements(@turn), cell) == (@margin_after(move) != margins.no_margin)
  }
}

pub proof fn Position.no_move_is_better(self) {
  spec (own, enemy) = (@discs(@turn), @discs(@turn.other()))
  claim every cell in 0..64 {
    perfect.placing(@board, own, enemy, cell) <= @perfect_margin()
  }

  perfect.best_is_the_highest(@board, own, enemy, 64)
}

pub proof fn Position.is_over_has_its_margin(self) {
  claim if @is_over() { @perfect_margin() == @margin(@turn) }

  @placements_are_the_moves(:black)
  @placements_are_the_moves(:white)
}

pub spec fn Position.best_move(self) -> Move {
  (own, enemy) = (@discs(@turn), @discs(@turn.other()))
  best = range_list(0, 64)
    .find_where(cell => perfect.placing(@board, own, enemy, cell) == @perfect_margin())
  if best is some(cell) { :place(cell) } else { :pass }
}

pub proof fn Position.best_move_is_perfect(self) {
  claim if not @is_over() {
    try_move(self, @best_move()) is some(next) and -next.perfect_margin() == @perfect_margin()
  }

  (own, enemy) = (@discs(@turn), @discs(@turn.other()))
  @placements_are_the_moves(@turn)
  perfect.best_is_the_highest(@board, own, enemy, 64)
  perfect.place_or_pass(@board, own, enemy)
  prove @is_over() or @margin_after(@best_move()) == @perfect_margin()
  @margin_of_a_move(@best_move())
}

proof fn moves_are_the_placements(position: Position) {
  spec cells = position.placements(position.turn)
  claim (try_move(position, :pass) is not none) == (cells == 0 and not position.is_over())
  claim every cell in 0..64 {
    (try_move(position, :place(cell)) is not none) == grid.has(cells, cell)
  }
}

proof fn gains_are_the_flips_and_the_disc(position: Position, flipped: Cells, cell: Cell) {
  spec enemy = position.discs(position.turn.other())
  spec gained = flipped | grid.only(cell)

  require grid.has(position.empty(), cell), flipped & ~enemy == 0

  claim enemy & ~gained == enemy & ~flipped
  claim position.discs(position.turn) | gained
    == position.discs(position.turn) | flipped | grid.only(cell)
}
