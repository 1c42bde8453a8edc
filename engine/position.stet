// A position, and the rules that say how it may change.
part proofs/position

import ./flips
import ./grid { Cell, Cells }
import ./margins
import ./perfect
import ./permanent { Shape }

pub type Side = black | white

pub fn Side.other(self) -> Side {
  if self == :black { :white } else { :black }
}

pub type Move = place(Cell) | pass

// `board` has every cell that isn't a hole, whether or not there's a disc on it.
pub type Position {
  pub readonly board: Cells,
  pub readonly black: Cells,
  pub readonly white: Cells,
  pub readonly turn: Side,
} where black & white == 0 and (black | white) & ~board == 0

pub type SetupError = two_discs(Cell) | disc_in_hole(Cell)

SetupError is Shown {
  fn text(self) -> Text {
    match self {
      :two_discs(cell) => "{grid.name(cell)} has two discs"
      :disc_in_hole(cell) => "{grid.name(cell)} has a disc, but is a hole"
    }
  }
}

pub type IllegalMove = hole | occupied | flips_nothing | must_place | game_over

IllegalMove is Shown {
  fn text(self) -> Text {
    match self {
      :hole => "that cell is a hole"
      :occupied => "that cell already has a disc"
      :flips_nothing => "a disc there would flip nothing"
      :must_place => "a player who can place a disc may not pass"
      :game_over => "the game is over"
    }
  }
}

// Any arrangement of discs is accepted, even one that no game could reach.
pub fn Position.new(board: Cells, black: Cells, white: Cells, turn: Side) -> Position
    fails SetupError {
  claim fails == (black & white != 0 or (black | white) & ~board != 0)
  claim if succeeds {
    (result.board, result.black, result.white, result.turn) == (board, black, white, turn)
  }

  doubled = black & white
  if doubled != 0 { fail SetupError.two_discs(grid.first(doubled)) }
  sunk = (black | white) & ~board
  if sunk != 0 { fail SetupError.disc_in_hole(grid.first(sunk)) }
  Position { board, black, white, turn }
}

pub fn Position.discs(self, side: Side) -> Cells {
  if side == :black { @black } else { @white }
}

pub fn Position.empty(self) -> Cells { @board & ~(@black | @white) }

// Returns how many more discs the side has than its opponent. Empty cells count for nobody.
pub fn Position.margin(self, side: Side) -> Int {
  @discs(side).count_ones() - @discs(side.other()).count_ones()
}

// The final margin of the player to move, if both play their best. proved.stet shows that it is.
pub spec fn Position.perfect_margin(self) -> Int {
  perfect.margin(@board, @discs(@turn), @discs(@turn.other()))
}

// Returns the cells where the side could place a disc, if it were its turn.
pub fn Position.placements(self, side: Side) -> Cells {
  flips.placements(@discs(side), @discs(side.other()), @empty())
}

// Returns the discs that the player to move would turn over, which is none if the move is illegal.
pub fn Position.flips(self, cell: Cell) -> Cells {
  if not grid.has(@empty(), cell) { return 0 }
  flips.flips(@discs(@turn), @discs(@turn.other()), cell)
}

// Returns discs of both sides that no later play can flip. There may be others that it can't show.
pub fn Position.permanent(self) -> Cells {
  claim never panics
  claim terminates
  claim result & ~(@black | @white) == 0

  shape = Shape.new(@board)
  proof shape.secured_discs_are_held(@black, @white, shape.permanent(@black, @white))
  proof shape.secured_discs_are_held(@white, @black, shape.permanent(@white, @black))
  shape.permanent(@black, @white) | shape.permanent(@white, @black)
}

pub fn Position.is_over(self) -> Bool { @placements(:black) == 0 and @placements(:white) == 0 }

// Lists the legal moves. That's just a pass if no disc can be placed, and nothing if the game is
// over.
pub fn Position.moves(self) -> List<Move> {
  claim every move: Move { result.has(move) == (try_move(self, move) is not none) }

  proof moves_are_the_placements(self)
  if @is_over() { return [] }
  cells = @placements(@turn)
  if cells == 0 { return [:pass] }
  listed = grid.list(cells).map(cell => Move.place(cell))
  prove every cell in 0..64 { listed.has(:place(cell)) == grid.has(cells, cell) }
  listed
}

// The discs that the player to move and the opponent would have.
pub spec fn Position.discs_after(self, move: Move) -> (Cells, Cells) {
  (own, enemy) = (@discs(@turn), @discs(@turn.other()))
  :place(cell) = move else return (own, enemy)
  turned = flips.flipped(own, enemy, cell)
  (own | turned | grid.only(cell), enemy & ~turned)
}

// Returns the position that a move leads to.
pub fn Position.after(self, move: Move) -> Position fails IllegalMove {
  claim never panics
  claim terminates

  // A permanent disc doesn't flip, and is still marked afterward, so no later move flips it either.
  claim if succeeds {
    @permanent() & ((@black ^ result.black) | ~result.permanent()) == 0
  }

  // The solver's proof follows a move by this.
  claim if succeeds {
    result.board == @board
      and result.turn == @turn.other()
      and (result.discs(@turn), result.discs(result.turn)) == @discs_after(move)
  }

  if @is_over() { fail :game_over }
  :place(cell) = move else {
    if @placements(@turn) != 0 { fail :must_place }
    return Position { ..self, turn: @turn.other() }
  }

  if not grid.has(@board, cell) { fail :hole }
  if not grid.has(@empty(), cell) { fail :occupied }
  flipped = @flips(cell)
  if flipped == 0 { fail :flips_nothing }

  gained = flipped | grid.only(cell)
  prove gained & ~@board == 0 by bits
  next = match @turn {
    :black => Position {
      board: @board,
      black: @black | gained,
      white: @white & ~gained,
      turn: :white,
    }
    :white => Position {
      board: @board,
      black: @black & ~gained,
      white: @white | gained,
      turn: :black,
    }
  }

  prove flipped == flips.flipped(@discs(@turn), @discs(@turn.other()), cell)
  proof gains_are_the_flips_and_the_disc(self, flipped, cell)
  prove next.discs(@turn) == @discs(@turn) | flipped | grid.only(cell)
  prove next.discs(@turn.other()) == @discs(@turn.other()) & ~flipped
  proof placing_keeps_permanent_discs(self, next, cell)
  next
}

// The same, or none if the move is illegal. It's for claims.
pub fn try_move(position: Position, move: Move) -> Position? {
  claim never panics
  claim terminates

  position.after(move) catch _ { none }
}
