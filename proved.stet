// The rules of NOTES.md, as laws about the calls that users make. This file is only here for its
// proofs.
import ./engine/analysis { Analysis }
import ./engine/flips
import ./engine/goals { Goal }
import ./engine/grid { Cell, has }
import ./engine/position { Move, Position, try_move }
import ./engine/rules { can_place, is_in_sight, is_trapped, traps_any }

// Plays the moves in turn, as far as they're legal.
pub fn after_play(start: Position, moves: [Move]) -> Position {
  // A disc that's marked permanent is on the board, and never flips in any later legal play.
  claim start.permanent() & ~((start.black & result.black) | (start.white & result.white)) == 0

  var position = start
  for move in moves {
    invariant start.permanent() & ~((start.black & position.black) | (start.white & position.white))
      == 0
    invariant start.permanent() & ~position.permanent() == 0

    position = position.after(move) catch _ { break }
  }

  position
}

// The laws below use these helpers, and so does the code, so they're tied to the fields here.
pub proof fn helpers_read_the_fields(position: Position, cell: Cell) {
  claim position.discs(:black) == position.black and position.discs(:white) == position.white
  claim position.turn.other() != position.turn
  claim position.margin(:black) == position.black.count_ones() - position.white.count_ones()
  claim position.margin(:white) == -position.margin(:black)
  claim has(position.board, cell) == rules.holds(position.board, cell / 8, cell % 8)
  claim has(position.empty(), cell)
    == (has(position.board, cell)
      and not has(position.black, cell)
      and not has(position.white, cell))
}

pub proof fn passes_only_when_stuck(position: Position) {
  spec own = position.discs(position.turn)
  spec enemy = position.discs(position.turn.other())

  claim (try_move(position, :pass) is not none)
    == (not can_place(own, enemy, position.empty()) and can_place(enemy, own, position.empty()))

  // The code asks whether each side's set of placements is empty.
  flips.some_placement(own, enemy, position.empty())
  flips.some_placement(enemy, own, position.empty())  // This is for the end of the game.
}

pub proof fn over_only_when_both_are_stuck(position: Position) {
  claim position.is_over()
    == not (can_place(position.black, position.white, position.empty())
      or can_place(position.white, position.black, position.empty()))

  flips.some_placement(position.black, position.white, position.empty())
  flips.some_placement(position.white, position.black, position.empty())  // The same for White.
}

pub proof fn passing_changes_only_the_turn(position: Position) {
  claim if try_move(position, :pass) is some(next) {
    (next.board, next.black, next.white) == (position.board, position.black, position.white)
      and next.turn != position.turn
  }
}

pub proof fn placing_has_to_trap(position: Position, cell: Cell) {
  spec own = position.discs(position.turn)
  spec enemy = position.discs(position.turn.other())

  claim (try_move(position, :place(cell)) is not none)
    == (has(position.empty(), cell) and traps_any(own, enemy, cell))
}

pub proof fn placing_flips_what_it_traps(position: Position, placed: Cell, cell: Cell) {
  spec own = position.discs(position.turn)
  spec enemy = position.discs(position.turn.other())

  claim if try_move(position, :place(placed)) is some(next) {
    next.board == position.board
      and next.turn != position.turn
      and has(next.discs(position.turn), cell)
        == (has(own, cell) or cell == placed or is_trapped(own, enemy, placed, cell))
      and has(next.discs(next.turn), cell)
        == (has(enemy, cell) and not is_trapped(own, enemy, placed, cell))
  }
}

pub proof fn flips_stay_in_sight(position: Position, placed: Cell, cell: Cell) {
  claim if has(position.flips(placed), cell) { is_in_sight(position.board, placed, cell) }

  if has(position.flips(placed), cell) {
    rules.trapped_is_in_sight(
      position.board,
      position.discs(position.turn),
      position.discs(position.turn.other()),
      placed,
      cell,
    )
  }
}

// The search's own flips claim to equal `flipped`, so the laws above hold for them too.
pub proof fn search_flips_as_a_position_does(position: Position, placed: Cell) {
  spec own = position.discs(position.turn)
  spec enemy = position.discs(position.turn.other())

  claim if has(position.empty(), placed) {
    flips.is_free(own, enemy, placed)
      and flips.flipped(own, enemy, placed) == position.flips(placed)
  }
}

// These three laws leave `perfect_margin` only one meaning, which is minimax over the legal moves.
pub proof fn a_finished_game_has_its_margin(position: Position) {
  claim if position.is_over() { position.perfect_margin() == position.margin(position.turn) }

  position.is_over_has_its_margin()
}

pub proof fn no_move_beats_perfect_play(position: Position, move: Move) {
  claim if try_move(position, move) is some(next) {
    -next.perfect_margin() <= position.perfect_margin()
  }

  position.margin_of_a_move(move)
  position.no_move_is_better()
}

pub proof fn some_move_is_perfect(position: Position) {
  claim if not position.is_over() {
    try_move(position, position.best_move()) is some(next)
      and -next.perfect_margin() == position.perfect_margin()
  }

  position.best_move_is_perfect()
}

// Plays the moves in turn, as far as they're legal, and thinks after each. Then it takes them back.
pub fn try_line(edit followed: Analysis, moves: [Move], goal: Goal, budget: Int) {
  // No take-back is refused, and it ends at the very same position, with no range any wider.
  claim succeeds
  claim followed.report().keeps((old followed).report())
  claim followed.has_the_past_of(old followed)
  decreases moves.size

  prove followed.report().keeps(followed.report())
  move = moves.first() else return
  followed.play(move) catch _ { return }
  prove followed.follows(old followed, move)
  _ = followed.think(goal, budget)

  // allow(deep-input): Each call plays a move, and a game has at most 128.
  try_line(edit followed, moves[1..], goal, budget)
  _ = followed.take_back()
}
