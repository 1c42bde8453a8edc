// Solves endings, and reports what the search found as moves and margins.
import ./children { Child }
import ./grid { Cells }
import ./position { Move, Position, try_move }
import ./reach { Reach }
import ./search { Options, Search }

pub data Solution {
  // The discs of the player to move, minus the opponent's, after perfect play by both.
  margin: Int,

  // Perfect play to the end of the game, with its passes. It's empty if the game is over.
  moves: List<Move>,

  // Discs of both sides that are already permanent, before any of those moves.
  permanent: Cells,

  positions_searched: Int,

  // How many of those positions were settled by permanent discs alone.
  permanent_cutoffs: Int,
}

// The margin is that of the player who makes the move, after perfect play from there on.
pub data ScoredMove { move: Move, margin: Int }

// Where the moves lead, if each is legal and keeps the margin of perfect play.
pub spec fn after_perfect_play(start: Position, moves: [Move]) -> Position? {
  move = moves.last() else return start
  before = try after_perfect_play(start, moves[..moves.size - 1])
  next = try try_move(before, move)
  if -next.perfect_margin() == before.perfect_margin() { next } else { none }
}

// Its margin is that of perfect play, and its moves play perfectly to the end of the game.
pub spec fn Solution.is_exact(self, start: Position) -> Bool {
  @margin == start.perfect_margin()
    and after_perfect_play(start, @moves) is some(end)
    and end.is_over()
    and end.margin(start.turn) == @margin
}

// They're the legal moves, each with the margin of perfect play after it, and the best is first.
pub spec fn are_exact(scored: [ScoredMove], position: Position) -> Bool {
  is_permutation(scored.map(entry => entry.move), position.moves())
    and (every entry in scored {
      try_move(position, entry.move) is some(next) and entry.margin == -next.perfect_margin()
    })
    and every at in 1..scored.size { scored[at - 1].margin >= scored[at].margin }
}

pub fn solve(start: Position, options: Options = Options {}) -> Solution {
  claim if succeeds {
    result.is_exact(start) and result.permanent == start.permanent()
  }

  reach = Reach.new(start.board, start.black, start.white)
  var search = search_for(start, reach, options), position = start, moves = List<Move>()
  margin = search.margins([seen(start)])[0]
  while not position.is_over() {
    invariant search.is_true(reach.cells()), is_in(position, reach)
    invariant after_perfect_play(start, moves) == position
    invariant position.perfect_margin()
      == if position.turn == start.turn { margin } else { -margin }

    own_margin = if position.turn == start.turn { margin } else { -margin }
    move = best_move(edit search, position, reach, own_margin)
    moves.push(move)
    proof position.margin_of_a_move(move)
    position = played(position, move)
  }

  proof position.is_over_has_its_margin()

  Solution {
    margin,
    moves,
    permanent: start.permanent(),
    positions_searched: search.positions(),
    permanent_cutoffs: search.cutoffs(),
  }
}

// Moves with equal margins stay in the order of their cells.
pub fn score_moves(position: Position, options: Options = Options {}) -> List<ScoredMove> {
  claim if succeeds { are_exact(result, position) }

  reach = Reach.new(position.board, position.black, position.white)
  var search = search_for(position, reach, options)
  moves = position.moves()
  margins = search.margins(moves.map(move => seen(played(position, move))))
  scored = List.filled_by(moves.size, at => ScoredMove { move: moves[at], margin: -margins[at] })
  scored.sorted_by(entry => -entry.margin)
}

pub spec fn is_in(position: Position, reach: Reach) -> Bool {
  reach.covers(position.board, position.black, position.white)
}

// The search takes the empty cells that are out of reach to be holes.
pub fn search_for(position: Position, reach: Reach, options: Options) -> Search {
  claim result.is_true(reach.cells())

  Search.new(reach.cells(), (position.empty() & reach.cells()).count_ones(), options)
}

// Returns the position as the player to move sees it.
pub fn seen(position: Position) -> Child {
  claim every reach: Reach {
    if is_in(position, reach) {
      result.is_on(reach.cells()) and result.margin(reach.cells()) == position.perfect_margin()
    }
  } by {
    if is_in(position, reach) {
      reach.keeps_the_margin(position.board, result.own, result.enemy)
    }
  }

  claim result == Child {
    own: position.discs(position.turn),
    enemy: position.discs(position.turn.other()),
    moves: position.placements(position.turn),
  }

  proof position.placements_are_the_moves(position.turn)
  (own, enemy) = (position.discs(position.turn), position.discs(position.turn.other()))
  Child { own, enemy, moves: position.placements(position.turn) }
}

fn best_move(edit search: Search, position: Position, reach: Reach, margin: Int) -> Move {
  proved require search.is_true(reach.cells()),
    is_in(position, reach),
    margin == position.perfect_margin(),
    not position.is_over()
  claim if succeeds {
    search.is_true(reach.cells()) and position.margin_after(result) == margin
  }

  proof position.no_move_is_better()
  proof reach.keeps_the_margin(
    position.board,
    position.discs(position.turn),
    position.discs(position.turn.other()),
  )
  if position.placements(position.turn) == 0 { return :pass }
  :place(search.best_cell(seen(position), margin))
}

pub fn played(position: Position, move: Move) -> Position {
  claim try_move(position, move) == result, result.turn != position.turn
  claim every reach: Reach { not is_in(position, reach) or is_in(result, reach) } by {
    stays_in(position, move, reach)
  }

  position.after(move) catch _ { panic("the solver only makes legal moves") }
}

pub proof fn stays_in(position: Position, move: Move, reach: Reach) {
  claim if is_in(position, reach) and try_move(position, move) is some(next) { is_in(next, reach) }

  if is_in(position, reach) and try_move(position, move) is not none and move is :place(cell) {
    reach.covers_a_placement(
      position.board,
      position.discs(position.turn),
      position.discs(position.turn.other()),
      cell,
    )
  }
}
