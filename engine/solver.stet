// Solves endings, and reports what the search found as moves and margins.
import ./children { Child }
import ./grid { Cells }
import ./position { Move, Position }
import ./search { Options, Search }

pub data Solution {
  // The discs of the player to move, minus the opponent's, after perfect play by both.
  margin: Int,

  // Perfect play to the end of the game, with its passes. It's empty if the game is over.
  moves: List<Move>,

  // Discs of both sides that are already permanent, before any of those moves.
  permanent: Cells,

  positions_searched: Int,

  // How many of those positions were settled by permanent discs alone.
  permanent_cutoffs: Int,
}

// The margin is that of the player who makes the move, after perfect play from there on.
pub data ScoredMove { move: Move, margin: Int }

pub fn solve(start: Position, options: Options = Options {}) -> Solution {
  var search = search_for(start, options), position = start, moves = List<Move>()
  margin = search.margins([seen(start)])[0]
  while not position.is_over() {
    move =
      best_move(edit search, position, if position.turn == start.turn { margin } else { -margin })
    moves.push(move)
    position = played(position, move)
  }

  Solution {
    margin,
    moves,
    permanent: start.permanent(),
    positions_searched: search.positions(),
    permanent_cutoffs: search.cutoffs(),
  }
}

// Moves with equal margins stay in the order of their cells.
pub fn score_moves(position: Position, options: Options = Options {}) -> List<ScoredMove> {
  var search = search_for(position, options)
  moves = position.moves()
  margins = search.margins(moves.map(move => seen(played(position, move))))
  scored = List.filled_by(moves.size, at => ScoredMove { move: moves[at], margin: -margins[at] })
  scored.sorted_by(entry => -entry.margin)
}

fn search_for(position: Position, options: Options) -> Search {
  Search.new(position.board, position.empty().count_ones(), options)
}

// Returns the position as the player to move sees it.
fn seen(position: Position) -> Child {
  (own, enemy) = (position.discs(position.turn), position.discs(position.turn.other()))
  Child { own, enemy, moves: position.placements(position.turn) }
}

fn best_move(edit search: Search, position: Position, margin: Int) -> Move {
  if position.placements(position.turn) == 0 { return :pass }
  :place(search.best_cell(seen(position), margin))
}

fn played(position: Position, move: Move) -> Position {
  position.after(move) catch _ { panic("the solver only makes legal moves") }
}
