// What's known so far of a position and its moves, and the report that says it.
import ./children { Child, judge }
import ./network { per_disc }
import ./permanent { Shape }
import ./position { Move, Position }
import ./ranges { Range, Verdict, at_sight }
import ./solver { played, seen }

// The range is that of the player who makes the move.
pub data RangedMove { move: Move, range: Range }

// Margins are those of the player to move.
pub data Report {
  position: Position,
  range: Range,

  // Each legal move, by lowest margin and then by highest, the greater first, and then by cell.
  moves: List<RangedMove>,

  verdict: Verdict,

  // It's none only if the game is over. If any move is sure not to lose, it's one with the greatest
  // lowest margin. Otherwise it's a guess, among the moves that may be best.
  suggestion: Move?,

  // Since the analysis began.
  positions_searched: Int,
}

// A legal move and where it leads. The guess at its margin is in sixteenths of a disc.
pub data Choice { move: Move, next: Position, range: Range, guess: Int }

pub type Standing {
  pub readonly position: Position,
  pub readonly range: Range,

  // They're in the order of their cells.
  pub readonly choices: List<Choice>,
}

pub fn Standing.new(position: Position) -> Standing {
  moves = position.moves()
  nexts = moves.map(move => played(position, move))
  var judged = nexts.map(next => seen(next))
  judge(edit judged, Shape.new(position.board), seen(position))
  choices = List.filled_by(moves.size, at => Choice {
    move: moves[at],
    next: nexts[at],
    range: at_sight(nexts[at]).opposite(),
    guess: -Int(judged[at].estimate),
  })

  var standing = Standing { position, range: at_sight(position), choices }
  standing.deduce()
  standing
}

// Adds to what's known of a move.
pub fn Standing.narrow(edit self, at: Size, found: Range) {
  @choices[at].range = @choices[at].range.within(found)
  @deduce()
}

// Replaces the guess at a move's margin.
pub fn Standing.reguess(edit self, at: Size, guess: Int) { @choices[at].guess = guess }

// A position's margin is that of its best move.
fn Standing.deduce(edit self) {
  lowest = @choices.map(choice => choice.range.lowest).max() else return
  highest = @choices.map(choice => choice.range.highest).max() else return
  @range = @range.within(Range { lowest, highest })
}

// Returns where it leads, as the search sees that.
pub fn Choice.child(self) -> Child { Child { ..seen(@next), estimate: i32(-@guess) } }

// Returns the guess at its margin, as far as its range allows.
fn Choice.likeliest(self) -> Int {
  @guess.clamp(per_disc * @range.lowest, per_disc * @range.highest)
}

// Returns the move to suggest, or none if the game is over.
pub fn Standing.suggested(self) -> Choice? {
  surest = try @choices.max_by(choice => (choice.range.lowest, choice.range.highest))
  if surest.range.lowest >= 0 { return surest }

  // A move that's known to lose is a last resort, however good it looks.
  @choices
    .filter(choice => choice.range.highest >= @range.lowest)
    .max_by(choice => (choice.range.highest >= 0, choice.likeliest(), choice.range.lowest))
}

pub fn Standing.report(self, positions_searched: Int) -> Report {
  moves = @choices.map(choice => RangedMove { move: choice.move, range: choice.range })
  Report {
    position: @position,
    range: @range,
    moves: moves.sorted_by(entry => (-entry.range.lowest, -entry.range.highest)),
    verdict: ranges.verdict(@range),
    suggestion: @suggested()?.move,
    positions_searched,
  }
}
