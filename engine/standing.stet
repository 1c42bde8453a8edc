// What's known so far of a position and its moves, and the report that says it.
part proofs/standing

import ./children { Child, judge }
import ./network { per_disc }
import ./permanent { Shape }
import ./position { IllegalMove, Move, Position, try_move }
import ./ranges { Range, Verdict, at_sight }
import ./reach { Reach }
import ./solver { played, seen }

// The range is that of the player who makes the move.
pub data RangedMove { move: Move, range: Range }

// Margins are those of the player to move.
pub data Report {
  position: Position,
  range: Range,

  // Each legal move, by lowest margin and then by highest, the greater first, and then by cell.
  moves: List<RangedMove>,

  verdict: Verdict,

  // It's none only if the game is over. If any move is sure not to lose, it's one with the greatest
  // lowest margin. Otherwise it's a guess, among the moves that may be best.
  suggestion: Move?,

  // Since the analysis began.
  positions_searched: Int,
}

// It lists the legal moves, and every range in it contains the margin of perfect play.
pub spec fn Report.is_true(self) -> Bool {
  @range.lowest <= @position.perfect_margin() <= @range.highest
    and is_permutation(moves_of(@moves), @position.moves())
    and every entry in @moves {
      try_move(@position, entry.move) is some(next)
        and entry.range.lowest <= -next.perfect_margin() <= entry.range.highest
    }
}

// The verdict is the one that its range gives, so it's that of perfect play if it's known.
pub spec fn Report.has_its_verdict(self) -> Bool {
  margin = @position.perfect_margin()
  match @verdict {
    :win => @range.lowest > 0 and margin > 0
    :loss => @range.highest < 0 and margin < 0
    :draw => @range.lowest == 0 and @range.highest == 0 and margin == 0
    :unknown => @range.lowest <= 0 <= @range.highest and @range.lowest < @range.highest
  }
}

pub spec fn Report.has_its_suggestion(self) -> Bool {
  move = @suggestion else return @position.is_over()
  any hint in @moves {
    hint.move == move and is_fit_to_suggest(hint, @moves, @range)
  }
}

// If any move can't lose, it has the greatest lowest margin. Otherwise it may be best.
spec fn is_fit_to_suggest(hint: RangedMove, moves: [RangedMove], range: Range) -> Bool {
  if any sure in moves { sure.range.lowest >= 0 } {
    every other in moves { other.range.lowest <= hint.range.lowest }
  } else {
    hint.range.highest >= range.lowest
  }
}

// It's of the same position, and no range is wider than in the earlier report.
pub spec fn Report.keeps(self, earlier: Report) -> Bool {
  opaque
  @position == earlier.position and @range.is_within(earlier.range) and every was in earlier.moves {
    any entry in @moves { entry.move == was.move and entry.range.is_within(was.range) }
  }
}

// The move's range is no wider than `known`, and the position's lowest is no less than the move's.
pub spec fn Report.knows(self, move: Move, known: Range) -> Bool {
  any entry in @moves {
    entry.move == move and entry.range.is_within(known) and @range.lowest >= entry.range.lowest
  }
}

spec fn moves_of(entries: [RangedMove]) -> [Move] { entries.map(entry => entry.move) }

// A legal move and where it leads. The guess at its margin is in sixteenths of a disc.
pub data Choice { move: Move, next: Position, range: Range, guess: Int }

pub type Standing {
  pub readonly position: Position,
  pub readonly range: Range,

  // They're in the order of their cells.
  pub readonly choices: List<Choice>,
}
  claim @range.lowest <= @position.perfect_margin() <= @range.highest
  claim if @position.is_over() { @range.is_exact() }
  claim are_the_moves(@choices, @position)

// `known` is what's already known of the position's margin.
pub fn Standing.new(position: Position, known: Range = ranges.unknown) -> Standing {
  proved require known.lowest <= position.perfect_margin() <= known.highest
  claim result.position == position, result.range.is_within(known)

  range = at_sight(position).within(known)
  moves = position.moves()
  nexts = moves.map(move => played(position, move))
  var judged = nexts.map(next => seen(next))
  judge(edit judged, Shape.new(position.board), seen(position))
  choices = List.filled_by(moves.size, at => Choice {
    move: moves[at],
    next: nexts[at],
    range: at_sight(nexts[at])
      .opposite()
      .within(Range { ..ranges.unknown, highest: range.highest }),
    guess: -Int(judged[at].estimate),
  })

  prove every choice in choices { choice.is_true(position) } by {
    no_move_is_better(position, choice.move)
  }

  var standing = Standing { position, range, choices }
  standing.deduce()
  standing
}

// Returns the standing after a move, which starts from that move's range.
pub fn Standing.after(self, move: Move) -> Standing fails IllegalMove {
  claim fails == (try_move(@position, move) is none)
  claim if succeeds { try_move(@position, move) == result.position }

  next = @position.after(move)
  choice =
    @choices.first_where(choice => choice.move == move) else panic("each legal move is a choice")
  Standing.new(next, choice.range.opposite())
}

// Adds what's known of the position that a move leads to.
pub fn Standing.learn_from(edit self, move: Move, later: Standing) {
  proved require try_move(@position, move) == later.position
  claim @is_narrowed_from(old self), @knows(move, later.range.opposite())

  at = @choices.find_where(choice => choice.move == move) else panic("each legal move is a choice")
  @narrow(at, later.range.opposite())
}

// Adds to what's known of a move.
pub fn Standing.narrow(edit self, at: Size, found: Range) {
  proved require at < @choices.size, found.lowest <= @choices[at].margin() <= found.highest
  claim @is_narrowed_from(old self), @choices[at].range.is_within(found)
  claim @range.lowest >= @choices[at].range.lowest

  @choices[at].range = @choices[at].range.within(found)
  @deduce()
}

// Replaces the guess at a move's margin.
pub fn Standing.reguess(edit self, at: Size, guess: Int) {
  claim @is_narrowed_from(old self)

  @choices[at].guess = guess
}

// A position's margin is that of its best move.
fn Standing.deduce(edit self) {
  claim @is_narrowed_from(old self)
  claim every choice in @choices { @range.lowest >= choice.range.lowest }

  proof @has_the_best_margin()
  lowest = @choices.map(choice => choice.range.lowest).max() else return
  highest = @choices.map(choice => choice.range.highest).max() else return
  @range = @range.within(Range { lowest, highest })

  // If only one move can reach the position's lowest, it does.
  at = @choices.find_where(choice => @may_be_best(choice)) else panic("some move is best")
  if not @choices[at + 1..].any(choice => @may_be_best(choice)) {
    @choices[at].range = @choices[at].range.within(@range)
  }
}

fn Standing.may_be_best(self, choice: Choice) -> Bool { choice.range.highest >= @range.lowest }

// Returns where it leads, as the search sees that.
pub fn Choice.child(self) -> Child {
  claim @leads_to(result)

  Child { ..seen(@next), estimate: i32(-@guess) }
}

// Returns the guess at its margin, as far as its range allows.
fn Choice.likeliest(self) -> Int {
  @guess.clamp(per_disc * @range.lowest, per_disc * @range.highest)
}

// Returns the move to suggest, or none if the game is over.
pub fn Standing.suggested(self) -> Choice? {
  claim (result is none) == @position.is_over()
  claim if result is some(hint) {
    @choices.has(hint)
      and (@may_be_best(hint) or (hint.range.lowest >= 0 and @is_surest(hint)))
      and (@is_surest(hint) or every other in @choices { other.range.lowest < 0 })
  }

  proof @has_the_best_margin()
  surest = try @choices.max_by(choice => (choice.range.lowest, choice.range.highest))
  if surest.range.lowest >= 0 { return surest }

  // A move that's known to lose is a last resort, however good it looks.
  @choices
    .filter(choice => @may_be_best(choice))
    .max_by(choice => (choice.range.highest >= 0, choice.likeliest(), choice.range.lowest))
}

spec fn Standing.is_surest(self, choice: Choice) -> Bool {
  every other in @choices { other.range.lowest <= choice.range.lowest }
}

pub fn Standing.report(self, positions_searched: Int) -> Report {
  claim result.position == @position, result.range == @range, result.is_true()
  claim result.has_its_verdict(), result.has_its_suggestion()
  claim result.suggestion == @suggested()?.move
  claim is_permutation(result.moves, @ranged_moves())

  moves = @choices.map(choice => RangedMove { move: choice.move, range: choice.range })
  spec listed = moves
  sorted = moves.sorted_by(entry => (-entry.range.lowest, -entry.range.highest))
  prove moves_of(listed) == @position.moves()
  proof permutation_map(sorted, listed, entry => entry.move)
  prove is_permutation(moves_of(sorted), moves_of(listed))

  prove if @suggested() is some(hint) {
    entry = RangedMove { move: hint.move, range: hint.range }
    listed.has(entry) and is_fit_to_suggest(entry, listed, @range)
  }

  prove every entry in listed {
    if is_fit_to_suggest(entry, listed, @range) {
      sorted.has(entry) and is_fit_to_suggest(entry, sorted, @range)
    }
  }

  Report {
    position: @position,
    range: @range,
    moves: sorted,
    verdict: ranges.verdict(@range),
    suggestion: @suggested()?.move,
    positions_searched,
  }
}
