// Why a position's range follows from those of its moves.
part of standing

// The margin of perfect play, for the player who makes the move.
pub spec fn Choice.margin(self) -> Int { -@next.perfect_margin() }

// It's a legal move of the position, and its range contains its margin.
pub spec fn Choice.is_true(self, position: Position) -> Bool {
  try_move(position, @move) == @next and @range.lowest <= @margin() <= @range.highest
}

// The child has the move's margin, on any board that the game stays within.
pub spec fn Choice.leads_to(self, child: Child) -> Bool {
  opaque
  every reach: Reach {
    if solver.is_in(@next, reach) {
      child.is_on(reach.cells()) and -child.margin(reach.cells()) == @margin()
    }
  }
}

pub proof fn Standing.child_has_the_margin(self, at: Size, child: Child, reach: Reach) {
  require at < @choices.size, @choices[at].leads_to(child), solver.is_in(@position, reach)
  claim child.is_on(reach.cells()), -child.margin(reach.cells()) == @choices[at].margin()

  solver.stays_in(@position, @choices[at].move, reach)
}

pub spec fn are_the_moves(choices: [Choice], position: Position) -> Bool {
  choices.map(choice => choice.move) == position.moves()
    and every choice in choices { choice.is_true(position) }
}

// It has the same position and moves, and no range is wider.
pub spec fn Standing.is_narrowed_from(self, before: Standing) -> Bool {
  @position == before.position
    and @range.is_within(before.range)
    and @choices.size == before.choices.size
    and every at, choice in @choices {
      choice.move == before.choices[at].move
        and choice.next == before.choices[at].next
        and choice.range.is_within(before.choices[at].range)
    }
}

pub spec fn Standing.knows(self, move: Move, known: Range) -> Bool {
  any choice in @choices {
    choice.move == move and choice.range.is_within(known) and @range.lowest >= choice.range.lowest
  }
}

pub spec fn Standing.ranged_moves(self) -> [RangedMove] {
  @choices.map(choice => RangedMove { move: choice.move, range: choice.range })
}

// A report shows all that's known, so it's no wider if the standing isn't.
pub proof fn Standing.report_keeps(self, before: Standing, count: Int, earlier_count: Int) {
  require @is_narrowed_from(before)
  claim @report(count).keeps(before.report(earlier_count))
}

pub proof fn Standing.report_knows(self, move: Move, known: Range, count: Int) {
  require @knows(move, known)
  claim @report(count).knows(move, known)
}

proof fn no_move_is_better(position: Position, move: Move) {
  claim if try_move(position, move) is some(next) {
    -next.perfect_margin() <= position.perfect_margin()
  }

  position.margin_of_a_move(move)
  position.no_move_is_better()
}

pub proof fn Standing.has_the_best_margin(self) {
  claim every choice in @choices { choice.margin() <= @position.perfect_margin() } by {
    no_move_is_better(@position, choice.move)
  }

  claim @choices.is_empty() == @position.is_over()
  claim @choices.is_empty()
    or any choice in @choices { choice.margin() == @position.perfect_margin() }

  @position.best_move_is_perfect()
  if not @choices.is_empty() { prove @position.moves().has(@position.best_move()) }
}
