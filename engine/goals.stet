// What an analysis can think about, and which questions take it there.
//
// The questions depend only on what's known, so they're the same however the thinking is sliced.
import ./children { Child }
import ./grid { Cells }
import ./margins { Bar }
import ./ordering
import ./ranges { Range }
import ./standing { Report, Standing }

pub type Goal =
  // The verdict is known and, unless it's a loss, the suggested move's lowest margin secures it.
  | who_wins
  // The position's range is one number, and the suggested move's is the same one.
  | margin
  // Each move's range is one number.
  | every_move

// Asks whether the margin of the move at an index, which leads to `child`, is above a bar.
pub data Question { at: Size, child: Child, bar: Bar }

// Each has the child of its move.
pub spec fn are_about(asked: [Question], standing: Standing) -> Bool {
  every question in asked {
    question.at < standing.choices.size and standing.choices[question.at].leads_to(question.child)
  }
}

// Its child has the margin of its move.
pub spec fn Question.fits(self, standing: Standing, board: Cells) -> Bool {
  @at < standing.choices.size
    and @child.is_on(board)
    and -@child.margin(board) == standing.choices[@at].margin()
}

// Bars near the margins, for the player to move. They're guessed when they're first needed.
pub data FirstBars { of_position: Bar? = none, of_moves: List<Bar>? = none }

pub fn is_met(goal: Goal, standing: Standing) -> Bool {
  hint = standing.suggested() else return true
  match goal {
    :who_wins => match ranges.verdict(standing.range) {
      :win => hint.range.lowest > 0
      :draw => hint.range.lowest == 0
      :loss => true
      :unknown => false
    }
    :margin => standing.range.is_exact() and hint.range == standing.range
    :every_move => standing.choices.all(choice => choice.range.is_exact())
  }
}

// What a goal is for: the report tells a player the truth, and its suggestion does what it says.
pub spec fn is_reached(goal: Goal, report: Report) -> Bool {
  best = report.position.perfect_margin()
  hinted = if report.suggestion is some(move) { report.position.margin_after(move) } else { best }
  match goal {
    :who_wins => report.verdict != :unknown and hinted.sign() == best.sign()
    :margin => report.range.lowest == best and report.range.highest == best and hinted == best
    :every_move => every entry in report.moves { entry.range.lowest == entry.range.highest }
  }
}

pub proof fn met_is_reached(goal: Goal, standing: Standing, positions_searched: Int) {
  require is_met(goal, standing)
  claim is_reached(goal, standing.report(positions_searched))

  standing.has_the_best_margin()
  if standing.suggested() is some(hint) { standing.position.margin_of_a_move(hint.move) }
}

// Returns what to ask next, which is nothing if the goal is met or still needs its first bars. Any
// answer narrows a range.
pub fn questions(goal: Goal, standing: Standing, first: FirstBars, board: Cells) -> List<Question> {
  claim are_about(result, standing)

  if is_met(goal, standing) { return [] }
  if goal == :every_move {
    return about_each_move(standing, first.of_moves else return [])
  }

  likely = next_bar(first.of_position else return [], standing.range)
  bar = if goal == :who_wins { likely.clamp(-1, 0) } else { likely }
  about_best_move(standing, board, bar, likely)
}

// A bar stays where it started until an end of the range passes it, and then follows that end. For
// an exact range it's just below, where the move that reaches it passes.
fn next_bar(first: Bar, range: Range) -> Bar { min(max(first, range.lowest), range.highest - 1) }

// Asks about the moves that may pass the bar, in the order that a probe of the position would. One
// that passed the last bar goes first, unless the position's margin is `likely` to be higher. A
// move that was tried and taken back may be known to draw, and be far harder to win with than
// another.
fn about_best_move(standing: Standing, board: Cells, bar: Bar, likely: Bar) -> List<Question> {
  claim are_about(result, standing)

  var asked = List<Question>()
  for at, choice in standing.choices {
    if choice.range.highest > bar { asked.push(Question { at, child: choice.child(), bar }) }
  }

  empty = standing.position.empty() & board
  asked.sorted_by(question => {
    (
      standing.choices[question.at].range.lowest < max(bar, likely),
      -ordering.promise_for(question.child, empty, bar),
    )
  })
}

fn about_each_move(standing: Standing, first_bars: [Bar]) -> List<Question> {
  claim are_about(result, standing)

  var asked = List<Question>()
  for at, choice in standing.choices {
    if choice.range.is_exact() { continue }
    bar = next_bar(first_bars[at], choice.range)
    asked.push(Question { at, child: choice.child(), bar })
  }

  asked
}
