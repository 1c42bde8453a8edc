// What an analysis can think about, and which questions take it there.
//
// The questions depend only on what's known, so they're the same however the thinking is sliced.
import ./children { Child }
import ./grid { Cells }
import ./margins { Bar }
import ./ordering { bar_near }
import ./standing { Standing }
import ./ranges

pub type Goal =
  // The verdict is known and, unless it's a loss, the suggested move's lowest margin secures it.
  | who_wins
  // The position's range is one number, and the suggested move's is the same one.
  | margin
  // Each move's range is one number.
  | every_move

// Asks whether the margin of the move at an index, which leads to `child`, is above a bar.
pub data Question { at: Size, child: Child, bar: Bar }

pub fn is_met(goal: Goal, standing: Standing) -> Bool {
  hint = standing.suggested() else return true
  match goal {
    :who_wins => match ranges.verdict(standing.range) {
      :win => hint.range.lowest > 0
      :draw => hint.range.lowest == 0
      :loss => true
      :unknown => false
    }
    :margin => standing.range.is_exact() and hint.range == standing.range
    :every_move => standing.choices.all(choice => choice.range.is_exact())
  }
}

// Returns what to ask next, which is nothing only if the goal is met. Any answer narrows a range.
pub fn questions(goal: Goal, standing: Standing, board: Cells) -> List<Question> {
  if is_met(goal, standing) { return [] }
  match goal {
    :who_wins => about_best_move(standing, board, next_bar(standing, board).clamp(-1, 0))
    :margin => about_best_move(standing, board, next_bar(standing, board))
    :every_move => about_each_move(standing, board)
  }
}

// The bar starts at the guess, and follows the end of the range that passes it.
fn next_bar(standing: Standing, board: Cells) -> Bar {
  guess = standing.choices.map(choice => choice.guess).max() else panic("the game isn't over")
  bar_near(guess, board).clamp(standing.range.lowest, standing.range.highest - 1)
}

// Asks about the moves that may pass the bar, in the order that a probe of the position would. One
// that passed the last bar goes first.
fn about_best_move(standing: Standing, board: Cells, bar: Bar) -> List<Question> {
  var asked = List<Question>()
  for at, choice in standing.choices {
    if choice.range.highest > bar { asked.push(Question { at, child: choice.child(), bar }) }
  }

  empty = standing.position.empty() & board
  asked.sorted_by(question => {
    (
      standing.choices[question.at].range.lowest < bar,
      -ordering.promise_for(question.child, empty, bar),
    )
  })
}

fn about_each_move(standing: Standing, board: Cells) -> List<Question> {
  var asked = List<Question>()
  for at, choice in standing.choices {
    if choice.range.is_exact() { continue }
    bar = bar_near(choice.guess, board).clamp(choice.range.lowest, choice.range.highest - 1)
    asked.push(Question { at, child: choice.child(), bar })
  }

  asked
}
