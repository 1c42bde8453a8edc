// What must be so of every report, as NOTES.md and README.md word it.
import ../engine/goals { Goal }
import ../engine/position { Move, Position }
import ../engine/ranges { Range }
import ../engine/standing { RangedMove, Report }
import ./samples { game_of }

// Returns the suggested move, with its range.
pub fn suggested(report: Report) -> RangedMove? {
  report.moves.first_where(entry => entry.move == report.suggestion)
}

pub fn range_of(move: Move, report: Report) -> Range {
  report.moves.first_where(entry => entry.move == move)?.range else panic("each move is listed")
}

// The report agrees with itself, and with the position's permanent discs.
pub fn expect_in_order(report: Report) {
  Report { position, range, moves, .. } = report
  expect moves.size == position.moves().size
  expect position.moves().all(move => moves.any(entry => entry.move == move))
  expect moves
    .map(entry => (-entry.range.lowest, -entry.range.highest, cell_of(entry.move)))
    .is_sorted()

  expect (report.verdict == :win) == (range.lowest > 0)
  expect (report.verdict == :loss) == (range.highest < 0)
  expect (report.verdict == :draw) == (range.lowest == 0 and range.highest == 0)

  expect range.lowest >= worst_margin(position, position.turn)
  expect -range.highest >= worst_margin(position, position.turn.other())

  expect (report.suggestion is none) == position.is_over()
  if position.is_over() {
    expect range.lowest == range.highest
    return
  }

  hint = suggested(report) else panic("the suggested move is listed")
  if moves[0].range.lowest >= 0 {
    expect hint.range.lowest == moves[0].range.lowest
  } else {
    expect hint.range.highest >= range.lowest
  }
}

fn cell_of(move: Move) -> Int {
  if move is :place(cell) { cell } else { 0 }
}

fn worst_margin(position: Position, side: position.Side) -> Int {
  2 * (position.permanent() & position.discs(side)).count_ones() - position.board.count_ones()
}

// Its ranges contain the margins of the plain version.
pub fn expect_true(report: Report) {
  game = game_of(report.position)
  expect report.range.lowest <= game.margin() <= report.range.highest
  for entry in report.moves {
    next = if entry.move is :place(cell) { game.placed(cell) } else { game.passed() }
    expect entry.range.lowest <= -next.margin() <= entry.range.highest
  }
}

// No range in the later report is wider than it was.
pub fn expect_no_wider(before: Report, after: Report) {
  expect after.position == before.position and is_within(after.range, before.range)
  for entry in after.moves {
    expect before.moves.any(was => was.move == entry.move and is_within(entry.range, was.range))
  }
}

pub fn is_within(inner: Range, outer: Range) -> Bool {
  outer.lowest <= inner.lowest and inner.highest <= outer.highest
}

pub fn meets(report: Report, goal: Goal) -> Bool {
  hint = suggested(report) else return true
  match goal {
    :who_wins => report.verdict == :loss
      or (report.verdict == :win and hint.range.lowest > 0)
      or (report.verdict == :draw and hint.range.lowest >= 0)
    :margin => report.range.lowest == report.range.highest and hint.range == report.range
    :every_move => report.moves.all(entry => entry.range.lowest == entry.range.highest)
  }
}
