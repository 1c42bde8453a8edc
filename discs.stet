// Sandwich-and-flip games, such as Othello, on boards with holes.

pub module

import ./engine/analysis
import ./engine/drawing
import ./engine/goals
import ./engine/grid
import ./engine/position
import ./engine/ranges
import ./engine/search
import ./engine/solver
import ./engine/standing
import ./engine/margins

pub type WorkerCount = search.WorkerCount

// The cell in a given row and column is number 8 * row + column, counting from 0 at the top left.
pub type Cell = grid.Cell

// A set of cells, in which bit n stands for cell n.
pub type Cells = grid.Cells

pub type Side = position.Side
pub type Move = position.Move
pub type Position = position.Position
pub type Options = search.Options
pub type Solution = solver.Solution
pub type ScoredMove = solver.ScoredMove

// A search that an app can read at any time, and carry through a game.
pub type Analysis = analysis.Analysis
pub type Goal = goals.Goal
pub type Outcome = analysis.Outcome
pub type Report = standing.Report
pub type RangedMove = standing.RangedMove
pub type Range = ranges.Range
pub type Margin = margins.Margin
pub type Verdict = ranges.Verdict

pub type DrawingError = drawing.DrawingError
pub type SetupError = position.SetupError
pub type IllegalMove = position.IllegalMove
pub type NothingToTakeBack = analysis.NothingToTakeBack
pub type TooManyPositions = search.TooManyPositions

// Reads a position with a line for each row: X is black, O is white, a period is an empty cell and
// # is a hole.
pub fn parse(text: Str, turn: Side) -> Position fails DrawingError { drawing.parse(text, turn) }

// Draws a position as `parse` reads it, except that discs in `marked` are put in lower case.
pub fn draw(shown: Position, marked: Cells = 0) -> Text { drawing.draw(shown, marked) }

// Lists the cells of a set, row by row.
pub fn list(cells: Cells) -> List<Cell> { grid.list(cells) }

// Names a cell by its column and row, from a1 at the top left to h8 at the bottom right.
pub fn name(cell: Cell) -> Text { grid.name(cell) }

// Finds the exact final margin of the player to move, and a line of perfect play that reaches it.
pub fn solve(start: Position, options: Options = Options {}) -> Solution fails TooManyPositions {
  claim if succeeds {
    result.is_exact(start) and result.permanent == start.permanent()
  }

  solver.solve(start, options)
}

// Finds the exact final margin of every legal move, and lists the best first.
pub fn score_moves(start: Position, options: Options = Options {}) -> List<ScoredMove>
    fails TooManyPositions {
  claim if succeeds { solver.are_exact(result, start) }

  solver.score_moves(start, options)
}
