// costs EMPTY_CELLS
//
// Compares the positions that each goal takes with those of `solve` and `score_moves`, over random
// endings of that many empty cells, and of one and two more. Their answers have to agree too.
import discs { Analysis, Goal, Position, Report }
import io
import random
import ../../engine/reach { Reach }
import ../../engine/solver
import ./samples { random_position }

const ending_count = 24

fn main() -> u8 {
  [argument] = Env.args() else return io.report(2, "usage: costs EMPTY_CELLS")
  empties = argument.to_int() else return io.report(2, "costs: EMPTY_CELLS is a number")

  var rng = random.new(1), solving = 0, scoring = 0, who_wins = 0, margin = 0, every_move = 0
  for number in 0..ending_count {
    position = random_position(edit rng, empties + number % 3)
    solution = discs.solve(position)
    (scores, positions) = scored(position)
    reports = Goal.all.map(goal => finished(position, goal))
    if not reports.all(report => agrees(report, solution.margin, scores)) {
      return io.report(1, "an analysis of ending {number} disagrees with the solver")
    }

    solving += solution.positions_searched
    scoring += positions
    who_wins += reports[0].positions_searched
    margin += reports[1].positions_searched
    every_move += reports[2].positions_searched
  }

  Console.print("Solving took {solving} positions, who wins {who_wins} and the margin {margin}.")
  Console.print("Scoring took {scoring}, and every move {every_move}.")
  if 3 * who_wins > solving or 5 * margin > 6 * solving or 5 * every_move > 6 * scoring {
    return io.report(1, "a goal took more positions than NOTES.md allows")
  }

  0
}

fn finished(position: Position, goal: Goal) -> Report {
  var analysis = Analysis.new(position)
  if analysis.think(goal, Int.max_value()) != :goal_met { panic("the budget has no end") }
  analysis.report()
}

// Searches as `score_moves` does, which doesn't give its count. The margins are in the moves'
// order.
fn scored(position: Position) -> (List<Int>, Int) {
  reach = Reach.new(position.board, position.black, position.white)
  var search = solver.search_for(position, reach, discs.Options {})
  margins = search.margins(position.moves().map(move => solver.seen(solver.played(position, move))))
  (margins.map(margin => -margin), search.positions())
}

fn agrees(report: Report, margin: Int, scores: [Int]) -> Bool {
  moves = report.position.moves()
  report.range.has(margin) and report.moves.all(entry => {
    moves.find(entry.move) is some(at) and entry.range.has(scores[at])
  })
}
