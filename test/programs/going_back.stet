// Takes moves back in games that are too slow without an optimized build, on real threads, and
// compares the positions that thinking then takes with those of a new analysis.
import discs { Analysis, Goal, Position }
import io
import random
import ./samples { random_position }

const game_count = 6

// A search's rounds are at their longest after this many positions.
const long_think = 25_000_000

fn main() -> u8 {
  var rng = random.new(1), carried = [0; 3], fresh = [0; 3]
  for number in 0..game_count {
    var analysis = Analysis.new(random_position(edit rng, 40)), earlier = List<Position>()
    _ = analysis.think(:margin, long_think)
    while rng.choice(analysis.report().position.moves()) is some(move) {
      earlier.push(analysis.report().position)
      analysis.play(move)
    }

    // A coach walks back from the end of the game.
    while earlier.pop() is some(position) and position.empty().count_ones() <= 18 {
      _ = analysis.take_back()
      for at, goal in Goal.all {
        var kept = copy analysis, new = Analysis.new(position)
        carried[at] += cost_of(edit kept, goal)
        fresh[at] += cost_of(edit new, goal)
        if not agree(kept, new, goal) {
          return io.report(1, "in game {number}, {goal} differs from a new analysis's")
        }
      }

      _ = analysis.think(Goal.all[number % 3], rng.below(1 << rng.below(20)))
    }
  }

  for at, goal in Goal.all {
    Console.print("After going back, {goal} took {carried[at]} positions, and anew {fresh[at]}.")
    if 10 * carried[at] > 11 * fresh[at] { return io.report(1, "that's over a tenth more") }
  }

  0
}

fn cost_of(edit analysis: Analysis, goal: Goal) -> Int {
  before = analysis.report().positions_searched
  if analysis.think(goal, Int.max_value()) != :goal_met { panic("the budget has no end") }
  analysis.report().positions_searched - before
}

fn agree(kept: Analysis, new: Analysis, goal: Goal) -> Bool {
  (report, expected) = (kept.report(), new.report())
  report.position == expected.position and match goal {
    :who_wins => report.verdict == expected.verdict
    :margin => report.range == expected.range
    :every_move => report.moves == expected.moves
  }
}
