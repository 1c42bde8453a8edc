// Times an app's review of 24 random games, six on each of four boards.
//
// The answers go to standard output, so that two builds can be compared, and the times to the log.
import discs { Position }
import random

const games_per_board = 6
const scored_empties = 18

const boards = [
  ("square", "........\n........\n........\n...OX...\n...XO...\n........\n........\n........"),
  ("no corners", "#......#\n........\n........\n...OX...\n...XO...\n........\n........\n#......#"),
  ("4 holes", "........\n.#....#.\n........\n...OX...\n...XO...\n........\n.#....#.\n........"),
  ("8 holes", "...#....\n......#.\n.#...#..\n...OX..#\n...XO...\n#.......\n....#...\n..#....."),
]

type Work { solving: Duration = 0s, scoring: Duration = 0s, positions: Int = 0 }

fn main() {
  // Another seed gives other games, to check that a change doesn't suit just these.
  var rng = random.new(Env.args().first()?.to_u64() else 1)
  for (name, drawing) in boards {
    var work = Work {}
    for game in 0..games_per_board {
      review(discs.parse(drawing, :black), if game == 0 { 22 } else { 20 }, edit rng, edit work)
    }

    Log.line(
      "{name}: {work.solving.ms()} ms to solve, in {work.positions} positions, and {work.scoring.ms()} ms to score"
    )
  }
}

fn review(opening: Position, solved_empties: Int, edit rng: random.Rng, edit work: Work) {
  var position = opening, is_solved = false
  loop {
    moves = position.moves()
    empties = position.empty().count_ones()
    Console.print("{empties} empty, {moves.size} moves, permanent {position.permanent().hex(16)}")

    if empties == solved_empties and not is_solved {
      start = Clock.monotonic()
      solution = discs.solve(position)
      work.solving += Clock.monotonic() - start
      work.positions += solution.positions_searched
      is_solved = true
      Console.print("  margin {solution.margin}")
    }

    if empties <= scored_empties {
      start = Clock.monotonic()
      scored = discs.score_moves(position)
      work.scoring += Clock.monotonic() - start
      Console.print("  {scored.map(entry => (entry.move, entry.margin))}")
    }

    position = position.after(rng.choice(moves) else return)
  }
}
