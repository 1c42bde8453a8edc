// bench EMPTY_CELLS
//
// Plays seeded random games on several boards until that many cells are empty, and times solving
// them.
import discs { Options, Position }
import io
import random

const games_per_board = 8

const boards = [
  ("square", "........\n........\n........\n...OX...\n...XO...\n........\n........\n........"),
  ("octagon", "##....##\n#......#\n........\n...OX...\n...XO...\n........\n#......#\n##....##"),
  ("pillars", "........\n.#....#.\n........\n...OX...\n...XO...\n........\n.#....#.\n........"),
  ("ruins", "...#....\n........\n.#...#..\n...OX..#\n...XO...\n#.......\n....#...\n..#....#"),
]

fn main() -> u8 {
  [argument] = Env.args() else return io.report(2, "usage: bench EMPTY_CELLS")
  empties = argument.to_int() else return io.report(2, "bench: EMPTY_CELLS is a number")
  if not 1 <= empties <= 52 { return io.report(2, "bench: EMPTY_CELLS is from 1 to 52") }

  for (name, drawing) in boards {
    var rng = random.new(1)
    opening = discs.parse(drawing, :black)
    endings = List.filled_by(games_per_board, _ => random_ending(opening, empties, edit rng))
    report(name, endings, Options {})
    report(" unpruned", endings, Options { prune_with_permanent: false })
  }

  0
}

fn random_ending(opening: Position, empties: Int, edit rng: random.Rng) -> Position {
  var position = opening
  while position.empty().count_ones() > empties {
    position = if rng.choice(position.moves()) is some(move) {
      position.after(move)
    } else {
      opening
    }
  }

  position
}

fn report(name: Str, endings: [Position], options: Options) {
  start = Clock.monotonic()
  solutions = endings.map(ending => discs.solve(ending, options))
  seconds = (Clock.monotonic() - start).float_seconds()

  positions = solutions.sum(solution => solution.positions_searched)
  Console.print(
    "{name.pad_end(9)} {positions.with_commas().pad_start(13)} positions in {seconds.to_fixed(3)} s, "
      + "{(F64(positions) / seconds / 1e6).to_fixed(1)} million a second, "
      + "margins {solutions.map(solution => solution.margin)}"
  )
}
