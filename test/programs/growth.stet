// Solves endings that are long enough for the memo to grow, with little memory and with plenty.
import discs { Options, Position }
import io
import random
import ./samples { random_position }

const margin_of_47 = """
  ...OXX..
  O#.OXO#X
  XXXXXO.X
  OOOOXXXX
  OOOOXXOX
  O.OOOO.X
  .#.O.O#X
  ....OO..
  """

fn main() -> u8 {
  for memory_bytes in [0, 64 << 10, 1 << 40] {
    if not solves_alike(discs.parse(margin_of_47, :black), Options { memory_bytes }, 47) {
      return io.report(1, "{memory_bytes} bytes changed the margin, or a limit the solution")
    }
  }

  var rng = random.new(1)
  for number in 0..12 {
    position = random_position(edit rng, 19 + number % 2)
    margin = discs.solve(position, Options { memory_bytes: 64 << 10 }).margin
    options = Options { workers: 1 + rng.below(8), memory_bytes: 1 << (20 + rng.below(21)) }
    if not solves_alike(position, options, margin) {
      Console.print("{discs.draw(position)}\n{position.turn} to move, with {options}")
      return io.report(1, "memory changed the margin of ending {number}, or a limit its solution")
    }
  }

  0
}

// It has that margin, and a limit that's just enough gives the very same solution.
fn solves_alike(position: Position, options: Options, margin: Int) -> Bool {
  solution = discs.solve(position, options)
  enough = Options { ..options, max_positions: solution.positions_searched }
  solution.margin == margin and discs.solve(position, enough) == solution
}
