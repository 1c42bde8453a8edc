// Solves Othello endings of 20 to 23 empty cells from the FFO suite, whose answers are published.
import discs { Side }
import io

data Ending { number: Int, cells: Text, turn: Side, margin: Int, best: List<Text> }

const endings: List<Ending> = [
  Ending {
    number: 40,
    cells: "O..OOOOX.OOOOOOXOOXXOOOXOOXOOOXXOOOOOOXX...OOOOX....O..X........",
    turn: :black,
    margin: 38,
    best: ["a2"],
  },
  Ending {
    number: 41,
    cells: ".OOOOO....OOOOX..OOOOOO.XXXXXOO..XXOOX..OOXOXX....OXXO...OOO..O.",
    turn: :black,
    margin: 0,
    best: ["h4"],
  },
  Ending {
    number: 42,
    cells: "..OOO.......XX.OOOOOOXOO.OOOOXOOX.OOOXXO...OOXOO...OOOXO..OOOO..",
    turn: :black,
    margin: 6,
    best: ["g2"],
  },
  Ending {
    number: 43,
    cells: "..XXXXX...XXXX...OOOXX...OOXXXX..OOXXXO.OOOOXOO....XOX....XXXXX.",
    turn: :white,
    margin: -12,
    best: ["g3", "c7"],
  },
  Ending {
    number: 44,
    cells: "..O.X.O...O.XO.O.OOXXXOOOOOOXXXOOOOOXX..XXOOXO....XXXX.....XXX..",
    turn: :white,
    margin: -14,
    best: ["d2", "b8"],
  },
]

fn main() -> u8 {
  for ending in endings {
    rows = List.filled_by(8, row => "{ending.cells[8 * row..8 * row + 8]}")
    start = Clock.monotonic()
    solution = discs.solve(discs.parse(rows.join("\n"), ending.turn))
    best = if solution.moves.first() is some(:place(cell)) { discs.name(cell) } else { "none" }
    Console.print(
      "{ending.number}: {solution.margin} by {best}, {solution.positions_searched.with_commas()} positions in {Clock.monotonic() - start}"
    )
    if solution.margin != ending.margin or not ending.best.has(best) {
      return io.report(1, "it should be {ending.margin} by one of {ending.best}")
    }
  }

  0
}
