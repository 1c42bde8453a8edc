// Solves an ending on a board with holes, and shows what an app could tell its player about it.
import discs { Move }

const ending = """
  #XXXO..#
  XXXOOO.O
  XX#OX#OO
  XOOXXOOO
  .OXOXXO.
  .O#XO#X.
  ..OOXXX.
  #.OOO..#
  """

fn move_name(move: Move) -> Text {
  match move {
    :place(cell) => discs.name(cell)
    :pass => "pass"
  }
}

fn main() {
  var position = discs.parse(ending, :black)
  solution = discs.solve(position)
  Console.print("Black (X) is to move. Discs in lower case can never flip.")
  Console.print(discs.draw(position, marked: solution.permanent))

  Console.print("\nBlack's final margin after each move:")
  for scored in discs.score_moves(position) {
    Console.print("  {move_name(scored.move)} {scored.margin}")
  }

  Console.print("\nPerfect play: {solution.moves.map(move_name).join(" ")}")
  for move in solution.moves { position = position.after(move) }
  Console.print(discs.draw(position))
  Console.print("Black's margin is {position.margin(:black)}.")
}
