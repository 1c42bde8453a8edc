// Tries a move, looks at it, and takes it back.
import discs

fn main() {
  start = discs.parse("#X...#\nXX...O\nXXOOOO\nXXXXOO\n.#OXOO\n#..O.#", :black)
  var analysis = discs.Analysis.new(start)
  analysis.play(:place(12))  // This is e2.
  _ = analysis.think(:margin, 500_000)

  // It's Black's turn again, and what was found for White is now known of the move.
  tried = analysis.take_back()
  for entry in analysis.report().moves {
    if entry.move == tried and tried is :place(cell) {
      Console.print("{discs.name(cell)} gives {entry.range.lowest} to {entry.range.highest}")
    }
  }

  _ = analysis.take_back() catch refusal { return Console.print("{refusal}") }
}
