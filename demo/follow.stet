// Follows a game as an app would, with a little thinking before each move.
import discs

fn main() {
  start = discs.parse("#X...#\nXX...O\nXXOOOO\nXXXXOO\n.#OXOO\n#..O.#", :black)
  var analysis = discs.Analysis.new(start)
  loop {
    // First find who wins, and only then by how much. An app can think again whenever it's idle.
    if analysis.think(:who_wins, 500_000) == :goal_met { _ = analysis.think(:margin, 500_000) }

    report = analysis.report()
    (lowest, highest) = (report.range.lowest, report.range.highest)
    Console.print(
      "{report.position.turn}: {report.verdict}, with a margin from {lowest} to {highest}"
    )

    // Here both players take the hint, but any legal move will do.
    move = report.suggestion else break
    if move is :place(cell) { Console.print("  plays {discs.name(cell)}") }
    analysis.play(move)
  }
}
