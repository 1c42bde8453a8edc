# discs
A Stet package for sandwich-and-flip games, such as Othello, on boards with holes. It finds moves and flips, marks discs that can never flip again, and solves endings exactly, at some 50 million positions a second on four cores. An analysis gives hints at any time, and follows a game forward and back. A board is any shape that fits in 8 rows and 8 columns.

Add it to your project with `stet add PATH_TO_THIS_FOLDER games/discs`.

```stet
import games/discs

fn main() {
  // X is black, O is white, a period is an empty cell and # is a hole.
  position = discs.parse("XXO.#\nXOOX.\n.O#O.\n#.XO.", :black)
  Console.print(discs.draw(position, marked: position.permanent()))

  // The limit keeps a position that's far from its end from running for ever.
  solution = discs.solve(position, discs.Options { max_positions: 50_000_000 })
  if solution.moves.first() is some(:place(cell)) {
    Console.print("Play {discs.name(cell)}, for a final margin of {solution.margin}.")
  }
}
```

| Call | What it gives |
|-|-|
| `parse(text, turn)`, `Position.new(board, black, white, turn)` | A position, from a drawing or from sets of cells |
| `position.moves()` | The legal moves, each `:place(cell)` or `:pass` |
| `position.after(move)` | The next position. It fails, and says why, if the move is illegal. |
| `position.flips(cell)` | The discs that a move there would turn over |
| `position.permanent()` | Discs of both sides that no later play can flip. There may be others that it can't show. |
| `position.is_over()`, `position.margin(side)` | Whether neither side can place a disc, and how many more discs a side has |
| `solve(position, options)` | The final margin of the player to move, a line of perfect play, and the permanent discs |
| `score_moves(position, options)` | The final margin of every legal move, best first |
| `Analysis.new(position, options)` | An analysis, which is described below |
| `draw(position, marked)`, `list(cells)`, `name(cell)` | A drawing with the marked discs in lower case, the cells of a set, and a name such as d3 |

A cell is the number `8 * row + column`, from 0 at the top left, and a set of cells is a u64 with a bit for each. `Options` has `max_positions` (no limit by default), `memory_bytes` (64 MiB at most by default), `prune_with_permanent` and `workers`, the number of threads (4 by default, and a search uses at most 256). The same call always gives the same result, on any number of cores.

`memory_bytes` is a ceiling, so it can be generous. A search starts with under 1 MiB of it on four workers, and takes more as it goes, at most 5 bytes for each position that it has looked at. Each worker also needs memory of its own, which isn't counted in `memory_bytes`. That's usually under half a MiB, and at most 2 MiB. So with up to four workers, a search of a million positions or fewer holds under 16 MiB. A long search that really needs more than the machine has may still run out, which ends the program.

demo/main.stet is a longer example:

    stet build demo/main.stet -o tmp/demo && tmp/demo

## Following a game
An analysis thinks for as long as an app can spare, loses none of that work, and can be read at any time. This is demo/follow.stet:

```stet
import games/discs

fn main() {
  start = discs.parse("#X...#\nXX...O\nXXOOOO\nXXXXOO\n.#OXOO\n#..O.#", :black)
  var analysis = discs.Analysis.new(start)
  loop {
    // First find who wins, and only then by how much. An app can think again whenever it's idle.
    if analysis.think(:who_wins, 500_000) == :goal_met { _ = analysis.think(:margin, 500_000) }

    report = analysis.report()
    (lowest, highest) = (report.range.lowest, report.range.highest)
    Console.print(
      "{report.position.turn}: {report.verdict}, with a margin from {lowest} to {highest}"
    )

    // Here both players take the hint, but any legal move will do.
    move = report.suggestion else break
    if move is :place(cell) { Console.print("  plays {discs.name(cell)}") }
    analysis.play(move)
  }
}
```

| Call | What it does |
|-|-|
| `analysis.think(goal, budget)` | Searches until the goal is met or it has looked at `budget` more positions, and returns `:goal_met` or `:budget_spent`. It never fails. Each worker may go 50,000 positions past the budget. |
| `analysis.report()` | Says what's known so far, without searching |
| `analysis.play(move)` | Follows a move or a pass, without searching, and keeps what's known of it. An illegal move fails as `after` does, and changes nothing. |
| `analysis.take_back()` | Goes back one move or pass, without searching, and returns it. Where the analysis began, it fails with `NothingToTakeBack`, and changes nothing. |

| Goal | It's met once | Positions, for 22 to 24 empty cells |
|-|-|-|
| `:who_wins` | The verdict is known and, unless it's a loss, the suggested move secures it | About a ninth of `solve`'s, though a close game can take as many |
| `:margin` | The position's range is one number, and the suggested move's is the same | About as many as `solve` |
| `:every_move` | Each move's range is one number | About as many as `score_moves` |

A report has these fields, and its margins are those of the player to move:
- `position`, and its `range`: the `lowest` and the `highest` that its margin of perfect play can be. Thinking never widens a range.
- `moves`: each legal `move` with its `range`, by lowest and then by highest, the greater first, and then by cell.
- `verdict`: `:win`, `:loss`, `:draw` or `:unknown`.
- `suggestion`: a move, unless the game is over. If any move is sure not to lose, it's one with the greatest lowest, even where the position's range shows that some other move must be better. Otherwise it's the network's guess, among the moves that may be best.
- `positions_searched`, since the analysis began.

Toward one goal, any budgets end in the very same report as one long think. `max_positions` plays no part, and what's said of memory above holds for an analysis's whole life. `play` passes once over the memory that's in use, which takes a few milliseconds for 64 MiB.

### Taking a move back
This is demo/take_back.stet, which prints `e2 gives -7 to -7`, and then why there's no other move to take back:

```stet
import games/discs

fn main() {
  start = discs.parse("#X...#\nXX...O\nXXOOOO\nXXXXOO\n.#OXOO\n#..O.#", :black)
  var analysis = discs.Analysis.new(start)
  analysis.play(:place(12))  // This is e2.
  _ = analysis.think(:margin, 500_000)

  // It's Black's turn again, and what was found for White is now known of the move.
  tried = analysis.take_back()
  for entry in analysis.report().moves {
    if entry.move == tried and tried is :place(cell) {
      Console.print("{discs.name(cell)} gives {entry.range.lowest} to {entry.range.highest}")
    }
  }

  _ = analysis.take_back() catch refusal { return Console.print("{refusal}") }
}
```

Every range is at least as tight as when the move was played, and the move also keeps the range of the position that it led to. The count of positions stays as it is, and any legal move can then be played. Work that hadn't yet narrowed a range when the move was played isn't kept, but thinking is about as quick as in a new analysis, or quicker. Each move that can be taken back holds a kilobyte or two, which counts as a worker's own memory.

## How it works
| In engine/ | |
|-|-|
| grid, flips | Parallel-prefix shifts follow all of a line at once, with the four axes side by side in one vector. |
| line_table, rails | One table says which discs of any line, holes and all, can never flip along it. It's used on the stretches that holes and edges shelter from the other directions. |
| permanent | Neighbor masks spread permanence from those discs, from corners and from full lines, until nothing is added. |
| reach | Empty cells that nobody can ever play, such as those behind a wall, are searched as holes. |
| rays, rows | The search's own parallel prefix, which makes eight moves at once. |
| search, planner, worker, probes | The search goes in rounds. A planner gives each thread the branches that are surest to be needed. |
| analysis, goals, standing, ranges | An analysis keeps a range for each move, and asks the same search whether a move's margin is above a bar. It goes a round at a time, and a budget only decides how many. It saves its ranges at each move, so that it can go back. |
| pruning, memo, recent | It drops a position once the enemy's permanent discs, or what it remembers, show that it can't be good enough. The memo starts small, and grows eightfold between rounds. |
| last_cells, last_three | The last eight empty cells stay in vectors, and regions with an odd number of them go first. |
| children, ordering, regions, lookahead | Earlier, moves that leave few replies go first. From 12 empty cells, a network's estimate counts too, and odd regions get a bonus. |
| network, features, weights.bin | The network, which also guesses where the margin is. It can change how long a search takes, and never a margin. train/main.stet makes its weights. |
| rules, perfect, proofs/ | What the claims mean by a flip and by perfect play, and the lemmas that prove them. None of it is built. |

## Speed
bench/review.stet is an app's review of 24 random games on four boards. It solves each at 20 or 22 empty cells, and scores every move from 18 on:

    stet build bench/review.stet -o tmp/review && tmp/review > /dev/null

That takes 4.4 s and 11 MB on four idle cores of a recent x86-64 processor, and 12 s on one. Without AVX-512, expect nearly twice as long. Each round waits for its slowest thread, so where the cores are busy with other work, `workers: 1` can be as quick, and it does less work.

bench/main.stet solves eight random endings on each of four boards, with and without pruning by permanent discs:

    stet build bench/main.stet -o tmp/bench && tmp/bench 20

These are its figures for 20 empty cells, on those four cores. Each further empty cell takes about 2.5 times as long. The search of the last three cells counts as one position.

| Board | Positions a second | Time for an ending | Without pruning |
|-|-:|-:|-:|
| Square | 54 million | 0.077 s | 0.085 s |
| Octagon | 50 million | 0.052 s | 0.057 s |
| Four holes | 28 million | 0.020 s | 0.037 s |
| Seven holes | 35 million | 0.017 s | 0.026 s |

## What's proved
These hold on every board. The laws are in proved.stet, discs.stet and engine/analysis.stet, and rest on the cell-by-cell rules in engine/rules.stet. The longer proofs are in engine/proofs/.

**Moves**
- A disc can be placed exactly when its cell is empty and it traps an enemy line. It then flips the trapped discs, and no others.
- A flipped disc is in a straight line from the move with no hole between them, so no flip crosses a hole or wraps around an edge. The search has faster code for placements and flips, which finds the same ones.
- A pass is accepted exactly when the player can't place a disc and the opponent can. It changes only the turn. The game is over exactly when neither can.
- `moves` has each move that `after` accepts, and no other.

**Permanent discs**
- A disc that's marked permanent never flips in any later legal play, and no move takes its mark away.
- When pruning drops a position because of the enemy's permanent discs, perfect play can do no better there than those discs allow.

**Margins.** Perfect play here is minimax over the moves that `after` accepts. Whenever the solver returns an answer:
- The margin that `solve` gives is that of perfect play. So pruning never changes it, and nor does leaving out cells that can't be played, the number of workers, the memory, the limit or the network.
- Its moves are legal, each keeps that margin, and they end the game with it. Its permanent discs are those of `position.permanent()`.
- `score_moves` gives each legal move with the margin of perfect play after it, best first.

**An analysis.** Whatever the budgets, goals, options, and moves played or taken back:
- A report is of the position that the moves have led to, and lists its legal moves. Every range in it contains the margin of perfect play. The verdict is the one that the position's range gives, so it's never wrong.
- A move is suggested unless the game is over. If any move's lowest is 0 or more, the suggestion has the greatest lowest. Otherwise it's a guess, whose highest isn't below the position's lowest. Until a goal is met in this position, the suggestion may fail to win even when the verdict is a win.
- When `think` returns `:goal_met` for `:who_wins`, the verdict is known and the suggested move keeps it. For `:margin`, the position's range is exact and the suggested move reaches it. For `:every_move`, each move's range is exact.
- `play` refuses just the moves that `after` does, and then changes nothing.
- `take_back` returns the last move that's still played, and gives exactly the position before it, with the same player to move. It's refused just when there's no such move, and then changes nothing.
- After a take-back, the ranges of the position and its moves are at least as tight as when the move was played. The move taken back also gains the range of the position just left, seen from the other side, and the position's lowest is at least that move's. This doesn't cover the ranges of the replies to that move, which may have to be found again if it's replayed.

**Where the proofs stop.** `after` and `permanent` are proved to end, and never to panic. The search and an analysis aren't: their proofs say that an answer is right, and not that there'll be one. Some of its indexes and sums are checked at run time, and so is that a worker's branch goes back to the position that it was taken from. A bug there would panic, and not give a wrong margin. The proofs start from a `Position`, so they don't cover reading one from a drawing.

## What's only tested
The tests compare the package with a plain version that works a cell at a time (tests/plain.tests), on generated boards with holes. The scripts in test/ run the larger positions in test/programs/ as optimized builds, on real threads.
- **The solver does return an answer,** with no panic. Its margins are compared with the plain version's up to 13 empty cells, with a textbook search's on boards with holes at 18 to 20, and with five published Othello endings of 20 to 23. Tests also run 2 to 8 workers in very short rounds and with little memory, and give a small ending any values of the options.
- **A limit that's enough changes nothing, and one that's far too low stops the search.** The first is tried on endings of up to 20 empty cells, with 1 to 8 workers and with a memo that grows. The second is tried on 24 to 53 with limits of up to half a million, on the opening with 100 million, and on searches whose count starts at a trillion. A search may pass its limit by at most 50,000 positions for each worker.
- **A search keeps within `memory_bytes`, and a short one holds little.** One test counts the bytes that its tables ask for. test/memory.sh measures the peaks of some 100 searches and 50 analyses, half of which follow a game to its end, with 1 to 8 workers and up to 2 TiB allowed. Two of them play 50 games out and take every move back. A worker's own memory isn't capped by the code: those searches need under 1 MiB for each, and so did the worst of some 3,000 odd boards that were measured by hand.
- **An analysis gets somewhere.** The proofs would allow ranges that never narrow. Tests check that it meets its goals, that no range widens, that a move keeps its range, that permanent discs bound the first report, and that hints are sensible. Its ranges are compared with the plain version's up to 9 empty cells, and with the solver's up to 24.
- **Thinking in slices gives what one think gives,** and passes a budget by at most 50,000 positions for each worker. Slices are tried on generated endings of up to 18 empty cells, with 1 to 8 workers, and on one deeper ending. Budgets are tried through whole games.
- **What each goal costs.** test/costs.sh checks it at 18 to 20 empty cells, and slow/costs.sh, which takes a few minutes and isn't part of the gate, at 22 to 24.
- **Taking back leaves the count as it is, and shouldn't slow the thinking.** test/going_back.sh walks back through games after a long think, up to 18 empty cells. Over all of them, each goal may take a tenth more positions than new analyses do, and takes fewer. A single position can take more, since its moves may be asked about in another order. In some one-sided positions with over 20 empty cells, the margin takes over a thousand times as many, which is an open bug in REVIEWS.md.
- **Which discs get marked permanent.** The proofs would allow marking none, so tests have drawings for each way of finding them, and check every entry of the line table.
- **Which empty cells the search leaves out.** The proofs would allow leaving them all in, so tests check that nooks, and walled-off rooms with at most one side's discs, cost no more than holes. Other cells that can't be played may still slow it.
- **The same call gives the same solution,** and the same calls the same reports.
- Reading and drawing positions, the order of the list of moves, of equal scores and of a report's moves, and the order in which moves are searched.
