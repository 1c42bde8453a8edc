import ../tests/plain { cramped, scattered, with_unplayable_cells }
import ../tests/samples { game_of, position_of }
import ./drawing
import ./position { Side }

fn expect_line_reaches_margin(start: Position, solution: Solution) {
  var position = start
  for move in solution.moves { position = position.after(move) }
  expect position.is_over() and position.margin(start.turn) == solution.margin
}

test "White wins Othello on 4 by 4 by the published 11 discs to 3" {
  start = drawing.parse("....\n.OX.\n.XO.\n....", :black)
  solution = solve(start)
  expect solution.margin == -8
  expect_line_reaches_margin(start, solution)
}

test "a game that's over has its margin and no moves" {
  over = drawing.parse("XX#.O", :white)
  solution = solve(over)
  expect solution.margin == -1 and solution.moves.is_empty() and solution.permanent == 0b10011
  expect score_moves(over).is_empty()
}

test "a forced pass is one of the moves" {
  stuck = drawing.parse("XO..", :white)
  expect solve(stuck).moves == [:pass, :place(2)]
  expect score_moves(stuck) == [ScoredMove { move: :pass, margin: -3 }]
}

test "a cell that's empty at the end counts for nobody" {
  solution = solve(drawing.parse("XO..", :black))
  expect solution.moves == [:place(2)] and solution.margin == 3
}

test "a wipeout of the whole grid is scored" {
  rest = "\nXXXXXXXX".repeat(7)
  expect solve(drawing.parse(".OXXXXXX{rest}", :black)).margin == 64
  expect solve(drawing.parse(".OXXXXXX{rest}", :white)).margin == -64
}

test "the margin is the plain one, and every move of the line keeps it" (
  seed: u64,
  empties: u8,
  turn: Side,
) {
  var game = scattered(seed, empties % 11)
  start = position_of(game, turn)
  solution = solve(start)
  expect solution.margin == game.margin() and solution.permanent == start.permanent()
  expect_line_reaches_margin(start, solution)

  var margin = solution.margin
  for move in solution.moves {
    game = if move is :place(cell) { game.placed(cell) } else { game.passed() }
    margin = -margin
    expect game.margin() == margin
  }
}

test "each move gets its plain margin, and the best is first" (seed: u64, empties: u8) {
  game = scattered(seed, empties % 10)
  position = position_of(game, :black)
  expected = position.moves().map(move => {
    next = if move is :place(cell) { game.placed(cell) } else { game.passed() }
    ScoredMove { move, margin: -next.margin() }
  })

  expect score_moves(position) == expected.sorted_by(entry => -entry.margin)
}

test "too little memory doesn't change a margin" (seed: u64, empties: u8, memory_bytes: u8) {
  start = position_of(scattered(seed, 7 + empties % 6), :black)
  solution = solve(start, Options { memory_bytes })
  expect solution.margin == solve(start).margin
  expect_line_reaches_margin(start, solution)
}

const unpruned = Options { prune_with_permanent: false }

test "pruning with permanent discs doesn't change a margin" (seed: u64, empties: u8) {
  start = position_of(scattered(seed, empties % 13), :black)
  expect solve(start).margin == solve(start, unpruned).margin
  expect score_moves(start) == score_moves(start, unpruned)
}

test "pruning with permanent discs saves work" {
  var with_it = 0, without = 0

  // It can cost one ending an extra probe, so it takes many for the saving to show.
  for seed in 0..200 {
    start = position_of(scattered(u64(seed), 10), :black)
    with_it += solve(start).positions_searched
    solution = solve(start, unpruned)
    without += solution.positions_searched
    expect solution.permanent_cutoffs == 0
  }

  expect with_it < without
}

test "a search of the opening gives up at its limit" {
  rows = "........\n".repeat(3)
  opening = drawing.parse("{rows}...OX...\n...XO...\n{rows}", :black)
  options = Options { max_positions: 1000, memory_bytes: 1 << 16 }
  expect solve(opening, options) fails search.TooManyPositions { max_positions: 1000 }
  expect score_moves(opening, options) fails search.TooManyPositions { max_positions: 1000 }
}

test "a limit that's enough changes nothing" (seed: u64) {
  start = position_of(scattered(seed, each(9, 12)), :black)
  solution = solve(start)
  expect solve(start, Options { max_positions: solution.positions_searched }) == solution
}

// A limit may stop a search, but only if it's too low, and it may do nothing else.
fn expect_limits_only_stop(start: Position, workers: Int, percents: [Int]) {
  solution = solve(start, Options { workers })
  needed = solution.positions_searched
  for percent in percents {
    max_positions = needed * percent / 100
    limited = solve(start, Options { workers, max_positions }) catch _ {
      expect max_positions < needed
      continue
    }

    expect limited == solution
  }
}

test "a limit only stops a search that looks ahead" {
  rows = [
    "..####..", "#.XO#...", ".#OX#O.O", "#OOOX#O.", "XXOOXXXO", "O##O#XXX", "..XO###.", "..#.#...",
  ]

  start = drawing.parse(rows.join("\n"), :black)
  expect_limits_only_stop(start, each(1, 2, 4, 7), [0, 50, 90, 100, 101, 108, 110, 200])
  expect solve(start, Options { max_positions: 3784 }) == solve(start)
}

test "a limit only stops a search, of any size and with any number of workers" (
  seed: u64,
  empties: u8,
  workers: u8,
  percent: u8,
) {
  start = position_of(cramped(seed, 20 - empties % 21), :black)
  expect_limits_only_stop(start, 1 + workers % 8, [100, percent])
}

test "a search that needs twice its limit fails, unless it has eight empty cells or fewer" {
  row = ".OXXXXO.\n"
  (small, large) = (drawing.parse(row.repeat(4), :black), drawing.parse(row.repeat(7), :black))
  expect solve(small, Options { max_positions: each(-1, 0, 1) }) == solve(small)

  max_positions = solve(large).positions_searched / 2
  expect solve(large, Options { max_positions }) fails search.TooManyPositions { .. }
}

test "a wipeout that's many moves away is scored" {
  (rows, turn) = (["X.OX.OXX", "XXXXXXXX", "OXXXXXXO", ".XXXXXX."], each(Side.all))
  start = drawing.parse("{rows.join("\n")}\n{rows.reversed().join("\n")}", turn)
  solution = solve(start)
  expect solution.margin == game_of(start).margin() and solution.margin.abs() == 64
  expect_line_reaches_margin(start, solution)
}

test "a wipeout can leave a cell empty" {
  start = drawing.parse(".OXXXXXX\n".repeat(8), :black)
  expect solve(start).margin == 63 and game_of(start).margin() == 63
}

test "an ending deep enough for looking ahead has the plain margin" {
  game = scattered(u64(each(0..6)), 13)
  expect solve(position_of(game, :black)).margin == game.margin()
}

test "a search may be allowed any number of threads" {
  start = drawing.parse("....\n.OX.\n.XO.\n....", :black)
  expect solve(start, Options { workers: Int.max_value() }).margin == -8
}

test "any options give the margin, unless their limit stops the search" (
  seed: u64,
  options: Options,
) {
  start = position_of(cramped(seed, 14), :black)
  solution = solve(start, options) catch too_many {
    expect too_many.max_positions == options.max_positions
    return
  }

  expect solution.margin == solve(start).margin
  expect_line_reaches_margin(start, solution)
}

test "an empty room that play can't enter doesn't slow a search" {
  played = "X.OOOX.O\nXXOOOOX.\n.XXOXXXO\nO.OXOO.X\n.OXXXOO.\n########\n"
  alone = solve(drawing.parse(played, :black))
  start = drawing.parse("{played}........\n........", :black)
  solution = solve(start)
  expect solution.margin == alone.margin
  expect solution.positions_searched <= 2 * alone.positions_searched
}

fn scores_within(position: Position, max_positions: Int) -> List<ScoredMove>? {
  score_moves(position, Options { max_positions }) catch _ { none }
}

test "empty cells that nobody can play cost no more than holes" (seed: u64, empties: u8) {
  (game, opened) = with_unplayable_cells(seed, empties % 11)
  (with_holes, start) = (position_of(game, :black), position_of(opened, :black))
  (alone, solution) = (solve(with_holes), solve(start))
  expect solution.margin == opened.margin() and solution.permanent == start.permanent()
  expect_line_reaches_margin(start, solution)
  expect solution.positions_searched <= alone.positions_searched

  limit = alone.positions_searched
  expect scores_within(start, limit) == scores_within(with_holes, limit)
}
