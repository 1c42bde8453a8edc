import ../tests/plain { cramped, scattered }
import ../tests/reports {
  expect_in_order, expect_no_wider, expect_true, is_within, meets, range_of, suggested,
}
import ../tests/samples { position_of }
import ./drawing
import ./position { Side }
import ./ranges { Range }

fn parsed(rows: Str, turn: Side = :black) -> Position {
  drawing.parse(rows.replace("/", "\n"), turn)
}

fn disc_on(name: Str) -> Move { :place(8 * Int(name[1] - '1') + Int(name[0] - 'a')) }

fn exactly(margin: Int) -> Range { Range { lowest: margin, highest: margin } }

const small_ending = "#X...#/XX...O/XXOOOO/XXXXOO/.#OXOO/#..O.#"

test "before any thinking, the small ending has the range of its permanent discs" {
  var analysis = Analysis.new(parsed(small_ending))
  report = analysis.report()
  expect report.positions_searched == 0
  expect -19 <= report.range.lowest <= 7 <= report.range.highest <= 23
  expect report.moves.size == 5 and report.suggestion is not none
  expect analysis.think(each(Goal.all), each(0, -1, Int.min_value())) == :budget_spent
  expect analysis.report() == report
}

test "a report is true before any thinking" (seed: u64, empties: u8, turn: Side) {
  report = Analysis.new(position_of(scattered(seed, empties % 9), turn)).report()
  expect report.positions_searched == 0
  expect_in_order(report)
  expect_true(report)
}

test "before any thinking, a hint gives away less than half of what any move would" {
  var by_hints = 0, by_any = 0
  for seed in 0..100 {
    start = position_of(scattered(u64(seed), 10), :black)
    (scored, hint) = (solver.score_moves(start), Analysis.new(start).report().suggestion)
    for entry in scored {
      by_any += 1000 * (scored[0].margin - entry.margin) / scored.size
      if entry.move == hint { by_hints += 1000 * (scored[0].margin - entry.margin) }
    }
  }

  expect 2 * by_hints < by_any
}

test "the small ending is won by b6, and each move gets its margin" {
  var analysis = Analysis.new(parsed(small_ending))
  expect analysis.think(:who_wins, 1_000_000) == :goal_met
  expect analysis.report().verdict == :win and analysis.report().suggestion == disc_on("b6")

  expect analysis.think(:every_move, Int.max_value()) == :goal_met
  report = analysis.report()
  expect report.moves.map(entry => entry.move) == ["b6", "c2", "d2", "c6", "e2"].map(disc_on)
  expect report.moves.map(entry => entry.range) == [7, 0, -2, -3, -7].map(exactly)
  expect analysis.think(each(Goal.all), each(0, 1_000_000)) == :goal_met
  expect analysis.report() == report
}

// Thinks, and checks all that doesn't take knowing the true margins.
fn Analysis.think_checked(edit self, goal: Goal, budget: Int) -> Outcome {
  before = @report()
  outcome = @think(goal, budget)
  after = @report()
  expect_in_order(after)
  expect_no_wider(before, after)
  expect (outcome == :goal_met) == meets(after, goal)
  if budget <= 0 or meets(before, goal) { expect after == before }
  if outcome == :budget_spent {
    expect after.positions_searched - before.positions_searched >= budget
  }

  outcome
}

test "reports stay true, whatever the goals, budgets and options" (
  seed: u64,
  empties: u8,
  options: Options,
  thinks: [(Goal, i8); 6],
) {
  var analysis = Analysis.new(position_of(scattered(seed, empties % 10), :black), options)
  for (goal, budget) in thinks {
    _ = analysis.think_checked(goal, budget)
    expect_true(analysis.report())
  }
}

test "any slices end in the report of one long think" (
  seed: u64,
  empties: u8,
  workers: u8,
  memory_bytes: u16,
  goal: Goal,
  budgets: List<i16>,
) {
  start = position_of(cramped(seed, 18 - empties % 19), :black)
  options = Options { workers: 1 + workers % 8, memory_bytes }
  var whole = Analysis.new(start, options), sliced = Analysis.new(start, options)
  expect whole.think_checked(goal, Int.max_value()) == :goal_met
  expect whole.report().range.has(solver.solve(start).margin)

  for budget in budgets { _ = sliced.think_checked(goal, budget) }
  while sliced.think_checked(goal, 1) == :budget_spent {}
  expect sliced.report() == whole.report()
}

test "the limit on positions plays no part" (seed: u64, goal: Goal) {
  start = position_of(cramped(seed, 16), :black)
  var free = Analysis.new(start), limited = Analysis.new(start, Options { max_positions: 0 })
  expect limited.think(goal, Int.max_value()) == free.think(goal, Int.max_value())
  expect limited.report() == free.report()
}

test "going back and forth between goals loses no work, even with no memory" {
  start = position_of(scattered(0, 15), :black)
  var apart = 0, mixed = Analysis.new(start, Options { memory_bytes: 0 })
  for goal in Goal.all {
    var alone = copy mixed
    _ = alone.think(goal, Int.max_value())
    apart += alone.report().positions_searched
  }

  while Goal.all.map(goal => mixed.think_checked(goal, 1)).has(:budget_spent) {
    expect mixed.report().positions_searched <= 2 * apart
  }
}

test "an illegal move changes nothing, and a legal one keeps its range" {
  var analysis = Analysis.new(parsed(small_ending))
  _ = analysis.think(:who_wins, 1_000_000)
  _ = analysis.think(:every_move, 1_000_000)
  before = analysis.report()
  expect analysis.play(:pass) fails :must_place
  expect analysis.play(disc_on("c1")) fails :flips_nothing
  expect analysis.report() == before

  analysis.play(disc_on("e2"))
  report = analysis.report()
  expect report.position.turn == :white and report.range == exactly(7) and report.verdict == :win
  expect report.positions_searched == before.positions_searched
  expect analysis.think(:who_wins, 1_000_000) == :goal_met
  expect analysis.report().suggestion == disc_on("e1")
}

test "a move that's played at once leads to a draw" {
  var analysis = Analysis.new(parsed(small_ending))
  analysis.play(disc_on("c2"))
  expect analysis.think(:who_wins, 1_000_000) == :goal_met
  report = analysis.report()
  expect report.verdict == :draw and report.range == exactly(0)
  expect report.suggestion == disc_on("c1")
}

test "a pass is suggested and played, and a finished game meets any goal" {
  var analysis = Analysis.new(parsed("XO..", :white))
  expect analysis.report().moves.map(entry => entry.move) == [:pass]
  expect analysis.report().suggestion == :pass

  analysis.play(:pass)
  analysis.play(disc_on("c1"))
  report = analysis.report()
  expect report.position.is_over() and report.position.turn == :white
  expect report.range == exactly(-3) and report.verdict == :loss
  expect report.moves.is_empty() and report.suggestion is none
  expect analysis.think(each(Goal.all), each(0, 1000)) == :goal_met
  expect analysis.play(:pass) fails :game_over
  expect analysis.report() == report and report.positions_searched == 0
}

// Plays one of the listed moves, if there are any, and checks what's kept.
fn Analysis.play_checked(edit self, number: Int) {
  before = @report()
  if before.moves.is_empty() { return }
  entry = before.moves[number % before.moves.size]
  @play(entry.move)
  after = @report()
  expect_in_order(after)
  expect after.position == before.position.after(entry.move)
  expect after.positions_searched == before.positions_searched
  expect is_within(after.range, entry.range.opposite())
}

// Takes back a move, which was played after the report `before`, and checks what's kept.
fn Analysis.take_back_checked(edit self, before: Report) {
  left = @report()
  move = @take_back()
  after = @report()
  expect_in_order(after)
  expect_no_wider(before, after)
  expect after.position.after(move) == left.position
  expect after.positions_searched == left.positions_searched
  expect is_within(range_of(move, after), left.range.opposite())
  expect after.range.lowest >= range_of(move, after).lowest
}

type Action = think(Goal, u8) | finish(Goal) | play(u8)

test "reports stay true through a game" (
  seed: u64,
  empties: u8,
  options: Options,
  actions: [Action; 12],
) {
  var analysis = Analysis.new(position_of(scattered(seed, 9 - empties % 5), :black), options)
  for action in actions {
    match action {
      :think(goal, budget) => _ = analysis.think_checked(goal, budget)
      :finish(goal) => expect analysis.think_checked(goal, Int.max_value()) == :goal_met
      :play(number) => analysis.play_checked(number)
    }

    expect_true(analysis.report())
  }
}

// Each step plays up to three moves, thinks, and then takes back up to three.
test "taking back loses nothing, wherever a game wanders" (
  seed: u64,
  empties: u8,
  options: Options,
  steps: [(u8, Goal, u8, u8); 6],
) {
  set_time_limit(120s)
  var analysis = Analysis.new(position_of(scattered(seed, 9 - empties % 5), :black), options)
  var earlier = List<Report>()
  for (forward, goal, budget, back) in steps {
    for _ in 0..forward % 4 {
      if not analysis.report().position.is_over() { earlier.push(analysis.report()) }
      analysis.play_checked(forward / 4)
    }

    _ = analysis.think_checked(goal, budget)
    expect_true(analysis.report())
    for _ in 0..back % 4 {
      if earlier.pop() is some(before) {
        analysis.take_back_checked(before)
        expect_true(analysis.report())
      } else {
        report = analysis.report()
        expect analysis.take_back() fails NothingToTakeBack {}
        expect analysis.report() == report
      }
    }
  }

  for goal in Goal.all {
    var finished = copy analysis
    expect finished.think_checked(goal, Int.max_value()) == :goal_met
    expect_true(finished.report())
  }
}

// Games seldom get there, so this gives the position its margin and each worse move one bound.
test "ranges only narrow while it's not known which move reaches the lowest" {
  var clashes = 0
  for seed in 0..300 {
    start = position_of(scattered(u64(seed), 5 + seed % 7), :black)
    (margin, scored) = (solver.solve(start).margin, solver.score_moves(start))
    var analysis = Analysis.new(start)
    analysis.standing = Standing.new(start, exactly(margin))
    for entry in scored.filter(entry => entry.margin < margin).first_items(2) {
      at = start.moves().find(entry.move) else panic("it's a legal move")
      bar = entry.margin - (seed + at) % 2
      analysis.standing.narrow(at, ranges.of_bound(entry.margin, bar))
    }

    while analysis.think_checked(Goal.all[seed % 3], 1) == :budget_spent {
      (report, known) = (analysis.report(), analysis.standing.choices.map(choice => choice.range))
      expect report.moves.all(entry => known.has(entry.range))
      clashes += Int(suggested(report) is some(hint) and hint.range.highest < report.range.lowest)
    }
  }

  expect clashes > 0
}

// Returns how many more positions it takes to meet the goal.
fn Analysis.cost_of(edit self, goal: Goal) -> Int {
  before = @report().positions_searched
  expect @think_checked(goal, Int.max_value()) == :goal_met
  @report().positions_searched - before
}

test "the best reply to a move is remembered once that move is played" {
  var analysis = Analysis.new(position_of(scattered(0, 14), :black))
  _ = analysis.cost_of(:every_move)
  analysis.play_checked(each(0..3))
  expect analysis.cost_of(:margin) == 0
}

test "a room that a move has shut doesn't slow the thinking after it" {
  start = parsed(".X....../O#....../X#######/..OOOX.O/XXOOOOX./.XXOXXXO/O.OXOO.X/.OXXXOO.")
  var carried = Analysis.new(start), fresh = Analysis.new(start.after(disc_on("a1")))
  _ = carried.think(:every_move, each(0, 50_000))
  carried.play(disc_on("a1"))
  expect carried.cost_of(:every_move) <= fresh.cost_of(:every_move)
  expect carried.report().moves == fresh.report().moves
}

test "a room that's open again is searched, once the move that shut it is taken back" {
  start = parsed(".X....../O#....../X#######/..OOOX.O/XXOOOOX./.XXOXXXO/O.OXOO.X/.OXXXOO.")
  var carried = Analysis.new(start), fresh = Analysis.new(start)
  carried.play(disc_on("a1"))
  _ = carried.cost_of(:every_move)
  carried.take_back_checked(fresh.report())
  expect carried.cost_of(:every_move) <= fresh.cost_of(:every_move)
  expect carried.report().moves == fresh.report().moves
}

test "only a move that was played can be taken back" {
  var analysis = Analysis.new(parsed(small_ending))
  before = analysis.report()
  expect analysis.take_back() fails NothingToTakeBack {}
  expect analysis.report() == before
  expect analysis.play(disc_on("c1")) fails :flips_nothing
  expect analysis.take_back() fails NothingToTakeBack {}

  analysis.play(disc_on("b6"))
  expect analysis.take_back() == disc_on("b6")
  expect analysis.report().position == parsed(small_ending, :black)
  expect analysis.report().positions_searched == 0
  expect analysis.take_back() fails NothingToTakeBack {}
}

test "every move still has its margin once one is taken back" {
  var analysis = Analysis.new(parsed(small_ending))
  _ = analysis.cost_of(:every_move)
  analysis.play(disc_on("e2"))
  _ = analysis.cost_of(:margin)
  count = analysis.report().positions_searched
  expect analysis.take_back() == disc_on("e2")

  report = analysis.report()
  expect report.positions_searched == count
  expect report.moves.map(entry => entry.move) == ["b6", "c2", "d2", "c6", "e2"].map(disc_on)
  expect report.moves.map(entry => entry.range) == [7, 0, -2, -3, -7].map(exactly)
  expect analysis.cost_of(each(Goal.all)) == 0
}

test "each move that's tried keeps the margin that was found after it" {
  var analysis = Analysis.new(parsed(small_ending))
  for (name, margin) in [("e2", -7), ("c2", 0)] {
    analysis.play(disc_on(name))
    _ = analysis.cost_of(:margin)
    expect analysis.report().position.turn == :white and analysis.report().range == exactly(-margin)
    expect analysis.take_back() == disc_on(name)
    expect range_of(disc_on(name), analysis.report()) == exactly(margin)
    expect analysis.report().range.lowest >= margin
  }

  expect range_of(disc_on("e2"), analysis.report()) == exactly(-7)
}

test "a game is walked through from its end, a pass included" {
  moves = ["b6", "a5", "e2", "d2", "c2"].map(disc_on)
    + [Move.pass]
    + ["e6", "c6", "e1", "d1", "c1"].map(disc_on)
  var analysis = Analysis.new(parsed(small_ending))
  for move in moves { analysis.play(move) }
  expect analysis.report().position.is_over()

  for at, margin in [7, 1, -1, 1, 5, -5, 5, 9, 7, -7, 7] {
    expect analysis.take_back() == moves[10 - at]
    _ = analysis.cost_of(:margin)
    expect analysis.report().range == exactly(margin)
  }

  expect analysis.report().position == parsed(small_ending)
}

test "a sure move that was taken back is suggested until a better one is found" {
  var analysis = Analysis.new(parsed(small_ending))
  analysis.play(disc_on("d2"))
  _ = analysis.cost_of(:every_move)
  for name in ["d1", "e1"] { analysis.play(disc_on(name)) }
  _ = analysis.cost_of(:margin)
  expect analysis.take_back() == disc_on("e1")

  report = analysis.report()
  expect report.position.turn == :black and report.range == exactly(7)
  expect range_of(disc_on("e1"), report) == exactly(3)
  expect suggested(report)?.range.lowest == report.moves[0].range.lowest

  _ = analysis.cost_of(:margin)
  expect analysis.report().suggestion == disc_on("e6")
  expect range_of(disc_on("e6"), analysis.report()) == exactly(7)
}

test "a tried move that's known to draw doesn't hold up an easy win" {
  start = parsed("O...O.X./OOOO.OOO/OOO.OOOO/..OXOXXX/..OOOXXX/..OOOXXX/..O.OOOX/.OOOOOO.")
  options = Options { workers: 1 }
  var tried = Analysis.new(start, options), fresh = Analysis.new(start, options)
  tried.play(disc_on("b5"))
  while tried.report().range.highest > 0 { expect tried.think(:who_wins, 1) == :budget_spent }
  tried.take_back_checked(fresh.report())
  expect range_of(disc_on("b5"), tried.report()).lowest == 0
  expect tried.cost_of(:who_wins) <= fresh.cost_of(:who_wins)
}
