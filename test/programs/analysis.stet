// Analyses positions that are too slow without an optimized build, on real threads.
import discs { Analysis, Goal, Move, Options, Position, Range, Report }
import io
import random
import ./samples { opening, random_position }

// NOTES.md allows each worker this many positions past a budget.
const most_past_budget = 50_000

const won_by_22 = "...O.OX./.X..OO../OOOOXO../.O.XOOO./OXOOOOO./.XXOOXXX/..OXXOO./XXXX...."
const won_by_47 = "...OXX../O#.OXO#X/XXXXXO.X/OOOOXXXX/OOOOXXOX/O.OOOO.X/.#.O.O#X/....OO.."

fn main() -> u8 {
  if not finds_who_wins() { return io.report(1, "it should find who wins a deep ending") }
  for options in [Options {}, Options { memory_bytes: 0 }] {
    if not slices_alike(options) { return io.report(1, "slices went wrong, with {options}") }
  }

  if not hints_at_the_opening() { return io.report(1, "the opening's report is wrong") }
  if not keeps_a_tried_win() {
    return io.report(1, "a move that was taken back lost its win")
  }

  var rng = random.new(1)
  for number in 0..24 {
    start = random_position(edit rng, if number % 3 == 0 { 24 + rng.below(37) } else { 18 })
    options = Options { workers: 1 + number % 8, memory_bytes: rng.below(1 << rng.below(28)) }
    if fault_in_game(start, options, edit rng) is some(fault) {
      Console.print("{discs.draw(start)}\n{start.turn} to move, with {options}")
      return io.report(1, "in game {number}, {fault}")
    }
  }

  0
}

fn parsed(rows: Str) -> Position { discs.parse(rows.replace("/", "\n"), :black) }

fn hint(report: Report) -> Text {
  if report.suggestion is some(:place(cell)) { discs.name(cell) } else { "none" }
}

fn is_within(inner: Range, outer: Range) -> Bool {
  outer.lowest <= inner.lowest and inner.highest <= outer.highest
}

// Solving it takes over 200 million positions.
fn finds_who_wins() -> Bool {
  var analysis = Analysis.new(parsed(won_by_22))
  outcome = analysis.think(:who_wins, 5_000_000)
  report = analysis.report()
  outcome == :goal_met
    and report.verdict == :win
    and report.range.has(22)
    and not ["g3", "f8", "none"].has(hint(report))
}

fn slices_alike(options: Options) -> Bool {
  var sliced = Analysis.new(parsed(won_by_47), options)
  loop {
    before = sliced.report().range
    outcome = sliced.think(:margin, 1)
    range = sliced.report().range
    if not range.has(47) or not is_within(range, before) { return false }
    if outcome == :goal_met { break }
  }

  var whole = Analysis.new(parsed(won_by_47), options)
  report = sliced.report()
  whole.think(:margin, 1_000_000_000) == :goal_met
    and whole.report() == report
    and report.range == Range { lowest: 47, highest: 47 }
    and hint(report) == "g3"
}

fn keeps_a_tried_win() -> Bool {
  g3 = Move.place(22)
  var analysis = Analysis.new(parsed(won_by_47))
  analysis.play(g3)
  _ = analysis.think(:margin, 1_000_000_000)
  left = analysis.report()
  taken = analysis.take_back()
  report = analysis.report()
  left.range == Range { lowest: -47, highest: -47 }
    and taken == g3
    and range_of(g3, report) == Range { lowest: 47, highest: 47 }
    and hint(report) == "g3"
    and report.verdict == :win
    and analysis.think(:who_wins, 1_000_000_000) == :goal_met
    and analysis.report().positions_searched == left.positions_searched
}

// test/memory.sh measures the memory that this holds.
fn hints_at_the_opening() -> Bool {
  var analysis = Analysis.new(opening(), Options { memory_bytes: 1 << 40 })
  outcome = analysis.think(:margin, 500_000)
  report = analysis.report()
  outcome == :budget_spent
    and report.verdict == :unknown
    and ["d3", "c4", "f5", "e6"].has(hint(report))
    and 500_000 <= report.positions_searched <= 700_000
}

// Plays a game out with two analyses, which get the same calls. Each move is a hint, or else
// random, and now and then a few are taken back.
fn fault_in_game(start: Position, options: Options, edit rng: random.Rng) -> Text? {
  var analysis = Analysis.new(start, options), twin = Analysis.new(start, options)
  var earlier = List<Report>()
  while not analysis.report().position.is_over() {
    for _ in 0..rng.below(4) {
      (goal, budget) = (Goal.all[rng.below(3)], 1 + rng.below(1 << rng.below(20)))
      before = analysis.report()
      _ = analysis.think(goal, budget)
      _ = twin.think(goal, budget)
      report = analysis.report()
      if report != twin.report() { return "the same calls gave different reports" }
      if not is_narrower(report, before) { return "thinking widened a range" }
      if report.positions_searched - before.positions_searched - budget
          > options.workers * most_past_budget {
        return "thinking went too far past its budget"
      }
    }

    // Ranges only narrow, so the earlier ones were true if these are.
    report = analysis.report()
    if report.position.empty().count_ones() <= 18 and not is_true(report) {
      return "a range is wrong"
    }

    if rng.below(8) == 0 {
      for _ in 0..=rng.below(4) {
        before = earlier.pop() else break
        _ = twin.take_back()
        if not takes_back_to(edit analysis, before) { return "taking back lost what was known" }
      }

      continue
    }

    entry = report.moves[rng.below(report.moves.size)]
    move = if rng.below(2) == 0 { entry.move } else { report.suggestion else panic("it has moves") }
    earlier.push(report)
    analysis.play(move)
    twin.play(move)
    if not is_within(analysis.report().range.opposite(), range_of(move, report)) {
      return "a move lost what was known of it"
    }
  }

  none
}

fn takes_back_to(edit analysis: Analysis, before: Report) -> Bool {
  left = analysis.report()
  move = analysis.take_back()
  report = analysis.report()
  report.position == before.position
    and report.positions_searched == left.positions_searched
    and is_narrower(report, before)
    and is_within(range_of(move, report), left.range.opposite())
}

fn range_of(move: Move, report: Report) -> Range {
  report.moves.first_where(entry => entry.move == move)?.range else panic("each move is listed")
}

fn is_narrower(report: Report, before: Report) -> Bool {
  is_within(report.range, before.range)
    and report.moves.all(entry => is_within(entry.range, range_of(entry.move, before)))
}

fn is_true(report: Report) -> Bool {
  scored = discs.score_moves(report.position)
  report.range.has(scored[0].margin)
    and scored.all(entry => range_of(entry.move, report).has(entry.margin))
}
