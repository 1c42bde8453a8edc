import ../tests/plain { scattered }
import ../tests/reports { expect_in_order, expect_true }
import ../tests/samples { position_of }
import ./drawing
import ./position { Side }

fn parsed(rows: Str, turn: Side = :black) -> Position {
  drawing.parse(rows.replace("/", "\n"), turn)
}

const small_ending = "#X...#/XX...O/XXOOOO/XXXXOO/.#OXOO/#..O.#"

test "before any thinking, the small ending has the range of its permanent discs" {
  report = Analysis.new(parsed(small_ending)).report()
  expect report.positions_searched == 0
  expect -19 <= report.range.lowest <= 7 <= report.range.highest <= 23
  expect report.moves.size == 5 and report.suggestion is not none
}

test "a report is true before any thinking" (seed: u64, empties: u8, turn: Side) {
  report = Analysis.new(position_of(scattered(seed, empties % 9), turn)).report()
  expect report.positions_searched == 0
  expect_in_order(report)
  expect_true(report)
}

test "before any thinking, a hint gives away less than half of what any move would" {
  var by_hints = 0, by_any = 0
  for seed in 0..100 {
    start = position_of(scattered(u64(seed), 10), :black)
    (scored, hint) = (solver.score_moves(start), Analysis.new(start).report().suggestion)
    for entry in scored {
      by_any += 1000 * (scored[0].margin - entry.margin) / scored.size
      if entry.move == hint { by_hints += 1000 * (scored[0].margin - entry.margin) }
    }
  }

  expect 2 * by_hints < by_any
}
