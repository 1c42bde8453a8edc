import ../tests/reports { expect_in_order, expect_true }
import ./drawing

// Its moves are c2, d2, e2, b6 and c6, with margins of 0, -2, -7, 7 and -3.
fn small_ending(known: Range) -> Standing {
  Standing.new(drawing.parse("#X...#\nXX...O\nXXOOOO\nXXXXOO\n.#OXOO\n#..O.#", :black), known)
}

fn at_most(highest: Int) -> Range { Range { ..ranges.unknown, highest } }

test "the only move that can reach the position's lowest is known to" {
  var standing = small_ending(Range { lowest: 5, highest: 9 })
  for at in [0, 1, 2, 4] {
    expect standing.choices.all(choice => choice.range.lowest < 5)
    standing.narrow(at, at_most(4))
  }

  expect standing.choices[3].range == Range { lowest: 5, highest: 9 }
}

test "a move that can't lose is suggested with its own range, even if it isn't best" {
  var standing = small_ending(Range { lowest: 5, highest: 9 })
  standing.narrow(0, Range { lowest: 0, highest: 0 })
  report = standing.report(0)
  expect_in_order(report)
  expect_true(report)
  expect report.moves[0] == RangedMove { move: :place(10), range: Range { lowest: 0, highest: 0 } }
  expect report.suggestion == :place(10)

  standing.narrow(3, Range { lowest: 5, highest: 9 })
  expect standing.report(0).suggestion == :place(41)
  expect standing.report(0).moves[1].range == Range { lowest: 0, highest: 0 }
}

test "a guess is a move that may be best, however good another looks" {
  var standing = small_ending(Range { lowest: 5, highest: 9 })
  for at in 0..5 { standing.reguess(at, per_disc * [20, -9, -9, -5, -9][at]) }
  standing.narrow(0, at_most(4))
  expect standing.report(0).suggestion == :place(41)
}

test "a move that's known to lose is suggested last, however good it looks" {
  var standing = small_ending(ranges.unknown)
  for at in 0..5 { standing.reguess(at, per_disc * [-9, 20, -9, -5, -9][at]) }
  expect standing.report(0).suggestion == :place(11)
  standing.narrow(1, at_most(-1))
  expect standing.report(0).suggestion == :place(41)
}
