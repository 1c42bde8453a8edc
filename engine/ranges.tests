import ../tests/plain { scattered }
import ../tests/samples { position_of }
import ./drawing
import ./position { Side }

test "a verdict is known once a range is all on one side of 0, or is 0" {
  ranges = [(1, 9), (-9, -1), (0, 0), (0, 9), (-9, 0), (-1, 1)]
  expect ranges.map(((lowest, highest)) => verdict(Range { lowest, highest }))
    == [:win, :loss, :draw, :unknown, :unknown, :unknown]
}

test "a finished game has its exact margin at sight" {
  expect at_sight(drawing.parse("XXX.", :white)) == Range { lowest: -3, highest: -3 }
}

test "at sight, each side ends no worse than its permanent discs allow" (
  seed: u64,
  empties: u8,
  turn: Side,
) {
  game = scattered(seed, empties % 9)
  position = position_of(game, turn)
  (range, cells) = (at_sight(position), position.board.count_ones())
  expect range.has(game.margin())
  expect range.lowest >= 2 * (position.permanent() & game.cells_with(:own)).count_ones() - cells
  expect -range.highest >= 2 * (position.permanent() & game.cells_with(:enemy)).count_ones() - cells
}
