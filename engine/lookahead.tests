import ../tests/plain { scattered }

test "the side that holds a corner and has the only move looks better" {
  shape = Shape.new(0b1111)
  expect score(shape, 0b0001, 0b0010, 0) > 0 and score(shape, 0b0010, 0b0001, 0) < 0
}

test "a score stays inside its limits" (seed: u64, empties: u8) {
  game = scattered(seed, empties % 65)
  shape = Shape.new(~game.cells_with(:hole))
  expect score(shape, game.cells_with(:own), game.cells_with(:enemy), each(0..3)).abs()
    < score_limit
}
