import ../tests/plain { mask, scattered }

test "the rays agree with the plain rules" (seed: u64, empties: u8) {
  game = scattered(seed, empties % 40)
  (own, enemy, empty) = (game.cells_with(:own), game.cells_with(:enemy), game.cells_with(:empty))
  expect placements(own, enemy, empty) == mask(game.placements())
  for cell in grid.list(empty) {
    expect Rays.new([grid.only(cell); 8]).flips(own, enemy) == [mask(game.flips(cell)); 8]
  }
}
