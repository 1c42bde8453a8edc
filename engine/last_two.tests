import ../tests/plain { scattered }

test "two cells have the plain margin" (seed: u64) {
  game = scattered(seed, 2)
  expect margin(game.cells_with(:own), game.cells_with(:enemy), game.cells_with(:empty))
    == game.margin()
}

test "a side that has moved can still be wiped out" {
  // After X plays the second cell of the row ..OXO, O takes all three of its discs.
  expect margin(0b01000, 0b10100, 0b00011) == -5
}
