import ../tests/plain { scattered }

test "three cells give a true bound on the plain margin, at any bar" (seed: u64) {
  game = scattered(seed, 3)
  (own, enemy, empty) = (game.cells_with(:own), game.cells_with(:enemy), game.cells_with(:empty))
  margin = game.margin()
  for bar in -65..=64 {
    bound = probe(own, enemy, empty, bar)
    expect if bound > bar { margin >= bound } else { margin <= bound }
  }
}

test "a side that has moved can still be wiped out" {
  // After X plays the second cell of the row ..OXO, O takes all three of its discs.
  (own, enemy) = ([u64(0b01000); 8], [u64(0b10100); 8])
  expect place_either(0b11111, own, enemy, (0, 1), 0) == -5
}
