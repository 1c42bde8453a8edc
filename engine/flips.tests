import ../tests/plain { mask, scattered }

test "a line is trapped in each of the eight directions" {
  own = mask([9, 11, 13, 25, 29, 41, 43, 45])
  enemy = mask([18, 19, 20, 26, 28, 34, 35, 36])
  expect flips(own, enemy, 27) == enemy
}

test "the longest line flips, from either end" {
  (first, step) = each((0, 1), (0, 8), (0, 9), (7, 7))
  last = first + 7 * step
  line = mask(List.filled_by(6, i => first + (i + 1) * step))
  expect flips(only(last), line, first) == line and flips(only(first), line, last) == line
  expect placements(only(last), line, ~(line | only(last))) == only(first)
}

test "a flip doesn't cross a hole" {
  expect flips(mask([4]), mask([1, 3]), 0) == 0
  expect placements(mask([4]), mask([1, 3]), mask([0])) == 0
}

test "a flip doesn't wrap around an edge" {
  (a, b, c) = each((6, 7, 8), (7, 8, 9), (6, 15, 24), (7, 16, 25), (1, 8, 15), (8, 15, 22))
  expect flips(only(c), only(b), a) == 0 and flips(only(a), only(b), c) == 0
  expect placements(only(a), only(b), only(c)) == 0 and placements(only(c), only(b), only(a)) == 0
}

test "the shifts agree with the plain rules" (seed: u64, empties: u8) {
  game = scattered(seed, empties % 40)
  (own, enemy, empty) = (game.cells_with(:own), game.cells_with(:enemy), game.cells_with(:empty))
  expect placements(own, enemy, empty) == mask(game.placements())
  for cell in 0..64 {
    if grid.has(empty, cell) { expect flips(own, enemy, cell) == mask(game.flips(cell)) }
  }
}
