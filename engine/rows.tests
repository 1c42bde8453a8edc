test "each of the first eight cells gets a lane" (cells: u64) {
  listed = grid.list(cells)
  expect one_each(cells) == row(lane => listed.get(lane).map(cell => grid.only(cell)) else 0)
}

test "the least word is found in any lane" (words: Row) { expect words.min() == least(words) }
