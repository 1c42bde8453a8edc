import ../tests/plain { mask }

test "a square board's rails are its four edges" {
  expect find(u64.max_value()).map(rail => rail.cells)
    == [0xff, 0xff << 56, left_column, left_column << 7]
}

test "a hole in an edge splits its rail" {
  expect find(~mask([3])).map(rail => rail.cells)[..2] == [mask([0, 1, 2]), mask([4, 5, 6, 7])]
}

test "every stretch of every line is packed and unpacked in order" {
  for (down, right) in [(0, 1), (1, 0), (1, -1), (1, 1)] {
    for start in 0..64 {
      var cells = List<Int>(), row = start / 8, column = start % 8
      while row < 8 and 0 <= column < 8 {
        cells.push(8 * row + column)
        (row, column) = (row + down, column + right)
        if cells.size >= 3 { expect_like_a_row(cells) }
      }
    }
  }
}

// Compares a board that's just these cells with the same discs laid out along the top row.
fn expect_like_a_row(cells: [Int]) {
  [rail] = find(mask(cells)) else panic("a lone stretch is one rail")
  for (own, enemy) in [(0b0000_1010, 0b0000_0100), (0b0101_0001, 0b1010_0000), (0b10, 0b101)] {
    length = u8((1 << cells.size) - 1)
    in_a_row = line_table.unflippable(u8(own) & length, u8(enemy) & length, ~length)
    expect rail.permanent(laid(u8(own), cells), laid(u8(enemy), cells)) == laid(in_a_row, cells)
  }
}

fn laid(bits: u8, cells: [Int]) -> Cells { mask(grid.list(bits).filter_map(at => cells.get(at))) }
