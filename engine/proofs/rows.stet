// What `one_each` puts in the lanes.
part of rows

pub proof fn lowest_is_the_first(cells: Cells) {
  claim lowest(cells) == if cells == 0 { 0 } else { only(first(cells)) }
  claim cells & (cells -% 1) == cells ^ lowest(cells), lowest(cells) & ~cells == 0
  claim cells == 0 or has(cells, first(cells))
}

pub proof fn one_more_is_dropped(cells: Cells, count: Int) {
  require count >= 0

  spec rest = without_lowest(cells, count)
  claim without_lowest(cells, count + 1) == rest ^ lowest(rest)
  claim rest.count_ones() == max(cells.count_ones() - count, 0)
  claim (rest == 0) == (count >= cells.count_ones())

  unfold without_lowest(cells, count)
  lowest_is_the_first(rest)
  if count > 0 {
    before = without_lowest(cells, count - 1)
    one_more_is_dropped(cells, count - 1)
    lowest_is_the_first(before)
    if before != 0 { grid.one_fewer(before, first(before)) }
  }
}

// Each lane has at most one cell, and each of the set's cells has a lane.
pub spec fn is_spread(discs: Row, cells: Cells) -> Bool {
  opaque
  (every lane in 0..8 { discs[lane] == 0 or discs[lane] == only(first(discs[lane])) })
    and every cell in 0..64 {
      not has(cells, cell) or any lane in 0..8 { discs[lane] == only(cell) }
    }
}

pub proof fn eight_cells_fit(discs: Row, cells: Cells) {
  require cells.count_ones() <= 8,
    every lane in 0..8 { discs[lane] == lowest(without_lowest(cells, lane)) }
  claim is_spread(discs, cells)

  prove every lane in 0..8 { discs[lane] == 0 or discs[lane] == only(first(discs[lane])) } by {
    lowest_is_one_cell(without_lowest(cells, lane))
  }

  one_more_is_dropped(cells, 8)
  prove every cell in 0..64 {
    not has(cells, cell) or any lane in 0..8 { discs[lane] == only(cell) }
  } by {
    if has(cells, cell) { cell_is_dropped_or_left(discs, cells, cell, 8) }
  }
}

proof fn lowest_is_one_cell(cells: Cells) {
  claim lowest(cells) == 0 or lowest(cells) == only(first(lowest(cells)))
}

proof fn cell_is_dropped_or_left(discs: Row, cells: Cells, cell: grid.Cell, count: Int) {
  require 0 <= count <= 8,
    has(cells, cell),
    every lane in 0..8 { discs[lane] == lowest(without_lowest(cells, lane)) }
  claim has(without_lowest(cells, count), cell)
    or any lane in 0..count { discs[lane] == only(cell) }

  if count == 0 {} else {
    rest = without_lowest(cells, count - 1)
    cell_is_dropped_or_left(discs, cells, cell, count - 1)
    one_more_is_dropped(cells, count - 1)
    prove not has(rest, cell) or has(rest ^ lowest(rest), cell) or lowest(rest) == only(cell)
    prove discs[count - 1] == lowest(rest)
  }
}

pub proof fn fewer_cells_fit(discs: Row, cells: Cells, fewer: Cells) {
  require is_spread(discs, cells), fewer & ~cells == 0
  claim is_spread(discs, fewer)
}
