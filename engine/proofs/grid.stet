// Plain facts about sets. A proof by bits looks inside every term, so it fails on these wherever
// the sets are long calculations, and has to cite them.
part of grid

pub proof fn same_cells(a: Cells, b: Cells) {
  require every cell in 0..64 { has(a, cell) == has(b, cell) }
  claim a == b
}

pub proof fn part_of_a_part(a: Cells, b: Cells, c: Cells) {
  claim if a & ~b == 0 and b & ~c == 0 { a & ~c == 0 }
}

pub proof fn apart_by_cells(a: Cells, b: Cells) {
  require every cell in 0..64 { not has(a, cell) or not has(b, cell) }
  claim a & b == 0
}

pub proof fn has_if_part(a: Cells, b: Cells, cell: Cell) {
  claim if a & ~b == 0 and has(a, cell) { has(b, cell) }
}

pub proof fn part_of_both(part: Cells, a: Cells, b: Cells) {
  claim if part & ~a == 0 and part & ~b == 0 { part & ~(a & b) == 0 }
}

pub proof fn counts_add_up(whole: Cells, a: Cells, b: Cells) {
  require a & b == 0, a | b == whole
  claim whole.count_ones() == a.count_ones() + b.count_ones() by bits
}

pub proof fn one_fewer(cells: Cells, cell: Cell) {
  require has(cells, cell)

  spec rest = cells ^ only(cell)
  claim rest == cells & ~only(cell), cells == only(cell) | rest, not has(rest, cell)
  claim rest.count_ones() == cells.count_ones() - 1
}

pub proof fn masks_spread(a: Cells, b: Cells, c: Cells, d: Cells, cells: Cells) {
  claim (a | b | c | d) & cells == (a & cells) | (b & cells) | (c & cells) | (d & cells)
  claim (a | b) | (c | d) == a | b | c | d
}

pub proof fn union_of_four(a: Cells, b: Cells, c: Cells, d: Cells, cell: Cell) {
  spec all = a | b | c | d
  claim has(all, cell) == (has(a, cell) or has(b, cell) or has(c, cell) or has(d, cell))
  claim a & ~all == 0, b & ~all == 0, c & ~all == 0, d & ~all == 0
}
