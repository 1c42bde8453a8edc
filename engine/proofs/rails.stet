// Why a rail's discs flip just as the line table supposes.
part of rails

// The cells of the board that are in line with this one, with no hole between.
spec fn stretch_of(board: Cells, cell: Cell, axis: Axis) -> Cells {
  opaque
  only(cell) | run_forward(only(cell), board, axis) | run_backward(only(cell), board, axis)
}

spec fn line_of(cell: Cell, axis: Axis) -> Cells {
  opaque
  only(cell)
    | run_forward(only(cell), ~only(cell), axis)
    | run_backward(only(cell), ~only(cell), axis)
}

spec fn is_in_line(cells: Cells, axis: Axis) -> Bool {
  cells != 0 and cells & ~line_of(grid.first(cells), axis) == 0
}

spec fn gather_for(cells: Cells, axis: Axis) -> u64 {
  require cells != 0

  if axis == grid.vertical { rising_diagonal >> (grid.first(cells) % 8) } else { left_column }
}

// The rows that a column's cells are in, or the columns that any other line's are in.
spec fn folded(cells: Cells, axis: Axis) -> u8 {
  opaque
  if axis == grid.vertical {
    row_bit(cells, 0)
      | row_bit(cells, 1)
      | row_bit(cells, 2)
      | row_bit(cells, 3)
      | row_bit(cells, 4)
      | row_bit(cells, 5)
      | row_bit(cells, 6)
      | row_bit(cells, 7)
  } else {
    halves = cells | (cells >> 32)
    quarters = halves | (halves >> 16)
    u8.wrap(quarters | (quarters >> 8))
  }
}

spec fn row_bit(cells: Cells, row: Int) -> u8 {
  require 0 <= row < 8

  if (cells >> (8 * row)) & 0xff != 0 { u8(1) << row } else { 0 }
}

spec fn unfolded(line: u8, axis: Axis) -> Cells {
  opaque
  if axis == grid.vertical { rows[line] } else { u64(line) *% left_column }
}

// The cell's number in its folded line.
spec fn place_of(cell: Cell, axis: Axis) -> Cell {
  opaque

  claim result < 8

  if axis == grid.vertical { cell / 8 } else { cell % 8 }
}

// Its other fields are the right ones for its cells.
pub spec fn Rail.is_packed(self) -> Bool {
  is_in_line(@cells, @axis)
    and @is_column == (@axis == grid.vertical)
    and @gather == gather_for(@cells, @axis)
    and @holes == ~folded(@cells, @axis)
}

// It's a whole stretch of this board, and is walled along the other axes.
pub spec fn Rail.is_on(self, board: Cells) -> Bool {
  opaque

  claim if result { @is_packed() }

  @is_packed()
    and @cells & ~board == 0
    and @cells == stretch_of(board, grid.first(@cells), @axis)
    and every other in 0..4 { other == @axis or @cells & ~grid.walled(board, other) == 0 }
}

// What `Rail.permanent` returns, without the table.
pub spec fn Rail.marks(self, own: Cells, enemy: Cells) -> Cells {
  opaque
  @cells & unfolded(
    lasting(folded(own & @cells, @axis), folded(enemy & @cells, @axis), @holes, 8),
    @axis,
  )
}

proof fn run_is_a_stretch(board: Cells, start: Cell, axis: Axis) {
  require has(board & ~forward(board, axis), start)

  spec run = only(start) | run_forward(only(start), board, axis)
  claim run != 0
    and grid.first(run) == start
    and run == stretch_of(board, start, axis)
    and run & ~line_of(start, axis) == 0
    and run & ~board == 0
}

proof fn stretches_dont_overlap(board: Cells, a: Cell, b: Cell, axis: Axis) {
  require has(board, a), has(stretch_of(board, a, axis), b)
  claim stretch_of(board, a, axis) == stretch_of(board, b, axis)

  prove every cell in 0..64 {
    has(stretch_of(board, a, axis), cell) == has(stretch_of(board, b, axis), cell)
  }
}

proof fn cells_share_their_line(a: Cell, b: Cell, axis: Axis) {
  require has(line_of(a, axis), b)
  claim line_of(a, axis) == line_of(b, axis)
}

proof fn flips_stay_in_their_stretch(
  board: Cells,
  own: Cells,
  enemy: Cells,
  cell: Cell,
  axis: Axis,
) {
  require is_empty(board, own, enemy, cell)

  spec stretch = stretch_of(board, cell, axis)
  claim flipped_along(own, enemy, cell, axis)
    == flipped_along(own & stretch, enemy & stretch, cell, axis)

  prove every other in 0..64 {
    has(flipped_along(own, enemy, cell, axis), other)
      == has(flipped_along(own & stretch, enemy & stretch, cell, axis), other)
  } by bits

  grid.same_cells(
    flipped_along(own, enemy, cell, axis),
    flipped_along(own & stretch, enemy & stretch, cell, axis),
  )
}

proof fn rows_add_up(cells: Cells, cell: Cell, axis: Axis) {
  require axis != grid.vertical
  claim pack(cells & line_of(cell, axis), left_column) == folded(cells & line_of(cell, axis), axis)
}

proof fn column_gathers(cells: Cells, cell: Cell) {
  spec part = cells & (left_column << (cell % 8))
  claim line_of(cell, grid.vertical) == left_column << (cell % 8) by { cases cell }
  claim pack(part, rising_diagonal >> (cell % 8)) == folded(part, grid.vertical)
}

// The multiplication has no carries, so it does just what `folded` does.
proof fn gathering_folds(cells: Cells, part: Cells, axis: Axis) {
  require is_in_line(cells, axis), part & ~cells == 0
  claim pack(part, gather_for(cells, axis)) == folded(part, axis)

  prove part & line_of(grid.first(cells), axis) == part

  if axis == grid.vertical {
    column_gathers(part, grid.first(cells))
  } else {
    rows_add_up(part, grid.first(cells), axis)
  }
}

proof fn packs_as_it_folds(rail: Rail, cells: Cells) {
  require rail.is_packed()
  claim pack(cells & rail.cells, rail.gather) == folded(cells & rail.cells, rail.axis)

  gathering_folds(rail.cells, cells & rail.cells, rail.axis)
}

proof fn folding_keeps_sets(a: Cells, b: Cells, cell: Cell, axis: Axis) {
  spec line = line_of(cell, axis)
  claim folded((a | b) & line, axis) == folded(a & line, axis) | folded(b & line, axis)

  claim folded(a & ~b & line, axis) == folded(a & line, axis) & ~folded(b & line, axis)
}

proof fn folds_to_a_line(cells: Cells, own: Cells, enemy: Cells, axis: Axis) {
  require is_in_line(cells, axis)
  claim if own & enemy == 0 {
    is_line(folded(own & cells, axis), folded(enemy & cells, axis), ~folded(cells, axis))
  }

  start = grid.first(cells)
  line = line_of(start, axis)
  folding_keeps_sets(own & cells, enemy & cells, start, axis)
  folding_keeps_sets(own & cells, cells, start, axis)
  folding_keeps_sets(enemy & cells, cells, start, axis)
  prove own & cells & line == own & cells
    and enemy & cells & line == enemy & cells
    and cells & line == cells
  prove if own & enemy == 0 { own & cells & ~(enemy & cells) & line == own & cells }
  prove ((own & cells) | cells) & line == cells and ((enemy & cells) | cells) & line == cells
}

proof fn folding_keeps_flips(own: Cells, enemy: Cells, cell: Cell, axis: Axis) {
  spec line = line_of(cell, axis)
  claim folded(only(cell), axis) == u8(1) << place_of(cell, axis)
  claim folded(flipped_along(own, enemy, cell, axis), axis) == u8.wrap(
    flipped_along(folded(own & line, axis), folded(enemy & line, axis), place_of(cell, axis), 0)
  )
}

proof fn a_row_only_flips_along_itself(own: u8, enemy: u8, cell: Cell) {
  require cell < 8
  claim flipped(own, enemy, cell) == flipped_along(own, enemy, cell, 0)
}

proof fn unfolding_undoes_folding(cells: Cells, axis: Axis) {
  claim cells & ~unfolded(folded(cells, axis), axis) == 0
}

proof fn unfolding_keeps_sets(before: u8, after: u8, turned: Cells, axis: Axis) {
  require before & ~(after & ~folded(turned, axis)) == 0
  claim unfolded(before, axis) & ~(unfolded(after, axis) & ~turned) == 0

  won = folded(turned, axis)
  prove unfolded(before, axis) & ~(unfolded(after, axis) & ~unfolded(won, axis)) == 0 by {
    unfolding_keeps_bits(before, after, won, axis)
  }

  unfolding_undoes_folding(turned, axis)
}

proof fn unfolding_keeps_bits(a: u8, b: u8, c: u8, axis: Axis) {
  require a & ~(b & ~c) == 0
  claim unfolded(a, axis) & ~(unfolded(b, axis) & ~unfolded(c, axis)) == 0
}

proof fn kept_in_part(cells: Cells, before: Cells, after: Cells, turned: Cells) {
  require before & ~(after & ~(turned & cells)) == 0
  claim cells & before & ~(cells & after & ~turned) == 0
}

proof fn outside_is_untouched(turned: Cells, enemy: Cells, stretch: Cells, cells: Cells) {
  require turned & ~(enemy & stretch) == 0, stretch & cells == 0
  claim turned & cells == 0
}

pub proof fn Rail.sides_are_alike(self, own: Cells, enemy: Cells) {
  claim @marks(own, enemy) == @marks(enemy, own)

  line_table.sides_are_alike(folded(own & @cells, @axis), folded(enemy & @cells, @axis), @holes, 8)
}

// A placement on the rail is the same placement in its folded line.
proof fn placing_on_a_line(cells: Cells, own: Cells, enemy: Cells, cell: Cell, axis: Axis) {
  require is_in_line(cells, axis),
    has(cells, cell),
    (own | enemy) & ~cells == 0,
    flips.is_free(own, enemy, cell)

  spec turned = flipped_along(own, enemy, cell, axis)
  spec holes = ~folded(cells, axis)
  spec before = lasting(folded(own, axis), folded(enemy, axis), holes, 8)
  spec after =
    lasting(folded(own | turned | only(cell), axis), folded(enemy & ~turned, axis), holes, 8)
  claim unfolded(before, axis) & ~(unfolded(after, axis) & ~turned) == 0

  (line, place) = (line_of(cell, axis), place_of(cell, axis))
  cells_share_their_line(grid.first(cells), cell, axis)
  prove own & line == own
    and enemy & line == enemy
    and turned & line == turned
    and only(cell) & line == only(cell)
    and cells & line == cells
  folding_keeps_flips(own, enemy, cell, axis)
  a_row_only_flips_along_itself(folded(own, axis), folded(enemy, axis), place)

  folding_in_line(own, turned, cell, axis)
  folding_in_line(own | turned, only(cell), cell, axis)
  folding_in_line(enemy, turned, cell, axis)
  folding_in_line(own, only(cell), cell, axis)
  folding_in_line(enemy, only(cell), cell, axis)
  folding_in_line(cells, only(cell), cell, axis)
  prove own & ~only(cell) == own and enemy & ~only(cell) == enemy and cells | only(cell) == cells
  line_table.lasting_stays(folded(own, axis), folded(enemy, axis), holes, place, 8)
  unfolding_keeps_sets(before, after, turned, axis)
}

proof fn folding_in_line(a: Cells, b: Cells, cell: Cell, axis: Axis) {
  require (a | b) & ~line_of(cell, axis) == 0
  claim folded(a | b, axis) == folded(a, axis) | folded(b, axis)
  claim folded(a & ~b, axis) == folded(a, axis) & ~folded(b, axis)

  line = line_of(cell, axis)
  folding_keeps_sets(a, b, cell, axis)
  prove a & line == a and b & line == b and (a | b) & line == a | b and a & ~b & line == a & ~b
}

// Only a placement on the rail flips its discs, and only along it.
proof fn only_the_rail_matters(rail: Rail, board: Cells, own: Cells, enemy: Cells, cell: Cell) {
  require rail.is_on(board), is_empty(board, own, enemy, cell)

  spec (cells, axis) = (rail.cells, rail.axis)
  claim flipped(own, enemy, cell) & cells
    == if has(cells, cell) { flipped_along(own & cells, enemy & cells, cell, axis) } else { 0 }

  prove every other in 0..4 {
    other == axis or flipped_along(own, enemy, cell, other) & cells == 0
  } by {
    flips.walled_discs_stay(board, own, enemy, cell, other)
  }

  grid.masks_spread(
    flipped_along(own, enemy, cell, 0),
    flipped_along(own, enemy, cell, 1),
    flipped_along(own, enemy, cell, 2),
    flipped_along(own, enemy, cell, 3),
    cells,
  )
  prove flipped(own, enemy, cell) & cells == flipped_along(own, enemy, cell, axis) & cells

  flips_stay_in_their_stretch(board, own, enemy, cell, axis)
  (start, stretch) = (grid.first(cells), stretch_of(board, cell, axis))
  prove has(stretch, cell) and has(board, start)
  if has(cells, cell) {
    stretches_dont_overlap(board, start, cell, axis)
  } else if stretch & cells != 0 {
    shared = grid.first(stretch & cells)
    stretches_dont_overlap(board, start, shared, axis)
    stretches_dont_overlap(board, cell, shared, axis)
  } else {
    outside_is_untouched(flipped_along(own, enemy, cell, axis), enemy, stretch, cells)
  }
}

// No placement flips a disc that the rail marks, or takes its mark away.
pub proof fn Rail.marks_stay(self, board: Cells, own: Cells, enemy: Cells, cell: Cell) {
  require @is_on(board), is_empty(board, own, enemy, cell)

  spec turned = flipped(own, enemy, cell)
  spec (next_own, next_enemy) = (own | turned | only(cell), enemy & ~turned)
  claim @marks(own, enemy) & ~(@marks(next_own, next_enemy) & ~turned) == 0

  only_the_rail_matters(self, board, own, enemy, cell)
  unfold @marks(own, enemy)
  unfold @marks(next_own, next_enemy)
  if has(@cells, cell) {
    along = flipped_along(own & @cells, enemy & @cells, cell, @axis)
    prove next_own & @cells == (own & @cells) | along | only(cell)
      and next_enemy & @cells == enemy & @cells & ~along
    placing_on_a_line(@cells, own & @cells, enemy & @cells, cell, @axis)
    before = lasting(folded(own & @cells, @axis), folded(enemy & @cells, @axis), @holes, 8)
    after = lasting(folded(next_own & @cells, @axis), folded(next_enemy & @cells, @axis), @holes, 8)
    kept_in_part(@cells, unfolded(before, @axis), unfolded(after, @axis), turned)
  } else {
    prove next_own & @cells == own & @cells and next_enemy & @cells == enemy & @cells
  }
}
