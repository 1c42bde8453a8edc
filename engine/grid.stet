// Sets of cells on an 8 by 8 grid, and the shifts that move them along its four axes.

part proofs/grid

// The cell in a given row and column is number 8 * row + column. Row 0 is at the top.
pub type Cell = Int where 0 <= it < 64

// A set of cells, in which bit n stands for cell n.
pub type Cells = u64

// Rows, columns, rising diagonals and falling diagonals, in that order.
pub type Axis = Int where 0 <= it < 4

pub const vertical: Axis = 1

type Step = Int where 1 <= it <= 9

const everywhere: Cells = 0xffff_ffff_ffff_ffff
const not_left: Cells = 0xfefe_fefe_fefe_fefe
const not_right: Cells = 0x7f7f_7f7f_7f7f_7f7f

// These have an item for each axis, so a loop over the axes becomes vector instructions. The masks
// drop a cell that a shift has carried around the side of the grid.
const steps: [Step; 4] = [1, 8, 7, 9]
const forward_masks: [Cells; 4] = [not_left, everywhere, not_right, not_left]
const backward_masks: [Cells; 4] = [not_right, everywhere, not_left, not_right]

pub inline fn only(cell: Cell) -> Cells {
  claim never panics

  u64(1) << cell
}

pub inline fn has(cells: Cells, cell: Cell) -> Bool { (cells >> cell) & 1 == 1 }

// Moves each cell one step along the axis, toward the higher numbers.
pub inline fn forward(cells: Cells, axis: Axis) -> Cells {
  (cells <<% steps[axis]) & forward_masks[axis]
}

pub inline fn backward(cells: Cells, axis: Axis) -> Cells {
  (cells >> steps[axis]) & backward_masks[axis]
}

// Returns the cells of the board that have a hole or an edge on at least one side, along the axis.
pub fn walled(board: Cells, axis: Axis) -> Cells {
  board & ~(forward(board, axis) & backward(board, axis))
}

// Returns the cells of `through` that can be reached by going forward from a cell in `from` without
// a gap. It's a parallel prefix: its rounds go one, two and four cells, which covers any line.
pub inline fn run_forward(from: Cells, through: Cells, axis: Axis) -> Cells {
  claim never panics

  step = steps[axis]
  ones = through & forward_masks[axis]
  twos = ones & (ones <<% step)
  fours = twos & (twos <<% (2 * step))

  var run = from | (ones & (from <<% step))
  run |= twos & (run <<% (2 * step))
  run |= fours & (run <<% (4 * step))
  run & through
}

pub inline fn run_backward(from: Cells, through: Cells, axis: Axis) -> Cells {
  claim never panics

  step = steps[axis]
  ones = through & backward_masks[axis]
  twos = ones & (ones >> step)
  fours = twos & (twos >> (2 * step))

  var run = from | (ones & (from >> step))
  run |= twos & (run >> (2 * step))
  run |= fours & (run >> (4 * step))
  run & through
}

// Returns the lowest cell of a set. `cells &= cells - 1` then removes it.
pub inline fn first(cells: Cells) -> Cell {
  require cells != 0

  cells.trailing_zeros()
}

// Lists the cells of a set, row by row.
pub fn list(cells: Cells) -> List<Cell> {
  claim result.size <= 64, every cell in 0..64 { result.has(cell) == has(cells, cell) }

  var found = List<Cell>()
  for cell in 0..64 {
    if has(cells, cell) { found.push(cell) }
  }

  found
}

// Names a cell by its column and row, from a1 at the top left to h8 at the bottom right.
pub fn name(cell: Cell) -> Text { "{Char(u8('a') + u8(cell % 8))}{cell / 8 + 1}" }

// Adds the eight neighbors of each cell.
pub inline fn spread(cells: Cells) -> Cells {
  wide = cells | ((cells <<% 1) & not_left) | ((cells >> 1) & not_right)
  wide | (wide <<% 8) | (wide >> 8)
}

// Returns the cells of a set that have no neighbor in it.
pub inline fn lone(cells: Cells) -> Cells {
  sides = ((cells <<% 1) & not_left) | ((cells >> 1) & not_right)
  cells & ~(sides | ((sides | cells) <<% 8) | ((sides | cells) >> 8))
}
