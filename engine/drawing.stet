// Positions as text, with a line for each row: X is black, O is white, a period is an empty cell
// and # is a hole.
import ./grid { Cells }
import ./position { Position, Side }

// Rows and columns count from 1, as an editor's do.
pub type DrawingError = too_large | uneven_row(Int) | unknown_symbol(Int, Int)

DrawingError is Shown {
  fn text(self) -> Text {
    match self {
      :too_large => "a board can have at most 8 rows and 8 columns"
      :uneven_row(row) => "row {row} isn't as long as the first row"
      :unknown_symbol(row, column) => "row {row}, column {column} isn't X, O, # or a period"
    }
  }
}

// Rows have to be of one length, since a dropped symbol would otherwise shift the rest of its row.
pub fn parse(drawing: Str, turn: Side) -> Position fails DrawingError {
  var board: Cells = 0, black: Cells = 0, white: Cells = 0
  rows = drawing.lines()
  for row, line in rows {
    for column, symbol in line.bytes {
      if symbol is not 'X' | 'O' | '.' | '#' { fail :unknown_symbol(row + 1, column + 1) }
      if row >= 8 or column >= 8 { fail :too_large }

      cell = grid.only(8 * row + column)
      if symbol != '#' { board |= cell }
      if symbol == 'X' { black |= cell }
      if symbol == 'O' { white |= cell }
    }

    if line.size != rows[0].size { fail :uneven_row(row + 1) }
  }

  Position.new(board, black, white, turn) catch _ { panic("each cell was given one symbol") }
}

// Draws as many rows and columns as the board reaches. Discs in `marked` are put in lower case.
pub fn draw(position: Position, marked: Cells = 0) -> Text {
  var height = 0, width = 0
  for cell in grid.list(position.board) {
    (height, width) = (cell / 8 + 1, max(width, cell % 8 + 1))
  }

  var drawing = ""
  for cell in 0..64 {
    (row, column) = (cell / 8, cell % 8)
    if row >= height or column >= width { continue }
    if row > 0 and column == 0 { drawing.add("\n") }
    drawing.add(
      symbol(
        grid.has(position.board, cell),
        grid.has(position.black, cell),
        grid.has(position.white, cell),
        grid.has(marked, cell),
      )
    )
  }

  drawing
}

table symbol(is_on_board: Bool, is_black: Bool, is_white: Bool, is_marked: Bool) -> Str {
  false | _    | _    | _     => "#"
  _     | true | _    | false => "X"
  _     | true | _    | true  => "x"
  _     | _    | true | false => "O"
  _     | _    | true | true  => "o"
  _     | _    | _    | _     => "."
}
