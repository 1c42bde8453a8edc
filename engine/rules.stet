// The rules of the game by rows and columns, a cell at a time. Only claims use them.
import ./grid { Cells }

// Nothing is beyond an edge, so no line can wrap around one.
pub spec fn holds(cells: Cells, row: Int, column: Int) -> Bool {
  0 <= row < 8 and 0 <= column < 8 and (cells >> (8 * row + column)) & 1 == 1
}

// Going one way from a cell, there are at least `least` enemy discs with no gap, and then an own
// disc.
pub spec fn traps(
  own: Cells,
  enemy: Cells,
  row: Int,
  column: Int,
  down: Int,
  right: Int,
  least: Int,
) -> Bool {
  any length in 1..7 {
    length >= least
      and holds(own, row + (length + 1) * down, column + (length + 1) * right)
      and every distance in 1..7 {
        distance > length or holds(enemy, row + distance * down, column + distance * right)
      }
  }
}

pub spec fn traps_any(own: Cells, enemy: Cells, cell: Int) -> Bool {
  opaque
  any down in -1..2 {
    any right in -1..2 {
      (down != 0 or right != 0) and traps(own, enemy, cell / 8, cell % 8, down, right, 1)
    }
  }
}

// A disc placed on one cell traps the disc on the other.
pub spec fn is_trapped(own: Cells, enemy: Cells, placed: Int, cell: Int) -> Bool {
  opaque
  any down in -1..2 {
    any right in -1..2 {
      any distance in 1..7 {
        (down != 0 or right != 0)
          and placed / 8 == cell / 8 - distance * down
          and placed % 8 == cell % 8 - distance * right
          and traps(
            own,
            enemy,
            cell / 8 - distance * down,
            cell % 8 - distance * right,
            down,
            right,
            distance,
          )
      }
    }
  }
}

pub spec fn can_place(own: Cells, enemy: Cells, empty: Cells) -> Bool {
  any cell in 0..64 { grid.has(empty, cell) and traps_any(own, enemy, cell) }
}

// The cells share a row, a column or a diagonal, and there's no hole between them.
pub spec fn is_in_sight(board: Cells, from: Int, cell: Int) -> Bool {
  opaque
  any down in -1..2 {
    any right in -1..2 {
      any distance in 1..8 {
        from / 8 == cell / 8 - distance * down
          and from % 8 == cell % 8 - distance * right
          and every step in 0..8 {
            step > distance or holds(board, cell / 8 - step * down, cell % 8 - step * right)
          }
      }
    }
  }
}

pub proof fn trapped_is_in_sight(
  board: Cells,
  own: Cells,
  enemy: Cells,
  placed: grid.Cell,
  cell: grid.Cell,
) {
  require enemy & ~board == 0, grid.has(board, placed), is_trapped(own, enemy, placed, cell)
  claim is_in_sight(board, placed, cell) by { cases cell }
}
