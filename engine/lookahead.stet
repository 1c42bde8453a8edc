// A rough search of a few moves, for ordering the moves above large trees. Its scores aren't
// margins.
import ./flips { flips, placements }
import ./grid { Cells, first, only, spread }
import ./permanent { Shape }

// No rating reaches this, in either direction.
const score_limit = 1024

// Returns how promising the position looks for `own`, after `depth` more moves.
pub simd fn score(
  shape: Shape,
  own: Cells,
  enemy: Cells,
  depth: Size,
  floor: Int = -score_limit,
  ceiling: Int = score_limit,
) -> Int {
  decreases depth

  var cells = placements(own, enemy, shape.board & ~(own | enemy)), best = floor
  if depth == 0 or cells == 0 { return rating(shape, own, enemy) - rating(shape, enemy, own) }

  while cells != 0 and best < ceiling {
    cell = first(cells)
    cells &= cells - 1
    flipped = flips(own, enemy, cell)

    // allow(deep-input): Each call fills a cell.
    best = max(
      best,
      -score(shape, enemy ^ flipped, own | flipped | only(cell), depth - 1, -ceiling, -best),
    )
  }

  best
}

// Rates what a side can do now, and the empty cells beside enemy discs where it may move later.
pub inline fn freedom(shape: Shape, own: Cells, enemy: Cells) -> Int {
  empty = shape.board & ~(own | enemy)
  cells = placements(own, enemy, empty)
  4 * (cells.count_ones() + (cells & shape.corners).count_ones())
    + (spread(enemy) & empty).count_ones()
}

inline fn rating(shape: Shape, own: Cells, enemy: Cells) -> Int {
  freedom(shape, own, enemy) + 3 * shape.permanent(own, enemy).count_ones()
}
