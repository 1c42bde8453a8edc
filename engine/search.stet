// An exact search to the end of the game. Margins here are always those of `own`, the side to move.
//
// The search only ever asks whether a margin is above some bar, which cuts off more than any wider
// question does. Each answer is a bound: one above the bar is a margin that `own` can be sure of,
// and any other is one that `own` can't beat.
import ./flips { flips, placements }
import ./grid { Cell, Cells, first, only }

// It's below every margin.
const no_margin = -65

pub type Search { board: Cells, pub readonly positions: Int }

pub fn Search.new(board: Cells) -> Search { Search { board, positions: 0 } }

// Returns the margin of perfect play, by moving the bar until the two bounds meet.
pub fn Search.margin(edit self, own: Cells, enemy: Cells) -> Int {
  var low = -64, high = 64, bar = 0
  while low < high {
    bound = @probe(own, enemy, bar)
    if bound > bar { (low, bar) = (bound, bound) } else { (high, bar) = (bound, bound - 1) }
  }

  low
}

// Returns a placement that reaches the margin of perfect play. `own` has to have a placement.
pub fn Search.best_cell(edit self, own: Cells, enemy: Cells, margin: Int) -> Cell {
  for cell in grid.list(placements(own, enemy, @board & ~(own | enemy))) {
    flipped = flips(own, enemy, cell)
    if -@probe(enemy ^ flipped, own | flipped | only(cell), -margin) >= margin { return cell }
  }

  panic("some move reaches the margin of perfect play")
}

simd fn Search.probe(edit self, own: Cells, enemy: Cells, bar: Int) -> Int {
  @positions += 1
  empty = @board & ~(own | enemy)
  var cells = placements(own, enemy, empty), best = no_margin
  if cells == 0 {
    if placements(enemy, own, empty) == 0 { return own.count_ones() - enemy.count_ones() }
    return -@probe(enemy, own, -bar - 1)
  }

  while cells != 0 and best <= bar {
    cell = first(cells)
    cells &= cells - 1
    flipped = flips(own, enemy, cell)
    best = max(best, -@probe(enemy ^ flipped, own | flipped | only(cell), -bar - 1))
  }

  best
}
