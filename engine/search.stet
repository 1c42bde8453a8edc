// An exact search to the end of the game. Margins here are always those of `own`, the side to move.
//
// The search only ever asks whether a margin is above some bar, which cuts off more than any wider
// question does. Each answer is a bound: one above the bar is a margin that `own` can be sure of,
// and any other is one that `own` can't beat.
import ./flips { flips, placements }
import ./grid { Cell, Cells, first, only }
import ./ordering { Candidates }
import ./permanent { Shape }
import ./regions

// It's below every margin.
const no_margin = -65

// With this few empty cells, weighing the moves costs more than it saves.
const few_cells = 6

pub type Search { shape: Shape, pub readonly positions: Int }

pub fn Search.new(board: Cells) -> Search { Search { shape: Shape.new(board), positions: 0 } }

// Returns the margin of perfect play, by moving the bar until the two bounds meet.
pub fn Search.margin(edit self, own: Cells, enemy: Cells) -> Int {
  var low = -64, high = 64, bar = 0
  while low < high {
    bound = @probe(own, enemy, bar)
    if bound > bar { (low, bar) = (bound, bound) } else { (high, bar) = (bound, bound - 1) }
  }

  low
}

// Returns a placement that reaches the margin of perfect play. `own` has to have a placement.
pub fn Search.best_cell(edit self, own: Cells, enemy: Cells, margin: Int) -> Cell {
  var candidates = Candidates.new(@shape, own, enemy, placements(own, enemy, @empty(own, enemy)))
  while candidates.next() is some(cell) {
    if @probe_move(own, enemy, cell, margin - 1) >= margin { return cell }
  }

  panic("some move reaches the margin of perfect play")
}

inline fn Search.empty(self, own: Cells, enemy: Cells) -> Cells { @shape.board & ~(own | enemy) }

inline fn Search.probe_move(edit self, own: Cells, enemy: Cells, cell: Cell, bar: Int) -> Int {
  flipped = flips(own, enemy, cell)
  -@probe(enemy ^ flipped, own | flipped | only(cell), -bar - 1)
}

simd fn Search.probe(edit self, own: Cells, enemy: Cells, bar: Int) -> Int {
  empty = @empty(own, enemy)
  if empty.count_ones() <= few_cells { return @probe_few(own, enemy, bar) }

  @positions += 1
  cells = placements(own, enemy, empty)
  if cells == 0 {
    if placements(enemy, own, empty) == 0 { return final_margin(own, enemy) }
    return -@probe(enemy, own, -bar - 1)
  }

  var candidates = Candidates.new(@shape, own, enemy, cells), best = no_margin
  while best <= bar and candidates.next() is some(cell) {
    best = max(best, @probe_move(own, enemy, cell, bar))
  }

  best
}

// Near the end, the only order is that odd regions go first.
simd fn Search.probe_few(edit self, own: Cells, enemy: Cells, bar: Int) -> Int {
  @positions += 1
  empty = @empty(own, enemy)
  var cells = placements(own, enemy, empty), best = no_margin
  if cells == 0 {
    if placements(enemy, own, empty) == 0 { return final_margin(own, enemy) }
    return -@probe_few(enemy, own, -bar - 1)
  }

  odd = regions.odd(empty)
  while cells != 0 and best <= bar {
    cell = first(if cells & odd != 0 { cells & odd } else { cells })
    cells ^= only(cell)
    flipped = flips(own, enemy, cell)
    best = max(best, -@probe_few(enemy ^ flipped, own | flipped | only(cell), -bar - 1))
  }

  best
}

inline fn final_margin(own: Cells, enemy: Cells) -> Int { own.count_ones() - enemy.count_ones() }
