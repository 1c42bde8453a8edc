// Guesses which moves will cut a search short. A bad guess costs time, and never changes an answer.
import ./flips { flips }
import ./grid { Cell, Cells, first, has, only }
import ./lookahead
import ./permanent { Shape }
import ./regions

// Each candidate is 64 times its promise, plus its cell, so the largest is the one to
// try.
pub type Candidates { packed: [i32; 64], size: Int } where 0 <= size <= 64

// With this many empty cells, looking ahead saves more than it costs. It goes a move deeper for
// every three more, up to a depth that still takes only a moment.
const many_cells = 12
const deepest_look = 4

// Prefers moves that leave the enemy few replies, since those lead to small trees as well as to
// wins.
pub inline fn Candidates.new(shape: Shape, own: Cells, enemy: Cells, cells: Cells) -> Candidates {
  empty = shape.board & ~(own | enemy)
  odd = regions.odd(empty)
  var candidates = Candidates { packed: [0; 64], size: 0 }, remaining = cells
  while remaining != 0 {
    cell = first(remaining)
    remaining &= remaining - 1
    flipped = flips(own, enemy, cell)
    (next_own, next_enemy) = (own | flipped | only(cell), enemy ^ flipped)

    var promise = 4 * Int(has(shape.corners, cell)) + 2 * Int(has(odd, cell))
    promise -= lookahead.freedom(shape, next_enemy, next_own)
    if empty.count_ones() >= many_cells {
      depth = min((empty.count_ones() - many_cells) / 3, deepest_look)
      promise = 2 * promise - lookahead.score(shape, next_enemy, next_own, depth)
    }

    candidates.packed[candidates.size] = i32(64 * promise + cell)
    candidates.size += 1
  }

  candidates
}

// Removes and returns the most promising cell. Most searches stop after one, so sorting wouldn't
// pay.
pub inline fn Candidates.next(edit self) -> Cell? {
  if @size == 0 { return none }
  @size -= 1
  var best = @packed[@size]
  for at in 0..@size {
    (best, @packed[at]) = (max(best, @packed[at]), min(best, @packed[at]))
  }

  Int(best & 63)
}
