// Guesses which moves will cut a search short. A bad guess costs time, and never changes an answer.
import ./flips { flips, placements }
import ./grid { Cell, Cells, first, has, only, spread }
import ./permanent { Shape }
import ./regions

// Each candidate is its promise, shifted left by 6, plus its cell, so the largest is the one to
// try.
pub type Candidates { packed: [u16; 64], size: Int } where 0 <= size <= 64

// The costs below can't add up to this much.
const base_promise = 768

// Prefers moves that leave the enemy few replies, since those lead to small trees as well as to
// wins.
pub inline fn Candidates.new(shape: Shape, own: Cells, enemy: Cells, cells: Cells) -> Candidates {
  empty = shape.board & ~(own | enemy)
  odd = regions.odd(empty)
  var candidates = Candidates { packed: [0; 64], size: 0 }, remaining = cells
  while remaining != 0 {
    cell = first(remaining)
    remaining &= remaining - 1
    flipped = flips(own, enemy, cell)
    (next_own, next_empty) = (own | flipped | only(cell), empty ^ only(cell))
    replies = placements(enemy ^ flipped, next_own, next_empty)

    var promise = base_promise
    promise -= 4 * (replies.count_ones() + (replies & shape.corners).count_ones())
    promise -= (spread(next_own) & next_empty).count_ones()
    promise += 4 * Int(has(shape.corners, cell)) + 2 * Int(has(odd, cell))
    candidates.packed[candidates.size] = u16(64 * promise + cell)
    candidates.size += 1
  }

  candidates
}

// Removes and returns the most promising cell. Most searches stop after one, so sorting wouldn't
// pay.
pub inline fn Candidates.next(edit self) -> Cell? {
  if @size == 0 { return none }
  @size -= 1
  var best = @packed[@size]
  for at in 0..@size {
    (best, @packed[at]) = (max(best, @packed[at]), min(best, @packed[at]))
  }

  Int(best % 64)
}
