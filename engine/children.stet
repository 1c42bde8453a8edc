// Makes a position's moves, eight at a time, and has the network judge where each leads.
import ./features { count_kinds }
import ./grid { Cells, has }
import ./network
import ./permanent { Shape }
import ./rays { Rays, placements }
import ./rows { one_each, row }

// A position after a move, as the side that's then to move sees it.
pub data Child {
  own: Cells,
  enemy: Cells,
  moves: Cells,

  // The network's estimate of its margin, once `judge` has made one.
  estimate: i32 = 0,

  // How good the move looks to the side that makes it. The search tries the highest first.
  promise: i32 = 0,
}

pub inline fn Child.empties(self, board: Cells) -> Int { (board & ~(@own | @enemy)).count_ones() }

// Pushes a child for each of the parent's moves.
pub inline fn push_all(edit children: List<Child>, board: Cells, parent: Child) {
  Child { own, enemy, .. } = parent
  var waiting = parent.moves
  while waiting != 0 {
    discs = one_each(waiting)
    flipped = Rays.new(discs).flips(own, enemy)
    (next_own, next_enemy) = (row(k => enemy ^ flipped[k]), row(k => own | flipped[k] | discs[k]))
    moves = row(k => placements(next_own[k], next_enemy[k], board ^ (own | enemy | discs[k])))
    for k in 0..min(waiting.count_ones(), 8) {
      children.push(Child { own: next_own[k], enemy: next_enemy[k], moves: moves[k] })
      waiting ^= discs[k]
    }
  }
}

// Sets the estimate of each of the parent's children.
pub simd fn judge(edit children: [Child], shape: Shape, parent: Child) {
  // What the children share is added up once.
  shared = network.part_of(~shape.board | parent.enemy, cell => {
    if has(shape.board, cell) { features.own_disc(cell) } else { features.hole(cell) }
  })

  var own = [u64(0); 8], enemy = [u64(0); 8], moves = [u64(0); 8]
  for start in 0..children.size by 8 {
    edit group = children[start..min(start + 8, children.size)]
    for k, child in group {
      (own[k], enemy[k], moves[k]) = (child.own, child.enemy, child.moves)
    }

    sights = features.sights(shape, own, enemy, moves)

    for k, edit child in group {
      counts = network.part(count_kinds, kind => Int(sights.counts[kind][k]))
      empty = network.part_of(shape.board & ~(child.own | child.enemy), cell => {
        features.empty_cell(cell, has(child.moves, cell), has(sights.enemy_moves[k], cell))
      })

      flipped = network.part_of(parent.enemy ^ child.own, cell => features.own_disc(cell))
      child.estimate =
        i32(network.estimate(at => shared[at] + counts[at] + empty[at] - flipped[at]))
    }
  }
}

// Moves the most promising of some children to the front. Most searches stop after one, so sorting
// wouldn't pay.
pub inline fn promote_best(edit children: [Child]) {
  var best = Int.min_value()
  for at, child in children { best = max(best, 64 * Int(child.promise) + at) }
  children.swap(0, best & 63)
}
