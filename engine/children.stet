// Makes a position's moves, eight at a time, and has the network judge where each leads.
part proofs/children

import ./features { count_kinds }
import ./flips
import ./grid { Cell, Cells, first, has, only }
import ./margins { no_margin }
import ./network
import ./perfect { is_moves, is_position, placing }
import ./permanent { Shape }
import ./rays { Rays, placements }
import ./rows { lowest, one_each, row, without_lowest }

// A position after a move, as the side that's then to move sees it.
pub data Child {
  own: Cells,
  enemy: Cells,
  moves: Cells,

  // The network's estimate of its margin, once `judge` has made one.
  estimate: i32 = 0,

  // How good the move looks to the side that makes it. The search tries the highest first.
  promise: i32 = 0,
}

pub inline fn Child.empties(self, board: Cells) -> Int { (board & ~(@own | @enemy)).count_ones() }

pub spec fn Child.margin(self, board: Cells) -> Int { perfect.margin(board, @own, @enemy) }

// It's a position on this board, and `moves` is its legal placements.
pub spec fn Child.is_on(self, board: Cells) -> Bool {
  is_position(board, @own, @enemy) and is_moves(board, @own, @enemy, @moves)
}

// The child has the margin of a legal move: the placement that it shows, or else a pass.
pub spec fn Child.leads_to(self, board: Cells, child: Child) -> Bool {
  placed = child.enemy & @moves
  child.is_on(board)
    and -child.margin(board) <= @margin(board)
    and (@moves == 0
      or (placed != 0 and placing(board, @own, @enemy, first(placed)) == -child.margin(board)))
}

// Each of these comes from a legal move, and one of them from a best move.
pub spec fn Child.has_children(self, board: Cells, children: [Child]) -> Bool {
  opaque
  (every child in children { @leads_to(board, child) })
    and any child in children { -child.margin(board) == @margin(board) }
}

// Only their estimates and promises differ.
pub spec fn are_alike(before: [Child], after: [Child]) -> Bool {
  before.size == after.size and every at, child in after {
    child.own == before[at].own
      and child.enemy == before[at].enemy
      and child.moves == before[at].moves
  }
}

// Pushes a child for each of the parent's moves.
pub inline fn push_all(edit children: List<Child>, board: Cells, parent: Child) {
  spec is_whole = (old children).is_empty() and parent.is_on(board) and parent.moves != 0
  claim if is_whole { parent.has_children(board, children) }

  Child { own, enemy, .. } = parent
  var waiting = parent.moves
  proof if is_whole { all_are_waiting(board, parent) }
  while waiting != 0 {
    invariant if is_whole { are_made_or_waiting(board, parent, children, waiting) }

    spec start = waiting
    discs = one_each(waiting)
    flipped = Rays.new(discs).flips(own, enemy)
    (next_own, next_enemy) = (row(k => enemy ^ flipped[k]), row(k => own | flipped[k] | discs[k]))
    moves = row(k => placements(next_own[k], next_enemy[k], board ^ (own | enemy | discs[k])))
    for k in 0..min(waiting.count_ones(), 8) {
      invariant waiting == without_lowest(start, k)
      invariant if is_whole { are_made_or_waiting(board, parent, children, waiting) }

      proof rows.one_more_is_dropped(start, k)
      proof if is_whole {
        next_is_free(board, parent, children, waiting)
        prove flipped[k] == flips.flipped(own, enemy, first(waiting))
        one_more_is_made(board, parent, children, waiting, Child {
          own: next_own[k],
          enemy: next_enemy[k],
          moves: moves[k],
        })
      }

      children.push(Child { own: next_own[k], enemy: next_enemy[k], moves: moves[k] })
      waiting ^= discs[k]
    }
  }
}

// Sets the estimate of each of the parent's children.
pub simd fn judge(edit children: [Child], shape: Shape, parent: Child) {
  claim are_alike(old children, children)

  // What the children share is added up once.
  shared = network.part_of(~shape.board | parent.enemy, cell => {
    if has(shape.board, cell) { features.own_disc(cell) } else { features.hole(cell) }
  })

  var own = [u64(0); 8], enemy = [u64(0); 8], moves = [u64(0); 8]
  for start in 0..children.size by 8 {
    edit group = children[start..min(start + 8, children.size)]
    for k, child in group {
      (own[k], enemy[k], moves[k]) = (child.own, child.enemy, child.moves)
    }

    sights = features.sights(shape, own, enemy, moves)

    for k, edit child in group {
      counts = network.part(count_kinds, kind => Int(sights.counts[kind][k]))
      empty = network.part_of(shape.board & ~(child.own | child.enemy), cell => {
        features.empty_cell(cell, has(child.moves, cell), has(sights.enemy_moves[k], cell))
      })

      flipped = network.part_of(parent.enemy ^ child.own, cell => features.own_disc(cell))
      child.estimate =
        i32(network.estimate(at => shared[at] + counts[at] + empty[at] - flipped[at]))
    }
  }
}

// Moves the most promising of some children to the front. Most searches stop after one, so sorting
// wouldn't pay.
pub inline fn promote_best(edit children: [Child]) {
  claim is_permutation(children, old children)

  var best = Int.min_value()
  for at, child in children { best = max(best, 64 * Int(child.promise) + at) }
  children.swap(0, best & 63)
}
