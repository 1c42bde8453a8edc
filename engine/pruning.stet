// Settles positions by their permanent discs, and keeps a search's counts.
part proofs/pruning

import ./flips { flipped, is_empty }
import ./grid { Cell, Cells, only }
import ./margins { Bar, Margin, margin_ceiling, no_margin }
import ./perfect { is_position }
import ./permanent { Shape }
import ./recent { Recent }

pub data Pruner {
  shape: Shape,
  is_on: Bool,
  recent: Recent,
  positions: Int = 0,

  // How many positions were settled by permanent discs alone.
  cutoffs: Int = 0,
}

// It's for this board, and all that it remembers is true.
pub spec fn Pruner.is_true(self, board: Cells) -> Bool {
  @shape.board == board and @recent.is_true(board)
}

// It's seldom worth finding the enemy's permanent discs unless it could spare this many of them.
// A ceiling that barely reaches the bar is also a weak bound, which can cost the search a probe.
const spare_discs = 8

// Returns a bound that's no higher than the bar, if the enemy's permanent discs give one.
pub inline fn Pruner.cutoff(edit self, own: Cells, enemy: Cells, bar: Bar) -> Margin? {
  // The bound comes from the enemy's permanent discs, and perfect play can't beat it.
  claim if is_position(@shape.board, own, enemy) and result is some(bound) {
    bound == margin_ceiling(@shape.board, @shape.permanent(enemy, own))
      and perfect.margin(@shape.board, own, enemy) <= bound <= bar
  }

  if margin_ceiling(@shape.board, enemy) + 2 * spare_discs > bar or not @is_on { return none }
  ceiling = margin_ceiling(@shape.board, @shape.permanent(enemy, own))
  if ceiling > bar { return none }
  proof if is_position(@shape.board, own, enemy) {
    kept_discs_bound_the_margin(@shape, own, enemy, 0, @shape.permanent(enemy, own))
  }

  @cutoffs += 1
  ceiling
}
