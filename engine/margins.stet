// The search only ever asks whether a margin is above some bar, which cuts off more than any wider
// question does. Each answer is a bound: one above the bar is a margin that the side to move can be
// sure of, and any other is one that it can't beat.
import ./grid { Cells }

// It has room for `no_margin`, and for that as the other side sees it.
pub type Margin = Int where -65 <= it <= 65
pub type Bar = Int where -65 <= it <= 64

// It's below every margin.
pub const no_margin: Margin = -65

// A side's margin is above a bar just if its opponent's isn't above the opposite bar.
pub inline fn opposite(bar: Bar) -> Bar { -1 - bar }

pub inline fn final_margin(own: Cells, enemy: Cells) -> Margin {
  own.count_ones() - enemy.count_ones()
}

// The best that a side can do, if the enemy keeps these discs, is to take every other cell.
pub inline fn margin_ceiling(board: Cells, kept: Cells) -> Int {
  board.count_ones() - 2 * kept.count_ones()
}

// No game in which the enemy keeps those discs ends above the ceiling.
pub proof fn ceiling_holds(board: Cells, kept: Cells, last_own: Cells, last_enemy: Cells) {
  require last_own & last_enemy == 0, (last_own | last_enemy) & ~board == 0, kept & ~last_enemy == 0
  claim final_margin(last_own, last_enemy) <= margin_ceiling(board, kept) by bits
}
