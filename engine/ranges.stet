// What's known of a margin before it has been found exactly.
import ./margins { Bar, Margin, margin_ceiling }
import ./permanent { Shape }
import ./position { Position }
import ./pruning

// The lowest and the highest that a margin of perfect play can be.
pub data Range { lowest: Margin, highest: Margin }

pub type Verdict = win | loss | draw | unknown

pub const unknown = Range { lowest: -64, highest: 64 }

pub fn Range.has(self, margin: Int) -> Bool { @lowest <= margin <= @highest }

pub spec fn Range.is_within(self, outer: Range) -> Bool {
  outer.lowest <= @lowest and @highest <= outer.highest
}

pub fn Range.is_exact(self) -> Bool { @lowest == @highest }

// Returns the range as the other side sees it.
pub fn Range.opposite(self) -> Range { Range { lowest: -@highest, highest: -@lowest } }

// Returns the margins that are in both ranges.
pub fn Range.within(self, other: Range) -> Range {
  Range { lowest: max(@lowest, other.lowest), highest: min(@highest, other.highest) }
}

// Returns what a probe's answer shows: see margins.stet.
pub fn of_bound(bound: Margin, bar: Bar) -> Range {
  if bound > bar { Range { ..unknown, lowest: bound } } else { Range { ..unknown, highest: bound } }
}

pub fn verdict(range: Range) -> Verdict {
  if range.lowest > 0 { return :win }
  if range.highest < 0 { return :loss }
  if range.is_exact() { :draw } else { :unknown }
}

// Returns what a position shows with no search. Each side ends with at least its permanent discs.
pub fn at_sight(position: Position) -> Range {
  claim result.has(position.perfect_margin())
  claim if position.is_over() { result.is_exact() }

  if position.is_over() {
    proof position.is_over_has_its_margin()
    margin = position.margin(position.turn)
    return Range { lowest: margin, highest: margin }
  }

  shape = Shape.new(position.board)
  (own, enemy) = (position.discs(position.turn), position.discs(position.turn.other()))
  (own_kept, enemy_kept) = (shape.permanent(own, enemy), shape.permanent(enemy, own))
  proof pruning.kept_discs_bound_the_margin(shape, own, enemy, own_kept, enemy_kept)
  Range {
    lowest: -margin_ceiling(position.board, own_kept),
    highest: margin_ceiling(position.board, enemy_kept),
  }
}
