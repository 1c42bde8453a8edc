import ../tests/plain { scattered }
import ../tests/samples { child_of }
import ./rays

test "the side that holds the corners and most of the discs looks better" {
  (many, few) = (u64(0x81ff_ffff_ff00_00ff), u64(0x00ff_0000))
  (shape, empty) = (Shape.new(u64.max_value()), ~(many | few))
  var ahead = Lookahead.new()
  leader = Child { own: many, enemy: few, moves: rays.placements(many, few, empty) }
  expect ahead.estimate(shape, leader, each(1..3), -beyond, beyond) > 0
}

test "an estimate stays inside its limits, and leaves nothing on the stack" (
  seed: u64,
  empties: u8,
) {
  game = scattered(seed, empties % 65)
  shape = Shape.new(~game.cells_with(:hole))
  var ahead = Lookahead.new()
  expect ahead.estimate(shape, child_of(game), each(0..3), -beyond, beyond).abs() < beyond
  expect ahead.stack.is_empty()
}

test "an estimate goes past its budget by one position's moves at most" (
  seed: u64,
  empties: u8,
  budget: u8,
) {
  game = scattered(seed, empties % 65)
  var ahead = Lookahead.new()
  _ = ahead.estimate(Shape.new(~game.cells_with(:hole)), child_of(game), 7, -beyond, beyond, budget)
  expect ahead.positions <= Int(budget) + game.cells_with(:empty).count_ones()
}
