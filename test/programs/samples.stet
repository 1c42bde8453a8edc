// Positions that several programs use.
import random
import ../../engine/drawing
import ../../engine/position { Position }

pub fn opening() -> Position {
  rows = "........\n".repeat(3)
  drawing.parse("{rows}...OX...\n...XO...\n{rows}", :black)
}

// Plays at random on a board with up to four holes, until that many cells are empty.
pub fn random_position(edit rng: random.Rng, empties: Int) -> Position {
  (black, white) = (u64(0x8_1000_0000), u64(0x10_0800_0000))
  var board = u64.max_value()
  for _ in 0..rng.below(5) { board &= ~(u64(1) << rng.below(64)) }

  var position = Position.new(board | black | white, black, white, :black)
  while position.empty().count_ones() > empties and rng.choice(position.moves()) is some(move) {
    position = position.after(move)
  }

  position
}
