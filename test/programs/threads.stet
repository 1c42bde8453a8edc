// Solves endings on real threads, which tests don't have, and compares them with one thread's.
import discs { Options, Position }
import io
import random

fn main() -> u8 {
  var rng = random.new(1)
  for number in 0..42 {
    position = random_ending(edit rng)
    alone = Options { workers: 1, prune_with_permanent: false }
    shared = Options { workers: 2 + number % 7, memory_bytes: 1 << (10 + number % 16) }
    solution = discs.solve(position, shared)
    if solution.margin != discs.solve(position, alone).margin
        or discs.score_moves(position, shared) != discs.score_moves(position, alone) {
      return io.report(1, "the margins of ending {number} depend on the workers")
    }

    if discs.solve(position, shared) != solution {
      return io.report(1, "two runs of ending {number} differ")
    }
  }

  0
}

// Plays at random on a board with up to eight holes, until 17 cells are empty or the game is over.
fn random_ending(edit rng: random.Rng) -> Position {
  (black, white) = (u64(0x8_1000_0000), u64(0x10_0800_0000))
  var board = u64.max_value()
  for _ in 0..rng.below(9) { board &= ~(u64(1) << rng.below(64)) }

  var position = Position.new(board | black | white, black, white, :black)
  while position.empty().count_ones() > 17 and rng.choice(position.moves()) is some(move) {
    position = position.after(move)
  }

  position
}
