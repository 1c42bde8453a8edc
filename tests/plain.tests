// The game as SPEC.md words it, a cell at a time. It calls nothing in the package.
import random

pub type Content = hole | empty | own | enemy

// The board as the player to move sees it, row by row.
pub data Game { grid: [Content; 64] }

const directions = [(0, 1), (1, 1), (1, 0), (1, -1), (0, -1), (-1, -1), (-1, 0), (-1, 1)]

pub fn Game.at(self, row: Int, column: Int) -> Content {
  if 0 <= row < 8 and 0 <= column < 8 { @grid[8 * row + column] } else { :hole }
}

pub fn Game.flips(self, cell: Int) -> List<Int> {
  var flipped = List<Int>()
  if @grid[cell] != :empty { return flipped }
  for (down, right) in directions {
    var row = cell / 8 + down, column = cell % 8 + right, count = 0
    while @at(row, column) == :enemy {
      (row, column, count) = (row + down, column + right, count + 1)
    }

    if @at(row, column) != :own { continue }
    for distance in 1..=count { flipped.push(cell + distance * (8 * down + right)) }
  }

  flipped
}

pub fn Game.placements(self) -> List<Int> {
  List.filled_by(64, cell => cell).filter(cell => not @flips(cell).is_empty())
}

pub fn Game.passed(self) -> Game {
  var next = self
  for edit content in next.grid {
    if content == :own { content = :enemy } else if content == :enemy { content = :own }
  }

  next
}

pub fn Game.placed(self, cell: Int) -> Game {
  var next = self
  for changed in @flips(cell) + [cell] { next.grid[changed] = :own }
  next.passed()
}

pub fn Game.cells_with(self, content: Content) -> u64 {
  mask(List.filled_by(64, cell => cell).filter(cell => @grid[cell] == content))
}

pub fn mask(cells: [Int]) -> u64 { u64(cells.sum(cell => i128(1) << cell)) }

// Scatters discs, holes and up to `empties` empty cells, whether or not a game could get there.
pub fn scattered(seed: u64, empties: Int) -> Game {
  var rng = random.new(seed), game = Game { grid: [Content.hole; 64] }
  holes_in_100 = rng.below(6) * rng.below(10)
  own_in_100 = 10 + rng.below(80)
  for edit content in game.grid {
    if rng.below(100) < holes_in_100 { continue }
    content = if rng.below(100) < own_in_100 { :own } else { :enemy }
  }

  for _ in 0..empties { game.grid[rng.below(64)] = :empty }
  game
}
