// The game as SPEC.md words it, a cell at a time. It calls nothing in the package.
import random

pub type Content = hole | empty | own | enemy

// The board as the player to move sees it, row by row.
pub data Game { grid: [Content; 64] }

const directions = [(0, 1), (1, 1), (1, 0), (1, -1), (0, -1), (-1, -1), (-1, 0), (-1, 1)]

pub fn Game.at(self, row: Int, column: Int) -> Content {
  if 0 <= row < 8 and 0 <= column < 8 { @grid[8 * row + column] } else { :hole }
}

pub fn Game.flips(self, cell: Int) -> List<Int> {
  var flipped = List<Int>()
  if @grid[cell] != :empty { return flipped }
  for (down, right) in directions {
    var row = cell / 8 + down, column = cell % 8 + right, count = 0
    while @at(row, column) == :enemy {
      (row, column, count) = (row + down, column + right, count + 1)
    }

    if @at(row, column) != :own { continue }
    for distance in 1..=count { flipped.push(cell + distance * (8 * down + right)) }
  }

  flipped
}

pub fn Game.placements(self) -> List<Int> {
  List.filled_by(64, cell => cell).filter(cell => not @flips(cell).is_empty())
}

pub fn Game.passed(self) -> Game {
  var next = self
  for edit content in next.grid {
    if content == :own { content = :enemy } else if content == :enemy { content = :own }
  }

  next
}

pub fn Game.placed(self, cell: Int) -> Game {
  var next = self
  for changed in @flips(cell) + [cell] { next.grid[changed] = :own }
  next.passed()
}

// Returns the cells that flip in at least one way of playing the game out.
pub fn Game.ever_flipped(self) -> u64 {
  cells = @placements()
  if cells.is_empty() {
    return if @passed().placements().is_empty() { 0 } else { @passed().ever_flipped() }
  }

  var flipped: u64 = 0
  for cell in cells { flipped |= mask(@flips(cell)) | @placed(cell).ever_flipped() }
  flipped
}

// Returns the margin of perfect play, by textbook alpha-beta. It's exact if it's between the
// limits.
pub fn Game.margin(self, floor: Int = -65, ceiling: Int = 65) -> Int {
  cells = @placements()
  if cells.is_empty() {
    if not @passed().placements().is_empty() { return -@passed().margin(-ceiling, -floor) }
    return @grid.count(content => content == :own) - @grid.count(content => content == :enemy)
  }

  var best = floor
  for cell in cells {
    if best < ceiling { best = max(best, -@placed(cell).margin(-ceiling, -best)) }
  }

  best
}

pub fn Game.cells_with(self, content: Content) -> u64 {
  mask(List.filled_by(64, cell => cell).filter(cell => @grid[cell] == content))
}

pub fn mask(cells: [Int]) -> u64 { u64(cells.sum(cell => i128(1) << cell)) }

// A square, a smaller square, a cross, a diamond, an octagon, a ring and two rooms.
const outlines: [u64; 7] = [
  0xffff_ffff_ffff_ffff, 0x007e_7e7e_7e7e_7e00, 0x3c3c_ffff_ffff_3c3c, 0x183c_7eff_ff7e_3c18,
  0x3c7e_ffff_ffff_7e3c, 0xffff_c3c3_c3c3_ffff, 0xffff_ff18_ffff_ffff,
]

// Scatters discs, holes and `empties` empty cells, whether or not a game could get there. There are
// fewer empty cells only if the board has no room for them.
pub fn scattered(seed: u64, empties: Int) -> Game {
  var rng = random.new(seed)
  outline = outlines[rng.below(outlines.size)]
  holes_in_100 = rng.below(5) * rng.below(10)
  scatter(edit rng, outline, holes_in_100, empties)
}

// A board with so many holes that even an ending of 20 empty cells is quick to solve.
pub fn cramped(seed: u64, empties: Int) -> Game {
  var rng = random.new(seed)
  scatter(edit rng, outlines[0], 40, empties)
}

// Returns a game, and the same one with empty cells that nobody can ever play in place of some of
// its holes. They're in nooks, and in a room behind a wall that has only one side's discs.
pub fn with_unplayable_cells(seed: u64, empties: Int) -> (Game, Game) {
  var rng = random.new(seed)
  wall = 3 + rng.below(6)
  var game = scatter(edit rng, mask(List.filled_by(8 * wall, cell => cell)), 30, empties)
  room = List.filled_by(64, cell => cell).filter(cell => cell / 8 > wall)
  disc = if rng.below(2) == 0 { Content.own } else { Content.enemy }
  for cell in room {
    if rng.below(4) == 0 { game.grid[cell] = disc }
  }

  var opened = game
  for cell in 0..64 {
    if game.grid[cell] == :hole and (room.has(cell) or game.is_nook(cell)) {
      opened.grid[cell] = :empty
    }
  }

  (game, opened)
}

// In no direction are the next two cells both on the board, so a disc here could trap nothing.
fn Game.is_nook(self, cell: Int) -> Bool {
  directions.all(((down, right)) => {
    [1, 2].any(steps => @at(cell / 8 + steps * down, cell % 8 + steps * right) == :hole)
  })
}

fn scatter(edit rng: random.Rng, outline: u64, holes_in_100: Int, empties: Int) -> Game {
  var game = Game { grid: [Content.hole; 64] }, cells = List<Int>()
  own_in_100 = 10 + rng.below(80)
  for cell in 0..64 {
    if (outline >> cell) & 1 == 0 or rng.below(100) < holes_in_100 { continue }
    game.grid[cell] = if rng.below(100) < own_in_100 { :own } else { :enemy }
    cells.push(cell)
  }

  rng.shuffle(edit cells)
  for cell in cells.first_items(empties) { game.grid[cell] = :empty }
  game
}
