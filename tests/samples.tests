// Positions that several tests use.
import ../engine/children { Child }
import ../engine/position { Position, Side }
import ./plain { Game }

pub fn position_of(game: Game, turn: Side) -> Position {
  (own, enemy) = (game.cells_with(:own), game.cells_with(:enemy))
  (black, white) = if turn == :black { (own, enemy) } else { (enemy, own) }
  Position.new(~game.cells_with(:hole), black, white, turn)
}

pub fn game_of(position: Position) -> Game {
  var game = Game { grid: [plain.Content.hole; 64] }
  for cell in 0..64 {
    if (position.board >> cell) & 1 == 1 { game.grid[cell] = :empty }
    if (position.discs(position.turn) >> cell) & 1 == 1 { game.grid[cell] = :own }
    if (position.discs(position.turn.other()) >> cell) & 1 == 1 { game.grid[cell] = :enemy }
  }

  game
}

pub fn child_of(game: Game) -> Child {
  Child {
    own: game.cells_with(:own),
    enemy: game.cells_with(:enemy),
    moves: plain.mask(game.placements()),
  }
}
