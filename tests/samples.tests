// Positions that several tests use.
import ../engine/position { Position, Side }
import ./plain { Game }

pub fn position_of(game: Game, turn: Side) -> Position {
  (own, enemy) = (game.cells_with(:own), game.cells_with(:enemy))
  (black, white) = if turn == :black { (own, enemy) } else { (enemy, own) }
  Position.new(~game.cells_with(:hole), black, white, turn)
}
