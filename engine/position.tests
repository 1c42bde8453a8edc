import sim
import ../tests/plain { mask, scattered }
import ../tests/samples { position_of }

fn games_after(position: Position, depth: Int) -> Int {
  if depth == 0 { return 1 }
  position.moves().sum(move => games_after(position.after(move), depth - 1))
}

test "Othello's opening has the published number of games" {
  start = Position.new(u64.max_value(), mask([28, 35]), mask([27, 36]), :black)
  for depth, count in [1, 4, 12, 56, 244, 1396, 8200] { expect games_after(start, depth) == count }
}

test "discs can't share a cell or sit in a hole" {
  expect Position.new(0b111, 0b011, 0b110, :black) fails :two_discs(1)
  expect Position.new(0b011, 0b001, 0b100, :black) fails :disc_in_hole(2)
}

test "an illegal move says what's wrong with it" {
  position = Position.new(0b1111, 0b0001, 0b0010, :black)
  expect position.after(:place(4)) fails :hole
  expect position.after(:place(1)) fails :occupied
  expect position.after(:place(3)) fails :flips_nothing
  expect position.after(:pass) fails :must_place
  expect position.after(:place(2)).after(:pass) fails :game_over
}

test "a player with no placement has to pass" {
  position = Position.new(0b1111, 0b0001, 0b0010, :white)
  expect position.moves() == [:pass] and not position.is_over()
  expect position.after(:pass).moves() == [:place(2)]
}

test "a whole game follows the plain rules" (seed: u64, empties: u8, turn: Side) {
  var game = scattered(seed, empties % 30), position = position_of(game, turn)
  loop {
    cells = game.placements()
    is_over = cells.is_empty() and game.passed().placements().is_empty()
    expect position.is_over() == is_over
    expect position.margin(position.turn)
      == game.grid.count(content => content == :own) - game.grid.count(content => content == :enemy)
    for cell in 0..64 { expect position.flips(cell) == mask(game.flips(cell)) }
    if is_over { break }

    if cells.is_empty() {
      expect position.moves() == [:pass]
      (game, position) = (game.passed(), position.after(:pass))
    } else {
      expect position.moves() == cells.map(cell => Move.place(cell))
      expect position.after(:pass) fails :must_place
      cell = sim.one_of(cells)
      (game, position) = (game.placed(cell), position.after(:place(cell)))
    }

    expect position == position_of(game, position.turn)
  }

  expect position.moves().is_empty()
}
