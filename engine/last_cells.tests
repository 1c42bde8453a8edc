import ../tests/plain { scattered }
import ./permanent { Shape }
import ./recent

test "every probe gives a true bound on the plain margin" (seed: u64, empties: u8, any_bar: Bar) {
  game = scattered(seed, empties % 9)
  margin = game.margin()
  var pruner = Pruner {
    shape: Shape.new(~game.cells_with(:hole)),
    is_on: true,
    recent: recent.Recent.new(4),
  }

  for bar in [any_bar, margin, margin - 1] {
    bound = probe(edit pruner, game.cells_with(:own), game.cells_with(:enemy), bar)
    expect if bound > bar { margin >= bound } else { margin <= bound }
  }
}
