import ../tests/plain { scattered }
import ../tests/samples { child_of }

test "there's a child for each placement, however many there are" (seed: u64, empties: u8) {
  game = scattered(seed, empties % 50)
  parent = child_of(game)

  var children = List<Child>()
  push_all(edit children, ~game.cells_with(:hole), parent)
  expect children == game.placements().map(cell => child_of(game.placed(cell)))
}

test "a child's estimate doesn't depend on its lane or its parent" (seed: u64, empties: u8) {
  game = scattered(seed, empties % 50)
  shape = Shape.new(~game.cells_with(:hole))
  parent = child_of(game)

  var children = List<Child>()
  push_all(edit children, shape.board, parent)
  judge(edit children, shape, parent)
  for child in children {
    var alone = [child]
    judge(edit alone, shape, Child { own: child.enemy, enemy: child.own, moves: 0 })
    expect alone[0] == child
  }
}
