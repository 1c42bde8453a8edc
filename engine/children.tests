import ../tests/plain { mask, scattered }

test "there's a child for each placement, however many there are" (seed: u64, empties: u8) {
  game = scattered(seed, empties % 50)
  parent = Child {
    own: game.cells_with(:own),
    enemy: game.cells_with(:enemy),
    moves: mask(game.placements()),
  }

  var children = List<Child>()
  push_all(edit children, ~game.cells_with(:hole), parent)
  expect children == game.placements().map(cell => {
    next = game.placed(cell)
    Child {
      own: next.cells_with(:own),
      enemy: next.cells_with(:enemy),
      moves: mask(next.placements()),
    }
  })
}

test "a child's estimate doesn't depend on its lane or its parent" (seed: u64, empties: u8) {
  game = scattered(seed, empties % 50)
  shape = Shape.new(~game.cells_with(:hole))
  parent = Child {
    own: game.cells_with(:own),
    enemy: game.cells_with(:enemy),
    moves: mask(game.placements()),
  }

  var children = List<Child>()
  push_all(edit children, shape.board, parent)
  judge(edit children, shape, parent)
  for child in children {
    var alone = [child]
    judge(edit alone, shape, Child { own: child.enemy, enemy: child.own, moves: 0 })
    expect alone[0] == child
  }
}
