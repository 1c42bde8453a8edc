import ../tests/plain { scattered }
import ./children { promote_best, push_all }
import ./drawing

fn in_order(board: Cells, own: Cells, enemy: Cells) -> List<Int> {
  parent = Child { own, enemy, moves: placements(own, enemy, board & ~(own | enemy)) }
  var stack = List<Child>(), ahead = Lookahead.new()
  push_all(edit stack, board, parent)
  weigh(edit stack, edit ahead, Shape.new(board), parent, 0)
  for next in 0..stack.size { promote_best(edit stack[next..]) }
  stack.map(child => grid.first(child.enemy & parent.moves))
}

test "of two moves that are otherwise alike, the one in an odd region is first" {
  (text, expected) = each(("..OXO.#.", [5, 1]), (".#.OXO..", [2, 6]))
  position = drawing.parse(text, :black)
  expect in_order(position.board, position.black, position.white) == expected
}

test "each placement is offered once" (seed: u64, empties: u8) {
  game = scattered(seed, empties % 50)
  order = in_order(~game.cells_with(:hole), game.cells_with(:own), game.cells_with(:enemy))
  expect order.sorted() == game.placements()
}

test "the first bar is nearer to the margin than 0 is" {
  var from_bar = 0, from_zero = 0, ahead = Lookahead.new()
  for seed in 0..20 {
    game = scattered(u64(seed), 8)
    shape = Shape.new(~game.cells_with(:hole))
    margin = game.margin()
    from_bar += (
      first_bar(edit ahead, shape, game.cells_with(:own), game.cells_with(:enemy), longest_look)
        - margin
    ).abs()
    from_zero += margin.abs()
  }

  expect from_bar < from_zero
}
