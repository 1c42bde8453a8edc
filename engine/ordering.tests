import ../tests/plain { scattered }
import ./drawing
import ./flips { placements }

fn in_order(board: Cells, own: Cells, enemy: Cells) -> List<Int> {
  cells = placements(own, enemy, board & ~(own | enemy))
  var candidates = Candidates.new(Shape.new(board), own, enemy, cells), order = List<Int>()
  while candidates.next() is some(cell) { order.push(cell) }
  order
}

test "of two moves that are otherwise alike, the one in an odd region is first" {
  (text, expected) = each(("..OXO.#.", [5, 1]), (".#.OXO..", [2, 6]))
  position = drawing.parse(text, :black)
  expect in_order(position.board, position.black, position.white) == expected
}

test "each placement is offered once" (seed: u64, empties: u8) {
  game = scattered(seed, empties % 50)
  order = in_order(~game.cells_with(:hole), game.cells_with(:own), game.cells_with(:enemy))
  expect order.sorted() == game.placements()
}
