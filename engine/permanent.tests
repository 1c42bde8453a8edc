import sim
import ../tests/plain { scattered }
import ../tests/samples { position_of }
import ./drawing
import ./position { Side }

// Checks a drawing in which the permanent discs, and no others, are in lower case.
fn expect_marks(marked: Str) {
  position = drawing.parse(marked.upper_ascii(), :black)
  expect drawing.draw(position, marked: position.permanent()) == marked
}

test "permanence spreads from a corner" {
  expect_marks("xxx...\nxx....\nx.....\n......\n......")
  expect_marks("xx....\nxX....\n......\n......")
}

test "holes make corners of their own" { expect_marks("..###..\n..#xX..\n...X...\n.......") }

test "a disc whose four lines are full is permanent" {
  expect_marks("o.O.o\n.OOO.\nOOxOO\n.OOO.\no.O.o")
}

test "the line table finds discs that have no permanent neighbor" {
  expect_marks(".XoX.\n.....\n.....")
  expect_marks(".#...\n.#X..\n.#o..\n.#X..\n.#...")
  expect_marks("####.\n###X.\n##o..\n#X...\n.....")
  expect_marks(".####\n.X###\n..o##\n...X#\n.....")
}

test "the line table isn't used where a disc can be flipped across the line" {
  expect_marks("###.#\n.XOX.\n###o#")
}

test "a line doesn't go on around an edge" { expect_marks(".......x\nX.......\n........") }

test "no way of playing an ending flips a permanent disc" (seed: u64, empties: u8) {
  game = scattered(seed, empties % 7)
  flipped = game.ever_flipped() | game.passed().ever_flipped()
  expect position_of(game, :black).permanent() & flipped == 0
}

test "a permanent disc keeps its side and its mark for a whole game" (
  seed: u64,
  empties: u8,
  turn: Side,
) {
  var position = position_of(scattered(seed, empties % 50), turn)
  while not position.is_over() {
    next = position.after(sim.one_of(position.moves()))
    kept = next.permanent() & ((position.black & next.black) | (position.white & next.white))
    expect position.permanent() & ~kept == 0
    position = next
  }
}

test "every disc of a full board is permanent" (seed: u64) {
  position = position_of(scattered(seed, 0), :black)
  expect position.permanent() == position.board
}
