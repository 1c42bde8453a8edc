import ./drawing

// Checks a drawing in which each empty cell that's left out of reach is a minus.
fn expect_left_out(marked: Str) {
  start = drawing.parse(marked.replace("-", "."), :black)
  reach = Reach.new(start.board, start.black, start.white)
  expect reach.cells() == drawing.parse(marked.replace("-", "#"), :black).board
}

test "play reaches cells that are many moves away" {
  expect_left_out("......\n......\n..OX..\n..XO..\n......\n......")
}

test "play doesn't cross a wall" { expect_left_out("....#--\n.OX.#--\n.XO.#--\n....#--") }

test "a room with one side's discs is never played in" {
  expect_left_out("....#---\n.OX.#XX-\n.XO.#-X-\n....#---")
}

test "a cell beside discs that can't be trapped is left out" { expect_left_out("XXO.\n-###") }
