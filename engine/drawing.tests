import ../tests/plain { mask, scattered }
import ../tests/samples { position_of }

test "a drawing is read from the top left" {
  position = parse(each("#X.\nO.#", "#X.\r\nO.#\r\n"), :white)
  expect position == Position.new(mask([1, 2, 8, 9]), mask([1]), mask([8]), :white)
  expect draw(position) == "#X.\nO.#"
  expect draw(position, marked: mask([2, 8])) == "#X.\no.#"
}

test "a bad drawing is refused" {
  expect parse("XO.\nX O", :black) fails :unknown_symbol(2, 2)
  expect parse("XO.\nXO", :black) fails :uneven_row(2)
  expect parse("XO.......", :black) fails :too_large
  expect parse(".\n".repeat(9), :black) fails :too_large
}

test "a board with no cells is a game that's over" { expect parse("", :black).is_over() }

test "what's drawn reads back the same" (seed: u64, empties: u8, turn: Side) {
  position = position_of(scattered(seed, empties), turn)
  expect parse(draw(position), turn) == position
}

test "any text is read or refused" (text: Text) {
  _ = parse(text, :black) catch _ { return }
}
