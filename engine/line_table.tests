fn bits_of(line: [u8], symbol: u8) -> u8 {
  var bits: u8 = 0
  for cell, each_symbol in line {
    if each_symbol == symbol { bits |= u8(1) << cell }
  }

  bits
}

fn look_up(line: [u8]) -> u8 {
  unflippable(bits_of(line, 'X'), bits_of(line, 'O'), bits_of(line, '#'))
}

// Writes a ^ under each disc that the table says can't flip.
fn marks(line: Str) -> Text {
  List.filled_by(8, cell => if grid.has(look_up(line), cell) { "^" } else { " " }).join("")
}

test "discs that reach an end or a hole can't flip" {
  expect marks("XXX...OO") == "^^^   ^^"
  expect marks("..X#OO..") == "  ^ ^^  "
}

test "a full stretch can't flip" { expect marks("XOXO#.X.") == "^^^^    " }

test "a disc can be safe with no support from its own side" {
  expect marks(".XOX.###") == "  ^     "
  expect marks("..XOX..#") == "        "
}

// The line after a disc is placed, a cell at a time.
fn placed(line: [u8; 8], cell: Int, mover: u8) -> [u8; 8] {
  other: u8 = if mover == 'X' { 'O' } else { 'X' }
  var next = line
  next[cell] = mover
  for step in [-1, 1] {
    var end = cell + step
    while line.get(end) == other { end += step }
    if line.get(end) == mover { next[min(cell, end)..max(cell, end)].fill(mover) }
  }

  next
}

// By induction on the empty cells, this shows that every entry is sound and misses nothing.
test "in every line, a disc is listed just if each placement leaves it unflipped and listed" {
  for number in 0..1 << 16 {
    var line = [u8(0); 8]
    for cell in 0..8 { line[cell] = ".XO#"[(number >> (2 * cell)) & 3] }
    (black, white) = (bits_of(line, 'X'), bits_of(line, 'O'))

    var expected = black | white
    for cell in 0..8 {
      if line[cell] != '.' { continue }
      for mover in "XO".bytes {
        next = placed(line, cell, mover)
        expected &= look_up(next) & ((black & bits_of(next, 'X')) | (white & bits_of(next, 'O')))
      }
    }

    expect look_up(line) == expected
  }
}
