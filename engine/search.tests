import ../tests/plain { scattered }

// The bars go in an arbitrary order, so that later probes meet what earlier ones left in the memo.
test "every probe gives a true bound on the plain margin" (seed: u64, empties: u8, bars: [u8; 12]) {
  game = scattered(seed, empties % 11)
  (own, enemy, margin) = (game.cells_with(:own), game.cells_with(:enemy), game.margin())
  var search = Search.new(~game.cells_with(:hole), empties % 11, Options {})
  for bar in bars.map(byte => Int(byte) % 130 - 65) + [margin, margin - 1] {
    bound = search.probe(own, enemy, bar)
    expect if bound > bar { margin >= bound } else { margin <= bound }
  }
}

test "permanent discs settle a lost position without trying a move" {
  // The enemy has the top five rows, and there are discs of both sides in the sixth.
  (own, enemy) = (u64(0x55) << 40, (u64(0xaa) << 40) | 0xff_ffff_ffff)
  var search = Search.new(u64.max_value(), 16, Options {})
  expect search.probe(own, enemy, 0) <= 64 - 2 * 40
  expect search.positions() == 1 and search.pruner.cutoffs == 1
}
