import sim
import ../tests/plain { scattered }
import ../tests/samples { position_of }
import ./drawing
import ./position { Side }

// Checks a drawing in which the permanent discs, and no others, are in lower case.
fn expect_marks(marked: Str) {
  position = drawing.parse(marked.upper_ascii(), :black)
  expect drawing.draw(position, marked: position.permanent()) == marked
}

test "permanence spreads from a corner" {
  expect_marks("xxx...\nxx....\nx.....\n......\n......")
  expect_marks("xx....\nxX....\n......\n......")
}

test "holes make corners of their own" { expect_marks("..###..\n..#xX..\n...X...\n.......") }

test "a disc whose four lines are full is permanent" {
  expect_marks("o.O.o\n.OOO.\nOOxOO\n.OOO.\no.O.o")
}

test "the line table finds discs that have no permanent neighbor" {
  expect_marks(".XoX.\n.....\n.....")
  expect_marks(".#...\n.#X..\n.#o..\n.#X..\n.#...")
  expect_marks("####.\n###X.\n##o..\n#X...\n.....")
  expect_marks(".####\n.X###\n..o##\n...X#\n.....")
}

test "the line table isn't used where a disc can be flipped across the line" {
  expect_marks("###.#\n.XOX.\n###o#")
}

test "a line doesn't go on around an edge" { expect_marks(".......x\nX.......\n........") }

test "no way of playing an ending flips a permanent disc" (seed: u64, empties: u8) {
  game = scattered(seed, empties % 7)
  flipped = game.ever_flipped() | game.passed().ever_flipped()
  expect position_of(game, :black).permanent() & flipped == 0
}

test "a permanent disc keeps its side and its mark for a whole game" (
  seed: u64,
  empties: u8,
  turn: Side,
) {
  var position = position_of(scattered(seed, empties % 50), turn)
  while not position.is_over() {
    next = position.after(sim.one_of(position.moves()))
    kept = next.permanent() & ((position.black & next.black) | (position.white & next.white))
    expect position.permanent() & ~kept == 0
    position = next
  }
}

test "every disc of a full board is permanent" (seed: u64) {
  position = position_of(scattered(seed, 0), :black)
  expect position.permanent() == position.board
}

// What the package has marked in one scattered position for each seed. A change may add marks.
const marked_so_far: [u64; 40] = [
  0x3c76_cf5f_bf01_3e3c, 0x1c7e_f7ff_faec_5c34, 0x9fcb_d381_d3cb_daff, 0x387e_839f_9fe7_623c,
  0x0066_4e5e_0e5a_7600, 0x3c18_0301_81e9_343c, 0x1deb_4181_c381_63d0, 0x206e_8fcf_070f_6234,
  0xa7d9_c101_8181_9f3f, 0xbef0_f0f1_81c1_81c1, 0xcfc7_6f08_8f8f_87f3, 0x0060_4040_0002_7e00,
  0x0c04_8600_c164_1c30, 0x0016_440a_4602_0a00, 0xc18a_8280_40c1_91e0, 0x0c44_83c0_c0c0_163c,
  0x9fcb_8100_c0c1_8383, 0x0402_a0d0_c103_021c, 0x184a_c181_81e1_5238, 0x8303_0303_0382_0003,
  0x8080_0141_4100_00fd, 0x9081_8101_0101_c0d3, 0xfdc1_0100_c101_81c1, 0x2020_c181_0101_041c,
  0x2010_0142_c2c1_c181, 0x0101_c300_8787_8381, 0x0072_0000_0206_0c00, 0x0c00_0101_8041_341c,
  0x0060_0002_0202_7200, 0x0402_8101_0080_4224, 0xfe00_0001_0101_0080, 0x0c02_0300_0081_0204,
  0x3c40_0080_0000_4628, 0x3800_8380_8080_0038, 0x4101_0000_0000_9080, 0x0000_c080_8081_002c,
  0x1830_0000_01c0_0230, 0x2100_8000_0000_04c3, 0xe080_8101_0100_00e1, 0xfc00_0101_8181_0161,
]

test "a disc that the package has marked is still marked" {
  for seed, marked in marked_so_far {
    position = position_of(scattered(u64(seed), 1 + seed / 2), :black)
    expect position.permanent() & marked == marked
  }
}
