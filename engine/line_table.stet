// Which discs of a line can never be flipped along it, for every line of eight cells.
//
// An entry allows either side to fill any empty cell at any time, even if nothing flips, since a
// move may be legal because of what it traps in another direction.
part proofs/line_table

import ./flips { flipped }
import ./grid { Cell, has }

// No cell of the line has two things on it.
pub spec fn is_line(own: u8, enemy: u8, holes: u8) -> Bool {
  own & enemy == 0 and (own | enemy) & holes == 0
}

// The discs that never flip, if the next cell to be filled is one of the first `count`.
pub spec fn lasting(own: u8, enemy: u8, holes: u8, count: Int) -> u8 {
  opaque

  decreases (255 - (own | enemy | holes), count)

  if not 0 < count <= 8 { return own | enemy }
  (cell, rest) = (count - 1, lasting(own, enemy, holes, count - 1))
  if has(own | enemy | holes, cell) { return rest }

  (won, lost) = (u8.wrap(flipped(own, enemy, cell)), u8.wrap(flipped(enemy, own, cell)))
  disc = u8(1) << cell
  rest
    & (lasting(own | won | disc, enemy & ~won, holes, 8) & ~won)
    & (lasting(enemy | lost | disc, own & ~lost, holes, 8) & ~lost)
}

// Bit n of each argument is cell n of the line. The answer has both sides' discs.
pub inline fn unflippable(own: u8, enemy: u8, holes: u8) -> u8 {
  claim if is_line(own, enemy, holes) { result == lasting(own, enemy, holes, 8) }

  lines.entries[index(own, enemy, holes)]
}

// A cell has one bit in each half. Setting both stands for a hole, so one table serves every board.
inline fn index(own: u8, enemy: u8, holes: u8) -> u16 {
  u16(own | holes) | (u16(enemy | holes) << 8)
}

type Table { entries: [u8; 1 << 16] }
  claim is_built_below(@entries, 9)

const lines: Table = build()

// A line's entry depends on those of the lines that have one more disc, so fuller lines go first.
fn build() -> Table {
  var built = [u8(0); 1 << 16]
  for empty_count in 0..9 {
    invariant is_built_below(built, empty_count)

    for line in 0..1 << 16 {
      // An entry only reads those of fuller lines, which are right already.
      invariant is_built_below(built, empty_count)

      (low, high) = (u8.wrap(line), u8(line >> 8))
      if (~(low | high)).count_ones() == empty_count {
        built[line] = entry(built, low & ~high, high & ~low, low & high)
      }
    }
  }

  Table { entries: built }
}

fn entry(built: [u8; 1 << 16], own: u8, enemy: u8, holes: u8) -> u8 {
  proved require is_line(own, enemy, holes),
    is_built_below(built, (~(own | enemy | holes)).count_ones())
  claim result == lasting(own, enemy, holes, 8)

  var kept = own | enemy
  for cell in 0..8 {
    invariant kept == lasting(own, enemy, holes, cell)

    if has(own | enemy | holes, cell) { continue }
    kept &= kept_after(built, own, enemy, holes, cell) & kept_after(built, enemy, own, holes, cell)
  }

  kept
}

// Returns the discs that flip neither when `mover` fills the cell, nor at any time after that.
fn kept_after(built: [u8; 1 << 16], mover: u8, other: u8, holes: u8, cell: Cell) -> u8 {
  require cell < 8
  proved require is_line(mover, other, holes), not has(mover | other | holes, cell)
  proved require is_built_below(built, (~(mover | other | holes)).count_ones())
  spec won = u8.wrap(flipped(mover, other, cell))
  claim result == lasting(mover | won | (u8(1) << cell), other & ~won, holes, 8) & ~won

  turned = u8(flips.flips(mover, other, cell))
  (own, enemy) = (mover | turned | (u8(1) << cell), other & ~turned)
  prove turned == won and turned & ~other == 0
  proof placing_fills_a_cell(mover, other, holes, cell, turned)
  proof index_reads_back(own, enemy, holes)
  built[index(own, enemy, holes)] & ~turned
}
