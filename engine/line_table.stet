// Which discs of a line can never be flipped along it, for every line of eight cells.
//
// An entry allows either side to fill any empty cell at any time, even if nothing flips, since a
// move may be legal because of what it traps in another direction.
import ./flips
import ./grid

// Bit n of each argument is cell n of the line. The answer has both sides' discs.
pub inline fn unflippable(own: u8, enemy: u8, holes: u8) -> u8 { entries[index(own, enemy, holes)] }

// A cell has one bit in each half. Setting both stands for a hole, so one table serves every board.
inline fn index(own: u8, enemy: u8, holes: u8) -> u16 {
  u16(own | holes) | (u16(enemy | holes) << 8)
}

const entries: [u8; 1 << 16] = build()

// A line's entry depends on those of the lines that have one more disc, so fuller lines go first.
fn build() -> [u8; 1 << 16] {
  var built = [u8(0); 1 << 16]
  for empty_count in 0..=8 {
    for line in 0..1 << 16 {
      (low, high) = (u8.wrap(line), u8(line >> 8))
      if (~(low | high)).count_ones() == empty_count {
        built[line] = entry(built, low & ~high, high & ~low, low & high)
      }
    }
  }

  built
}

fn entry(built: [u8; 1 << 16], own: u8, enemy: u8, holes: u8) -> u8 {
  var kept = own | enemy
  for cell in 0..8 {
    if grid.has(own | enemy | holes, cell) { continue }
    kept &= kept_after(built, own, enemy, holes, cell) & kept_after(built, enemy, own, holes, cell)
  }

  kept
}

// Returns the discs that flip neither when `mover` fills the cell, nor at any time after that.
fn kept_after(built: [u8; 1 << 16], mover: u8, other: u8, holes: u8, cell: grid.Cell) -> u8 {
  require cell < 8

  flipped = u8(flips.flips(mover, other, cell))
  built[index(mover | flipped | (u8(1) << cell), other & ~flipped, holes)] & ~flipped
}
