// The search's way to find flips and replies, which takes the fewest steps in a vector.
//
// A ray is the cells from a placed disc to the edge. A parallel prefix hides all that's past its
// first cell without an enemy disc, and what's left flips if that cell has an own disc.
import ./grid { Axis, Cell, Cells }

pub type Step = u64 where it <= 9

pub const steps: [Step; 4] = [1, 8, 7, 9]

// A disc in the first or last column can only flip along that column. Leaving it out on the other
// axes also stops a ray that a shift has carried around the side of the grid.
const inner: Cells = 0x7e7e_7e7e_7e7e_7e7e
const flippable: [Cells; 4] = [inner, 0xffff_ffff_ffff_ffff, inner, inner]

// The rays of the first cell and of the last, from which a shift makes those of any other.
const from_first: [Cells; 4] = [
  0xfe, 0x0101_0101_0101_0100, 0x0002_0408_1020_4080, 0x8040_2010_0804_0200,
]

const from_last: [Cells; 4] = [
  0x7f00_0000_0000_0000, 0x0080_8080_8080_8080, 0x0102_0408_1020_4000, 0x0040_2010_0804_0201,
]

// Returns the enemy discs that `disc` would turn over. If there's no disc, the answer is arbitrary.
pub inline fn flips(own: Cells, enemy: Cells, disc: Cells) -> Cells {
  above = disc.leading_zeros() & 63
  var taken: Cells = 0
  for axis in 0..4 {
    (ahead, behind) = (from_first[axis] <<% (above ^ 63), from_last[axis] >> above)
    taken |= trapped(own, enemy & flippable[axis], ahead, behind, steps[axis])
  }

  taken & enemy
}

// Returns the trapped discs on the two rays of one axis, with the own discs that trap them.
pub inline fn trapped(own: Cells, enemy: Cells, ahead: Cells, behind: Cells, step: Step) -> Cells {
  (one, two, three) = (Int(step), Int(2 * step), Int(3 * step))
  (stops_ahead, stops_behind) = (ahead & ~enemy, behind & ~enemy)
  past_ahead = (stops_ahead <<% one) | (stops_ahead <<% two) | (stops_ahead <<% three)
  past_behind = (stops_behind >> one) | (stops_behind >> two) | (stops_behind >> three)
  run_ahead = ahead & ~(past_ahead | (past_ahead <<% three))
  run_behind = behind & ~(past_behind | (past_behind >> three))
  (if run_ahead & own != 0 { run_ahead } else { 0 })
    | (if run_behind & own != 0 { run_behind } else { 0 })
}

// Returns the empty cells on which a disc would turn something over.
pub inline fn placements(own: Cells, enemy: Cells, empty: Cells) -> Cells {
  var ends: Cells = 0
  for axis in 0..4 {
    (step, ones) = (Int(steps[axis]), enemy & flippable[axis])
    twos = ones & (ones <<% step)
    var ahead = ones & (own <<% step), behind = ones & (own >> step)
    ahead |= ones & (ahead <<% step)
    behind |= ones & (behind >> step)
    for _ in 0..2 {
      ahead |= twos & (ahead <<% (2 * step))
      behind |= (twos >> step) & (behind >> (2 * step))
    }

    ends |= (ahead <<% step) | (behind >> step)
  }

  ends & empty
}
