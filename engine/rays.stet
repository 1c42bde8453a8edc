// The search's way to find flips and replies, which takes the fewest steps in a vector.
//
// A ray is the cells from a placed disc to the edge. A parallel prefix hides all that's past its
// first cell without an enemy disc, and what's left flips if that cell has an own disc.
part proofs/rays

import ./flips { flipped, flipped_along, flipped_before, is_free }
import ./grid { Axis, Cell, Cells }
import ./rows { Row, row }
import ./rules

pub type Step = u64 where it <= 9

pub const steps: [Step; 4] = [1, 8, 7, 9]

// A disc in the first or last column can only flip along that column. Leaving it out on the other
// axes also stops a ray that a shift has carried around the side of the grid.
const inner: Cells = 0x7e7e_7e7e_7e7e_7e7e
const flippable: [Cells; 4] = [inner, 0xffff_ffff_ffff_ffff, inner, inner]

// The rays of the first cell and of the last, from which a shift makes those of any other.
const from_first: [Cells; 4] = [
  0xfe, 0x0101_0101_0101_0100, 0x0002_0408_1020_4080, 0x8040_2010_0804_0200,
]

const from_last: [Cells; 4] = [
  0x7f00_0000_0000_0000, 0x0080_8080_8080_8080, 0x0102_0408_1020_4000, 0x0040_2010_0804_0201,
]

// The rays of a disc in each lane, by axis. A lane without a disc gets arbitrary ones.
pub type Rays { ahead: [Row; 4], behind: [Row; 4], pub readonly discs: ProofOnly<Row> }
  claim every axis in 0..4 {
    every k in 0..8 {
      @ahead[axis][k] == from_first[axis] <<% ((@discs[k].leading_zeros() & 63) ^ 63)
        and @behind[axis][k] == from_last[axis] >> (@discs[k].leading_zeros() & 63)
    }
  }

pub inline fn Rays.new(discs: Row) -> Rays {
  claim result.discs == discs

  var ahead = [[u64(0); 8]; 4], behind = [[u64(0); 8]; 4]
  for axis in 0..4 {
    ahead[axis] = row(k => from_first[axis] <<% ((discs[k].leading_zeros() & 63) ^ 63))
    behind[axis] = row(k => from_last[axis] >> (discs[k].leading_zeros() & 63))
  }

  Rays { ahead, behind, discs: proof_only(discs) }
}

// Returns the enemy discs that each lane's disc would turn over.
pub inline fn Rays.flips(self, own: Cells, enemy: Cells) -> Row {
  claim every k in 0..8 {
    every cell in 0..64 {
      if @discs[k] == grid.only(cell) and is_free(own, enemy, cell) {
        result[k] == flipped(own, enemy, cell)
      }
    }
  }

  var ahead = [u64(0); 8], behind = [u64(0); 8]
  for axis in 0..4 {
    invariant every k in 0..8 {
      every cell in 0..64 {
        if @discs[k] == grid.only(cell) and is_free(own, enemy, cell) {
          (ahead[k] | behind[k]) & enemy == flipped_before(own, enemy, cell, axis)
        }
      }
    }

    spec (ahead0, behind0) = (ahead, behind)
    (through, step) = (enemy & flippable[axis], steps[axis])
    ahead = row(k => with_trapped(ahead[k], run_ahead(through, @ahead[axis][k], step), own))
    behind = row(k => with_trapped(behind[k], run_behind(through, @behind[axis][k], step), own))
    prove every k in 0..8 {
      every cell in 0..64 {
        if @discs[k] == grid.only(cell) and is_free(own, enemy, cell) {
          (ahead[k] | behind[k]) & enemy == flipped_before(own, enemy, cell, axis + 1)
        }
      }
    } by {
      disc_is_found(cell)
      one_more_axis(own, enemy, cell, axis)
      axis_adds_its_flips(own, enemy, cell, axis, ahead0[k], behind0[k])
    }
  }

  row(k => (ahead[k] | behind[k]) & enemy)
}

// Returns the trapped discs on the two rays of one axis, with the own discs that trap them.
pub inline fn trapped(own: Cells, enemy: Cells, ahead: Cells, behind: Cells, step: Step) -> Cells {
  with_trapped(
    with_trapped(0, run_ahead(enemy, ahead, step), own),
    run_behind(enemy, behind, step),
    own,
  )
}

inline fn with_trapped(found: Cells, run: Cells, own: Cells) -> Cells {
  if run & own != 0 { found | run } else { found }
}

// Returns a ray's cells up to and including the first without an enemy disc.
inline fn run_ahead(enemy: Cells, ray: Cells, step: Step) -> Cells {
  stops = ray & ~enemy
  past = (stops <<% Int(step)) | (stops <<% Int(2 * step)) | (stops <<% Int(3 * step))
  ray & ~(past | (past <<% Int(3 * step)))
}

inline fn run_behind(enemy: Cells, ray: Cells, step: Step) -> Cells {
  stops = ray & ~enemy
  past = (stops >> Int(step)) | (stops >> Int(2 * step)) | (stops >> Int(3 * step))
  ray & ~(past | (past >> Int(3 * step)))
}

// Returns the empty cells on which a disc would turn something over.
pub inline fn placements(own: Cells, enemy: Cells, empty: Cells) -> Cells {
  var ends: Cells = 0
  for axis in 0..4 {
    (step, ones) = (Int(steps[axis]), enemy & flippable[axis])
    twos = ones & (ones <<% step)
    var ahead = ones & (own <<% step), behind = ones & (own >> step)
    ahead |= ones & (ahead <<% step)
    behind |= ones & (behind >> step)
    for _ in 0..2 {
      ahead |= twos & (ahead <<% (2 * step))
      behind |= (twos >> step) & (behind >> (2 * step))
    }

    ends |= (ahead <<% step) | (behind >> step)
  }

  ends & empty
}

// The search's placements follow the same cell-by-cell rules as a position's.
pub proof fn placements_follow_the_rules(own: Cells, enemy: Cells, empty: Cells) {
  require own & enemy == 0
  claim every cell in 0..64 {
    grid.has(placements(own, enemy, empty), cell)
      == (grid.has(empty, cell) and rules.traps_any(own, enemy, cell))
  } by bits
}
