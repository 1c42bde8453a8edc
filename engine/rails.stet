// A rail is a stretch of a line whose discs can flip only along that line, because each has a hole
// or an edge beside it on the other three axes. A square board has four, which are its edges. The
// line table speaks only for rails, since a disc that flipped across a line would change what the
// line could do next.
part proofs/rails

import ./flips { flipped, flipped_along, is_empty }
import ./grid { Axis, Cell, Cells, backward, forward, has, only, run_backward, run_forward }
import ./line_table { is_line, lasting }

// Multiplying a line's cells by `gather` packs them into the top byte, in the line's order.
pub type Rail { cells: Cells, gather: u64, is_column: Bool, holes: u8, axis: ProofOnly<Axis> }

const left_column: Cells = 0x0101_0101_0101_0101
const rising_diagonal: Cells = 0x0102_0408_1020_4080

// Has all of row n for each bit n of the index.
const rows: [Cells; 256] = build_rows()

fn build_rows() -> [Cells; 256] {
  var built = [u64(0); 256]
  for bits in 0..256 {
    for row in grid.list(u64(bits)) { built[bits] |= u64(0xff) << (8 * row) }
  }

  built
}

pub fn find(board: Cells) -> List<Rail> {
  claim every rail in result { rail.is_on(board) }

  var rails = List<Rail>()
  for axis in 0..4 {
    invariant rails.size <= 64 * axis, every rail in rails { rail.is_on(board) }

    var sheltered = board
    for other in 0..4 {
      invariant every done in 0..other {
        done == axis or sheltered & ~grid.walled(board, done) == 0
      }

      if other != axis { sheltered &= grid.walled(board, other) }
    }

    for start in grid.list(board & ~forward(board, axis)) {
      stretch = only(start) | run_forward(only(start), board, axis)
      proof run_is_a_stretch(board, start, axis)

      // A shorter stretch has no disc between two others, so the table would add nothing.
      if stretch & ~sheltered == 0 and stretch.count_ones() >= 3 {
        rail = Rail.new(stretch, axis)
        prove every other in 0..4 {
          other == axis or stretch & ~grid.walled(board, other) == 0
        } by {
          grid.part_of_a_part(stretch, sheltered, grid.walled(board, other))
        }

        rails.push(rail)
      }
    }
  }

  rails
}

fn Rail.new(cells: Cells, axis: Axis) -> Rail {
  require cells != 0
  proved require is_in_line(cells, axis)
  claim result.cells == cells and result.axis == axis and result.is_packed()

  proof gathering_folds(cells, cells, axis)

  // Every other kind of line has at most one cell in each column, so adding up its rows packs it.
  is_column = axis == grid.vertical
  gather = if is_column { rising_diagonal >> (grid.first(cells) % 8) } else { left_column }
  Rail { cells, gather, is_column, holes: ~pack(cells, gather), axis: proof_only(axis) }
}

inline fn pack(cells: Cells, gather: u64) -> u8 { u8((cells *% gather) >> 56) }

// Returns the rail's permanent discs, of both sides.
pub inline fn Rail.permanent(self, own: Cells, enemy: Cells) -> Cells {
  claim if @is_packed() and own & enemy == 0 { result == @marks(own, enemy) }

  proof if @is_packed() {
    packs_as_it_folds(self, own)
    packs_as_it_folds(self, enemy)
    folds_to_a_line(@cells, own, enemy, @axis)
  }

  line = line_table.unflippable(pack(own & @cells, @gather), pack(enemy & @cells, @gather), @holes)
  @cells & if @is_column { rows[line] } else { u64(line) * left_column }
}
