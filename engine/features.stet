// What the network sees of a position. Each feature is the number of a row of its weights.
//
// The network knows the cells by their numbers, and it's told where the holes are. The counts say
// what a board's shape makes of those cells, so that they carry over to shapes that it never saw.
import ./grid { Cell, Cells, backward, forward, run_backward, run_forward, spread }
import ./permanent { Shape }
import ./rays { placements }
import ./rows { Row, row }

pub const count_kinds = 10

// A hole and an own disc each have a feature for their cell, and an enemy disc has none. An empty
// cell has one of four, by which sides could play there.
const first_own = 64
const first_empty = 128
const first_count = 384
pub const feature_count = first_count + 3 * 32 + 7 * 8

pub type Feature = Int where 0 <= it < feature_count

pub inline fn hole(cell: Cell) -> Feature { cell }

pub inline fn own_disc(cell: Cell) -> Feature { first_own + cell }

pub inline fn empty_cell(cell: Cell, is_own_move: Bool, is_enemy_move: Bool) -> Feature {
  first_empty + 4 * cell + Int(is_own_move) + 2 * Int(is_enemy_move)
}

// Each lane is for one position, as the side to move sees it.
pub data Sights { enemy_moves: Row, counts: [Row; count_kinds] }

pub inline fn sights(shape: Shape, own: Row, enemy: Row, own_moves: Row) -> Sights {
  empty = row(k => shape.board & ~(own[k] | enemy[k]))
  enemy_moves = row(k => placements(enemy[k], own[k], empty[k]))
  settled = settled_discs(shape, own, enemy, empty)
  lone = row(k => grid.lone(empty[k]))
  beside_corners = row(k => spread(empty[k] & shape.corners) & ~settled[k])
  counts = [
    row(k => large_count(0, empty[k].count_ones())),
    row(k => large_count(1, (settled[k] & own[k]).count_ones() >> 1)),
    row(k => large_count(2, (settled[k] & enemy[k]).count_ones() >> 1)),
    row(k => small_count(0, own_moves[k] & shape.corners)),
    row(k => small_count(1, enemy_moves[k] & shape.corners)),
    row(k => small_count(2, own[k] & beside_corners[k])),
    row(k => small_count(3, enemy[k] & beside_corners[k])),
    row(k => small_count(4, lone[k] & own_moves[k] & ~enemy_moves[k])),
    row(k => small_count(5, lone[k] & enemy_moves[k] & ~own_moves[k])),
    row(k => small_count(6, lone[k] & own_moves[k] & enemy_moves[k])),
  ]

  Sights { enemy_moves, counts }
}

// Each kind of count has a last feature that stands for that many or more.
inline fn large_count(kind: u8, count: Size) -> u64 {
  u64(first_count + 32 * Int(kind) + min(count, 31))
}

inline fn small_count(kind: u8, cells: Cells) -> u64 {
  u64(first_count + 3 * 32 + 8 * Int(kind) + min(cells.count_ones(), 7))
}

// Returns most of both sides' permanent discs, by a fixed number of rounds of neighbor masks.
inline fn settled_discs(shape: Shape, own: Row, enemy: Row, empty: Row) -> Row {
  discs = row(k => own[k] | enemy[k])
  var safe = [[u64(0); 8]; 4], like_last = [[u64(0); 8]; 4]
  for axis in 0..4 {
    safe[axis] = row(k => {
      shape.walled[axis]
        | ~(run_forward(empty[k], discs[k], axis) | run_backward(empty[k], discs[k], axis))
    })

    like_last[axis] =
      row(k => (own[k] & forward(own[k], axis)) | (enemy[k] & forward(enemy[k], axis)))
  }

  var found = row(k => discs[k] & safe[0][k] & safe[1][k] & safe[2][k] & safe[3][k])
  for _ in 0..5 {
    var supported = discs
    for axis in 0..4 {
      (step, like) = (Int(rays.steps[axis]), like_last[axis])
      supported = row(k => {
        supported[k]
          & (safe[axis][k] | ((found[k] <<% step) & like[k]) | ((found[k] & like[k]) >> step))
      })
    }

    found = supported
  }

  found
}
