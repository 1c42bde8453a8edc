// Ties the lanes to a position's placements.
part of last_cells

spec fn flips_of(disc: Cells, own: Cells, enemy: Cells, empty: Cells) -> Cells {
  if disc & empty != 0 { flips.flipped(own, enemy, first(disc)) } else { 0 }
}

// The margin that a lane's placement leads to.
spec fn margin_of(disc: Cells, board: Cells, own: Cells, enemy: Cells) -> Int {
  opaque

  claim result >= no_margin

  if disc != 0 { placing(board, own, enemy, first(disc)) } else { no_margin }
}

spec fn count_other_than(words: Row, word: u64) -> Int {
  Int(words[0] != word)
    + Int(words[1] != word)
    + Int(words[2] != word)
    + Int(words[3] != word)
    + Int(words[4] != word)
    + Int(words[5] != word)
    + Int(words[6] != word)
    + Int(words[7] != word)
}

// `probe_few` keeps the lanes of odd regions in the low byte, and the others in the next.
spec fn is_waiting(untried: u64, lane: Lane) -> Bool {
  opaque
  has(untried, lane) or has(untried, lane + 8)
}

proof fn next_lane_is_taken(untried: u64) {
  require 0 < untried < 1 << 16

  spec (lane, rest) = (untried.trailing_zeros() % 8, untried & (untried - 1))
  claim is_waiting(untried, lane), rest < 1 << 16
  claim every k in 0..8 {
    if k != lane { is_waiting(rest, k) == is_waiting(untried, k) }
  }

  claim every k in 0..8 { not is_waiting(0, k) }
}

proof fn lane_has_a_cell(discs: Row, own: Cells, enemy: Cells, empty: Cells, lane: Lane) {
  require own & enemy == 0,
    (own | enemy) & empty == 0,
    is_spread(discs, empty),
    discs[lane] & empty != 0

  spec cell = first(discs[lane])
  claim discs[lane] != 0
    and discs[lane] == only(cell)
    and has(empty, cell)
    and flips.is_free(own, enemy, cell)
}

proof fn lane_is_legal(
  lanes: Lanes,
  board: Cells,
  own: Cells,
  enemy: Cells,
  empty: Cells,
  lane: Lane,
) {
  require lanes.fit(board, own, enemy, empty)

  spec disc = lanes.discs[lane]
  claim (flips_of(disc, own, enemy, empty) == 0)
    == (margin_of(disc, board, own, enemy) == no_margin)
  claim margin_of(disc, board, own, enemy) <= best_placing(board, own, enemy, 64)

  perfect.best_is_the_highest(board, own, enemy, 64)
  if disc != 0 {
    prove disc == only(first(disc))
    prove (disc & empty != 0) == has(empty, first(disc))
    unfold placing(board, own, enemy, first(disc))
  }
}

proof fn no_lane_is_better(
  lanes: Lanes,
  board: Cells,
  own: Cells,
  enemy: Cells,
  empty: Cells,
  bound: Int,
) {
  require lanes.fit(board, own, enemy, empty), bound >= no_margin
  require every k in 0..8 { margin_of(lanes.discs[k], board, own, enemy) <= bound }
  claim best_placing(board, own, enemy, 64) <= bound

  prove every cell in 0..64 { placing(board, own, enemy, cell) <= bound } by {
    prove first(only(cell)) == cell
    if has(empty, cell) {
      prove any k in 0..8 { lanes.discs[k] == only(cell) }
      prove margin_of(only(cell), board, own, enemy) <= bound
      unfold margin_of(only(cell), board, own, enemy)
    }
  }

  perfect.best_is_at_most(board, own, enemy, bound)
}

proof fn lanes_have_the_moves(
  lanes: Lanes,
  board: Cells,
  own: Cells,
  enemy: Cells,
  empty: Cells,
  flipped: Row,
) {
  require lanes.fit(board, own, enemy, empty)
  require every k in 0..8 { flipped[k] == flips_of(lanes.discs[k], own, enemy, empty) }

  spec best = best_placing(board, own, enemy, 64)
  claim every k in 0..8 {
    (flipped[k] == 0) == (margin_of(lanes.discs[k], board, own, enemy) == no_margin)
  }

  claim (best == no_margin) == (count_other_than(flipped, 0) == 0)
  claim best == no_margin or margin(board, own, enemy) == best

  prove every k in 0..8 {
    (flipped[k] == 0) == (margin_of(lanes.discs[k], board, own, enemy) == no_margin)
      and no_margin <= margin_of(lanes.discs[k], board, own, enemy) <= best
  } by {
    lane_is_legal(lanes, board, own, enemy, empty, k)
  }

  if count_other_than(flipped, 0) == 0 {
    no_lane_is_better(lanes, board, own, enemy, empty, no_margin)
  }
}

proof fn lane_is_played(
  lanes: Lanes,
  board: Cells,
  own: Cells,
  enemy: Cells,
  empty: Cells,
  lane: Lane,
) {
  spec disc = lanes.discs[lane]
  spec turned = flips_of(disc, own, enemy, empty)
  spec (next_own, next_enemy, rest) = (enemy ^ turned, own | turned | disc, empty ^ disc)

  require lanes.fit(board, own, enemy, empty), turned != 0

  claim lanes.fit(board, next_own, next_enemy, rest), empty & ~next_enemy == rest
  claim rest.count_ones() == empty.count_ones() - 1
  claim next_own | next_enemy | rest == board, (next_own | next_enemy) & rest == 0
  claim margin_of(disc, board, own, enemy) == -margin(board, next_own, next_enemy)
  claim margin_of(disc, board, own, enemy) <= best_placing(board, own, enemy, 64)

  lane_has_a_cell(lanes.discs, own, enemy, empty, lane)
  lane_is_legal(lanes, board, own, enemy, empty, lane)
  cell = first(disc)
  perfect.placing_on(board, own, enemy, cell)
  grid.one_fewer(empty, cell)
  disc_is_placed(board, own, enemy, disc, turned)
  rows.fewer_cells_fit(lanes.discs, empty, rest)
}

proof fn disc_is_placed(board: Cells, own: Cells, enemy: Cells, disc: Cells, turned: Cells) {
  spec empty = board & ~(own | enemy)
  spec (next_own, next_enemy, rest) = (enemy ^ turned, own | turned | disc, empty ^ disc)

  require is_position(board, own, enemy), turned & ~enemy == 0, disc & ~empty == 0

  claim next_own == enemy & ~turned, empty & ~next_enemy == rest, rest & ~empty == 0
  claim next_own | next_enemy | rest == board, (next_own | next_enemy) & rest == 0
}
