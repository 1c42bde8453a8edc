// Why no placement flips a disc that `Shape.permanent` finds.
//
// It finds the least closed set. A set that's closed after a placement, less the discs that
// flipped, was closed before it. So the least one has no flipped disc, and can only grow.
part of permanent

// The discs whose stretch along the axis has an empty cell.
spec fn open_along(board: Cells, discs: Cells, axis: Axis) -> Cells {
  opaque
  run_forward(board & ~discs, discs, axis) | run_backward(board & ~discs, discs, axis)
}

// The cells that can't flip along the axis, so long as the set's discs don't.
spec fn held_along(board: Cells, discs: Cells, set: Cells, axis: Axis) -> Cells {
  opaque
  grid.walled(board, axis)
    | ~open_along(board, discs, axis)
    | forward(set, axis)
    | backward(set, axis)
}

spec fn supported_before(board: Cells, own: Cells, enemy: Cells, set: Cells, axis: Int) -> Cells {
  own
    & (if axis > 0 { held_along(board, own | enemy, set, 0) } else { u64.max_value() })
    & (if axis > 1 { held_along(board, own | enemy, set, 1) } else { u64.max_value() })
    & (if axis > 2 { held_along(board, own | enemy, set, 2) } else { u64.max_value() })
    & (if axis > 3 { held_along(board, own | enemy, set, 3) } else { u64.max_value() })
}

// The discs of `own` that are held along all four axes.
spec fn supported_by(board: Cells, own: Cells, enemy: Cells, set: Cells) -> Cells {
  opaque

  claim result & ~own == 0

  supported_before(board, own, enemy, set, 4)
}

// The set has what the first `count` rails mark.
spec fn Shape.has_marks(self, own: Cells, enemy: Cells, set: Cells, count: Int) -> Bool {
  every at, rail in @rails { at >= count or rail.marks(own, enemy) & own & ~set == 0 }
}

proof fn nothing_is_secured(shape: Shape, own: Cells, enemy: Cells) {
  claim shape.secures(own, enemy, 0)
}

proof fn support_cell_by_cell(board: Cells, own: Cells, enemy: Cells, set: Cells, cell: Cell) {
  claim has(supported_by(board, own, enemy, set), cell)
    == (has(own, cell)
      and every axis in 0..4 { has(held_along(board, own | enemy, set, axis), cell) })

  in_all(
    own,
    held_along(board, own | enemy, set, 0),
    held_along(board, own | enemy, set, 1),
    held_along(board, own | enemy, set, 2),
    held_along(board, own | enemy, set, 3),
    cell,
  )
}

proof fn in_all(own: Cells, a: Cells, b: Cells, c: Cells, d: Cells, cell: Cell) {
  claim has(own & a & b & c & d, cell)
    == (has(own, cell) and has(a, cell) and has(b, cell) and has(c, cell) and has(d, cell))
}

proof fn marks_are_secured(shape: Shape, own: Cells, enemy: Cells, found: Cells, at: Int) {
  require 0 <= at < shape.rails.size,
    shape.secures(own, enemy, found),
    shape.has_marks(own, enemy, found, at)

  spec more = found | (shape.rails[at].marks(own, enemy) & own)
  claim shape.secures(own, enemy, more), shape.has_marks(own, enemy, more, at + 1)

  prove every set: Cells { not shape.is_closed(own, enemy, set) or more & ~set == 0 }
}

proof fn support_is_secured(shape: Shape, own: Cells, enemy: Cells, found: Cells) {
  require shape.secures(own, enemy, found), shape.has_marks(own, enemy, found, shape.rails.size)

  spec more = found | supported_by(shape.board, own, enemy, found)
  claim shape.secures(own, enemy, more), shape.has_marks(own, enemy, more, shape.rails.size)

  prove every set: Cells { not shape.is_closed(own, enemy, set) or more & ~set == 0 } by {
    if shape.is_closed(own, enemy, set) {
      support_grows(shape.board, own, enemy, found, own, enemy, set)
    }
  }
}

// More discs on the board, and more in the set, can only hold a disc more firmly.
proof fn holding_grows(
  board: Cells,
  discs: Cells,
  set: Cells,
  more_discs: Cells,
  larger: Cells,
  axis: Axis,
) {
  require set & ~larger == 0, discs & ~more_discs == 0, more_discs & ~discs & ~board == 0
  claim every cell in 0..64 {
    not has(discs, cell)
      or not has(held_along(board, discs, set, axis), cell)
      or has(held_along(board, more_discs, larger, axis), cell)
  }

  filling_closes_stretches(board, discs, more_discs, axis)
}

proof fn filling_closes_stretches(board: Cells, discs: Cells, more_discs: Cells, axis: Axis) {
  require discs & ~more_discs == 0, more_discs & ~discs & ~board == 0
  claim every cell in 0..64 {
    not has(discs, cell)
      or not has(open_along(board, more_discs, axis), cell)
      or has(open_along(board, discs, axis), cell)
  }
}

// A supported disc is still supported later, if it hasn't flipped.
proof fn support_grows(
  board: Cells,
  own: Cells,
  enemy: Cells,
  set: Cells,
  next_own: Cells,
  next_enemy: Cells,
  larger: Cells,
) {
  require set & ~larger == 0,
    (own | enemy) & ~(next_own | next_enemy) == 0,
    (next_own | next_enemy) & ~(own | enemy) & ~board == 0
  require supported_by(board, own, enemy, set) & ~next_own == 0

  spec (before, after) =
    (supported_by(board, own, enemy, set), supported_by(board, next_own, next_enemy, larger))
  claim before & ~after == 0

  prove every cell in 0..64 { not has(before, cell) or has(after, cell) } by {
    support_cell_by_cell(board, own, enemy, set, cell)
    support_cell_by_cell(board, next_own, next_enemy, larger, cell)
    grid.has_if_part(before, next_own, cell)
    prove every axis in 0..4 {
      not has(before, cell) or has(held_along(board, next_own | next_enemy, larger, axis), cell)
    } by {
      holding_grows(board, own | enemy, set, next_own | next_enemy, larger, axis)
    }
  }
}

// A disc doesn't flip along an axis if its neighbor stays, or if that line can't be played in.
proof fn held_discs_stay(
  board: Cells,
  own: Cells,
  enemy: Cells,
  cell: Cell,
  set: Cells,
  axis: Axis,
) {
  require is_empty(board, own, enemy, cell)

  spec turned = flipped_along(own, enemy, cell, axis)

  require set & (own | turned | only(cell)) == 0

  claim turned & held_along(board, enemy | own, set, axis) == 0

  flips.flips_are_flanked(own, enemy, cell, axis)
  flips_are_in_open_stretches(board, own, enemy, cell, axis)
  flanked_is_not_held(board, enemy | own, own | turned | only(cell), turned, set, axis)
}

proof fn flips_are_in_open_stretches(
  board: Cells,
  own: Cells,
  enemy: Cells,
  cell: Cell,
  axis: Axis,
) {
  require is_empty(board, own, enemy, cell)
  claim every other in 0..64 {
    not has(flipped_along(own, enemy, cell, axis), other)
      or has(open_along(board, enemy | own, axis), other)
  } by bits
}

proof fn flanked_is_not_held(
  board: Cells,
  discs: Cells,
  mover: Cells,
  turned: Cells,
  set: Cells,
  axis: Axis,
) {
  require mover & ~board == 0, set & mover == 0
  require every other in 0..64 {
    not has(turned, other)
      or (has(forward(mover, axis), other) and has(backward(mover, axis), other))
  }

  require every other in 0..64 {
    not has(turned, other) or has(open_along(board, discs, axis), other)
  }

  claim turned & held_along(board, discs, set, axis) == 0

  prove every other in 0..64 {
    not (has(forward(mover, axis), other)
      and has(backward(mover, axis), other)
      and has(open_along(board, discs, axis), other)
      and has(held_along(board, discs, set, axis), other))
  }

  grid.apart_by_cells(turned, held_along(board, discs, set, axis))
}

// If none of a set's discs flips, nor does any that the set supports.
proof fn supported_discs_stay(board: Cells, own: Cells, enemy: Cells, cell: Cell, set: Cells) {
  spec turned = flipped(own, enemy, cell)
  spec supported = supported_by(board, enemy, own, set)

  require is_empty(board, own, enemy, cell), set & ~(enemy & ~turned) == 0

  claim supported & ~(enemy & ~turned) == 0

  prove every other in 0..64 { not has(supported, other) or not has(turned, other) } by {
    support_cell_by_cell(board, enemy, own, set, other)
    flips.flipped_cell_by_cell(own, enemy, cell, other)
    prove every axis in 0..4 {
      not has(held_along(board, enemy | own, set, axis), other)
        or not has(flipped_along(own, enemy, cell, axis), other)
    } by {
      held_cell_stays(board, own, enemy, cell, set, axis, other)
    }
  }

  grid.apart_by_cells(supported, turned)
}

proof fn held_cell_stays(
  board: Cells,
  own: Cells,
  enemy: Cells,
  cell: Cell,
  set: Cells,
  axis: Axis,
  other: Cell,
) {
  spec (turned, along) = (flipped(own, enemy, cell), flipped_along(own, enemy, cell, axis))

  require is_empty(board, own, enemy, cell), set & ~(enemy & ~turned) == 0

  claim not has(held_along(board, enemy | own, set, axis), other) or not has(along, other)

  flips.flipped_cell_by_cell(own, enemy, cell, other)
  set_is_not_the_movers(own, enemy, only(cell), turned, along, set)
  held_discs_stay(board, own, enemy, cell, set, axis)
}

proof fn set_is_not_the_movers(
  own: Cells,
  enemy: Cells,
  disc: Cells,
  turned: Cells,
  along: Cells,
  set: Cells,
) {
  require (own | disc) & enemy == 0, along & ~turned == 0, set & ~(enemy & ~turned) == 0
  claim set & (own | along | disc) == 0
}

// A set that's closed for the mover after a placement was closed before it.
proof fn mover_stays_closed(shape: Shape, own: Cells, enemy: Cells, cell: Cell, set: Cells) {
  spec turned = flipped(own, enemy, cell)
  spec (next_own, next_enemy) = (own | turned | only(cell), enemy & ~turned)

  require is_empty(shape.board, own, enemy, cell), shape.is_closed(next_own, next_enemy, set)

  claim shape.is_closed(own, enemy, set)

  prove every rail in shape.rails { rail.marks(own, enemy) & own & ~set == 0 } by {
    rail.marks_stay(shape.board, own, enemy, cell)
    marks_carry_over(
      rail.marks(own, enemy),
      rail.marks(next_own, next_enemy),
      turned,
      own,
      next_own,
      set,
    )
  }

  grid.part_of_a_part(supported_by(shape.board, own, enemy, set), own, next_own)
  support_grows(shape.board, own, enemy, set, next_own, next_enemy, set)
  grid.part_of_a_part(
    supported_by(shape.board, own, enemy, set),
    supported_by(shape.board, next_own, next_enemy, set),
    set,
  )
}

proof fn marks_carry_over(
  before: Cells,
  after: Cells,
  turned: Cells,
  own: Cells,
  next_own: Cells,
  set: Cells,
) {
  require before & ~(after & ~turned) == 0,
    after & next_own & ~set == 0,
    own & ~turned & ~next_own == 0
  claim before & own & ~set == 0, before & own & ~(set & next_own) == 0
}

// The same for the side whose discs flip, once those are taken out of the set.
proof fn victim_stays_closed(shape: Shape, own: Cells, enemy: Cells, cell: Cell, set: Cells) {
  spec turned = flipped(own, enemy, cell)
  spec (next_own, next_enemy) = (own | turned | only(cell), enemy & ~turned)

  require is_empty(shape.board, own, enemy, cell), shape.is_closed(next_enemy, next_own, set)

  claim shape.is_closed(enemy, own, set & next_enemy)

  prove every rail in shape.rails { rail.marks(enemy, own) & enemy & ~(set & next_enemy) == 0 } by {
    rail.marks_stay(shape.board, own, enemy, cell)
    rail.sides_are_alike(own, enemy)
    rail.sides_are_alike(next_own, next_enemy)
    marks_carry_over(
      rail.marks(own, enemy),
      rail.marks(next_own, next_enemy),
      turned,
      enemy,
      next_enemy,
      set,
    )
  }

  supported = supported_by(shape.board, enemy, own, set & next_enemy)
  supported_discs_stay(shape.board, own, enemy, cell, set & next_enemy)
  support_grows(shape.board, enemy, own, set & next_enemy, next_enemy, next_own, set)
  grid.part_of_a_part(supported, supported_by(shape.board, next_enemy, next_own, set), set)
  grid.part_of_both(supported, set, next_enemy)
}

proof fn one_more_axis(board: Cells, own: Cells, enemy: Cells, set: Cells, axis: Axis) {
  claim supported_before(board, own, enemy, set, axis + 1)
    == supported_before(board, own, enemy, set, axis) & held_along(board, own | enemy, set, axis)
}

// No placement by either side flips a secured disc, and it's secured afterward too.
pub proof fn Shape.secured_discs_stay(
  self,
  own: Cells,
  enemy: Cells,
  cell: Cell,
  own_kept: Cells,
  enemy_kept: Cells,
) {
  require is_empty(@board, own, enemy, cell)

  spec turned = flipped(own, enemy, cell)
  spec (next_own, next_enemy) = (own | turned | only(cell), enemy & ~turned)
  claim if @secures(own, enemy, own_kept) { @secures(next_own, next_enemy, own_kept) }
  claim if @secures(enemy, own, enemy_kept) { @secures(next_enemy, next_own, enemy_kept) }

  prove every set: Cells {
    not @is_closed(next_own, next_enemy, set) or @is_closed(own, enemy, set)
  } by {
    if @is_closed(next_own, next_enemy, set) { mover_stays_closed(self, own, enemy, cell, set) }
  }

  prove every set: Cells {
    not @is_closed(next_enemy, next_own, set)
      or not @secures(enemy, own, enemy_kept)
      or enemy_kept & ~set == 0
  } by {
    if @is_closed(next_enemy, next_own, set) {
      victim_stays_closed(self, own, enemy, cell, set)
      grid.part_of_a_part(enemy_kept, set & next_enemy, set)
    }
  }
}

pub proof fn Shape.secured_discs_are_held(self, own: Cells, enemy: Cells, kept: Cells) {
  require @secures(own, enemy, kept)
  claim kept & ~own == 0
}

// So what `permanent` finds is still found after any placement.
pub proof fn Shape.permanent_discs_stay(self, own: Cells, enemy: Cells, cell: Cell) {
  require is_empty(@board, own, enemy, cell)

  spec turned = flipped(own, enemy, cell)
  spec (next_own, next_enemy) = (own | turned | only(cell), enemy & ~turned)
  claim @permanent(own, enemy) & ~(own & next_own & @permanent(next_own, next_enemy)) == 0
    and @permanent(enemy, own) & ~(enemy & next_enemy & @permanent(next_enemy, next_own)) == 0

  (own_kept, enemy_kept) = (@permanent(own, enemy), @permanent(enemy, own))
  prove next_own & next_enemy == 0
  @secured_discs_stay(own, enemy, cell, own_kept, enemy_kept)
  @secured_discs_are_held(own, enemy, own_kept)
  @secured_discs_are_held(next_enemy, next_own, enemy_kept)
  prove own_kept & ~(own & next_own) == 0 and enemy_kept & ~(enemy & next_enemy) == 0
  grid.part_of_both(own_kept, own & next_own, @permanent(next_own, next_enemy))
  grid.part_of_both(enemy_kept, enemy & next_enemy, @permanent(next_enemy, next_own))
}
