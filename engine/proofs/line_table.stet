// Why each entry of the table is `lasting`, and what a placement does to that.
part of line_table

spec fn lasting_at(line: Int) -> u8 {
  opaque
  (low, high) = (u8.wrap(line), u8.wrap(line >> 8))
  lasting(low & ~high, high & ~low, low & high, 8)
}

spec fn empties_at(line: Int) -> Int { (~(u8.wrap(line) | u8.wrap(line >> 8))).count_ones() }

// The entries of the lines with fewer empty cells than this are right.
spec fn is_built_below(built: [u8; 1 << 16], empty_count: Int) -> Bool {
  every line in 0..1 << 16 {
    if empties_at(line) < empty_count { built[line] == lasting_at(line) }
  }
}

proof fn index_reads_back(own: u8, enemy: u8, holes: u8) {
  claim empties_at(index(own, enemy, holes)) == (~(own | enemy | holes)).count_ones()
  claim if is_line(own, enemy, holes) {
    lasting_at(index(own, enemy, holes)) == lasting(own, enemy, holes, 8)
  }
}

proof fn placing_fills_a_cell(mover: u8, other: u8, holes: u8, cell: Cell, turned: u8) {
  require cell < 8,
    is_line(mover, other, holes),
    not has(mover | other | holes, cell),
    turned & ~other == 0

  spec (own, enemy) = (mover | turned | (u8(1) << cell), other & ~turned)
  claim is_line(own, enemy, holes)
  claim (~(own | enemy | holes)).count_ones() < (~(mover | other | holes)).count_ones()
}

// What a placement leaves of the discs that were lasting: all of them, and they're lasting still.
pub proof fn lasting_stays(mover: u8, other: u8, holes: u8, cell: Cell, count: Int) {
  require cell < count <= 8, not has(mover | other | holes, cell)
  decreases count

  spec won = u8.wrap(flipped(mover, other, cell))
  claim lasting(mover, other, holes, count)
      & ~(lasting(mover | won | (u8(1) << cell), other & ~won, holes, 8) & ~won)
    == 0

  if cell < count - 1 { lasting_stays(mover, other, holes, cell, count - 1) }
}

pub proof fn sides_are_alike(own: u8, enemy: u8, holes: u8, count: Int) {
  decreases count
  claim lasting(own, enemy, holes, count) == lasting(enemy, own, holes, count)

  if count > 0 { sides_are_alike(own, enemy, holes, count - 1) }
}
