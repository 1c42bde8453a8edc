// A region is a group of empty cells that touch, by a side or a corner. Whoever starts on one with
// an odd number of cells tends to get its last move too, so the search tries those regions first.
import ./grid { Cells, first, only, spread }

// Returns all the cells of the regions that have an odd number of cells.
pub inline fn odd(empty: Cells) -> Cells {
  var remaining = empty, found: Cells = 0
  while remaining != 0 {
    region = region_of(only(first(remaining)), remaining)
    found |= if region.count_ones() % 2 == 1 { region } else { 0 }
    remaining ^= region
  }

  found
}

inline fn region_of(start: Cells, empty: Cells) -> Cells {
  var region = start
  loop {
    grown = spread(region) & empty
    if grown == region { return region }
    region = grown
  }
}
