import ../tests/plain { mask, scattered }

test "cells that touch at a corner are one region" {
  expect odd(mask([0, 9, 18, 4, 5, 63])) == mask([0, 9, 18, 63])
}

test "a region doesn't wrap around an edge" { expect odd(mask([7, 8, 23])) == mask([7, 8, 23]) }

fn plain_region(start: Int, empty: [Int]) -> List<Int> {
  var region: List<Int> = [start], at = 0
  while at < region.size {
    from = region[at]
    for cell in empty {
      if (cell / 8 - from / 8).abs() <= 1 and (cell % 8 - from % 8).abs() <= 1 {
        region.push_unique(cell)
      }
    }

    at += 1
  }

  region
}

test "the flood agrees with a plain walk" (seed: u64, empties: u8) {
  empty = scattered(seed, empties % 40).cells_with(:empty)
  cells = List.filled_by(64, cell => cell).filter(cell => (empty >> cell) & 1 == 1)
  expect odd(empty) == mask(cells.filter(cell => plain_region(cell, cells).size % 2 == 1))
}
