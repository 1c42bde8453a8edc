// Rows of eight words, which a `simd fn` keeps in vectors. The search puts a move in each lane.
part proofs/rows

import ./grid { Cells, first, has, only }

pub type Lane = Int where 0 <= it < 8
pub type Row = [u64; 8]

pub inline fn row(word: fn(Lane) -> u64) -> Row {
  claim every lane in 0..8 { result[lane] == word(lane) }

  var words = [u64(0); 8]
  for lane in 0..8 { words[lane] = word(lane) }
  words
}

// Returns a bit for each lane that passes the test.
pub inline fn lanes_where(passes: fn(Lane) -> Bool) -> u8 {
  claim every lane in 0..8 { has(result, lane) == passes(lane) }

  var found: u8 = 0
  for lane in 0..8 {
    invariant every done in 0..8 { has(found, done) == (done < lane and passes(done)) }

    found |= if passes(lane) { u8(1) << lane } else { 0 }
  }

  found
}

pub inline fn least(words: Row) -> u64 {
  claim every lane in 0..8 { result <= words[lane] }
  claim any lane in 0..8 { result == words[lane] }

  fours = row(lane => min(words[lane], words[lane ^ 4]))
  twos = row(lane => min(fours[lane], fours[lane ^ 2]))
  row(lane => min(twos[lane], twos[lane ^ 1]))[0]
}

// A lane drops as many cells as its number, in rounds that each drop one more from the later lanes.
const drops: [Row; 7] = build_drops()

fn build_drops() -> [Row; 7] {
  var built = [[u64(0); 8]; 7]
  for round in 0..7 { built[round] = row(lane => u64(lane > round)) }
  built
}

// The first cell of a set, as a set. It's empty if that is.
pub spec fn lowest(cells: Cells) -> Cells { cells & (0 -% cells) }

pub spec fn without_lowest(cells: Cells, count: Int) -> Cells {
  opaque
  if count <= 0 { return cells }
  rest = without_lowest(cells, count - 1)
  rest & (rest -% 1)
}

// Puts each of a set's first eight cells in a lane of its own. Any lanes after those get no cell.
pub inline fn one_each(cells: Cells) -> Row {
  claim every lane in 0..8 { result[lane] == lowest(without_lowest(cells, lane)) }

  var rest = [cells; 8]
  for round in 0..7 {
    rest = row(lane => rest[lane] & (rest[lane] -% drops[round][lane]))
  }

  row(lane => rest[lane] & (0 -% rest[lane]))
}
