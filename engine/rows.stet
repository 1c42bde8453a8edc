// Rows of eight words, which a `simd fn` keeps in vectors. The search puts a move in each lane.
import ./grid { Cells }

pub type Lane = Int where 0 <= it < 8
pub type Row = [u64; 8]

pub inline fn row(word: fn(Lane) -> u64) -> Row {
  claim every lane in 0..8 { result[lane] == word(lane) }

  var words = [u64(0); 8]
  for lane in 0..8 { words[lane] = word(lane) }
  words
}

// Returns a bit for each lane that passes the test.
pub inline fn lanes_where(passes: fn(Lane) -> Bool) -> u8 {
  var found: u8 = 0
  for lane in 0..8 {
    found |= if passes(lane) { u8(1) << lane } else { 0 }
  }

  found
}

pub inline fn least(words: Row) -> u64 {
  fours = row(lane => min(words[lane], words[lane ^ 4]))
  twos = row(lane => min(fours[lane], fours[lane ^ 2]))
  row(lane => min(twos[lane], twos[lane ^ 1]))[0]
}

// A lane drops as many cells as its number, in rounds that each drop one more from the later lanes.
const drops: [Row; 7] = build_drops()

fn build_drops() -> [Row; 7] {
  var built = [[u64(0); 8]; 7]
  for round in 0..7 { built[round] = row(lane => u64(lane > round)) }
  built
}

// Puts each of a set's first eight cells in a lane of its own. Any lanes after those get no cell.
pub inline fn one_each(cells: Cells) -> Row {
  var rest = [cells; 8]
  for round in 0..7 {
    rest = row(lane => rest[lane] & (rest[lane] -% drops[round][lane]))
  }

  row(lane => rest[lane] & (0 -% rest[lane]))
}
