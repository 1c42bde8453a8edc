// A small neural network that estimates a position's final margin. It only orders moves and picks
// the first bar, so bad weights would cost time, and never change an answer. train/ makes them.
import ./features { Feature, feature_count }
import ./grid { Cell, Cells }

pub const width = 128
pub const unit_count = 16

// An estimate is in sixteenths of a disc.
pub const per_disc = 16

// The file has rows of `width` signed bytes, in which 64 stands for 1. There's a row for each
// feature, then one for each unit of the second layer, and last the units' biases and weights.
pub const row_count = feature_count + unit_count + 1
const file: [u8] = embed "weights.bin"

// The first layer is the sum of the rows of a position's features. It's added up in parts, whose
// claims show that it can't overflow.
type Weight = i16 where -128 <= it <= 127
pub type Part = [i16; width]

type Weights {
  features: [[Weight; width]; feature_count],

  // Each has four weights of every unit, which is how a processor multiplies bytes.
  quads: [[i8; 4 * unit_count]; width / 4],
  biases: [i8; unit_count],
  outputs: [i8; unit_count],
}

const weights = load()

fn load() -> Weights {
  var loaded = Weights {
    features: [[0; width]; feature_count],
    quads: [[0; 4 * unit_count]; width / 4],
    biases: [0; unit_count],
    outputs: [0; unit_count],
  }

  for at in 0..width {
    for feature in 0..feature_count { loaded.features[feature][at] = weight(feature, at) }
    for unit in 0..unit_count {
      loaded.quads[at / 4][4 * unit + at % 4] = weight(feature_count + unit, at)
    }
  }

  for unit in 0..unit_count {
    loaded.biases[unit] = weight(row_count - 1, unit)
    loaded.outputs[unit] = weight(row_count - 1, unit_count + unit)
  }

  loaded
}

fn weight(row: Int, at: Int) -> i8 { i8.wrap(file[row * width + at]) }

// Adds up the rows of the features that are given for 0 up to `count`.
pub inline fn part(count: Int, feature: fn(Int) -> Feature) -> Part {
  require 0 <= count <= 64
  claim every at in 0..width { -128 * 64 <= result[at] <= 127 * 64 }

  var sums = [i16(0); width]
  for added in 0..count {
    invariant every at in 0..width { -128 * added <= sums[at] <= 127 * added }

    row = weights.features[feature(added)]
    for at in 0..width { sums[at] += row[at] }
  }

  sums
}

// Adds up a row for each of the cells.
pub inline fn part_of(cells: Cells, feature: fn(Cell) -> Feature) -> Part {
  claim every at in 0..width { -128 * 64 <= result[at] <= 127 * 64 }

  var rest = cells
  part(cells.count_ones(), _ => {
    cell = grid.first(rest)
    rest &= rest - 1
    feature(cell)
  })
}

// Returns the estimate for the side to move, given what the first layer adds up to at each place.
pub inline fn estimate(sum: fn(Place) -> i16) -> Int {
  var active = [u8(0); width]
  for at in 0..width { active[at] = u8(sum(at).clamp(0, 255)) }

  // Four running totals keep each multiplication from waiting for the last.
  (a, b, c, d) = (totals(active, 0), totals(active, 8), totals(active, 16), totals(active, 24))
  var output = 0
  for unit in 0..unit_count {
    total = a[unit] + b[unit] + c[unit] + d[unit] + 64 * i32(weights.biases[unit])
    output += (max(total, 0) >> 6) * i32(weights.outputs[unit])
  }

  output >> 4
}

pub type Place = Int where 0 <= it < width

// Returns what each unit gets from eight quads of the first layer.
inline fn totals(active: [u8; width], first_quad: Int) -> [i32; unit_count] {
  claim every unit in 0..unit_count { -(1 << 20) <= result[unit] <= 1 << 20 }

  var sums = [i32(0); unit_count]
  for added in 0..8 {
    invariant every unit in 0..unit_count { -(1 << 17) * added <= sums[unit] <= (1 << 17) * added }

    quad = first_quad + added
    (word, factors) = (active.load_le32(4 * quad), weights.quads[quad])
    var repeated = [u8(0); 4 * unit_count]
    for at in 0..4 * unit_count { repeated[at] = u8.wrap(word >> (8 * (at % 4))) }
    for unit in 0..unit_count {
      sums[unit] += i32(repeated[4 * unit]) * i32(factors[4 * unit])
        + i32(repeated[4 * unit + 1]) * i32(factors[4 * unit + 1])
        + i32(repeated[4 * unit + 2]) * i32(factors[4 * unit + 2])
        + i32(repeated[4 * unit + 3]) * i32(factors[4 * unit + 3])
    }
  }

  sums
}
