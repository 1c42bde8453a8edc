// A small neural network that estimates a position's final margin. It only orders moves and picks
// the first bar, so bad weights would cost time, and never change an answer. train/ makes them.
import ./features { Feature, feature_count }

pub const width = 128
pub const unit_count = 16

// An estimate is in sixteenths of a disc.
pub const per_disc = 16

// The file has rows of `width` signed bytes, in which 64 stands for 1. There's a row for each
// feature, then one for each unit of the second layer, and last the units' biases and weights.
pub const row_count = feature_count + unit_count + 1
const file: [u8] = embed "weights.bin"

// The first layer, which is the sum of the rows of a position's features.
pub type Sums = [i16; width]

type Weights {
  features: [Sums; feature_count],

  // Each has four weights of every unit, which is how a processor multiplies bytes.
  quads: [[i8; 4 * unit_count]; width / 4],
  biases: [i32; unit_count],
  outputs: [i32; unit_count],
}

const weights = load()

fn load() -> Weights {
  var loaded = Weights {
    features: [[0; width]; feature_count],
    quads: [[0; 4 * unit_count]; width / 4],
    biases: [0; unit_count],
    outputs: [0; unit_count],
  }

  for at in 0..width {
    for feature in 0..feature_count { loaded.features[feature][at] = weight(feature, at) }
    for unit in 0..unit_count {
      loaded.quads[at / 4][4 * unit + at % 4] = weight(feature_count + unit, at)
    }
  }

  for unit in 0..unit_count {
    loaded.biases[unit] = 64 * i32(weight(row_count - 1, unit))
    loaded.outputs[unit] = weight(row_count - 1, unit_count + unit)
  }

  loaded
}

fn weight(row: Int, at: Int) -> i8 { i8.wrap(file[row * width + at]) }

// A position has under 80 features, and each adds a byte, so these never wrap.
pub inline fn add(edit sums: Sums, feature: Feature) {
  for at in 0..width { sums[at] +%= weights.features[feature][at] }
}

pub inline fn remove(edit sums: Sums, feature: Feature) {
  for at in 0..width { sums[at] -%= weights.features[feature][at] }
}

// Returns the estimate for the side to move. A unit adds up 128 products of bytes, and so fits.
pub inline fn estimate(sums: Sums) -> Int {
  var active = [u8(0); width]
  for at in 0..width { active[at] = u8(sums[at].clamp(0, 255)) }

  // Four running totals keep each multiplication from waiting for the last.
  var totals = [weights.biases, [0; unit_count], [0; unit_count], [0; unit_count]]
  for quad in 0..width / 4 {
    (word, factors) = (active.load_le32(4 * quad), weights.quads[quad])
    var repeated = [u8(0); 4 * unit_count]
    for at in 0..4 * unit_count { repeated[at] = u8.wrap(word >> (8 * (at % 4))) }
    for unit in 0..unit_count {
      totals[quad % 4][unit] +%= i32(repeated[4 * unit]) * i32(factors[4 * unit])
        +% i32(repeated[4 * unit + 1]) * i32(factors[4 * unit + 1])
        +% i32(repeated[4 * unit + 2]) * i32(factors[4 * unit + 2])
        +% i32(repeated[4 * unit + 3]) * i32(factors[4 * unit + 3])
    }
  }

  var output: i32 = 0
  for unit in 0..unit_count {
    total = totals[0][unit] +% totals[1][unit] +% totals[2][unit] +% totals[3][unit]
    output +%= (max(total, 0) >> 6) *% weights.outputs[unit]
  }

  Int(output >> 4)
}
