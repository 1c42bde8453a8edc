// The network of engine/network.stet in floats, with the gradients that train it.
import random
import ../engine/features { Feature, feature_count }
import ../engine/grid { Cell, Cells, first, has }
import ../engine/network { row_count, unit_count, width }
import ./games { Sample }

pub type Row = [F32; width]

// The rows are those of weights.bin. A gradient has the same shape.
pub type Rows = List<Row>

// An output of 1 stands for this many discs.
const discs_per_output: F32 = 16.0

// A byte holds 64 times a weight or an activation.
pub const largest_weight: F32 = 127.0 / 64.0
const largest_activation: F32 = 255.0 / 64.0

pub fn zeros() -> Rows { List.filled(row_count, [F32(0); width]) }

pub fn random_rows(edit rng: random.Rng) -> Rows {
  var rows = zeros()
  for at, edit row in rows {
    spread: F32 = if at < feature_count { 0.1 } else { 0.3 }
    for edit weight in row { weight = spread * (F32(rng.float()) - 0.5) }
  }

  rows
}

pub fn to_bytes(rows: Rows) -> List<u8> {
  rows.flat_map(
    row => row.map(weight => u8.wrap((weight * 64.0).round().to_int_clamped(-127, 127)))
  )
}

// Visits the features of a sample that's been turned or mirrored in one of eight ways.
inline fn each_feature(sample: Sample, symmetry: u8, visit: fn(Feature)) {
  each_cell(~sample.board, cell => visit(features.hole(moved(cell, symmetry))))
  each_cell(sample.own, cell => visit(features.own_disc(moved(cell, symmetry))))
  each_cell(sample.board & ~(sample.own | sample.enemy), cell => {
    visit(
      features.empty_cell(
        moved(cell, symmetry),
        has(sample.own_moves, cell),
        has(sample.enemy_moves, cell),
      )
    )
  })

  for count in sample.counts { visit(Int(count)) }
}

inline fn each_cell(cells: Cells, visit: fn(Cell)) {
  var rest = cells
  while rest != 0 {
    visit(first(rest))
    rest &= rest - 1
  }
}

inline fn moved(cell: Cell, symmetry: u8) -> Cell {
  mirrored = cell ^ (7 * Int(symmetry & 1)) ^ (28 * Int(symmetry & 2))
  if symmetry & 4 == 0 { mirrored } else { 8 * (mirrored % 8) + mirrored / 8 }
}

// Adds the sample's gradient to `gradient`, and returns the model's error on it, in discs.
pub simd fn learn(rows: Rows, sample: Sample, symmetry: u8, edit gradient: Rows) -> F32 {
  var seen = [u16(0); 80], seen_count = 0
  each_feature(sample, symmetry, feature => {
    seen[seen_count] = u16(feature)
    seen_count += 1
  })

  var active = [F32(0); width]
  for feature in seen[..seen_count] { add(edit active, rows[feature], 1.0) }
  for at in 0..width { active[at] = limited(active[at], 0.0, largest_activation) }

  last = rows[row_count - 1]
  var units = [F32(0); unit_count], output: F32 = 0.0
  for unit in 0..unit_count {
    units[unit] = last[unit] + dot(rows[feature_count + unit], active)
    output += limited(units[unit], 0.0, 1000.0) * last[unit_count + unit]
  }

  // Limiting the slope keeps a few blunders in the games from counting for too much.
  error = output * discs_per_output - F32(sample.margin)
  slope = limited(error, -8.0, 8.0)
  var back = [F32(0); width]
  for unit in 0..unit_count {
    if units[unit] <= 0.0 { continue }
    unit_slope = slope * last[unit_count + unit]
    gradient[row_count - 1][unit] += unit_slope
    gradient[row_count - 1][unit_count + unit] += slope * units[unit]
    add(edit gradient[feature_count + unit], active, unit_slope)
    add(edit back, rows[feature_count + unit], unit_slope)
  }

  for at in 0..width {
    back[at] = if (active[at] > 0.0) & (active[at] < largest_activation) { back[at] } else { 0.0 }
  }

  for feature in seen[..seen_count] { add(edit gradient[feature], back, 1.0) }
  error
}

pub inline fn add(edit row: Row, other: Row, times: F32) {
  for at in 0..width { row[at] += other[at] * times }
}

pub inline fn limited(x: F32, low: F32, high: F32) -> F32 {
  if x < low { low } else if x > high { high } else { x }
}

inline fn dot(a: Row, b: Row) -> F32 {
  var sums = [F32(0); 16]
  for group in 0..width / 16 {
    for lane in 0..16 { sums[lane] += a[16 * group + lane] * b[16 * group + lane] }
  }

  for half in [8, 4, 2, 1] {
    before = sums
    for lane in 0..16 { sums[lane] = before[lane] + before[lane ^ half] }
  }

  sums[0]
}
