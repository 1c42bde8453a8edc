// train GAMES STEPS > WEIGHTS
//
// Makes new weights for engine/weights.bin, from games that the present ones play. Starting from a
// file of zeros, three runs are enough. The last was `train 1500000 25000`, in about three minutes.
import io
import parallel
import random
import ./games { Sample }
import ./model { Rows }
import ../engine/network { row_count, width }

const games_at_once = 10_000
const batch_size = 8192
const part_count = 4

fn main() -> u8 {
  [games_text, steps_text] = Env.args() else return io.report(2, "usage: train GAMES STEPS")
  game_count = games_text.to_int() else return io.report(2, "train: GAMES is a number")
  step_count = steps_text.to_int() else return io.report(2, "train: STEPS is a number")

  if game_count < 1 { return io.report(2, "train: GAMES is at least 1") }

  var rng = random.new(1), samples = List<Sample>()
  for first in 0..game_count by games_at_once {
    count = min(games_at_once, game_count - first)
    for game in parallel.filled_by(count, at => games.play(u64(first + at))) {
      samples.extend(game)
    }
  }

  rng.shuffle(edit samples)
  Stdout.write(model.to_bytes(fit(samples, step_count, edit rng)))
  0
}

type Part { gradient: Rows, squared_error: F32 = 0.0 }

// Adam, with a rate that falls to nothing.
fn fit(samples: [Sample], step_count: Int, edit rng: random.Rng) -> Rows {
  var rows = model.random_rows(edit rng), means = model.zeros(), squares = model.zeros()
  var parts = List.filled(part_count, Part { gradient: model.zeros() })
  for step in 0..step_count {
    batch = step * batch_size
    parts.parallel_each((number, edit part) => {
      part.gradient.fill([0.0; width])
      for at in batch + number * batch_size / part_count
          ..batch + (number + 1) * batch_size / part_count {
        error = model.learn(
          rows,
          samples[at % samples.size],
          u8((at + at / samples.size) % 8),
          edit part.gradient,
        )
        part.squared_error += (error * error - part.squared_error) / 100_000.0
      }
    })

    rate = 0.004 * min(F32(step + 1) / 200.0, 1.0 - F32(step) / F32(step_count))
    update(edit rows, edit means, edit squares, parts, rate)
    if (step + 1) % 10000 == 0 {
      Log.line("step {step + 1}: off by {parts[0].squared_error.sqrt()} discs")
    }
  }

  rows
}

// The tiny terms keep an unused weight's averages from fading into numbers that are slow to
// multiply.
simd fn update(edit rows: Rows, edit means: Rows, edit squares: Rows, parts: [Part], rate: F32) {
  parallel.each_index(row_count, row => {
    var slope = [F32(0); width]
    for part in parts { model.add(edit slope, part.gradient[row], 1.0) }
    for at in 0..width {
      means[row][at] += 0.1 * (slope[at] + 1e-12 - means[row][at])
      squares[row][at] += 0.005 * (slope[at] * slope[at] + 1e-12 - squares[row][at])
      moved = rows[row][at] * (1.0 - 0.01 * rate)
        - rate * means[row][at] / (squares[row][at].sqrt() + 0.001)
      rows[row][at] = model.limited(moved, -model.largest_weight, model.largest_weight)
    }
  })
}
