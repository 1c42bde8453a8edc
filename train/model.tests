import ../engine/children { Child, judge }
import ../engine/permanent { Shape }

const file: [u8] = embed "../engine/weights.bin"

test "the engine's integers give what the model's floats do" (seed: u8) {
  var rows = zeros(), gradient = zeros()
  for at, byte in file { rows[at / width][at % width] = F32(i8.wrap(byte)) / 64.0 }
  sample = Sample { ..games.play(u64(seed))[0], margin: 0 }

  var judged = [Child { own: sample.own, enemy: sample.enemy, moves: sample.own_moves }]
  judge(edit judged, Shape.new(sample.board), Child {
    own: sample.enemy,
    enemy: sample.own,
    moves: 0,
  })

  estimate = F32(judged[0].estimate) / F32(network.per_disc)

  // The engine rounds each unit down.
  expect (estimate - learn(rows, sample, 0, edit gradient)).abs() < 1.0
}
