test "a step of training brings the model nearer to a game's margin" {
  var rng = random.new(1)
  var rows = model.random_rows(edit rng), means = model.zeros(), squares = model.zeros()
  var part = Part { gradient: model.zeros() }
  sample = Sample { ..games.play(1)[0], margin: 40 }
  before = model.learn(rows, sample, 0, edit part.gradient)
  update(edit rows, edit means, edit squares, [part], 0.001)
  expect model.learn(rows, sample, 0, edit part.gradient).abs() < before.abs()
  expect model.to_bytes(rows).size == row_count * width
}
