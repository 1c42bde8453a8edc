// The side to move has placements on cells 0 and 1.
fn under_way() -> Probe {
  Probe {
    position: Child { own: 0, enemy: 0, moves: 0b11 },
    branches: [0b01, 0b10].map(disc => Probe {
      position: Child { own: 0, enemy: u64(disc), moves: 0 },
    }),
  }
}

fn answered(take probe: Probe, bound: Margin) -> Probe { Probe { ..probe, bound } }

test "a later move can answer a probe while an earlier one is out" {
  var probe = under_way(), learned = List<Entry>()
  (early, late) = (probe.lend([0]), probe.lend([1]))
  probe.restore([1], answered(late, -6), 3, edit learned)
  probe.restore([0], answered(early, 2), 3, edit learned)
  expect probe.bound == 6 and probe.cell == 1
  expect learned.map(entry => entry.known) == [Known { low: 6, cell: 1 }]
}

test "a probe that no move passes waits for them all" {
  var probe = under_way(), learned = List<Entry>()
  (early, late) = (probe.lend([0]), probe.lend([1]))
  probe.restore([1], answered(late, 2), 3, edit learned)
  expect probe.bound is none
  probe.restore([0], answered(early, -3), 3, edit learned)
  expect probe.bound == 3 and learned.map(entry => entry.known) == [Known { high: 3 }]
}
