import ./children { Child }

// The board has no discs, and each move's estimate is in discs, for the side that makes it.
fn under_way(estimates: [Int]) -> Probe {
  Probe {
    position: Child { own: 0, enemy: 0, moves: 0 },
    branches: estimates.map(discs => Probe {
      position: Child { own: 0, enemy: 0, moves: 0, estimate: i32(-per_disc * discs) },
    }),
  }
}

fn picked(probes: [Probe], worker_count: Size) -> List<(Int, List<u8>)> {
  pick(probes, probes.map(_ => 0), 0xffff, worker_count).map(pick => (pick.root, pick.path))
}

test "a probe isn't split if each worker can have a whole one" {
  expect picked([under_way([0, 0]), under_way([0, 0])], 2) == [(0, []), (1, [])]
}

test "a move after one that looks like a win waits for those that are sure to be needed" {
  expect picked([under_way([20, 0]), under_way([-20, -20])], 3)
    == [(0, [0]), (1, [0]), (1, [1]), (0, [1])]
}

test "moves that are tried in turn wait for one that looks like a win" {
  moves = under_way([20, 0]).branches
  expect pick(moves, [-1, -1], 0xffff, 2, :each).map(pick => pick.doubt) == [0, 0]
  expect pick(moves, [-1, -1], 0xffff, 2, :in_turn).map(pick => pick.doubt > sure_doubt)
    == [false, true]
}
