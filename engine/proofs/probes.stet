// Why a probe's tree stays true as its branches are answered.
part of probes

spec fn is_best_so_far(
  branches: [Probe],
  count: Int,
  best: Int,
  placed: Cells,
  is_waiting: Bool,
) -> Bool {
  (every at, branch in branches {
    at >= count or if branch.bound is some(bound) { -bound <= best } else { is_waiting }
  })
    and (best == no_margin
      or any branch in branches { branch.bound == -best and branch.position.enemy == placed })
}

// The bound is true, and if it passes the bar, the placement reaches it.
spec fn is_answer(probe: Probe, board: Cells, bar: Bar, bound: Int, placed: Cells) -> Bool {
  position = probe.position
  is_bound(position.margin(board), bar, bound)
    and (bound <= bar
      or position.moves == 0
      or (placed != 0 and placing(board, position.own, position.enemy, first(placed)) >= bound))
}

proof fn best_is_the_answer(
  probe: Probe,
  board: Cells,
  bar: Bar,
  best: Int,
  placed: Cells,
  is_waiting: Bool,
) {
  require probe.is_true(board, bar), not probe.branches.is_empty(), best > bar or not is_waiting
  require is_best_so_far(probe.branches, probe.branches.size, best, placed, is_waiting)
  claim is_answer(probe, board, bar, best, placed & probe.position.moves)

  unfold probe.is_true(board, bar)
  prove every at, branch in probe.branches {
    positions_of(probe.branches)[at] == branch.position
      and probe.position.leads_to(board, branch.position)
      and if branch.bound is some(bound) {
        is_bound(branch.position.margin(board), -1 - bar, bound)
      }
  }
}

// Only its branches have changed, and they're true and for the same positions.
pub spec fn Probe.has_advanced_from(self, before: Probe, board: Cells, bar: Int) -> Bool {
  @position == before.position
    and @bound == before.bound
    and @cell == before.cell
    and @branches.size == before.branches.size
    and every at, branch in @branches {
      branch.position == before.branches[at].position and branch.is_true(board, -1 - bar)
    }
}

pub proof fn advancing_keeps_it_true(before: Probe, after: Probe, board: Cells, bar: Int) {
  about before.is_true(board, bar), after.is_true(board, bar)

  require before.is_true(board, bar), after.has_advanced_from(before, board, bar)

  claim after.is_true(board, bar)
}
