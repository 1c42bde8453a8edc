// What holds of a search's probes and jobs as it goes.
part of search

// Each position's margin is between its bounds, and its probe is true.
spec fn are_bracketed(
  positions: [Child],
  lows: [Int],
  highs: [Int],
  probes: [Probe],
  bars: [Bar],
  board: Cells,
) -> Bool {
  lows.size == positions.size
    and highs.size == positions.size
    and bars.size == positions.size
    and probes.size == positions.size
    and every at, position in positions {
      lows[at] <= position.margin(board) <= highs[at]
        and probes[at].position == position
        and probes[at].is_true(board, bars[at])
    }
}

// The probes are true for their bars, and are still for the positions that they were for.
pub spec fn are_true(probes: [Probe], before: [Probe], board: Cells, bars: [Bar]) -> Bool {
  probes.size == before.size and probes.size == bars.size and every root, probe in probes {
    probe.is_true(board, bars[root]) and probe.position == before[root].position
  }
}

// The job is true, and has the bar that goes with its place in the tree.
spec fn is_lent(job: Job, board: Cells, bars: [Bar]) -> Bool {
  job.root < bars.size
    and job.bar == bar_below(bars[job.root], job.path.size)
    and job.probe.is_true(board, job.bar)
}

// Only the workers from `start` up to `end` have jobs, and those are true.
spec fn are_busy(workers: [Worker], start: Int, end: Int, board: Cells, bars: [Bar]) -> Bool {
  every number, worker in workers {
    worker.is_true(board)
      and (start <= number < end or worker.jobs.is_empty())
      and every job in worker.jobs { is_lent(job, board, bars) }
  }
}
