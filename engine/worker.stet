// One thread's part of a search. It goes depth first, until it has done its share of a round.
import ./children { Child, promote_best, push_all }
import ./grid { Cells, has }
import ./last_cells
import ./lookahead { Lookahead }
import ./margins { Bar, Margin, final_margin, opposite }
import ./memo { Entry, Known, Memo, are_true }
import ./ordering
import ./perfect
import ./probes { Probe, positions_of }
import ./pruning { Pruner }
import ./rays { placements }

// With this many empty cells, a position is worth sharing with the other workers.
const shared_cells = 10

// Judging a position for the lookahead takes as long as searching about this many.
const lookahead_cost = 3

// A branch that's been lent to a worker, from the probe of a given number.
pub data Job { root: Size, path: List<u8>, bar: Bar, probe: Probe }

// It's the same job, however far its probe has got.
pub spec fn Job.is_from(self, lent: Job) -> Bool {
  @root == lent.root and @path == lent.path and @bar == lent.bar
}

pub data Worker {
  pruner: Pruner,
  ahead: Lookahead,

  // The most urgent job is first. Those that the round leaves no time for go back untouched.
  jobs: List<Job> = [],

  // What it has found out in this round, for the memo that all the workers read.
  learned: List<Entry> = [],

  // Scratch space for a position's moves.
  children: List<Child> = [],
}

// It's for this board, and all that it has found out is true.
pub spec fn Worker.is_true(self, board: Cells) -> Bool {
  @pruner.is_true(board) and are_true(@learned, board)
}

pub fn Worker.positions(self) -> Int { @pruner.positions + @ahead.positions }

inline fn Worker.effort(self) -> Int { @pruner.positions + lookahead_cost * @ahead.positions }

// Works on its jobs until they're done, or it has searched about this many positions.
pub fn Worker.work(edit self, shared: Memo, positions: Int) {
  spec board = old @pruner.shape.board
  proved require @is_true(board),
    shared.is_true(board),
    every job in @jobs { job.probe.is_true(board, job.bar) }
  claim @is_true(board), @jobs.size == old @jobs.size
  claim every at, job in @jobs {
    job.probe.is_true(board, job.bar) and job.is_from((old @jobs)[at])
  }

  limit = @effort() + positions
  var jobs = replace(edit @jobs, [])
  for edit job in jobs { @advance(shared, edit job.probe, job.bar, limit) }

  @jobs = jobs
}

// Goes on with a probe until it's answered, or the worker's effort reaches the limit.
pub simd fn Worker.advance(edit self, shared: Memo, edit probe: Probe, bar: Bar, limit: Int) {
  spec board = old @pruner.shape.board
  proved require @is_true(board), shared.is_true(board), probe.is_true(board, bar)
  claim @is_true(board), probe.is_true(board, bar), probe.position == old probe.position

  Child { own, enemy, .. } = copy probe.position
  empties = probe.position.empties(@pruner.shape.board)
  if probe.branches.is_empty() {
    if @effort() >= limit { return }
    if empties <= last_cells.most_cells {
      probe.bound = last_cells.probe(edit @pruner, own, enemy, bar)
      return
    }

    @open(shared, edit probe, bar)
    if probe.bound is not none { return }
  }

  spec opened = probe
  for edit branch in probe.branches {
    invariant @is_true(board), probe.has_advanced_from(opened, board, bar)

    // allow(may-not-terminate): Each call fills a cell, or passes to a side that can.
    if branch.bound is none { @advance(shared, edit branch, opposite(bar), limit) }
    bound = branch.bound else return
    if -bound > bar { break }
  }

  entry = probe.conclude(bar) else panic("a branch passed the bar, or all have been answered")
  proof unfold probe.is_true(board, bar)
  if probe.bound is some(bound) { @pruner.recent.put(own, enemy, bound, bar) }
  if empties >= shared_cells { @learned.push(entry) }
}

// Answers a new probe if that needs no search, and otherwise gives it its branches.
inline fn Worker.open(edit self, shared: Memo, edit probe: Probe, bar: Bar) {
  spec board = old @pruner.shape.board
  proved require @is_true(board),
    shared.is_true(board),
    probe.is_true(board, bar),
    probe.branches.is_empty()
  claim @is_true(board), probe.is_true(board, bar), probe.position == old probe.position
  claim probe.bound is not none or not probe.branches.is_empty()

  Child { own, enemy, moves, .. } = copy probe.position
  @pruner.positions += 1
  (low, high) = @pruner.recent.get(own, enemy)
  var known = Known { low: i8(low), high: i8(high) }
  if probe.position.empties(@pruner.shape.board) >= shared_cells {
    known = shared.get(own, enemy).joined(known)
  }

  probe.bound = known.bound(bar) else @pruner.cutoff(own, enemy, bar)
  if probe.bound is not none { return }

  if moves != 0 { return @branch(shared, edit probe, known.cell, bar) }
  replies = placements(enemy, own, @pruner.shape.board & ~(own | enemy))
  proof children.placements_are_the_moves(board, enemy, own)
  proof probe.position.passing_is_the_move(board, replies)
  if replies == 0 {
    probe.bound = final_margin(own, enemy)
  } else {
    probe.branches.push(Probe { position: Child { own: enemy, enemy: own, moves: replies } })
    prove positions_of(probe.branches) == [Child { own: enemy, enemy: own, moves: replies }]
    prove probe.branches[0].is_true(board, -1 - bar)
  }
}

// Gives a probe a branch for each placement, with the favorite first. But if one leads to a
// position that's already known to pass the bar, that's the answer.
pub simd fn Worker.branch(edit self, shared: Memo, edit probe: Probe, favorite: u8?, bar: Bar) {
  spec board = old @pruner.shape.board
  proved require @is_true(board),
    shared.is_true(board),
    probe.is_true(board, bar),
    probe.position.moves != 0
  claim @is_true(board), probe.is_true(board, bar), probe.position == old probe.position
  claim probe.bound is not none or not probe.branches.is_empty()

  parent = copy probe.position
  @children.clear()
  push_all(edit @children, @pruner.shape.board, parent)
  spec made = @children
  proof unfold parent.has_children(board, made)

  // The shared memo is slow to reach, so it's asked for all the children at once.
  empties = parent.empties(@pruner.shape.board)
  is_shared = empties > shared_cells
  if is_shared {
    for child in @children { shared.prefetch(child.own, child.enemy) }
  }

  for child in @children {
    (_, high) = @pruner.recent.get(child.own, child.enemy)
    if -high > bar { return probe.pass_by(child, -high) }
  }

  if is_shared {
    for child in @children {
      high = Int(shared.get(child.own, child.enemy).high)
      if -high > bar { return probe.pass_by(child, -high) }
    }
  }

  if @children.size > 1 {
    ordering.weigh(edit @children, edit @ahead, @pruner.shape, parent, bar)
  }

  if favorite is some(cell) {
    for edit child in @children {
      if has(child.enemy, cell) { child.promise = i32.max_value() }
    }
  }

  proof parent.alike_children_do(board, made, @children)
  spec weighed = @children
  for next in 0..@children.size - 1 { promote_best(edit @children[next..]) }

  proof parent.any_order_does(board, weighed, @children)
  probe.branches = @children.map(child => Probe { position: child })
  prove positions_of(probe.branches) == @children
  prove every branch in probe.branches { branch.is_true(board, -1 - bar) }
}
