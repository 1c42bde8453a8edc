// An exact search to the end of the game, on several threads.
//
// It goes in rounds. In each, the workers search separate branches for a fixed number of positions,
// and read a memo that's only changed between rounds. So the same call always does the same work.
part proofs/search

import parallel
import ./children { Child }
import ./grid { Cell, Cells }
import ./last_cells
import ./lookahead { Lookahead }
import ./margins { Bar, Margin }
import ./memo { Entry, Memo }
import ./ordering
import ./perfect { placing }
import ./permanent { Shape }
import ./planner { Need }
import ./probes { Probe, bar_below }
import ./pruning { Pruner }
import ./recent { Recent }
import ./worker { Job, Worker }

// Rounds grow with a search, since each ends with a wait for the slowest thread. But work on a
// branch that's no longer needed only stops between rounds, so they stay a small part of it.
const round_divisor = 800

// A worker may go 50,000 positions past the limit, and always finishes the step that it's in. The
// longest step is a look ahead, which can itself run a little over.
const longest_round = 49_000 - ordering.longest_look

// With fewer empty cells, a search is over before threads would help.
const threaded_cells = 12

// Each worker takes memory and a share of every round, whether or not there's a core for it. Long
// before there are this many, most of them are on branches that won't be needed.
const most_workers = 256

// A worker's own memory has to stay in its core's cache.
const most_recent = 4096

// The memo grows once a search has looked at this many positions for each bucket, when it's about
// full. That mustn't depend on the limit, or one that's enough could change the search.
const positions_per_bucket = 128

pub type WorkerCount = Int where it >= 1

pub type Search {
  shape: Shape,
  max_positions: Int?,
  shared: Memo,
  workers: List<Worker>,

  // How many of the workers take part. The rest wait, in case a game goes back to a larger ending.
  active_count: Size,

  // How many positions each worker searches in a round, at the least.
  shortest_round: Int = 4000,

  // Its count when it last went back. Rounds grow with the work since then, as a new search's
  // would.
  earlier_positions: Int = 0,
}

// It's for this board, it's between rounds, and all that it remembers is true.
pub spec fn Search.is_true(self, board: Cells) -> Bool {
  opaque
  @shape.board == board
    and @shared.is_true(board)
    and every worker in @workers { worker.is_true(board) and worker.jobs.is_empty() }
}

pub data Options {
  // The most memory to use for remembering positions. A search starts with little, and takes more
  // as it goes. Each worker also needs up to 2 MiB of its own.
  memory_bytes: Size = 64 << 20,

  // Turning this off changes how long a search takes, and never its margin.
  prune_with_permanent: Bool = true,

  // Gives up soon after searching more than this many positions, and changes nothing else. The work
  // grows about 2.5 times with each empty cell, so without a limit an opening would never be
  // solved.
  max_positions: Int? = none,

  // How many threads a search may use, though it never uses more than 256. It's quickest with one
  // for each idle core. It never changes a margin, but the counts and the choice among equal moves
  // depend on it, and not on the machine.
  workers: WorkerCount = 4,
}

pub data TooManyPositions { max_positions: Int }

TooManyPositions is Shown {
  fn text(self) -> Text {
    "the ending wasn't solved within max_positions, which is {@max_positions}"
  }
}

pub fn Search.new(board: Cells, empty_count: Int, options: Options) -> Search {
  require 0 <= empty_count <= 64
  claim result.is_true(board)

  // Trees more than double with each empty cell, and larger tables than these would save little.
  scale = 1 << min(empty_count, 48)
  worker_count = if empty_count >= threaded_cells { min(options.workers, most_workers) } else { 1 }
  allowed_slots = options.memory_bytes / 2 / worker_count / recent.slot_bytes
  slot_count = max(min(min(scale >> 4, most_recent), allowed_slots), 1)
  bytes_left = options.memory_bytes - worker_count * slot_count * recent.slot_bytes
  most_buckets = max(min(scale / 56, bytes_left / memo.bucket_bytes), 1)

  shape = Shape.new(board)
  workers = List.filled_by(worker_count, _ => Worker {
    pruner: Pruner { shape, is_on: options.prune_with_permanent, recent: Recent.new(slot_count) },
    ahead: Lookahead.new(options.max_positions),
  })

  Search {
    shape,
    max_positions: options.max_positions,
    shared: Memo.new(most_buckets),
    workers,
    active_count: worker_count,
  }
}

pub fn Search.positions(self) -> Int { @workers.sum(worker => worker.positions()) }

// Returns how many positions were settled by permanent discs alone.
pub fn Search.cutoffs(self) -> Int { @workers.sum(worker => worker.pruner.cutoffs) }

// Returns the lowest and the highest that the memo allows a position's margin to be.
pub fn Search.recall(self, position: Child) -> (Int, Int) {
  spec board = @shape.board
  claim if @is_true(board) { result.0 <= position.margin(board) <= result.1 }

  known = @shared.get(position.own, position.enemy)
  (Int(known.low), Int(known.high))
}

// Makes ready for a later position of the same game, in the memory that it already has. The board
// is smaller if more cells are now out of reach.
pub fn Search.follow(edit self, board: Cells, filled: Cells) {
  spec before = old @shape.board
  proved require @is_true(before)
  claim @is_true(board)

  if board == @shape.board { @shared.forget_before(filled) } else { @change_board(board) }
  @active_count = @workers_for(filled)
}

// Makes ready for an earlier position of the same game. The board is larger if more cells were in
// reach there.
pub fn Search.go_back(edit self, board: Cells, filled: Cells) {
  spec before = old @shape.board
  proved require @is_true(before)
  claim @is_true(board)

  if board != @shape.board { @change_board(board) }
  @active_count = @workers_for(filled)
  @earlier_positions = @positions()
}

fn Search.workers_for(self, filled: Cells) -> Size {
  if (@shape.board & ~filled).count_ones() < threaded_cells { 1 } else { @workers.size }
}

// What it remembers is only known to be true on the old board, so it forgets that.
fn Search.change_board(edit self, board: Cells) {
  spec before = old @shape.board
  proved require @is_true(before)
  claim @is_true(board)

  @shape = Shape.new(board)
  @shared.clear()
  for edit worker in @workers {
    worker.pruner.shape = @shape
    worker.pruner.recent.clear()
    worker.learned.clear()
  }
}

// Returns the margin of perfect play from each position, by moving its bar until two bounds meet.
pub fn Search.margins(edit self, positions: [Child]) -> List<Int> {
  spec board = old @shape.board
  proved require @is_true(board), every position in positions { position.is_on(board) }
  claim if succeeds {
    @is_true(board)
      and result.size == positions.size
      and every root, margin in result { margin == positions[root].margin(board) }
  }

  var bars = @first_bars(positions), probes = positions.map(position => Probe { position })
  var lows = List.filled(positions.size, -64), highs = List.filled(positions.size, 64)
  while lows != highs {
    invariant are_bracketed(positions, lows, highs, probes, bars, board)

    @run_round(edit probes, bars)
    for root, edit probe in probes {
      invariant are_bracketed(positions, lows, highs, probes, bars, board)

      bound = probe.bound else continue
      if lows[root] == highs[root] { continue }
      is_above = bound > bars[root]
      if is_above { lows[root] = bound } else { highs[root] = bound }
      if lows[root] == highs[root] { continue }
      bars[root] = if is_above { bound } else { bound - 1 }
      probe = Probe { position: positions[root] }
    }
  }

  lows
}

// Returns a placement that reaches the margin of perfect play. The position has to have one.
pub fn Search.best_cell(edit self, position: Child, margin: Margin) -> Cell {
  spec board = old @shape.board
  proved require @is_true(board), position.is_on(board), position.moves != 0
  claim if succeeds {
    @is_true(board) and placing(board, position.own, position.enemy, result) >= margin
  }

  known = @shared.get(position.own, position.enemy)
  if known.low == margin and known.cell is some(cell) { return cell }

  var probes = [Probe { position }]
  @workers[0].branch(@shared, edit probes[0], known.cell, margin - 1)
  while probes[0].bound is none {
    invariant @is_true(board), probes[0].position == position, probes[0].is_true(board, margin - 1)

    @run_round(edit probes, [margin - 1])
  }

  if probes[0].bound != margin { panic("the best move reaches the margin of perfect play") }
  probes[0].cell else panic("a probe that passes the bar has the move that did")
}

// Each worker guesses for its share of the positions.
pub fn Search.first_bars(edit self, positions: [Child]) -> List<Bar> {
  spec board = old @shape.board
  proved require @is_true(board)
  claim @is_true(board), result.size == positions.size

  var bars = List<Bar>.filled(positions.size, 0)
  if positions.is_empty() { return bars }
  share = positions.size.ceil_div(@active_count)
  budget = ordering.longest_look / share
  edit workers = @workers[..]
  parallel.each_index(positions.size.ceil_div(share), number => {
    edit worker = workers[number]
    for at, edit bar in bars.chunk_up_to(number, share) {
      Child { own, enemy, .. } = positions[number * share + at]
      bar = ordering.first_bar(edit worker.ahead, worker.pruner.shape, own, enemy, budget)
    }
  })

  bars
}

// Sharpens the estimates of a position's children, as a probe of it at this bar would.
pub fn Search.weigh(edit self, edit children: [Child], parent: Child, bar: Bar) {
  spec board = old @shape.board
  proved require @is_true(board)
  claim @is_true(board)

  ordering.weigh(edit children, edit @workers[0].ahead, @shape, parent, bar)
}

fn Search.run_round(edit self, edit probes: [Probe], bars: [Bar]) {
  spec board = old @shape.board
  proved require @is_true(board), are_true(probes, probes, board, bars)
  claim @is_true(board), are_true(probes, old probes, board, bars)

  // The last few cells take no time, so they're searched even past the limit.
  if @are_last_cells(probes) { return @advance(edit probes, bars) }

  // Looking ahead since the last round may have passed the limit.
  @check_limit()
  @advance(edit probes, bars)

  // The limit mustn't shorten a round. That would change the search, which could then need more
  // positions than it does with no limit.
  @check_limit()
}

fn Search.are_last_cells(self, probes: [Probe]) -> Bool {
  probes.all(probe => probe.position.empties(@shape.board) <= last_cells.most_cells)
}

// Takes the probes one round further, whatever the limit.
pub fn Search.advance(edit self, edit probes: [Probe], bars: [Bar], need: Need = :each) {
  spec board = old @shape.board
  proved require @is_true(board), are_true(probes, probes, board, bars)
  claim @is_true(board), are_true(probes, old probes, board, bars)

  // The last few cells need no plan.
  if @are_last_cells(probes) {
    for root, edit probe in probes {
      if probe.bound is none {
        @workers[0].advance(@shared, edit probe, bars[root], Int.max_value())
      }
    }

    return
  }

  if @positions() > positions_per_bucket * @shared.bucket_count() { @shared.grow() }

  share =
    ((@positions() - @earlier_positions) / round_divisor).clamp(@shortest_round, longest_round)
  picks = planner.pick(probes, bars, @shape.board, @active_count, need)
  busy_count = min(picks.size, @active_count)
  for at, pick in take picks {
    invariant are_true(probes, old probes, board, bars),
      are_busy(@workers, 0, busy_count, board, bars)

    probe = probes[pick.root].lend(pick.path)
    @workers[at % busy_count].jobs.push(Job {
      root: pick.root,
      path: pick.path,
      bar: bar_below(bars[pick.root], pick.path.size),
      probe,
    })
  }

  prove every worker in @workers {
    worker.is_true(board) and every job in worker.jobs { job.probe.is_true(board, job.bar) }
  }

  shared = @shared
  @workers[..busy_count].parallel_each((_, edit worker) => worker.work(shared, share))

  for number, edit worker in @workers[..busy_count] {
    invariant are_true(probes, old probes, board, bars),
      are_busy(@workers, number, busy_count, board, bars)
    invariant @shared.is_true(board)

    hand_in(edit worker, edit probes, edit @shared, bars)
  }
}

fn Search.check_limit(self) {
  if @max_positions is some(max_positions) and @positions() > max_positions {
    fail TooManyPositions { max_positions }
  }
}

// Puts back a worker's branches, and shares what it has learned.
fn hand_in(edit worker: Worker, edit probes: [Probe], edit shared: Memo, bars: [Bar]) {
  spec board = old worker.pruner.shape.board
  proved require worker.is_true(board), shared.is_true(board), are_true(probes, probes, board, bars)
  proved require every job in worker.jobs { is_lent(job, board, bars) }
  claim worker.is_true(board),
    shared.is_true(board),
    are_true(probes, old probes, board, bars),
    worker.jobs.is_empty()

  while worker.jobs.pop() is some(job) {
    invariant worker.is_true(board), are_true(probes, old probes, board, bars)
    invariant every left in worker.jobs { is_lent(left, board, bars) }

    probes[job.root].restore(job.path, job.probe, bars[job.root], edit worker.learned)
  }

  for entry in worker.learned { shared.prefetch(entry.own, entry.enemy) }
  for entry in worker.learned { shared.learn(entry) }

  worker.learned.clear()
}
