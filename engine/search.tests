import sim
import ../tests/plain { scattered }
import ../tests/samples { child_of }
import ./rays

fn Search.probe(edit self, position: Child, bar: Bar) -> Int {
  var probes = [Probe { position }]
  loop {
    if probes[0].bound is some(bound) { return bound }
    @run_round(edit probes, [bar])
  }
}

// The bars go in an arbitrary order, so that later probes meet what earlier ones left in the memo.
test "every probe gives a true bound on the plain margin" (seed: u64, empties: u8, bars: [u8; 12]) {
  game = scattered(seed, empties % 11)
  margin = game.margin()
  var search = Search.new(~game.cells_with(:hole), empties % 11, Options {})
  for bar in bars.map(byte => Int(byte) % 130 - 65) + [margin, margin - 1] {
    bound = search.probe(child_of(game), bar)
    expect if bound > bar { margin >= bound } else { margin <= bound }
  }
}

test "permanent discs settle a lost position without trying a move" {
  // The enemy has the top five rows, and there are discs of both sides in the sixth.
  (own, enemy) = (u64(0x55) << 40, (u64(0xaa) << 40) | 0xff_ffff_ffff)
  var search = Search.new(u64.max_value(), 16, Options {})
  moves = rays.placements(own, enemy, ~(own | enemy))
  expect search.probe(Child { own, enemy, moves }, 0) <= 64 - 2 * 40
  expect search.positions() == 1 and search.cutoffs() == 1
}

// Short rounds make the workers stop, split and take over each other's branches all the time.
fn hurried(game: plain.Game, workers: Int, round: Int, memory_bytes: Size) -> Search {
  empties = game.cells_with(:empty).count_ones()
  search = Search.new(~game.cells_with(:hole), empties, Options { workers, memory_bytes })
  Search { ..search, shortest_round: round }
}

test "workers that share a search find what one finds alone" (
  seed: u64,
  empties: u8,
  workers: u8,
  round: u8,
  memory_bytes: u16,
) {
  game = scattered(seed, 12 + empties % 2)
  positions = [child_of(game), child_of(game.passed())]
  var alone = hurried(game, 1, longest_round, 1 << 20)
  var shared = hurried(game, 2 + Int(workers) % 7, 1 + Int(round), memory_bytes)
  margins = alone.margins(positions)
  expect shared.margins(positions) == margins

  if positions[0].moves != 0 {
    cell = shared.best_cell(positions[0], margins[0])
    expect alone.margins([child_of(game.placed(cell))]) == [-margins[0]]
  }
}

test "every worker takes part in an ending that has the plain margin" {
  game = scattered(0, 13)
  var search = hurried(game, 4, 100, 1 << 20)
  expect search.margins([child_of(game)]) == [game.margin()]
  expect search.workers.all(worker => worker.positions() > 0)
}

// Counts the bytes that a search asks for, freed or not, if its memo grows as far as it can.
fn bytes_at_most(empties: Int, options: Options) -> Int {
  sim.bytes_allocated(() => {
    var search = Search.new(u64.max_value(), empties, options)
    for _ in 0..8 { search.shared.grow() }
  })
}

type Allowance = Int where 0 <= it <= 8 << 20

test "a search's tables keep within memory_bytes, however far they grow" (
  memory_bytes: Allowance,
  empties: u8,
  workers: u8,
) {
  options = Options { memory_bytes, workers: 1 + Int(workers) }
  least = bytes_at_most(64 - empties % 65, Options { ..options, memory_bytes: 0 })
  expect least <= 4096 * options.workers
  expect bytes_at_most(64 - empties % 65, options) <= memory_bytes + least
}

test "a search's memo grows as it goes" {
  game = scattered(21, 23)
  var search = Search.new(~game.cells_with(:hole), 23, Options { max_positions: 400_000 })
  at_first = search.shared.bucket_count()
  expect search.margins([child_of(game)]) fails TooManyPositions { .. }
  expect search.shared.bucket_count() > at_first
}

// NOTES.md allows each worker this many positions past the limit.
const most_past_limit = 50_000

// Returns a search that has already looked at that many positions, and may look at `left` more.
fn under_way(game: plain.Game, workers: Int, searched: Int, left: Int) -> Search {
  options = Options { workers, memory_bytes: 1 << 18, max_positions: searched + left }
  var search = Search.new(~game.cells_with(:hole), game.cells_with(:empty).count_ones(), options)
  search.workers[0].pruner.positions = searched
  search
}

test "a search of a billion positions stops soon after its limit" {
  game = scattered(21, 23)
  var search = under_way(game, 1, 1_000_000_000, 0)
  expect search.margins([child_of(game)]) fails TooManyPositions { .. }
  expect search.positions() - 1_000_000_000 <= most_past_limit
}

test "a search of any size stops soon after its limit" (
  seed: u64,
  empties: u8,
  workers: u8,
  left: u16,
) {
  set_time_limit(120s)
  game = scattered(seed, 16 + empties % 16)
  searched = each(20_000_000, 1_000_000_000_000)
  var search = under_way(game, 1 + workers % 2, searched, left)
  _ = search.margins([child_of(game)]) catch _ { [] }
  expect search.positions() - searched - left <= search.workers.size * most_past_limit
}

// A worker can't stop partway through a step, and may begin its longest just as a round ends.
test "the longest round leaves room for any last step" (seed: u64, empties: u8) {
  game = scattered(seed, 8 + empties % 40)
  var search = under_way(game, 1, 0, most_past_limit), probe = Probe { position: child_of(game) }
  search.workers[0].advance(search.shared, edit probe, 0, 1)
  expect longest_round + search.positions() <= most_past_limit
}

// Guessing at margins, and weighing the moves of a solution's line, come between rounds.
test "a search that passed its limit between rounds begins no other" (seed: u64, empties: u8) {
  game = scattered(seed, 12 + empties % 40)
  var search = under_way(game, 1, 1_000_000_000, -1)
  expect search.probe(child_of(game), 0) fails TooManyPositions { .. }
  expect search.positions() == 1_000_000_000
}

test "a search that follows a game below 12 empty cells keeps its count, and one worker" {
  game = scattered(0, 13)
  var search = hurried(game, 4, 100, 1 << 20)
  _ = search.margins([child_of(game)])
  (board, positions) = (search.shape.board, search.positions())
  for (filled, worker_count) in [(1, 4), (2, 1)] {
    empty = plain.mask(grid.list(game.cells_with(:empty))[filled..])
    search.follow(board, board & ~empty)
    expect search.active_count == worker_count and search.positions() == positions
  }
}

test "a search uses one worker below 12 empty cells, and all of them once it goes back" {
  game = scattered(0, 13)
  (board, empty) = (~game.cells_with(:hole), game.cells_with(:empty))
  var search = hurried(game, 4, 100, 1 << 20)
  later = game.placed(game.placements()[0])
  last = later.placed(later.placements()[0])
  search.follow(board, board & ~last.cells_with(:empty))
  expect search.margins([child_of(last)]) == [last.margin()]
  expect search.workers[1..].all(worker => worker.positions() == 0)

  search.go_back(board, board & ~empty)
  expect search.margins([child_of(game)]) == [game.margin()]
  expect search.workers.all(worker => worker.positions() > 0)
}
