// An exact search to the end of the game. Margins here are always those of `own`, the side to move.
import ./children { Child, promote_best, push_all }
import ./flips { flips, placements }
import ./grid { Cell, Cells, first, only }
import ./memo { Known, Memo }
import ./ordering
import ./permanent { Shape }
import ./last_cells
import ./lookahead { Lookahead }
import ./margins { final_margin, no_margin }
import ./pruning { Pruner }

// With this many empty cells, it pays to look up where every move leads before searching any.
const recall_cells = 9

pub type Search {
  pub readonly pruner: Pruner,
  options: Options,
  ahead: Lookahead = Lookahead.new(),

  // The children of each position on the line that's being searched.
  stack: List<Child> = [],
}

pub data Options {
  // The most memory to use for remembering positions. Small endings take less, and 0 takes one
  // bucket.
  memory_bytes: Size = 64 << 20,

  // Turning this off changes how long a search takes, and never its margin.
  prune_with_permanent: Bool = true,

  // Gives up soon after searching this many positions. The work grows about 2.5 times with each
  // empty cell, so without a limit a search of an opening would never end.
  max_positions: Int? = none,
}

pub data TooManyPositions { max_positions: Int }

TooManyPositions is Shown {
  fn text(self) -> Text {
    "the ending wasn't solved within max_positions, which is {@max_positions}"
  }
}

pub fn Search.new(board: Cells, empty_count: Int, options: Options) -> Search {
  require 0 <= empty_count <= 64

  // Trees more than double with each empty cell, so this many buckets is seldom too many.
  useful = 1 << min(max(empty_count - 3, 0), 48)
  bucket_count = max(min(useful, options.memory_bytes / memo.bucket_bytes), 1)
  pruner = Pruner {
    shape: Shape.new(board),
    is_on: options.prune_with_permanent,
    memo: Memo.new(bucket_count),
  }

  Search { pruner, options }
}

pub fn Search.positions(self) -> Int { @pruner.positions + @ahead.positions }

// Returns the margin of perfect play, by moving the bar until the two bounds meet.
pub fn Search.margin(edit self, own: Cells, enemy: Cells) -> Int {
  var low = -64, high = 64, bar: Int = ordering.first_bar(edit @ahead, @pruner.shape, own, enemy)
  while low < high {
    bound = @probe(own, enemy, bar)
    if bound > bar { (low, bar) = (bound, bound) } else { (high, bar) = (bound, bound - 1) }
  }

  low
}

// Returns a placement that reaches the margin of perfect play. `own` has to have a placement.
pub fn Search.best_cell(edit self, own: Cells, enemy: Cells, margin: Int) -> Cell {
  cells = placements(own, enemy, @empty(own, enemy))
  (bound, cell) = @probe_moves(own, enemy, cells, @pruner.memo.get(own, enemy).cell, margin - 1)
  if bound != margin { panic("the best move reaches the margin of perfect play") }
  cell
}

inline fn Search.empty(self, own: Cells, enemy: Cells) -> Cells {
  @pruner.shape.board & ~(own | enemy)
}

inline fn Search.probe_move(edit self, own: Cells, enemy: Cells, cell: Cell, bar: Int) -> Int {
  flipped = flips(own, enemy, cell)
  -@probe(enemy ^ flipped, own | flipped | only(cell), -bar - 1)
}

simd fn Search.probe(edit self, own: Cells, enemy: Cells, bar: Int) -> Int {
  empty = @empty(own, enemy)
  if empty.count_ones() <= last_cells.most_cells {
    return last_cells.probe(edit @pruner, own, enemy, bar)
  }

  if @options.max_positions is some(max_positions) and @positions() >= max_positions {
    fail TooManyPositions { max_positions }
  }

  @pruner.positions += 1
  @pruner.memo.prefetch(own, enemy)
  if @pruner.cutoff(own, enemy, bar) is some(ceiling) { return ceiling }

  cells = placements(own, enemy, empty)
  if cells == 0 {
    if placements(enemy, own, empty) == 0 { return final_margin(own, enemy) }

    // allow(may-not-terminate): Each call fills a cell, or passes to a side that can.
    return -@probe(enemy, own, -bar - 1)
  }

  known = @pruner.memo.get(own, enemy)
  if known.low > bar { return known.low }
  if known.high <= bar { return known.high }
  if empty.count_ones() >= recall_cells and @recall_move(own, enemy, cells, bar) is some(bound) {
    return bound
  }

  (bound, cell) = @probe_moves(own, enemy, cells, known.cell, bar)
  learned = if bound > bar {
    Known { ..known, low: i8(bound), cell: u8(cell) }
  } else {
    Known { ..known, high: i8(bound) }
  }

  @pruner.memo.put(own, enemy, learned)
  bound
}

// Returns a bound above the bar, if a move leads to a position that's already known to give one.
inline fn Search.recall_move(self, own: Cells, enemy: Cells, cells: Cells, bar: Int) -> Int? {
  var remaining = cells
  while remaining != 0 {
    cell = first(remaining)
    remaining &= remaining - 1
    flipped = flips(own, enemy, cell)
    bound = -Int(@pruner.memo.get(enemy ^ flipped, own | flipped | only(cell)).high)
    if bound > bar { return bound }
  }

  none
}

// Tries the cells until one beats the bar, and returns the best bound with the cell that gave it.
inline fn Search.probe_moves(
  edit self,
  own: Cells,
  enemy: Cells,
  cells: Cells,
  favorite: u8?,
  bar: Int,
) -> (Int, Cell) {
  var best = no_margin, best_cell = first(cells), others = cells
  if favorite is some(cell) {
    (best, best_cell) = (@probe_move(own, enemy, cell, bar), cell)
    if best > bar { return (best, best_cell) }
    others ^= only(cell)
  }

  (start, parent) = (@stack.size, Child { own, enemy, moves: others })
  push_all(edit @stack, @pruner.shape.board, parent)
  if others.count_ones() > 1 {
    ordering.weigh(edit @stack[start..], edit @ahead, @pruner.shape, parent, bar)
  }

  for next in start..@stack.size {
    promote_best(edit @stack[next..])
    child = copy @stack[next]
    bound = -@probe(child.own, child.enemy, -bar - 1)
    if bound > best { (best, best_cell) = (bound, first(child.enemy & others)) }
    if best > bar { break }
  }

  @stack.truncate(start)
  (best, best_cell)
}
