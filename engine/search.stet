// An exact search to the end of the game. Margins here are always those of `own`, the side to move.
//
// The search only ever asks whether a margin is above some bar, which cuts off more than any wider
// question does. Each answer is a bound: one above the bar is a margin that `own` can be sure of,
// and any other is one that `own` can't beat.
import ./flips { flips, placements }
import ./grid { Cell, Cells, first, only }
import ./memo { Known, Memo }
import ./ordering { Candidates }
import ./permanent { Shape }
import ./regions

// It's below every margin.
const no_margin = -65

// With this few empty cells, weighing the moves costs more than it saves.
const few_cells = 6

// With this many, it pays to look up where every move leads before searching any.
const recall_cells = 9

pub type Search {
  shape: Shape,
  memo: Memo,
  options: Options,
  pub readonly positions: Int = 0,

  // How many positions were settled by permanent discs alone.
  pub readonly cutoffs: Int = 0,
}

pub data Options {
  // The most memory to use for remembering positions. Small endings take less, and 0 takes one
  // bucket.
  memory_bytes: Size = 64 << 20,

  // Turning this off changes how long a search takes, and never its margin.
  prune_with_permanent: Bool = true,

  // Gives up soon after searching this many positions. The work grows about 2.5 times with each
  // empty cell, so without a limit a search of an opening would never end.
  max_positions: Int? = none,
}

pub data TooManyPositions { max_positions: Int }

TooManyPositions is Shown {
  fn text(self) -> Text {
    "the ending wasn't solved within max_positions, which is {@max_positions}"
  }
}

pub fn Search.new(board: Cells, empty_count: Int, options: Options) -> Search {
  require 0 <= empty_count <= 64

  // Trees more than double with each empty cell, so this many buckets is seldom too many.
  useful = 1 << min(max(empty_count - 3, 0), 48)
  bucket_count = max(min(useful, options.memory_bytes / memo.bucket_bytes), 1)
  Search { shape: Shape.new(board), memo: Memo.new(bucket_count), options }
}

// Returns the margin of perfect play, by moving the bar until the two bounds meet.
pub fn Search.margin(edit self, own: Cells, enemy: Cells) -> Int {
  var low = -64, high = 64, bar = 0
  while low < high {
    bound = @probe(own, enemy, bar)
    if bound > bar { (low, bar) = (bound, bound) } else { (high, bar) = (bound, bound - 1) }
  }

  low
}

// Returns a placement that reaches the margin of perfect play. `own` has to have a placement.
pub fn Search.best_cell(edit self, own: Cells, enemy: Cells, margin: Int) -> Cell {
  cells = placements(own, enemy, @empty(own, enemy))
  (bound, cell) = @probe_moves(own, enemy, cells, @memo.get(own, enemy).cell, margin - 1)
  if bound != margin { panic("the best move reaches the margin of perfect play") }
  cell
}

inline fn Search.empty(self, own: Cells, enemy: Cells) -> Cells { @shape.board & ~(own | enemy) }

inline fn Search.probe_move(edit self, own: Cells, enemy: Cells, cell: Cell, bar: Int) -> Int {
  flipped = flips(own, enemy, cell)
  -@probe(enemy ^ flipped, own | flipped | only(cell), -bar - 1)
}

simd fn Search.probe(edit self, own: Cells, enemy: Cells, bar: Int) -> Int {
  empty = @empty(own, enemy)
  if empty.count_ones() <= few_cells { return @probe_few(own, enemy, bar) }

  if @options.max_positions is some(max_positions) and @positions >= max_positions {
    fail TooManyPositions { max_positions }
  }

  @positions += 1
  @memo.prefetch(own, enemy)
  if @cutoff(own, enemy, bar) is some(ceiling) { return ceiling }

  cells = placements(own, enemy, empty)
  if cells == 0 {
    if placements(enemy, own, empty) == 0 { return final_margin(own, enemy) }

    // allow(may-not-terminate): Each call fills a cell, or passes to a side that can.
    return -@probe(enemy, own, -bar - 1)
  }

  known = @memo.get(own, enemy)
  if known.low > bar { return known.low }
  if known.high <= bar { return known.high }
  if empty.count_ones() >= recall_cells and @recall_move(own, enemy, cells, bar) is some(bound) {
    return bound
  }

  (bound, cell) = @probe_moves(own, enemy, cells, known.cell, bar)
  learned = if bound > bar {
    Known { ..known, low: i8(bound), cell: u8(cell) }
  } else {
    Known { ..known, high: i8(bound) }
  }

  @memo.put(own, enemy, learned)
  bound
}

// Returns a bound above the bar, if a move leads to a position that's already known to give one.
inline fn Search.recall_move(self, own: Cells, enemy: Cells, cells: Cells, bar: Int) -> Int? {
  var remaining = cells
  while remaining != 0 {
    cell = first(remaining)
    remaining &= remaining - 1
    flipped = flips(own, enemy, cell)
    bound = -Int(@memo.get(enemy ^ flipped, own | flipped | only(cell)).high)
    if bound > bar { return bound }
  }

  none
}

// Tries the cells until one beats the bar, and returns the best bound with the cell that gave it.
inline fn Search.probe_moves(
  edit self,
  own: Cells,
  enemy: Cells,
  cells: Cells,
  favorite: u8?,
  bar: Int,
) -> (Int, Cell) {
  var best = no_margin, best_cell = first(cells), others = cells
  if favorite is some(cell) {
    (best, best_cell) = (@probe_move(own, enemy, cell, bar), cell)
    if best > bar { return (best, best_cell) }
    others ^= only(cell)
  }

  var candidates = Candidates.new(@shape, own, enemy, others)
  while best <= bar and candidates.next() is some(cell) {
    bound = @probe_move(own, enemy, cell, bar)
    if bound > best { (best, best_cell) = (bound, cell) }
  }

  (best, best_cell)
}

// Near the end, the only order is that odd regions go first.
simd fn Search.probe_few(edit self, own: Cells, enemy: Cells, bar: Int) -> Int {
  empty = @empty(own, enemy)
  if empty.count_ones() == 2 { return @probe_two(own, enemy, empty, bar) }

  @positions += 1
  if @cutoff(own, enemy, bar) is some(ceiling) { return ceiling }

  var cells = placements(own, enemy, empty), best = no_margin
  if cells == 0 {
    if placements(enemy, own, empty) == 0 { return final_margin(own, enemy) }

    // allow(may-not-terminate): Each call fills a cell, or passes to a side that can.
    return -@probe_few(enemy, own, -bar - 1)
  }

  odd = regions.odd(empty)
  while cells != 0 and best <= bar {
    cell = first(if cells & odd != 0 { cells & odd } else { cells })
    cells ^= only(cell)
    flipped = flips(own, enemy, cell)
    best = max(best, -@probe_few(enemy ^ flipped, own | flipped | only(cell), -bar - 1))
  }

  best
}

// With two empty cells, it's quicker to try both than to find out which are legal.
inline fn Search.probe_two(edit self, own: Cells, enemy: Cells, empty: Cells, bar: Int) -> Int {
  @positions += 1
  (a, b) = (first(empty), first(empty & (empty - 1)))
  if @place_either(own, enemy, a, b, bar) is some(bound) { return bound }
  if @place_either(enemy, own, a, b, -bar - 1) is some(bound) { return -bound }
  final_margin(own, enemy)
}

// Returns none if `own` can't place a disc on either cell.
inline fn Search.place_either(
  edit self,
  own: Cells,
  enemy: Cells,
  a: Cell,
  b: Cell,
  bar: Int,
) -> Int? {
  (flipped_a, flipped_b) = (flips(own, enemy, a), flips(own, enemy, b))
  if flipped_a | flipped_b == 0 { return none }
  var best = no_margin
  if flipped_a != 0 {
    best = -@last_margin(enemy ^ flipped_a, own | flipped_a | only(a), b)
  }

  if flipped_b != 0 and best <= bar {
    best = max(best, -@last_margin(enemy ^ flipped_b, own | flipped_b | only(b), a))
  }

  best
}

// Returns the exact margin when the cell is the only empty one.
inline fn Search.last_margin(edit self, own: Cells, enemy: Cells, cell: Cell) -> Int {
  @positions += 1
  (won, lost) = (flips(own, enemy, cell).count_ones(), flips(enemy, own, cell).count_ones())
  final_margin(own, enemy)
    + if won > 0 { 2 * won + 1 } else if lost > 0 { -2 * lost - 1 } else { 0 }
}

// Returns a bound that's no higher than the bar, if the enemy's permanent discs give one.
inline fn Search.cutoff(edit self, own: Cells, enemy: Cells, bar: Int) -> Int? {
  // It's only worth finding them if all of the enemy's discs would be enough.
  if not @options.prune_with_permanent or margin_ceiling(@shape.board, enemy) > bar { return none }
  ceiling = margin_ceiling(@shape.board, @shape.permanent(enemy, own))
  if ceiling > bar { return none }
  @cutoffs += 1
  ceiling
}

// The best that a side can do, if the enemy keeps these discs, is to take every other cell.
inline fn margin_ceiling(board: Cells, kept: Cells) -> Int {
  board.count_ones() - 2 * kept.count_ones()
}

inline fn final_margin(own: Cells, enemy: Cells) -> Int { own.count_ones() - enemy.count_ones() }

// No game in which the enemy keeps those discs ends above the ceiling.
pub proof fn ceiling_holds(board: Cells, kept: Cells, last_own: Cells, last_enemy: Cells) {
  require last_own & last_enemy == 0, (last_own | last_enemy) & ~board == 0, kept & ~last_enemy == 0
  claim final_margin(last_own, last_enemy) <= margin_ceiling(board, kept) by bits
}
