// Solves endings of 18 to 20 empty cells on boards with holes, which is where the lookahead orders
// moves, and compares them with a textbook search that shares no code with the package.
import discs { Move, Options, Position }
import io
import random

const ending_count = 18

// A square, an octagon, a cross and a square without its corners.
const outlines: [u64; 4] = [
  0xffff_ffff_ffff_ffff, 0x3c7e_ffff_ffff_7e3c, 0x3c3c_ffff_ffff_3c3c, 0x7eff_ffff_ffff_ff7e,
]

fn main() -> u8 {
  // Another seed gives other endings.
  var rng = random.new(Env.args().first()?.to_u64() else 1)
  for number in 0..ending_count {
    position = random_ending(edit rng, 18 + number % 3)
    options = Options { workers: 1 + number % 5, prune_with_permanent: number % 7 != 0 }
    if find_fault(position, options) is some(fault) {
      Console.print("{discs.draw(position)}\n{position.turn} to move")
      return io.report(1, "ending {number} is wrong: {fault}")
    }
  }

  0
}

fn find_fault(position: Position, options: Options) -> Text? {
  game = Game.of(position)
  solution = discs.solve(position, options)
  if not game.has_margin(solution.margin) { return "the margin isn't {solution.margin}" }

  var next = game, margin = solution.margin
  for move in solution.moves {
    (next, margin) = (next.after(move), -margin)
    if not next.has_margin(margin) { return "the line loses its margin at {move}" }
  }

  if position.empty().count_ones() == 18 {
    for scored in discs.score_moves(position, options) {
      if not game.after(scored.move).has_margin(-scored.margin) {
        return "the margin of {scored.move} isn't {scored.margin}"
      }
    }
  }

  enough = Options { ..options, max_positions: solution.positions_searched }
  limited = discs.solve(position, enough) catch _ { return "a limit that's enough stops it" }
  if limited != solution { "a limit that's enough changes the solution" } else { none }
}

// Plays at random on a board with up to 19 more holes, until that many cells are empty.
fn random_ending(edit rng: random.Rng, empties: Int) -> Position {
  (black, white) = (u64(0x8_1000_0000), u64(0x10_0800_0000))
  loop {
    var board = outlines[rng.below(outlines.size)]
    for _ in 0..4 + rng.below(16) { board &= ~(u64(1) << rng.below(64)) }

    var position = Position.new(board | black | white, black, white, :black)
    while rng.choice(position.moves()) is some(move) {
      if position.empty().count_ones() == empties { return position }
      position = position.after(move)
    }
  }
}

// The board as the player to move sees it.
type Game { own: u64, enemy: u64, empty: u64 }

const directions = [(0, 1), (1, 1), (1, 0), (1, -1), (0, -1), (-1, -1), (-1, 0), (-1, 1)]

fn Game.of(position: Position) -> Game {
  (own, enemy) = (position.discs(position.turn), position.discs(position.turn.other()))
  Game { own, enemy, empty: position.board & ~(own | enemy) }
}

// Moves each cell to its neighbor, and drops those that would leave the grid.
inline fn shifted(cells: u64, down: Int, right: Int) -> u64 {
  beside = match right {
    1 => (cells & 0x7f7f_7f7f_7f7f_7f7f) << 1
    -1 => (cells & 0xfefe_fefe_fefe_fefe) >> 1
    else => cells
  }

  match down {
    1 => beside <<% 8
    -1 => beside >> 8
    else => beside
  }
}

// Returns the enemy discs that follow any of the cells with no gap, going one way.
inline fn Game.lines_from(self, cells: u64, down: Int, right: Int) -> u64 {
  var lines: u64 = 0
  for _ in 0..6 { lines = shifted(cells | lines, down, right) & @enemy }
  lines
}

fn Game.placements(self) -> u64 {
  var ends: u64 = 0
  for (down, right) in directions { ends |= shifted(@lines_from(@own, down, right), down, right) }
  ends & @empty
}

fn Game.placed(self, cell: Int) -> Game {
  disc = u64(1) << cell
  var flipped: u64 = 0
  for (down, right) in directions {
    line = @lines_from(disc, down, right)
    if shifted(line, down, right) & @own != 0 { flipped |= line }
  }

  Game { own: @enemy & ~flipped, enemy: @own | flipped | disc, empty: @empty & ~disc }
}

fn Game.passed(self) -> Game { Game { own: @enemy, enemy: @own, empty: @empty } }

fn Game.after(self, move: Move) -> Game {
  if move is :place(cell) { @placed(cell) } else { @passed() }
}

// Whether perfect play ends with at least this margin. Its only shortcut is to try first the moves
// that leave the fewest replies.
fn Game.reaches(self, margin: Int) -> Bool {
  var rest = @placements(), children = List<(Int, Game)>()
  if rest == 0 {
    if @passed().placements() == 0 { return @own.count_ones() - @enemy.count_ones() >= margin }

    // allow(may-not-terminate): Each call fills a cell, or passes to a side that can.
    return not @passed().reaches(1 - margin)
  }

  while rest != 0 {
    child = @placed(rest.trailing_zeros())
    rest &= rest - 1
    if @empty.count_ones() > 6 {
      children.push((child.placements().count_ones(), child))
    } else if not child.reaches(1 - margin) {
      return true
    }
  }

  children.sort_by(entry => entry.0)
  children.any(((_, child)) => not child.reaches(1 - margin))
}

fn Game.has_margin(self, margin: Int) -> Bool { @reaches(margin) and not @reaches(margin + 1) }
