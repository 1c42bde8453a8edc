// Checks that a search that can't finish gives up within a round of its limit. It takes deep
// positions to show that, and those are too slow without an optimized build.
import io
import random
import ../../engine/children { Child }
import ../../engine/drawing
import ../../engine/position { Position }
import ../../engine/search { Options, Search }
import ./samples { opening, random_position }

// NOTES.md allows each worker this many positions past the limit.
const most_in_round = 50_000

const many_moves = """
  ........
  #OOOX.X.
  ..OXXXXX
  ..XOX...
  ..XOOOOO
  ..XO.OO.
  ...XOOOX
  ....XX..
  """

fn main() -> u8 {
  if not stops_in_time(drawing.parse(many_moves, :white), Options { max_positions: 100_000 }) {
    return io.report(1, "a search of a position with many moves went too far past its limit")
  }

  if not stops_in_time(opening(), Options { max_positions: 100_000_000 }) {
    return io.report(1, "a long search of the opening went too far past its limit")
  }

  var rng = random.new(1)
  for number in 0..200 {
    position = random_position(edit rng, 24 + rng.below(30))
    options = Options { workers: 1 + rng.below(8), max_positions: rng.below(1000 << rng.below(10)) }
    if not stops_in_time(position, options) {
      Console.print("{drawing.draw(position)}\n{position.turn} to move, with {options}")
      return io.report(1, "the search of position {number} went too far past its limit")
    }
  }

  0
}

fn stops_in_time(position: Position, options: Options) -> Bool {
  most = (options.max_positions else panic("it has a limit")) + options.workers * most_in_round
  [false, true].all(is_scored => positions_searched(position, is_scored, options) <= most)
}

// Searches a position's moves as `score_moves` does, or else the position itself as `solve` does.
fn positions_searched(start: Position, is_scored: Bool, options: Options) -> Int {
  roots = if is_scored { start.moves().map(move => seen(start.after(move))) } else { [seen(start)] }
  var search = Search.new(start.board, start.empty().count_ones(), options)
  _ = search.margins(roots) catch _ { [] }
  search.positions()
}

fn seen(position: Position) -> Child {
  claim result.is_on(position.board)

  proof position.placements_are_the_moves(position.turn)
  (own, enemy) = (position.discs(position.turn), position.discs(position.turn.other()))
  Child { own, enemy, moves: position.placements(position.turn) }
}
