// Plays out endings on boards of many shapes, to give the network margins to learn.
import random
import ../engine/children { Child, judge, placements_are_the_moves, push_all }
import ../engine/features { count_kinds }
import ../engine/flips { flips }
import ../engine/grid { Cells }
import ../engine/lookahead { Lookahead, beyond }
import ../engine/permanent { Shape }
import ../engine/rays { placements }
import ../engine/search { Options, Search }

// `margin` is that of `own`, who is to move.
pub data Sample {
  board: Cells,
  own: Cells,
  enemy: Cells,
  own_moves: Cells,
  enemy_moves: Cells,
  counts: [u16; count_kinds],
  margin: i8 = 0,
}

// From here a game is solved. Before it, both sides play what the present weights favor.
const solved_empties = 11

type Game { shape: Shape, own: Cells, enemy: Cells }

// Returns a sample for each position from a random one to where the game is solved.
pub fn play(seed: u64) -> List<Sample> {
  var rng = random.new(seed)
  var game = Game {
    shape: Shape.new(any_board(edit rng)),
    own: 0x8_1000_0000,
    enemy: 0x10_0800_0000,
  }

  // A search meets good moves as well as bad ones, so some are mixed in as the ending nears.
  empties = 8 + min(rng.below(22), rng.below(22))
  careful_in_8 = rng.below(6)
  while game.empties() > empties and not game.is_over() {
    if game.empties() < empties + 10 and rng.below(8) < careful_in_8 {
      game.play_well(0)
    } else {
      game.play_any(edit rng)
    }
  }

  var samples = List<Sample>()
  loop {
    samples.push(game.sample())
    if game.empties() <= solved_empties or game.is_over() { break }
    game.play_well(2)
  }

  if game.own & game.enemy != 0 or (game.own | game.enemy) & ~game.shape.board != 0 {
    panic("each disc has a cell of its own")
  }

  proof placements_are_the_moves(game.shape.board, game.own, game.enemy)
  var search =
    Search.new(game.shape.board, min(game.empties(), solved_empties), Options { workers: 1 })
  var margin = search.margins([game.position()])[0]
  for at in reverse 0..samples.size { (samples[at].margin, margin) = (i8(margin), -margin) }
  samples
}

// Squares, squares with their corners cut to two depths, a smaller square, a cross and a diamond.
const outlines: [Cells; 10] = [
  0xffff_ffff_ffff_ffff, 0xffff_ffff_ffff_ffff, 0xffff_ffff_ffff_ffff, 0xffff_ffff_ffff_ffff,
  0x7eff_ffff_ffff_ff7e, 0x7eff_ffff_ffff_ff7e, 0x7eff_ffff_ffff_ff7e, 0x3c7e_ffff_ffff_7e3c,
  0x3c3c_ffff_ffff_3c3c, 0x007e_7e7e_7e7e_7e00,
]

// Boards without holes have the longest searches, so they get more than their share.
fn any_board(edit rng: random.Rng) -> Cells {
  var board = outlines[rng.below(outlines.size)]
  if rng.below(2) == 0 {
    for _ in 0..1 + rng.below(10) { board &= ~grid.only(rng.below(64)) }
  }

  board | 0x18_1800_0000
}

fn Game.empty(self) -> Cells { @shape.board & ~(@own | @enemy) }

fn Game.empties(self) -> Int { @empty().count_ones() }

fn Game.moves(self) -> Cells { placements(@own, @enemy, @empty()) }

fn Game.position(self) -> Child { Child { own: @own, enemy: @enemy, moves: @moves() } }

fn Game.is_over(self) -> Bool { @moves() | placements(@enemy, @own, @empty()) == 0 }

simd fn Game.sample(self) -> Sample {
  sights = features.sights(@shape, [@own; 8], [@enemy; 8], [@moves(); 8])
  var counts = [u16(0); count_kinds]
  for kind in 0..count_kinds { counts[kind] = u16(sights.counts[kind][0]) }
  Sample {
    board: @shape.board,
    own: @own,
    enemy: @enemy,
    own_moves: @moves(),
    enemy_moves: sights.enemy_moves[0],
    counts,
  }
}

fn Game.play_any(edit self, edit rng: random.Rng) {
  choice = rng.choice(grid.list(@moves()))
  taken = choice.map(cell => flips(@own, @enemy, cell) | grid.only(cell)) else 0
  (@own, @enemy) = (@enemy & ~taken, @own | taken)
}

simd fn Game.play_well(edit self, depth: Size) {
  parent = @position()
  var children = List<Child>(), ahead = Lookahead.new()
  push_all(edit children, @shape.board, parent)
  judge(edit children, @shape, parent)
  children.sort_by(child => child.estimate)

  // Without a move, this is a pass.
  var next = (@enemy, @own), lowest = beyond
  for child in children {
    estimate = ahead.estimate(@shape, child, depth, -beyond, lowest)
    if estimate < lowest { (next, lowest) = ((child.own, child.enemy), estimate) }
  }

  (@own, @enemy) = next
}
