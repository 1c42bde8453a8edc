// memory count | NUMBER
//
// Says how many cases there are, or runs one and checks the most memory that its search held.
import discs { Options, Position }
import io
import random
import unix { Process }
import ./samples { opening, random_position }

const mebibyte = 1 << 20

// README.md allows each worker twice this much of its own, to leave room for boards unlike these.
const worker_bytes = mebibyte

// README.md allows a search this much for each position.
const position_bytes = 5

// NOTES.md allows each worker this many positions past the limit.
const most_past_limit = 50_000

data Case { position: Position, is_scored: Bool, options: Options }

fn cases() -> List<Case> {
  var all = List<Case>()
  for (memory_bytes, max_positions) in [(4 << 30, 500_000), (1 << 40, 1000)] {
    options = Options { memory_bytes, max_positions }
    for is_scored in [false, true] { all.push(Case { position: opening(), is_scored, options }) }
  }

  // These search for long enough to take all that they may.
  for (memory_bytes, max_positions) in [(8 * mebibyte, 100_000_000), (64 * mebibyte, 20_000_000)] {
    options = Options { memory_bytes, max_positions }
    all.push(Case { position: opening(), is_scored: false, options })
  }

  var rng = random.new(1)
  for _ in 0..100 {
    all.push(Case {
      position: random_position(edit rng, 16 + rng.below(44)),
      is_scored: rng.below(2) == 0,
      options: Options {
        memory_bytes: rng.below(1 << (18 + rng.below(24))),
        max_positions: rng.below(1 << (14 + rng.below(11))),
        workers: 1 + rng.below(8),
      },
    })
  }

  all
}

fn most_bytes(options: Options) -> Int {
  limit = options.max_positions else panic("every case has a limit")
  positions = limit + options.workers * most_past_limit
  needed = mebibyte + position_bytes * positions
  most = min(options.memory_bytes, needed) + options.workers * worker_bytes
  if options.workers <= 4 and positions <= 1_000_000 { min(most, 16 * mebibyte) } else { most }
}

fn main() -> u8 {
  [argument] = Env.args() else return io.report(2, "usage: memory count | NUMBER")
  all = cases()
  number = argument.to_int() else {
    Console.print("{all.size}")
    return 0
  }

  case = all[number]
  before = peak_bytes()
  if not gives_up(case) and case.position == opening() {
    return io.report(1, "case {number} should have given up at its limit")
  }

  (held, most) = (peak_bytes() - before, most_bytes(case.options))
  if held < most { return 0 }

  Console.print("{discs.draw(case.position)}\n{case.position.turn} to move, with {case.options}")
  io.report(1, "case {number} held {held} bytes, and should hold less than {most}")
}

fn gives_up(case: Case) -> Bool {
  {
    if case.is_scored {
      _ = discs.score_moves(case.position, case.options)
    } else {
      _ = discs.solve(case.position, case.options)
    }

    false
  } catch too_many {
    too_many.max_positions == case.options.max_positions
  }
}

fn peak_bytes() -> Int {
  :ok(_, _, bytes) = Process.resource_usage() else panic("a process can read its own usage")
  bytes
}
