// memory count | NUMBER
//
// Says how many cases there are, or runs one and checks the most memory that its search held.
import discs { Analysis, Goal, Options, Position }
import io
import random
import unix { Process }
import ./samples { opening, random_position }

const mebibyte = 1 << 20

// README.md allows each worker twice this much of its own, to leave room for boards unlike these.
const worker_bytes = mebibyte

// README.md allows a search this much for each position.
const position_bytes = 5

// NOTES.md allows each worker this many positions past the limit.
const most_past_limit = 50_000

// An analysis has `max_positions` as its budget, in one think or shared out over the rest of a
// game. To replay is to play a game out and take it all back, many times over.
type Call = solve | score_moves | think | follow | replay

const replay_count = 50

data Case { position: Position, call: Call, options: Options }

fn cases() -> List<Case> {
  var all = List<Case>()
  for (memory_bytes, max_positions) in [(4 << 30, 500_000), (1 << 40, 500_000), (1 << 40, 1000)] {
    options = Options { memory_bytes, max_positions }
    for call in Call.all { all.push(Case { position: opening(), call, options }) }
  }

  // These search for long enough to take all that they may.
  for (memory_bytes, max_positions) in [(8 * mebibyte, 100_000_000), (64 * mebibyte, 20_000_000)] {
    options = Options { memory_bytes, max_positions }
    for call in [Call.solve, Call.follow] { all.push(Case { position: opening(), call, options }) }
  }

  // In the first, the moves that can be taken back have to fit in one worker's own memory. The
  // second takes all that it may.
  least = Options { memory_bytes: 0, max_positions: 500_000, workers: 1 }
  full = Options { memory_bytes: 8 * mebibyte, max_positions: 10_000_000 }
  for options in [least, full] {
    all.push(Case { position: opening(), call: :replay, options })
  }

  var rng = random.new(1)
  for number in 0..140 {
    calls = if number < 100 { [Call.score_moves, Call.solve] } else { [Call.think, Call.follow] }
    all.push(Case {
      position: random_position(edit rng, 16 + rng.below(44)),
      call: calls[rng.below(2)],
      options: Options {
        memory_bytes: rng.below(1 << (18 + rng.below(24))),
        max_positions: rng.below(1 << (14 + rng.below(11))),
        workers: 1 + rng.below(8),
      },
    })
  }

  all
}

fn limit_of(options: Options) -> Int { options.max_positions else panic("every case has a limit") }

fn most_bytes(options: Options) -> Int {
  positions = limit_of(options) + options.workers * most_past_limit
  needed = mebibyte + position_bytes * positions
  most = min(options.memory_bytes, needed) + options.workers * worker_bytes
  if options.workers <= 4 and positions <= 1_000_000 { min(most, 16 * mebibyte) } else { most }
}

fn main() -> u8 {
  [argument] = Env.args() else return io.report(2, "usage: memory count | NUMBER")
  all = cases()
  number = argument.to_int() else {
    Console.print("{all.size}")
    return 0
  }

  case = all[number]
  before = peak_bytes()
  if case.call == :follow {
    follow(case)
  } else if case.call == :replay {
    replay(case)
  } else if not gives_up(case) and case.position == opening() {
    return io.report(1, "case {number} should have given up at its limit")
  }

  (held, most) = (peak_bytes() - before, most_bytes(case.options))
  if held < most { return 0 }

  Console.print("{discs.draw(case.position)}\n{case.position.turn} to move, with {case.options}")
  io.report(1, "case {number} held {held} bytes, and should hold less than {most}")
}

fn follow(case: Case) {
  limit = limit_of(case.options)
  var analysis = Analysis.new(case.position, case.options)
  while analysis.report().suggestion is some(move) {
    analysis.play(move)
    for goal in Goal.all {
      _ = analysis.think(goal, min(1 + limit / 100, limit - analysis.report().positions_searched))
    }
  }
}

fn replay(case: Case) {
  limit = limit_of(case.options)
  var analysis = Analysis.new(case.position, case.options), rng = random.new(1)
  for _ in 0..replay_count {
    while rng.choice(analysis.report().position.moves()) is some(move) { analysis.play(move) }
    while analysis.report().position != case.position {
      _ = analysis.take_back()
      left = limit - analysis.report().positions_searched
      _ = analysis.think(Goal.all[rng.below(3)], min(1 + limit / 1000, left))
    }
  }
}

fn gives_up(case: Case) -> Bool {
  if case.call == :think {
    var analysis = Analysis.new(case.position, case.options)
    return analysis.think(:margin, limit_of(case.options)) == :budget_spent
  }

  {
    if case.call == :score_moves {
      _ = discs.score_moves(case.position, case.options)
    } else {
      _ = discs.solve(case.position, case.options)
    }

    false
  } catch too_many {
    too_many.max_positions == case.options.max_positions
  }
}

fn peak_bytes() -> Int {
  :ok(_, _, bytes) = Process.resource_usage() else panic("a process can read its own usage")
  bytes
}
