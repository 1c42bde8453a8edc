// memory count | NUMBER
//
// Says how many cases there are, or runs one and checks the most memory that its search held.
import discs { Options, Position }
import io
import unix { Process }

const mebibyte = 1 << 20

// It's a search that has to give up at its limit, holding less than `most_bytes`.
data Case { position: Position, is_scored: Bool, options: Options, most_bytes: Int }

fn cases() -> List<Case> {
  rows = "........\n".repeat(3)
  opening = discs.parse("{rows}...OX...\n...XO...\n{rows}", :black)
  var all = List<Case>()
  for (memory_bytes, max_positions) in [(4 << 30, 500_000), (1 << 40, 1000)] {
    options = Options { memory_bytes, max_positions }
    for is_scored in [false, true] {
      all.push(Case { position: opening, is_scored, options, most_bytes: 16 * mebibyte })
    }
  }

  all
}

fn main() -> u8 {
  [argument] = Env.args() else return io.report(2, "usage: memory count | NUMBER")
  all = cases()
  number = argument.to_int() else {
    Console.print("{all.size}")
    return 0
  }

  case = all[number]
  before = peak_bytes()
  if not gives_up(case) {
    return io.report(1, "case {number} should have given up at its limit")
  }

  held = peak_bytes() - before
  if held < case.most_bytes { return 0 }

  Console.print("{discs.draw(case.position)}\n{case.position.turn} to move, with {case.options}")
  io.report(1, "case {number} held {held} bytes, and should hold less than {case.most_bytes}")
}

fn gives_up(case: Case) -> Bool {
  {
    if case.is_scored {
      _ = discs.score_moves(case.position, case.options)
    } else {
      _ = discs.solve(case.position, case.options)
    }

    false
  } catch too_many {
    too_many.max_positions == case.options.max_positions
  }
}

fn peak_bytes() -> Int {
  :ok(_, _, bytes) = Process.resource_usage() else panic("a process can read its own usage")
  bytes
}
