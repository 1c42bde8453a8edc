// Picks the branches that the workers search in a round.
//
// A branch is wasted if a move before it passes the bar, so those that are surest to be needed go
// first. A bad pick costs time, and never changes an answer.
import ./grid { Cells }
import ./margins { Bar, opposite }
import ./network { per_disc }
import ./ordering { judged_cells }
import ./probes { Probe }

// A doubt of 0 is for a branch that's certain to be needed, and each 11 more halves that chance.
pub data Pick { root: Size, path: List<u8>, doubt: Int }

const sure_doubt = 4
const most_doubt = 400

// A worker has spare jobs, in case it finishes its first before the round ends.
const jobs_per_worker = 8

// Either each of a search's probes has to be answered, or they're of the moves of one position, in
// order, and one that passes the bar is enough.
pub type Need = each | in_turn

// Returns separate branches of the unanswered probes, surest first. It splits the probes no further
// than it has to, since a worker wastes nothing inside a branch of its own.
pub fn pick(
  probes: [Probe],
  bars: [Bar],
  board: Cells,
  worker_count: Size,
  need: Need = :each,
) -> List<Pick> {
  var planner = Planner { board, split_cells: 65 }
  loop {
    planner.picks.clear()
    planner.next_split = 0
    var doubt = 0
    for root, probe in probes {
      if probe.bound is not none { continue }
      if doubt > most_doubt { break }
      planner.visit(root, probe, bars[root], doubt)
      if need == :in_turn { doubt += doubt_after(probe, root, opposite(bars[root])) }
    }

    is_enough = planner.picks.count(pick => pick.doubt <= sure_doubt) >= worker_count
    if is_enough or planner.next_split < judged_cells { break }
    planner.split_cells = planner.next_split
  }

  planner.picks.sort_by(pick => pick.doubt)
  planner.picks.truncate(jobs_per_worker * worker_count)
  take planner.picks
}

type Planner {
  board: Cells,

  // A probe that's under way is split into its branches if it has this many empty cells.
  split_cells: Int,

  // The most empty cells of a probe that's under way and wasn't split.
  next_split: Int = 0,

  path: List<u8> = [],
  picks: List<Pick> = [],
}

fn Planner.visit(edit self, root: Size, probe: Probe, bar: Bar, doubt: Int) {
  empties = probe.position.empties(@board)
  if probe.branches.is_empty() or empties < @split_cells {
    if not probe.branches.is_empty() { @next_split = max(@next_split, empties) }
    @picks.push(Pick { root, path: @path, doubt })
    return
  }

  var later_doubt = doubt
  for index, branch in probe.branches {
    if branch.bound is not none { continue }
    if later_doubt > most_doubt { break }
    @path.push(u8(index))
    @visit(root, branch, opposite(bar), later_doubt)
    _ = @path.pop()
    later_doubt += doubt_after(branch, index, bar)
  }
}

// Rates the chance that a move passes the bar, which rises with its estimate and with each reply
// that has failed to refute it, and falls with each move that was put before it.
fn doubt_after(branch: Probe, index: Size, bar: Bar) -> Int {
  lead = -Int(branch.position.estimate) - per_disc * bar - per_disc / 2
  failed = branch.branches.count(reply => reply.bound is not none)
  odds = lead / 3 - 36 * index + 20 * failed

  // `odds` is on the same scale as a doubt, and this is near enough to log(1 + exp(odds)).
  if odds > 40 { odds } else { max(odds + 60, 0).pow(2) / 250 }
}
