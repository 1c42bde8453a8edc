// The unfinished part of a probe, as a tree. A worker can stop anywhere in it, and any worker can
// take over a branch.
part proofs/probes

import ./children { Child }
import ./grid { Cell, Cells, first }
import ./margins { Bar, Margin, no_margin, opposite }
import ./memo { Entry, Known, are_true }
import ./perfect { is_bound, placing }

// Asks whether a position's margin is above a bar. Its branches ask about the opposite bar.
pub data Probe {
  position: Child,

  // One for each move, with the most promising first. They're only here while it's under way.
  branches: List<Probe> = [],

  // The answer, once there is one, and the placement that passed the bar, if one did.
  bound: Margin? = none,
  cell: Cell? = none,
}

// Every answer in the tree is true, and no best move has been left out.
pub spec fn Probe.is_true(self, board: Cells, bar: Int) -> Bool {
  opaque
  @position.is_on(board)
    and (if @bound is some(bound) { is_bound(@position.margin(board), bar, bound) })
    and (if @cell is some(cell) {
      placing(board, @position.own, @position.enemy, cell) > bar and @position.moves != 0
    })
    and (@branches.is_empty() or @position.has_children(board, positions_of(@branches)))
    and every branch in @branches { branch.is_true(board, -1 - bar) }
}

pub spec fn positions_of(probes: [Probe]) -> [Child] { probes.map(probe => probe.position) }

// Returns the bar of a branch that's this many moves below a probe.
pub fn bar_below(bar: Bar, depth: Size) -> Bar {
  if depth % 2 == 0 { bar } else { opposite(bar) }
}

// Answers a probe with a bound above its bar, which the placement that leads to `child` gives.
pub inline fn Probe.pass_by(edit self, child: Child, bound: Margin) {
  (@bound, @cell) = (bound, first(child.enemy & @position.moves))
}

// Answers a probe that's under way, if its branches' answers are enough, and returns what it
// showed.
pub inline fn Probe.conclude(edit self, bar: Bar) -> Entry? {
  claim @position == old @position, result is none or @bound is not none
  claim every board: Cells {
    if (old self).is_true(board, bar) and not (old @branches).is_empty() {
      @is_true(board, bar) and (if result is some(entry) { entry.is_true(board) })
    }
  }

  var best = no_margin, is_waiting = false, placed: u64 = 0
  for branch in @branches {
    if branch.bound is some(bound) {
      if -bound > best { (best, placed) = (-bound, branch.position.enemy) }
    } else {
      is_waiting = true
    }
  }

  if is_waiting and best <= bar { return none }
  prove every board: Cells {
    if @is_true(board, bar) and not @branches.is_empty() {
      is_answer(self, board, bar, best, placed & @position.moves)
    }
  } by {
    best_is_the_answer(self, board, bar, best, placed, is_waiting)
  }

  placed &= @position.moves
  (@bound, @branches) = (best, [])
  if best > bar and placed != 0 { @cell = first(placed) }
  Entry { own: @position.own, enemy: @position.enemy, known: Known.of(best, bar, @cell) }
}

pub fn Probe.has_branch(self, path: [u8]) -> Bool {
  [index, ..] = path else return true
  @branches.get(index) is some(branch) and branch.has_branch(path[1..])
}

// Takes out the branch that the path leads to, by the index of a branch at each step.
pub fn Probe.lend(edit self, path: [u8]) -> Probe {
  require @has_branch(path)
  claim @position == old @position
  claim every board: Cells {
    every bar: Bar {
      if (old self).is_true(board, bar) {
        @is_true(board, bar) and result.is_true(board, bar_below(bar, path.size))
      }
    }
  }

  [index, ..] = path else return replace(edit self, Probe { position: @position })
  @branches[index].lend(path[1..])
}

// An answered probe has dropped its branches, so any path through one counts.
pub fn Probe.had_branch(self, path: [u8]) -> Bool {
  [index, ..] = path else return true
  @bound is not none or (@branches.get(index) is some(branch) and branch.had_branch(path[1..]))
}

// Puts back a branch that was lent, unless it's no longer needed, and answers what it can above it.
pub fn Probe.restore(edit self, path: [u8], take lent: Probe, bar: Bar, edit learned: List<Entry>) {
  require @had_branch(path)
  claim @position == old @position
  claim every board: Cells {
    if (old self).is_true(board, bar)
        and lent.is_true(board, bar_below(bar, path.size))
        and are_true(old learned, board) {
      @is_true(board, bar) and are_true(learned, board)
    }
  }

  [index, ..] = path else {
    if lent.position != @position { panic("a branch goes back to where it was lent from") }
    self = lent
    return
  }

  if @bound is not none { return }
  @branches[index].restore(path[1..], lent, opposite(bar), edit learned)
  if @branches[index].bound is not none and @conclude(bar) is some(entry) { learned.push(entry) }
}
