// The unfinished part of a probe, as a tree. A worker can stop anywhere in it, and any worker can
// take over a branch.
import ./children { Child }
import ./grid { Cell, first }
import ./margins { Bar, Margin, no_margin, opposite }
import ./memo { Entry, Known }

// Asks whether a position's margin is above a bar. Its branches ask about the opposite bar.
pub data Probe {
  position: Child,

  // One for each move, with the most promising first. They're only here while it's under way.
  branches: List<Probe> = [],

  // The answer, once there is one, and the placement that passed the bar, if one did.
  bound: Margin? = none,
  cell: Cell? = none,
}

// Answers a probe with a bound above its bar, which the placement that leads to `child` gives.
pub inline fn Probe.pass_by(edit self, child: Child, bound: Margin) {
  (@bound, @cell) = (bound, first(child.enemy & @position.moves))
}

// Answers a probe that's under way, if its branches' answers are enough, and returns what it
// showed.
pub inline fn Probe.conclude(edit self, bar: Bar) -> Entry? {
  var best = no_margin, is_waiting = false, placed: u64 = 0
  for branch in @branches {
    if branch.bound is some(bound) {
      if -bound > best { (best, placed) = (-bound, branch.position.enemy) }
    } else {
      is_waiting = true
    }
  }

  if is_waiting and best <= bar { return none }
  placed &= @position.moves
  (@bound, @branches) = (best, [])
  if best > bar and placed != 0 { @cell = first(placed) }
  Entry { own: @position.own, enemy: @position.enemy, known: Known.of(best, bar, @cell) }
}

pub fn Probe.has_branch(self, path: [u8]) -> Bool {
  [index, ..] = path else return true
  @branches.get(index) is some(branch) and branch.has_branch(path[1..])
}

// Takes out the branch that the path leads to, by the index of a branch at each step.
pub fn Probe.lend(edit self, path: [u8]) -> Probe {
  require @has_branch(path)

  [index, ..] = path else return replace(edit self, Probe { position: @position })
  @branches[index].lend(path[1..])
}

// An answered probe has dropped its branches, so any path through one counts.
pub fn Probe.had_branch(self, path: [u8]) -> Bool {
  [index, ..] = path else return true
  @bound is not none or (@branches.get(index) is some(branch) and branch.had_branch(path[1..]))
}

// Puts back a branch that was lent, unless it's no longer needed, and answers what it can above it.
pub fn Probe.restore(edit self, path: [u8], take lent: Probe, bar: Bar, edit learned: List<Entry>) {
  require @had_branch(path)

  [index, ..] = path else {
    self = lent
    return
  }

  if @bound is not none { return }
  @branches[index].restore(path[1..], lent, opposite(bar), edit learned)
  if @branches[index].bound is not none and @conclude(bar) is some(entry) { learned.push(entry) }
}
