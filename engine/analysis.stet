// A search that can be read at any time.
//
// It thinks in steps, and a budget only decides how many it takes. So slices change nothing.
import ./goals { FirstBars, Goal, Question }
import ./grid { Cells }
import ./margins { opposite }
import ./position { IllegalMove, Move, Position, try_move }
import ./probes { Probe }
import ./ranges { Range }
import ./reach { Reach }
import ./search { Options, Search }
import ./solver { seen }
import ./standing { Report, Standing }

// Why thinking stopped. If both are so, it's `goal_met`.
pub type Outcome = goal_met | budget_spent

pub data NothingToTakeBack {}

NothingToTakeBack is Shown {
  fn text(self) -> Text {
    "there's no move to take back, since the analysis began here"
  }
}

// A move that was played, and what was known just before it.
data Turn { before: Standing, move: Move }

// Each move leads to the position of the next, and the last one to `end`.
spec fn lead_to(turns: [Turn], end: Position) -> Bool {
  every at, turn in turns {
    try_move(turn.before.position, turn.move)
      == if at + 1 < turns.size { turns[at + 1].before.position } else { end }
  }
}

// The unfinished work on a question.
type Inquiry { question: Question, probe: Probe }

spec fn is_probe_for(probe: Probe, question: Question, board: Cells) -> Bool {
  probe.position == question.child and probe.is_true(board, -1 - question.bar)
}

spec fn are_under_way(inquiries: [Inquiry], board: Cells) -> Bool {
  every inquiry in inquiries { is_probe_for(inquiry.probe, inquiry.question, board) }
}

pub type Analysis {
  standing: Standing,
  reach: Reach,
  search: Search,
  first_bars: FirstBars = FirstBars {},
  inquiries: List<Inquiry> = [],

  // The moves that led here from where it began, in order.
  turns: List<Turn> = [],
}
  claim solver.is_in(@standing.position, @reach), @search.is_true(@reach.cells())
  claim are_under_way(@inquiries, @reach.cells())
  claim lead_to(@turns, @standing.position)

// The position that it's thinking about.
pub spec fn Analysis.position(self) -> Position { @standing.position }

// The same moves can be taken back, to the same knowledge.
pub spec fn Analysis.has_the_past_of(self, other: Analysis) -> Bool {
  identical(@turns, other.turns)
}

// Its last move was played from the earlier analysis, and the moves before that are the same.
pub spec fn Analysis.follows(self, earlier: Analysis, move: Move) -> Bool {
  @turns.last() is some(last)
    and identical(last, Turn { before: earlier.standing, move })
    and identical(@turns[..@turns.size - 1], earlier.turns)
}

// It searches nothing yet. `max_positions` plays no part, since each think has its own budget.
pub fn Analysis.new(start: Position, options: Options = Options {}) -> Analysis {
  claim result.position() == start, result.turns.is_empty()

  reach = Reach.new(start.board, start.black, start.white)
  search = solver.search_for(start, reach, Options { ..options, max_positions: none })
  Analysis { standing: Standing.new(start), reach, search }
}

// Says what's known so far. It searches nothing.
pub fn Analysis.report(self) -> Report {
  claim result.position == @position(), result.is_true()
  claim result.has_its_verdict(), result.has_its_suggestion()

  @standing.report(@search.positions())
}

// Searches until the goal is met, or it has looked at `budget` more positions. Each worker may go
// up to 50,000 past that.
pub fn Analysis.think(edit self, goal: Goal, budget: Int) -> Outcome {
  claim @position() == (old self).position(), @has_the_past_of(old self)
  claim if result == :goal_met { goals.is_reached(goal, @report()) }

  before = @search.positions()
  while not goals.is_met(goal, @standing) {
    if @search.positions() - before >= budget { return :budget_spent }
    @step(goal)
  }

  proof goals.met_is_reached(goal, @standing, @search.positions())
  :goal_met
}

// Follows a move of the game, and keeps what's known of where it leads. It searches nothing. An
// illegal move changes nothing.
pub fn Analysis.play(edit self, move: Move) fails IllegalMove {
  claim fails == (try_move((old self).position(), move) is none)
  claim if fails {
    identical(self, old self)
  } else {
    try_move((old self).position(), move) == @position() and @follows(old self, move)
  }

  proof solver.stays_in(@standing.position, move, @reach)
  next = @standing.after(move)
  @turns.push(Turn { before: replace(edit @standing, next), move })
  (@first_bars, @inquiries) = (FirstBars {}, [])
  for at in 0..@standing.choices.size {
    child = @standing.choices[at].child()
    proof @standing.child_has_the_margin(at, child, @reach)
    (lowest, highest) = @search.recall(child)
    @standing.narrow(at, Range { lowest, highest }.opposite())
  }

  Position { board, black, white, .. } = @standing.position
  @reach = Reach.new(board, black, white)
  @search.follow(@reach.cells(), black | white)
}

// Goes back to before the last move, and returns that move. It keeps what was known there, and adds
// what's been found since of the move. It searches nothing.
pub fn Analysis.take_back(edit self) -> Move fails NothingToTakeBack {
  claim fails == (old @turns).is_empty()
  claim if fails { identical(self, old self) }

  // It's back where the move was played, and has lost nothing that was known there.
  claim every earlier: Analysis {
    every last: Move {
      if (old self).follows(earlier, last) {
        succeeds
          and result == last
          and @position() == earlier.position()
          and @has_the_past_of(earlier)
          and @report().keeps(earlier.report())
      }
    }
  }

  // Nor has it lost what was known of the position that the move led to.
  claim if succeeds {
    try_move(@position(), result) == (old self).position()
      and @report().knows(result, (old self).report().range.opposite())
  }

  Turn { before, move } = @turns.pop() else fail NothingToTakeBack {}
  spec kept = before
  left = replace(edit @standing, before)
  @standing.learn_from(move, left)
  (@first_bars, @inquiries) = (FirstBars {}, [])

  Position { board, black, white, .. } = @standing.position
  @reach = Reach.new(board, black, white)
  @search.go_back(@reach.cells(), black | white)
  prove every count: Int {
    @standing.report(@search.positions()).keeps(kept.report(count))
  } by {
    @standing.report_keeps(kept, @search.positions(), count)
  }

  proof @standing.report_knows(move, left.range.opposite(), @search.positions())
  move
}

// No step takes a worker more than 50,000 positions. It guesses just as `solve` and `score_moves`
// do, so that it costs about the same.
fn Analysis.step(edit self, goal: Goal) {
  claim @position() == (old self).position()

  if @first_bars.of_position is none { return @guess_at_position() }
  if goal == :every_move and @first_bars.of_moves is none { return @guess_at_moves() }
  @ask(goal)
}

// This also sharpens the guesses that order the moves and give a hint.
fn Analysis.guess_at_position(edit self) {
  claim @position() == (old self).position()

  parent = seen(@standing.position)
  bar = @search.first_bars([parent])[0]
  @first_bars.of_position = bar

  var children = @standing.choices.map(choice => choice.child())
  @search.weigh(edit children, parent, bar)
  for at, child in children { @standing.reguess(at, -Int(child.estimate)) }
}

fn Analysis.guess_at_moves(edit self) {
  bars = @search.first_bars(@standing.choices.map(choice => seen(choice.next)))
  @first_bars.of_moves = bars.map(bar => opposite(bar))
}

// Gives the goal's questions one round of the search.
fn Analysis.ask(edit self, goal: Goal) {
  claim @position() == (old self).position()

  spec board = @reach.cells()
  asked = @questions(goal)
  prove every question in asked { question.fits(@standing, board) } by {
    @standing.child_has_the_margin(question.at, question.child, @reach)
  }

  var probes = List<Probe>()
  for done, question in asked {
    invariant probes.size == done,
      every at, probe in probes { is_probe_for(probe, asked[at], board) }

    probes.push(resume(edit @inquiries, question))
  }

  bars = asked.map(question => opposite(question.bar))
  @search.advance(edit probes, bars, if goal == :every_move { :each } else { :in_turn })
  prove every at, probe in probes { is_probe_for(probe, asked[at], board) }
  is_answered = probes.any(probe => probe.bound is not none)
  for at, probe in take probes {
    invariant @standing.is_narrowed_from(old @standing), are_under_way(@inquiries, board)

    question = asked[at]
    prove question.fits(@standing, board), is_probe_for(probe, question, board)
    if probe.bound is some(bound) {
      proof unfold probe.is_true(board, -1 - question.bar)
      @standing.narrow(question.at, ranges.of_bound(-bound, question.bar))
    } else {
      @inquiries.push(Inquiry { question, probe })
    }
  }

  // An answer can make other work needless. But work for any goal is kept, or an app that went back
  // and forth between two might never finish either.
  if not is_answered { return }
  wanted = Goal.all.flat_map(any_goal => @questions(any_goal))
  @inquiries.retain(inquiry => wanted.has(inquiry.question))
}

fn Analysis.questions(self, goal: Goal) -> List<Question> {
  goals.questions(goal, @standing, @first_bars, @reach.cells())
}

// Takes out the work that's been done on a question, if there is any.
fn resume(edit inquiries: List<Inquiry>, question: Question) -> Probe {
  claim every board: Cells {
    if are_under_way(old inquiries, board) and question.child.is_on(board) {
      are_under_way(inquiries, board) and is_probe_for(result, question, board)
    }
  }

  at = inquiries.find_where(inquiry => inquiry.question == question)
    else return Probe { position: question.child }

  inquiries.swap_remove(at).probe
}
