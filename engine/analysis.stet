// A search that can be read at any time.
import ./position { Position }
import ./reach { Reach }
import ./search { Options, Search }
import ./solver
import ./standing { Report, Standing }

pub type Analysis { standing: Standing, reach: Reach, search: Search }

// It searches nothing yet. `max_positions` plays no part, since each think has its own budget.
pub fn Analysis.new(start: Position, options: Options = Options {}) -> Analysis {
  reach = Reach.new(start.board, start.black, start.white)
  search = solver.search_for(start, reach, Options { ..options, max_positions: none })
  Analysis { standing: Standing.new(start), reach, search }
}

// Says what's known so far. It searches nothing.
pub fn Analysis.report(self) -> Report { @standing.report(@search.positions()) }
