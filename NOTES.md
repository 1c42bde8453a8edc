# Notes

## Open questions
None.

## Rules that must always hold
1. A disc that's marked permanent never flips in any later legal play.
2. A move flips exactly the enemy lines that it traps. It never flips across a hole, or around an edge.
3. A player passes only when they have no legal move.
4. The margin that the solver gives is the exact result of perfect play, and pruning with permanent discs never changes it. Nor does the number of workers, the memory, or the network that orders the moves.
5. The moves that the solver gives are legal, and reach the margin that it gives.
6. A limit that's enough changes nothing, for any ending and any number of workers. With a `max_positions` of at least the `positions_searched` that `solve` reports with no limit, it gives the very same solution. With less, it gives that solution or fails.
7. A search never holds more than `memory_bytes`, apart from its workers' own memory, and a short search holds little, however much is allowed. With up to four workers, one that has looked at a million positions or fewer holds under 16 MiB. That goes for `solve` and `score_moves`, and for an analysis over its whole life.
8. Every range in an analysis's report contains the margin of perfect play, whatever the budgets, goals, options, and moves played or taken back. So a verdict is never wrong.
9. Thinking in slices gives what thinking in one go gives. Toward one goal, any budgets end in the very same report, count included.
10. Taking back gives exactly the position before that move, with the same player to move.
11. Taking back loses nothing that was known of that position, or of that move. The position's range, and each of its moves', is at least as tight as when the move was played. The move is also at least as tight as the position just left, seen from the other side, and the position's lowest is no less than that move's.

## Other rules
- A board is any shape that fits in 8 rows and 8 columns. A larger one is refused.
- Cells that are empty at the end count for nobody. A margin is one side's discs minus the other's.
- Not every disc that can't flip has to be marked, even once a game is over. But a change may only add marks: every disc that's marked today still is.
- The game is over when neither side can place a disc. No move is accepted then, not even a pass.
- Any arrangement of discs is a position, even one that no game could reach.
- A drawing's rows have to be of one length, and a space isn't a symbol. `draw` leaves off rows and columns at the bottom and right that are all holes.
- Where several moves are equally good, `solve` may give any of them, and which one can depend on the options. `score_moves` lists them in the order of their cells.
- A search that goes past `max_positions` fails with `TooManyPositions`, and gives no estimate. Its workers first finish the round that they're in, which takes each at most 50,000 positions past the limit, in a search of any size. Positions that it looks at only to order moves count too. An ending of eight empty cells or fewer is always solved, and so are the last eight cells of a solution's line, so `positions_searched` can be a little over the limit.
- An ending of fewer than 12 empty cells is searched on the caller's thread alone. That and the next rule also hold for the position that an analysis has come to, by playing moves or by taking them back.
- Empty cells that the solver can show nobody will ever play don't count toward those sizes, and cost it no more than holes.
- A move that's played leaves a range at least as tight as that move's. Before any thinking, a side with P discs marked permanent, on a board of N cells, is known to end no worse than 2P − N.
- Each take-back undoes the last move or pass that's still played, and says which it was. A move that was refused was never played. At the position where the analysis began it's refused, with a reason of its own, and nothing changes.
- Taking back searches nothing, and leaves the count of positions as it is. From there, thinking is about as quick as in a new analysis of that position, or quicker.
- If any move's lowest is 0 or more, the suggestion has the greatest lowest, even where its highest is below the position's lowest. A report never loosens a range for that. Otherwise the suggestion is a guess, whose highest is never below the position's lowest, and a move that's known to lose is suggested only if they all do.
- A budget of zero or less, or a goal that's already met, searches nothing. If the goal is met as the budget runs out, it says that the goal is met.
- Over random endings of 22 to 24 empty cells, who wins takes at most a third of the positions that `solve` does. The margin takes at most a fifth more than `solve`, and every move at most a fifth more than `score_moves`.
