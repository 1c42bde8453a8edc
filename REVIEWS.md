# Reviews

## 2027-01-09, after "Take a move back"
One bug, which is in speed. No wrong answer or panic was found. Rows below are joined by `/`, and the options are the defaults unless they're given.

### Bug: after a take-back, the margin can take over a thousand times the work of a new analysis
**Input.** Start an analysis, play the move, think as the table says, take the move back, and call `think(:margin, 1_000_000_000)`. Compare that last call with the same call on a new analysis of the position.

**Right answer.** About as many positions, or fewer. The ticket and NOTES.md say that after taking back, "thinking is about as quick as in a new analysis of that position, or quicker".

**What it did.** The margins were right, but:

| Position | Move, and think after it | New analysis | After taking back |
|-|-|-:|-:|
| `XXXXXXX./XXXXXXO./XXXXXOO./XXXXXO../XXXXXO../XXO..O../.O....../........`, Black | a8, `:margin`, 1,000,000 | 20,900 (2 ms) | 29,322,368 (1 s) |
| `.XXXXXXX/..OOXXXX/..OOXXXX/...OXXXX/..OOXXXX/....OXXX/.....OXX/.......X`, Black | c4, `:margin`, 1,000,000 | 20,918 (2 ms) | 23,439,829 (0.6 s) |
| `..XXXXXX/...XXXXX/...OXXXX/...OXXXX/..OXOOXX/..O....X/..O....X/........`, Black | g6, `:who_wins`, 1,000,000 | 426,165 (36 ms) | 70,697,060 (5 s) |
| `XX.X..X./.XX..XOX/XX.XX.X./XXO..X.X/X..O...X/....X.X./XXX.XXXX/X..XXX.O`, White, `workers: 1` | a2, `:margin`, 3,000,000 | 32,252 (6 ms) | 263,798,289 (13 s) |

The first three come from legal games from the standard opening, of a good player against a beginner. The last is a set-up position. In 2,283 tries on such games, in positions that a new analysis settles in under 500,000, 20 took over three times as much, and all together took 1.56 times as much. The bad cases were mostly one-sided positions with over 20 empty cells, and all were for `:margin`. None turned up for `:who_wins` in over 26,000 tries, or for `:margin` at 18 empty cells in random games.

### For the owner to decide
README.md or NOTES.md allows each of these, but a user could be hurt.
1. **Should a hint be able to lose when the verdict is a win?** On `OOOOO..X/O.XO#OOX/.OXOXXXX/.OOOXXXO/##.OOX##/.XXXXOX./.OXXXXO./OOXXX.X.`, with White to move, think until the margin is met, and play the hints h6 and h8. The report says a win by exactly 17, and suggests h7, which loses by 5. That's allowed, as no move is sure yet and so it's a guess. Two hints after the margin was met, 19 of 899 won positions had a hint that didn't win. An app has to think again before it trusts one.
2. **Should trying a move throw away unfinished thinking?** On `..XOO.../X.OOO#O./.XXOXXXX/.#XOOXOO/..#XXOO./#.OXO#../.OXXXXX./O...#.O.`, with Black to move, the margin takes 5,615,640 positions. Think in slices of a tenth of that, and between them play f1 and take it straight back. After 100 slices and 56 million positions, the goal still isn't met. The same happened on all four endings that were tried. So a player who keeps trying moves can keep the app from ever finishing.
3. **Should a move that's played again get back what was known of its replies?** On the ticket's small ending, play e2, think about every move, take e2 back and play it again. White's range is still exactly 7, but e1 has gone from exactly 7 to −13 to 7, and no reply is exact any more. A coach who steps back and forward has to think again each time.

### What was tried
All of it was through a separate program that added the package, as optimized builds.
- 11,000 analyses of 60 random thinks, moves, illegal moves and take-backs each. They began from played and set-up positions with up to 63 empty cells, on boards from 1 by 1 to 8 by 8, with 1 to 300 workers and 0 to 2^56 bytes. Ranges were compared with a separate cell-by-cell solver up to 10 empty cells, and with `solve` up to 13. Budgets, slices, counts, the order of moves, the rules for a suggestion and what a take-back keeps all held.
- `solve` and `score_moves` on 600 set-up positions, with limits that were negative, zero, too low and huge, and for `solve` just enough.
- Drawings that were empty, all holes, one row or column, too large or uneven, or had CR LF, blank lines or other symbols.
- A walled-off room with both sides' discs, whose cells can't all be played. It cost 1.7 times the positions of holes, which README.md allows.
- Memory wasn't measured again.
