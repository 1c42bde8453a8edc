# Reviews

## 2027-01-09, after "Take a move back"
One bug, which is in speed. No wrong answer or panic was found. Rows below are joined by `/`, and the options are the defaults unless they're given.

### Bug: after a take-back, the margin can take over a thousand times the work of a new analysis
**Input.** Start an analysis, play the move, think as the table says, take the move back, and call `think(:margin, 1_000_000_000)`. Compare that last call with the same call on a new analysis of the position.

**Right answer.** About as many positions, or fewer. The ticket and NOTES.md say that after taking back, "thinking is about as quick as in a new analysis of that position, or quicker".

**What it did.** The margins were right, but:

| Position | Move, and think after it | New analysis | After taking back |
|-|-|-:|-:|
| `XXXXXXX./XXXXXXO./XXXXXOO./XXXXXO../XXXXXO../XXO..O../.O....../........`, Black | a8, `:margin`, 1,000,000 | 20,900 (2 ms) | 29,322,368 (1 s) |
| `.XXXXXXX/..OOXXXX/..OOXXXX/...OXXXX/..OOXXXX/....OXXX/.....OXX/.......X`, Black | c4, `:margin`, 1,000,000 | 20,918 (2 ms) | 23,439,829 (0.6 s) |
| `..XXXXXX/...XXXXX/...OXXXX/...OXXXX/..OXOOXX/..O....X/..O....X/........`, Black | g6, `:who_wins`, 1,000,000 | 426,165 (36 ms) | 70,697,060 (5 s) |
| `XX.X..X./.XX..XOX/XX.XX.X./XXO..X.X/X..O...X/....X.X./XXX.XXXX/X..XXX.O`, White, `workers: 1` | a2, `:margin`, 3,000,000 | 32,252 (6 ms) | 263,798,289 (13 s) |

The first three come from legal games from the standard opening, of a good player against a beginner. The last is a set-up position. In 2,283 tries on such games, in positions that a new analysis settles in under 500,000, 20 took over three times as much, and all together took 1.56 times as much. The bad cases were mostly one-sided positions with over 20 empty cells, and all were for `:margin`. None turned up for `:who_wins` in over 26,000 tries, or for `:margin` at 18 empty cells in random games.

### For the owner to decide
README.md or NOTES.md allows each of these, but a user could be hurt.
1. **Should a hint be able to lose when the verdict is a win?** On `OOOOO..X/O.XO#OOX/.OXOXXXX/.OOOXXXO/##.OOX##/.XXXXOX./.OXXXXO./OOXXX.X.`, with White to move, think until the margin is met, and play the hints h6 and h8. The report says a win by exactly 17, and suggests h7, which loses by 5. That's allowed, as no move is sure yet and so it's a guess. Two hints after the margin was met, 19 of 899 won positions had a hint that didn't win. An app has to think again before it trusts one.
2. **Should trying a move throw away unfinished thinking?** On `..XOO.../X.OOO#O./.XXOXXXX/.#XOOXOO/..#XXOO./#.OXO#../.OXXXXX./O...#.O.`, with Black to move, the margin takes 5,615,640 positions. Think in slices of a tenth of that, and between them play f1 and take it straight back. After 100 slices and 56 million positions, the goal still isn't met. The same happened on all four endings that were tried. So a player who keeps trying moves can keep the app from ever finishing.
3. **Should a move that's played again get back what was known of its replies?** On the ticket's small ending, play e2, think about every move, take e2 back and play it again. White's range is still exactly 7, but e1 has gone from exactly 7 to −13 to 7, and no reply is exact any more. A coach who steps back and forward has to think again each time.

### What was tried
All of it was through a separate program that added the package, as optimized builds.
- 11,000 analyses of 60 random thinks, moves, illegal moves and take-backs each. They began from played and set-up positions with up to 63 empty cells, on boards from 1 by 1 to 8 by 8, with 1 to 300 workers and 0 to 2^56 bytes. Ranges were compared with a separate cell-by-cell solver up to 10 empty cells, and with `solve` up to 13. Budgets, slices, counts, the order of moves, the rules for a suggestion and what a take-back keeps all held.
- `solve` and `score_moves` on 600 set-up positions, with limits that were negative, zero, too low and huge, and for `solve` just enough.
- Drawings that were empty, all holes, one row or column, too large or uneven, or had CR LF, blank lines or other symbols.
- A walled-off room with both sides' discs, whose cells can't all be played. It cost 1.7 times the positions of holes, which README.md allows.
- Memory wasn't measured again.

## 2027-01-09, a second look
One more bug, again in speed. No wrong margin or panic was found. The bug above wasn't tried again, and the code hasn't changed since.

### Bug: `solve` can take two minutes on an ending that the package settles in 46 ms
**Input.** From Othello's standard opening, play f5 f6 e6 d6 f7 g5 c4 g6 h5 h6 d7 h4 g7 e7 g4 e8 f8 d8 c8, which gives the first position below. Call `solve`. No move is taken back here.

**Right answer.** A margin of 64 and its line, in a second or so at most. SPEC.md says that the package solves endings quickly, and README.md that the margin takes "about as many" positions in an analysis as in `solve`. A new analysis finds this margin in 613,373 positions. Following its hints, with `think(:margin, …)` at each move, gives a whole perfect line for 126 more.

**What it did.** It gave 64 after 2.3 billion positions and 121 s, on four idle cores. With the limit of 50 million from README.md's first example, it fails with `TooManyPositions`. The others in the table are alike, and in the last two it's the analysis that's slow. Each analysis is new, and thinks about `:margin`.

| Position | Margin | `solve` | An analysis |
|-|-:|-:|-:|
| `......../......../......../..XXX.XO/...XXXOO/...XXOOO/...XOXX./..XXXX..`, White | 64 | 2,287,863,625 (121 s) | 613,373 (46 ms) |
| `......../..X.X.O./..XXXX../X.XXOXX./OXOOXX../OXXXX.../OOOX..../OOOOOO..`, Black | −62 | 346,355,061 (28 s) | 178,037 (9 ms) |
| `..O...../OOOX..X./O.X..X../OXXXX.../OOXXXX../OXXXXXXX/OXXXX.O./O......O`, Black | −62 | 499,580,236 (16 s) | 150,310 (6 ms) |
| `......../..O.O.../..OOOOOO/...OXXO./..OXOOXO/..OOOXXX/..OOXXXX/....XXXX`, Black | 64 | 1,206,707 (56 ms) | 420,027,879 (19 s) |
| `......../O.O..O.O/.OOOOOOX/..OOXOXX/..OOOXOO/.OOOXXO./.OOOOOXX/.OOOO.OX`, Black | 64 | 71,199 (3 ms) | 19,419,839 (0.3 s) |

**It's far more common with `workers: 1`,** though README.md says that one worker "does less work". On `......O./OO...O../OOOOO.../OOOOO.../XOXXO.../.OXXOO../.OOXO.../XXXXXX..`, with Black to move, `solve` gives 64 in 122,863 positions (5 ms) with four workers, 63,749 with two, and 547,170,163 (40 s) with one.

All of these come from legal games of a good player against a beginner, and nearly all of the slow ones that were run to the end are wipeouts, or within a few discs of one. Such games gave 14,848 positions with 22 or more empty cells that either `solve` or an analysis settles in under 200,000. Over 10 million were taken by `solve` in 10 of them, by an analysis in 2, and by `solve` with one worker in 184. The last review's bug is also in one-sided positions, so try its inputs and these together.

### For the owner to decide
**Should a hint be able to lose the game on the next move?** From the standard opening, play d3 e3 f4 g3 f3 c3 c4 c5. Only c2 keeps White from ending the game at once, and it's the hint before any thinking. After `think(:who_wins, 500_000)`, as in README.md's example, the hint is e2, and it still is with a budget of 50 million. White replies e1, and wins by 14 discs to none. NOTES.md allows this, since the hint is a guess. In 1,374 early positions of random games, some of them repeats, in which some moves but not all lose at once, the hint was such a move in 264 before any thinking, and in 7 after that think.

### What was tried
All of it was through a separate program that added the package, as optimized builds.
- **Costs,** on some 40,000 positions from games between random, greedy and good players, on nine boards from 4 by 8 to 8 by 8. `solve` was compared with an analysis, and in most of them with one worker, or also with a mirror image. That found the bug.
- **Thinking after `play`, or after another goal,** against a new analysis, 10,800 times. In all it took a quarter less, and the worst that turned up took 13 times as much, at 5 million positions.
- **Memory,** which the last review left out: 22 analyses of up to 2 billion positions, with 1 to 256 workers and 0 bytes to 1 TiB allowed, most of them switching goals. All kept within README.md's limits, at under 0.7 MiB for each worker.
- **The same call gives the same result** on one core and on four, without AVX-512 (under valgrind), and from 24 callers in threads or in tasks. A JavaScript build gave the same margins and counts on two endings.
- An empty walled-off room cost an analysis the same as holes, for each goal, on 300 endings.
- Both benchmarks ran near README.md's figures (the review in 5.3 s against 4.4 s), and `play` took 7 ms with 64 MiB in use.
