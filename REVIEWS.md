# Reviews

## 2027-01-08, of f3bd09f
The code is the same as in the review below, so this one looked elsewhere, and that review's bug and questions still stand. It found one more bug, also in the computer's play. A spot is (column, row), counted from 0 at the top left.

### Bug: a computer with tubes but no flake passes and dies, with food in reach
**Input.** Run `tmp/main --dish 358`, close the help, and type these six turns. `_` is Space, and Enter follows each.

    xllllljj_l_   k_l_l_   hhk_k_k_   hhhhhjjjjjxlllll_j_   kkkkkkk_k_k_   lljjjjj_l_l_

The computer lets go of both its starting flakes, and your sixth move steals its only other one. That leaves it 21 tubes in supply, and three in their last turn, on (8, 5), (9, 5) and (9, 6). Fresh oats with 5 food lie free on (11, 6), two steps away.

**The right answer.** It should stay alive, as by growing on (10, 6) and (11, 6). NOTES.md says that a mold may grow from any part of itself, even one that's starving, and that the computer goes after fresh oats. Given those two steps in a test, it went on to score 15.

**What it did.** The screen says "The computer passed." Its last tubes wither, so it has no mold from turn 7 to turn 15, and scores 0.

**The smallest case.** In a test, draw `3c3` with `dish_of`, and let the player pass. Two steps would score 6. The computer passes, and ends with 0.

It's rare. The computer lost every flake in 1 of 400 games against a player who uses its own planner, and in none of 3,200 against simpler players.

### For the owner to decide
- "It wouldn't raise your score." can put you off a flake that would. It judges only the trail from the nearest piece, as NOTES.md says. Draw `PP..1.P` and press Tab: the screen says so, yet three steps from the left raise your score from 2 to 3. In 150 games, it was said 19 times of a flake that the scoring piece could reach in as few steps, and in no more than three. Should the trail prefer the main piece, or the words say "this way"?
- If a slow link delays the rest of an arrow key by 60 ms after its Escape byte, the key is read as `[`. At the start of dish 1, Right then opens dish 0. With 30 ms it moves the cursor.
- A lone flake of the computer's that's walled in by salt reads "You can steal this flake with 1 food, out of your reach."

### What else was tried
- Those 3,600 games, against players who pass, go for the nearest flake, play greedily, salt at random, or use the planner. None panicked, and no report of the computer's move was over 77 columns. Its last move was compared with every way to grow three steps: it scored less than it could have just once, which didn't change who won. Against the nearest-flake player on dishes 1 to 800, it won 799 and passed 0.6 times a game.
- 150 of those games typed into the built program with no colors. In every turn, each spot, the bold beads, the underlines and the words for the computer's move were checked against the game's record. A whole round of Tab, with its order and distances, was checked against a separate model. All agreed.
- About 30 kinds of input that take several bytes, such as keypad, function and Alt keys, pasted text, mouse and focus reports, CR LF and broken UTF-8. None made a stray move.
- Ten settings of TERM, the colors and the locale, output sent to a file, a terminal that closes while SIGHUP is ignored, and 20,000 presses of `]`, which all counted and took under 3 MB.

README.md's list of what's proved wasn't checked again, as the issue asked.

## 2027-01-07, of 8cfccb1
One small bug, in the computer's play. None was found in the rules, the score or the keys. A spot is (column, row), counted from 0 at the top left.

### Bug: the computer passes when growing from another piece would raise its score
NOTES.md says: "When the computer's richest piece has no food within reach, it grows from another, if that would raise its score."

**Input.** In a test, draw this with `dish_of`, give both 2s to the computer, and let the player pass.

    ****
    *22*
    ****
    C.33

**The right answer.** Its richest piece scores 4 and is walled in. From C, one move lays a tube and takes both 3s, which scores 7.

**What it did.** Starting in turn 1, 13 or 15, it passed, and ended the game with 4.

**In the built program.** Run `tmp/main --dish 7103`, close the help, and type these 13 turns. `_` is Space, and Enter follows each turn but `p`.

    klll_k_jjjjll_   l_l_l_   kkkkkhhhhh_h_h_   jjjjllllll_k_jjjl_   kkkkh_k_k_
    jjjjjjjjhhhhh_j_j_   kkkkkklll_   p   p   jjlllls   jls   klls   jjjjhhhhhhhhhhh_h_

In turn 13 the computer has pieces with 15, 11 and 4 food, and 2 tubes in supply, which get the richest to no food. Growing on (14, 9) and (16, 14) would raise its score from 15 to 18. The screen says "The computer passed."

That was the only such pass in the last three turns of about 7,000 games against a player who salts the worst cuts. It may have cost nothing there, since the computer rejoined its pieces in turns 14 and 15, and lost 30 to 33. Only the drawn dish shows food lost for good.

### For the owner to decide
- In a game that's under way, `[` and `]` ask first, though their ticket says "straight". That's the open question in NOTES.md, and they behave as it says.
- x lets go of your last flake with only the usual price as a warning. On dish 1, type `xhjjjx`, Enter and `pp`: your mold is gone in turn 4, and can never grow again. The rules allow it. Should the screen warn you?
- On dish 1, pass 11 times and type `js`. The move is used up, yet the advice still says "This is the last turn for salt." NOTES.md has it name salt only "while you can still use it", which is now true only after an undo.
- Escape followed at once by `[` or `]` loses both keys, since they're read as one terminal sequence.
- Ctrl-C ends a game unasked, and nothing is saved, as NOTES.md says.

### What else was tried
- 938 whole games typed into the built program, with growing, salt, letting go, rejoining and undo. After each action, the screen was compared with a separately written model: fed tubes, both scores and supplies, the price of letting go, and the steps to a spot or a lost piece. All agreed, no text was cut off with "…" at 80 by 24, and the slowest reply took 0.06 s.
- Each single byte as a key in a game that's under way, and bursts across the question, such as `]]]y`, `r]y`, `qp` and `nn`, also from the help.
- Whole games on four dishes reached by `]` from a game that was given up, one of them across the wrap. Each ended on the same screen as with `--dish`.
- Windows from 0 by 0 to 1000 by 400 while the question was showing, no colors, odd values of `--dish`, no terminal, Ctrl-Z and `fg`, SIGHUP, SIGINT and SIGTERM.

### What README.md calls proved
Each item was read against its claims. "Quitting" said too much: its claim and the code share the unproved `App.is_mid_game`, so the claim would hold even if no game ever counted as under way. README.md now says that this part is only tested.
