# Reviews

## 2027-01-07, of 8cfccb1
One small bug, in the computer's play. None was found in the rules, the score or the keys. A spot is (column, row), counted from 0 at the top left.

### Bug: the computer passes when growing from another piece would raise its score
NOTES.md says: "When the computer's richest piece has no food within reach, it grows from another, if that would raise its score."

**Input.** In a test, draw this with `dish_of`, give both 2s to the computer, and let the player pass.

    ****
    *22*
    ****
    C.33

**The right answer.** Its richest piece scores 4 and is walled in. From C, one move lays a tube and takes both 3s, which scores 7.

**What it did.** Starting in turn 1, 13 or 15, it passed, and ended the game with 4.

**In the built program.** Run `tmp/main --dish 7103`, close the help, and type these 13 turns. `_` is Space, and Enter follows each turn but `p`.

    klll_k_jjjjll_   l_l_l_   kkkkkhhhhh_h_h_   jjjjllllll_k_jjjl_   kkkkh_k_k_
    jjjjjjjjhhhhh_j_j_   kkkkkklll_   p   p   jjlllls   jls   klls   jjjjhhhhhhhhhhh_h_

In turn 13 the computer has pieces with 15, 11 and 4 food, and 2 tubes in supply, which get the richest to no food. Growing on (14, 9) and (16, 14) would raise its score from 15 to 18. The screen says "The computer passed."

That was the only such pass in the last three turns of about 7,000 games against a player who salts the worst cuts. It may have cost nothing there, since the computer rejoined its pieces in turns 14 and 15, and lost 30 to 33. Only the drawn dish shows food lost for good.

### For the owner to decide
- In a game that's under way, `[` and `]` ask first, though their ticket says "straight". That's the open question in NOTES.md, and they behave as it says.
- x lets go of your last flake with only the usual price as a warning. On dish 1, type `xhjjjx`, Enter and `pp`: your mold is gone in turn 4, and can never grow again. The rules allow it. Should the screen warn you?
- On dish 1, pass 11 times and type `js`. The move is used up, yet the advice still says "This is the last turn for salt." NOTES.md has it name salt only "while you can still use it", which is now true only after an undo.
- Escape followed at once by `[` or `]` loses both keys, since they're read as one terminal sequence.
- Ctrl-C ends a game unasked, and nothing is saved, as NOTES.md says.

### What else was tried
- 938 whole games typed into the built program, with growing, salt, letting go, rejoining and undo. After each action, the screen was compared with a separately written model: fed tubes, both scores and supplies, the price of letting go, and the steps to a spot or a lost piece. All agreed, no text was cut off with "…" at 80 by 24, and the slowest reply took 0.06 s.
- Each single byte as a key in a game that's under way, and bursts across the question, such as `]]]y`, `r]y`, `qp` and `nn`, also from the help.
- Whole games on four dishes reached by `]` from a game that was given up, one of them across the wrap. Each ended on the same screen as with `--dish`.
- Windows from 0 by 0 to 1000 by 400 while the question was showing, no colors, odd values of `--dish`, no terminal, Ctrl-Z and `fg`, SIGHUP, SIGINT and SIGTERM.

### What README.md calls proved
Each item was read against its claims. "Quitting" said too much: its claim and the code share the unproved `App.is_mid_game`, so the claim would hold even if no game ever counted as under way. README.md now says that this part is only tested.
