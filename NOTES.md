# Notes

## Open questions about the spec
None.

## Rules that must always hold
1. Your tube is fed exactly when it lies on a shortest route between two of your flakes, and ties count.
2. A mold never gains or loses a tube. Those in the dish and those in its supply always add up to 24.
3. Both molds starve at the same moment, and by the same rule.
4. A fed tube never withers, so a shortcut never costs you food that you had connected.
5. Nobody cheats. A move is a few steps, each of which grows from the mold's own body or lets go of its own flake, or else one grain of salt. That's so for the computer as for you, and a move that's refused changes nothing. The computer knows only the spots for fresh oats that you've been shown.
6. The dish dries out after a fixed number of turns, and then the mold with more food connected wins.
7. If there's any way to rejoin a piece, pointing at it gives a trail, no way takes fewer steps, and growing all of that trail joins the two.
8. No key but Ctrl-C throws away a game that's under way without asking, whatever the window's size.
9. Fresh oats land only where and when they were shown. They never lower a score, part two flakes or starve a tube that was fed.
10. Letting go changes only that flake, and costs exactly what the screen said.
11. A dish that you reach by `[` or `]` is exactly the one that `--dish` gives for its number, at turn 1, with the same fresh oats and the same replies to the same moves.
12. Before turn 15, the computer never lets its whole mold wither in a turn when it could have taken a flake. In turn 15, it never passes if growing would raise its score.
13. You're never warned off a flake that your main piece reaches in as few steps as any other part of you.

## Other rules
These are the rules that neither SPEC.md nor README.md gives.

### The dish
- The dish's number alone decides the six spots for fresh oats. They're all different, bare at the start, and not beside each other or any starting flake, even diagonally. Until the oats land they're ordinary spots, and Tab skips them.
- A mold may grow from any part of itself, even one that's starving or cut off. One that has lost everything can't grow again, but may still use its salt.

### Trails
- A trail to another piece is laid from the main piece outward, and crosses your other pieces at no cost. It's the same for every spot of that piece, and growing part of it leaves the rest where it was. The screen gives its steps and tubes, or says that the piece is out of reach.
- Space on your own body is refused on the main piece, or if you have no flake.
- Of trails with equally few steps, none is preferred for taking fewer tubes.
- "This trail wouldn't raise your score." judges the whole trail on the dish as it stands, whatever steps and tubes are left. Space still grows there.
- If Space stops partway, it says why at once. The `+` marks are yellow just where the next press would lay a tube.

### Keys
- One undo takes back one press of Space, s or x, however many steps that took.
- x anywhere but on your own flake says "You can only let go of your own flake." With no steps left it says "Your move is used up.", wherever the cursor is.
- `[` and `]` count from the number on the screen, and every press counts, however quick. They work on the dish, on the ending and on either page of the help, but not in a window that's too small.
- "Give up this game?" is asked from your first move or pass until the dish dries out. Moving the cursor, a refused key, or a first move that you've undone doesn't count. y gives the game up, and n or Escape goes back to the dish or the page of the help that you were on. `[` and `]` do nothing meanwhile, so holding one down stops at the question, and y then moves by one dish. In a window that's too small, q asks it in 20 columns by 2 rows, and the answers work even if it's cut off.

### The screen
- It shows what would starve as soon as you act, before you end the turn.
- The price of letting go is shown even when you have no steps left. Starving tubes that letting go would feed aren't set against those that it would starve.
- The marks for oats also show around a tube, a trail or salt. The sidebar says when the oats land, and so does pointing at a mark, which also says whether a starving tube there will last.
- When your turn starts, the screen says what the computer did: tubes laid, flakes taken or let go with their food, salt, or a pass. It also says when oats have landed or been lost. Both stay for the whole turn, except while a complaint covers the first.
- The computer's latest tubes are white, as is the number on a flake that it has just taken and still holds. Its latest salt is red.
- Every mark can be told apart without colors, so the yellow `+` marks and the red beads are also bold.
- While you have tubes but no flake, however you lost it, the advice is to take one. With nothing left in the dish, it's that your mold has died. These come before all other advice.
- Advice only names a shortcut while you have a tube to lay, and salt while you can still use it, which in turn 12 is until you've moved. Whenever it says that tubes are short, it offers letting go. After turn 12 it doesn't suggest starving tubes, which would come back too late.

### The computer
- It plays for the end of the game, and replies within half a second. It grows from whichever piece it expects to end best with, even if that takes several flakes or turns, and only passes up a higher score if it expects waiting to end better. It goes after fresh oats, and lets go of poor flakes to reach richer ones, but never of its last. With no flake, it grows toward any food that it has the tubes and the turns to reach, even if that won't score.
