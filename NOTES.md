# Notes

## Open questions about the spec
None.

## Rules that must always hold
1. My tube is fed exactly when it lies on a shortest route between two of my flakes, and ties count.
2. I never gain or lose a tube. Those in the dish and those in my supply always add up to the same number.
3. Both molds starve at the same moment, and by the same rule.
4. A fed tube never withers, so a shortcut never costs me food that I had connected.
5. Nobody cheats. A move is a few steps, each of which grows from the mold's own body or lets go of its own flake, or else one grain of salt. That's so for the computer as for me, and a move that's refused changes nothing. The computer knows only the spots for fresh oats that I've been shown.
6. The dish dries out after a fixed number of turns, and then the mold with more food connected wins.
7. If there's any way to rejoin a piece, pointing at it gives a trail, no way takes fewer steps, and growing all of that trail joins the two.
8. No key but Ctrl-C throws away a game that's under way without asking, whatever the window's size.
9. Fresh oats land only where and when they were shown. They never lower a score, part two flakes, starve a tube that was fed, or change a mold's total of 24 tubes.
10. Letting go changes only that flake, and costs exactly what the screen said.
11. A dish that I reach by `[` or `]` is exactly the one that `--dish` gives for its number, with the same fresh oats, and the same replies to the same moves.
12. Before turn 15, the computer never lets its whole mold wither in a turn when it could have taken a flake. In turn 15, it never passes if growing would raise its score.
13. I'm never warned off a flake that my main piece reaches in as few steps as any other part of me.

## Other rules
- The computer's half of a dish is the player's, turned around. There are 19 free flakes: one with 5 food in the center, and the others with 2 to 4 in the middle seven columns and 1 to 3 at the sides.
- Tubes join up, down, left and right, but not diagonally. A route runs through its owner's tubes and flakes only, and a flake counts as one step like a tube.
- A tube's hunger is forgotten as soon as it's fed at the end of a turn. A new tube's first unfed turn is the one that it's laid in.
- A mold may grow from any part of itself, even one that's starving or cut off, and may salt its own tubes.
- A mold that has lost everything can't grow again, but may still use its salt.
- Equal scores are a draw.
- A piece is a set of your tubes and flakes that are joined to each other and to no others. Your main piece is the network that scores, or if none does, the piece with the richest flake. Of equals, it's the one whose top flake is highest, and then farthest left.
- A trail to another piece is laid from the main piece outward, and crosses your other pieces at no cost. It's the same for every spot of that piece, and growing part of it leaves the rest where it was. The screen gives its steps and tubes, or says that the piece is out of reach. Space on your own body is refused on the main piece, or if you have no flake.
- A trail to agar or an open flake starts from the nearest part of your mold. If your main piece is as near a flake as another piece, the trail is worth at least as much as the main piece's own. Of trails with equally few steps, none is preferred for taking fewer tubes.
- A flake that isn't yours and has a trail says "This trail wouldn't raise your score." if growing all of that trail at once wouldn't. That's judged on the dish as it stands, whatever steps and tubes are left, and Space still grows there.
- Space goes as far as the move and the supply allow, and says why at once if it stops partway. The `+` marks are yellow just where the next press would lay a tube.
- One undo takes back one press of Space, s or x, however many steps that took.
- x anywhere but on your own flake says "You can only let go of your own flake." With no steps left it says "Your move is used up.", wherever the cursor is.
- The price of letting go is how much your score would fall, and how many tubes that are fed now would starve. Starving tubes that it would feed aren't set against those. It's shown even when you have no steps left. Your only flake has a warning in place of its price, and x still lets go of it at once.
- While you have tubes but no flake, however you lost it, the advice is to take one. With nothing left in the dish, it's that your mold has died. These come before all other advice.
- The dish's number alone decides the six spots for fresh oats. They're all different, bare at the start, and not beside each other or any starting flake, even diagonally.
- The next two spots are marked from turn 1, also under a tube, a trail or salt. The sidebar says when they land, and so does pointing at one, which also says whether a starving tube there will last. Until then they're ordinary spots, and Tab skips them.
- When your turn starts, the screen says what the computer did: tubes laid, flakes taken or let go with their food, salt, or a pass. It also says when oats have landed or been lost. Both stay for the whole turn, except while a complaint covers the first.
- The screen shows what would starve as soon as you act, before you end the turn. The computer's latest tubes are white, as is the number on a flake that it has just taken and still holds, and its latest salt is red.
- Every mark can be told apart without colors. The computer's latest tubes, flakes and salt are also underlined, and the yellow `+` marks and red beads are also bold.
- Advice only names a shortcut while you have a tube to lay, and salt while you can still use it, which in turn 12 is until you've moved. Whenever it says that tubes are short, it offers letting go. After turn 12 it doesn't suggest starving tubes, which would come back too late.
- Enter does nothing until you've moved, so that a double press can't waste a turn.
- A game is under way from your first move or pass until the dish dries out. Moving the cursor, a refused key, or a first move that you've undone doesn't count.
- `[` and `]` count from the number on the screen, and every press counts, however quick. The dish opens at turn 1 with nothing left of the last one, and r then retries it. They work on the dish, on the ending and on either page of the help, which they close. In a window that's too small they do nothing.
- While "Give up this game?" is showing, `[` and `]` do nothing, so holding one down stops at the question, and y then moves by one dish. If it was asked from the help, n or Escape goes back to that page.
- In a window that's too small, q asks its question in 20 columns by 2 rows. y quits, and n or Escape goes on, even if the question is cut off.
- Nothing is saved.
- The computer grows from whichever piece it expects to end best with, even if that takes several flakes or turns to raise its score. When a move could raise its score at once, it only passes if it expects waiting to end better.
- The computer never lets go of its last flake. With no flake, it grows from its tubes toward any food that it has the tubes and the turns to reach, even if that won't score.
- The computer uses no chance, so the same moves on the same dish get the same replies.
- The computer lets go of poor flakes to reach richer ones, goes after fresh oats, and replies within half a second. Against a player who just presses Tab, Space and Enter on dishes 1 to 40, it does nothing in at most 3 turns a game on average, and wins at least 38.
