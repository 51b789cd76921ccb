# Notes

## Open questions about the spec
The spec is a short brief. Each of these was decided here, and the owner may want another answer.

- **Which food counts as connected?** The food in a mold's richest single network of two or more flakes. So cutting a mold in two costs it the poorer part.
- **What does salt do?** It blocks a spot for good, and destroys a tube that's there, which goes back to its owner's supply.
- **When is "the same moment"?** A turn is your move, then the computer's, and then one starving of both molds.
- **How long does starving take?** A tube withers when it has gone unfed for three turns in a row. If it withered at once, no mold could reach a flake that's more than one move away.
- **Whose is a flake?** It belongs to the mold that grew onto it. It can only be taken while no part of that mold is beside it.
- **"Always total the same":** the same as at the start, or the same as the other player's? Both hold.
- **Should the computer always move second?** It does, so it has the last move. After a cut, it has three moves before its unfed tubes wither, and you have two. The molds could take turns to go first.
- **Which trail should Space take?** One with the fewest steps from any part of your mold, even a stray tube whose new flake won't score. Of equal trails, it doesn't prefer the one with fewer tubes. It could start from the network that scores, which would also let you mend a cut by aiming at the other piece.
- **Should Space say why it stopped partway?** It doesn't, until the next press. The yellow marks show beforehand how far it will go, but only on a terminal with colors.
- **Should q ask first in a window that's too small?** It quits at once, and the game is lost. It could ask, but the question may not fit.

## Rules that must always hold
1. My tube is fed exactly when it lies on a shortest route between two of my flakes, and ties count.
2. I never gain or lose a tube. Those in the dish and those in my supply always add up to the same number.
3. Both molds starve at the same moment, and by the same rule.
4. A fed tube never withers, so a shortcut never costs me food that I had connected.
5. Nobody cheats. A move is a few steps from the mold's own body or one grain of salt, for the computer as for me, and a move that's refused changes nothing.
6. The dish dries out after a fixed number of turns, and then the mold with more food connected wins.

## Other rules
- The computer's half of a dish is the player's, turned around. There are 19 free flakes: one with 5 food in the center, and the others with 2 to 4 in the middle seven columns and 1 to 3 at the sides.
- Tubes join up, down, left and right, but not diagonally. A route runs through its owner's tubes and flakes only, and a flake counts as one step like a tube.
- A tube's hunger is forgotten as soon as it's fed at the end of a turn. A new tube's first unfed turn is the one that it's laid in.
- A mold may grow from any part of itself, even one that's starving or cut off, and may salt its own tubes.
- A mold that has lost everything can't grow again, but may still use its salt.
- Equal scores are a draw.
- Space goes as far as the move and the supply allow. The `+` marks are yellow just where the next press would lay a tube.
- One undo takes back one press of Space or s, however many steps that took.
- The screen shows what would starve as soon as you act, before you end the turn. The computer's latest tubes are white, and its latest salt is red.
- Advice only names a shortcut while you have a tube to lay, and salt while you can still use it. After turn 12 it doesn't suggest starving tubes, which would come back too late.
- Enter does nothing until you've moved, so that a double press can't waste a turn.
- Leaving a game that's under way asks first, except by Ctrl-C or from a window that's too small. Nothing is saved.
- When the computer's richest piece has no food within reach, it grows from another, if that would raise its score.
- The computer uses no chance, so the same moves on the same dish get the same replies.
