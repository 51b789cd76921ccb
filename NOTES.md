# Notes

## Open questions about the spec
The spec is a short brief. Each of these was decided here, and the owner may want another answer.

- **Which food counts as connected?** The food in a mold's richest single network of two or more flakes. So cutting a mold in two costs it the poorer part.
- **What does salt do?** It blocks a spot for good, and destroys a tube that's there, which goes back to its owner's supply.
- **When is "the same moment"?** A turn is your move, then the computer's, and then one starving of both molds.
- **How long does starving take?** A tube withers when it has gone unfed for three turns in a row. If it withered at once, no mold could reach a flake that's more than one move away.
- **Whose is a flake?** It belongs to the mold that grew onto it. It can only be taken while no part of that mold is beside it.
- **"Always total the same":** the same as at the start, or the same as the other player's? Both hold.

## Rules that must always hold
1. My tube is fed exactly when it lies on a shortest route between two of my flakes, and ties count.
2. I never gain or lose a tube. Those in the dish and those in my supply always add up to the same number.
3. Both molds starve at the same moment, and by the same rule.
4. A fed tube never withers, so a shortcut never costs me food that I had connected.
5. Nobody cheats. A move is a few steps from the mold's own body or one grain of salt, for the computer as for me, and a move that's refused changes nothing.
6. The dish dries out after a fixed number of turns, and then the mold with more food connected wins.

## Other rules
