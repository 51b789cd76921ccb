# Oats for the Slime Mold

This is a short strategy game for the terminal. You and the computer are two slime molds that spread across a dish of oat flakes, and the one with more food connected after 15 turns wins. You have only 24 tubes, and only those on your shortest routes between flakes survive. Starved tubes come back to you, so taking shortcuts and letting go of poor flakes are how you move your body somewhere better.

It needs a UTF-8 terminal of at least 80 by 24, and it saves nothing.

    stet build
    tmp/main             # a random dish
    tmp/main --dish 1    # a dish by its number, which is shown as you play

## A first turn
Run `tmp/main --dish 1`. It opens on the help.

1. Press Enter to close the help. You're the yellow mold on the left, and the sidebar says "2 food connected" and "Your move: 3 steps left".
2. Press Tab to point at the nearest flake. The line below the dish says "A free flake with 2 food, 2 steps and 1 tube away."
3. Press Space to grow there. The sidebar now says "4 food connected" and "Your move: 1 step left".
4. Press Enter to end your turn. The clock says "Turn 2 of 15", and below the dish you read "The computer let go of a flake with 1 food and laid 2 tubes."

## Keys
| Key | What it does |
|-|-|
| Arrows, or h j k l | Move the cursor. |
| Tab | Point at the next flake, from the nearest outward. |
| Space | Grow toward the cursor, as far as your steps and tubes allow. |
| s | Drop salt at the cursor. |
| x | Let go of your flake at the cursor. |
| u or Backspace | Undo, within this turn. |
| Enter or Ctrl-J | End your turn. It waits until you've moved, so that a double press can't waste a turn. |
| p | Pass. |
| n, r | Start a new dish, or retry this one. |
| `[`, `]` | Go to the dish whose number is one lower, or one higher. After 4294967295 comes 0. |
| ? | Show the help, where Tab turns the page. |
| q | Quit. |

The keys n, r, `[`, `]` and q ask before they give up a game that's under way.

## Reading the dish
Your tubes are the yellow `━`, and the computer's are the pink `═`. Starving tubes are beads, `●` or `○`, which turn red in their last turn. A flake shows its food, in its owner's color, or as `(3)` if it's free. Salt is `◆`, and the `+` marks are the trail that Space would grow along. Oats will land on `»·«`, which is `{·}` under the cursor. What the computer has just grown or salted is underlined.

## Rules
- Each mold has 24 tubes and 3 grains of salt. It starts as two flakes with a long way round between them. There are 19 free flakes, which are richer toward the middle, and the computer's half of the dish is yours, turned around.
- In a turn you move, the computer moves, and then both molds starve.
- A move is up to 3 steps, or one grain of salt. A step lays a tube on bare agar beside your body, takes a free flake that's beside it, or lets go of a flake of yours. Only laying uses a tube.
- A flake with no part of its owner beside it can be stolen, just as if it were free.
- A tube is fed if it lies on any shortest route between two of your flakes, including ties. A route runs up, down, left and right through your own tubes and flakes, and each of those counts as one step.
- After 3 unfed turns in a row, which can include the turn that it's laid in, a tube withers and goes back to your supply.
- Salt blocks a spot for good, and sends either mold's tube that's there back to its owner. It can't go on a flake, or be dropped after turn 12.
- The dish dries out after 15 turns. Flakes of yours that are joined to each other are a network, and you score the food in your richest network of two or more. The higher score wins, and equal scores are a draw.

**Being cut.** Keep a few tubes in supply, or one grain of salt may cut you into pieces for longer than you can afford. To mend a cut, point at the lost piece and press Space. You grow to it from your main piece, which is the one that scores, or else the one with the richest flake. Of equals, it's the one whose top flake is highest, and then farthest left. You grow to any other spot from whichever piece is nearest, but to a flake from your main piece if that's as near and would score more. The screen warns of a trail to a flake that wouldn't raise your score.

**Letting go.** Point at your flake and press x. It's free at once, with the same food, so it no longer scores or carries a route, and either mold may take it. The tubes that it kept fed starve as usual, and come back no sooner. Pointing at your flake gives the price first: how much your score would fall, and how many tubes that are fed now would starve. You may let go even of your last flake, but with none your whole mold withers away, so that one has a warning in place of a price.

**Fresh oats.** Just after the starving that ends turns 5, 8 and 11, two flakes with 5 food each land on opposite spots. The next two spots are marked from turn 1, and the computer knows no more of them than you do.
- On bare agar the flake is free, even where a tube has just withered.
- On a tube, fed or not, it belongs to that tube's mold, and the tube goes back to its supply.
- On salt it's lost, and the other of the pair still lands.

## What's proved
`stet prove` shows that these always hold of the game behind the screen.

- **Feeding.** A tube is fed exactly when it lies on a shortest route between two different flakes of its owner, including ties.
- **Tubes.** Each mold's tubes in the dish and in supply always add up to the same number.
- **Starving.** Both molds starve once, after the computer's move, judged on the same dish by the same rule. A new tube starts with no hunger, a fed one stays, an unfed one withers in its third turn, and nothing else changes but where oats land. Starving never parts two flakes that were joined, and never changes a score.
- **Moves.** A step or a grain of salt is accepted exactly when the rules allow it, whichever mold is moving. It changes only its own spot, and one that's refused changes nothing. You drop salt and let go at the cursor. Ending a turn never skips the next one.
- **Letting go.** It frees that flake with the same food, for one step, and changes no other spot, supply or grain. The price that the game works out is exact: your score falls by that much, and that many tubes stop being fed.
- **Fresh oats.** They land just after the starving of turn 5, 8 or 11, on the two opposite spots that the game has announced, and nowhere else. No move changes those spots or their turn. What they leave on agar, a tube or salt is as described above. They never lower a score, part two flakes or starve a tube that was fed.
- **The score.** It's exactly the food in the mold's richest network of two or more flakes, or 0 if there's none. The game is decided after its last turn and no sooner, and the higher score wins.
- **Trails.** The search finds a trail to a spot exactly when a way leads there over bare agar, flakes that can be taken and the mold's own body. No such way takes fewer steps. The rules accept a trail's steps in order until the move or the tubes run out.
- **The trail to a flake.** If your main piece can reach and take a flake in as few steps as any other part of you, the trail to it has that many steps, and the game judges that it would raise your score.
- **Rejoining.** The main piece is chosen as described above. If there's any way from it to the piece that you point at, there's a trail, no way takes fewer steps, and the two are joined once the whole trail is yours.
- **The computer.** It only chooses moves that the rules allow. It uses no chance, and oats that haven't been shown never change its move.
- **Searches.** The searches for routes, networks, trails and the computer's move always come to an end.
- **Undo.** Each undo takes back your latest growing, letting go or salting, and leaves the game exactly as it was before that. It never reaches an earlier turn, and nothing else in a turn loses an undo.
- **Quitting.** At any window size, a game that the program counts as under way is only quit, or replaced by another, while its question about that is pending. This doesn't cover Ctrl-C, which quits at once.
- **Flipping through the dishes.** Going to the next or the previous dish changes the number by one, and goes round between 4294967295 and 0. It closes the help, and leaves the game at turn 1, exactly like a new game with that number.
- **Food.** At the start of every numbered dish, the center is a free flake with 5 food. Any other free flake has 2 to 4 in the middle seven columns, and 1 to 3 at the sides.

## What's only tested
`stet test --thorough --scripts` tries these on chosen and generated cases. None of them is proved.

- **The numbers.** A mold has 24 tubes and 3 grains, a move has 3 steps, a game has 15 turns, and no salt is dropped after turn 12.
- **The dishes.** A dish is the same for both molds, and each starts joined up and fed. It has 19 free flakes, which is tested by sampling dishes and by searching for any way to run out of room. Its six spots for oats are bare, apart from each other and from its flakes, and vary from dish to dish.
- **The keys.** Each key does what the table says, Space follows the trail to the cursor, and ending a turn plays the computer's reply. Quick presses of `[` and `]` all count, and the dish that they reach gets the same replies to the same moves.
- **Giving up.** A game counts as under way from your first move to its end. The question then appears, and waits for y.
- **The screen.** It shows the right scores, prices, trails, advice, warnings and endings, and the marks and words for oats and for the computer's latest move. It all fits in 80 by 24, and can be read with few colors or none. The first turn above is one of these tests.
- **The warning on a trail.** The game's judgment of whether a trail would raise your score matches the score that you'd get.
- **The computer's play.** It plays about 450 whole games on numbered dishes and scrambled ones. Most only check that it gets to the end by legal moves, and ten check that it wins. Against a player who just presses Tab, Space and Enter on dishes 1 to 40, it has to win at least 38, and do nothing in at most 3 turns a game on average. Other tests check that it plays on once it's been cut up or has no flake, grows from the piece that ends best, waits where that ends better, lets go for richer food and goes after oats. On small dishes, its move is compared with every way to grow: it never withers away when it could have a flake, and in the last turn no way scores more.
- **Speed.** In one game of the built program, each reply has to come within half a second.
- **The command line.** `--dish` starts the dish that you name, and the terminal is put back at the end.

The tests also compare feeding, the score, trails and undo with slow, plain models, as a check on what's proved of them.

It isn't proved that the program never crashes. Any index or arithmetic that isn't proved safe is checked as it runs.

To work on the code, start with AGENTS.md.
