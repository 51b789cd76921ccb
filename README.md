# Oats for the Slime Mold

A network contest for the terminal. You and a computer mold spread across a dish of oat flakes, but only the tubes on your shortest routes between flakes survive. Starved tubes come back to you, so shortcuts and letting go of poor flakes are how you move your body somewhere better.

    stet build
    tmp/main             # a random dish
    tmp/main --dish 1    # a dish by its number, which is shown as you play

It needs a UTF-8 terminal of at least 80 by 24.

## Rules
- Each mold has 24 tubes and 3 grains of salt. It starts as two flakes with a long way round between them.
- In a turn you move, the computer moves, and then both molds starve.
- A move is up to 3 steps, or one grain of salt. A step lays a tube on bare agar beside your body, takes a flake that's beside it, or lets go of a flake of yours. Only laying uses a tube.
- A tube is fed if it lies on any shortest route between two of your flakes, including ties. After 3 unfed turns in a row, it goes back to your supply.
- Salt blocks a spot for good, and sends a tube that's there back to its owner. It can't go on a flake, or be used after turn 12.
- A flake with no part of its owner beside it can be stolen.
- The dish dries out after 15 turns. You score the food in your richest network of two or more flakes.

Keep a few tubes in supply, or one grain of salt may cut you in two for longer than you can afford. To mend a cut, point at the lost piece and press Space. You grow to it from your main piece, which is the network that scores, or else the piece with the richest flake. Of equals, it's the one whose top flake is highest, and then farthest left. You grow to a flake from whichever piece is nearest, or from your main piece if that's as near and would score more. The screen warns of a trail to a flake that wouldn't raise your score.

**Letting go.** Point at your flake and press x. It's free at once, with the same food, so it no longer scores or carries a route, and either mold may take it. The tubes that it kept fed starve as usual, and come back no sooner. Pointing at your flake gives the price first: how much your score would fall, and how many tubes that are fed now would starve. You may let go even of your last flake, but with none your whole mold withers away, so that one has a warning in place of a price.

**Fresh oats.** Just after the starving that ends turns 5, 8 and 11, two flakes with 5 food each land on opposite spots. The next two spots are marked from turn 1, and the computer knows no more of them than you do.
- On bare agar the flake is free, even where a tube has just withered.
- On a tube, fed or not, it belongs to that tube's mold, and the tube goes back to its supply.
- On salt it's lost, and the other of the pair still lands.

| Key | What it does |
|-|-|
| Arrows, or h j k l | Move the cursor |
| Tab | Aim at the next flake, from the nearest outward |
| Space | Grow toward the cursor, along the yellow `+` marks. On a piece of yours that's cut off, rejoin it to your main piece |
| s | Drop salt at the cursor |
| x | Let go of your flake at the cursor |
| u or Backspace | Undo, within this turn |
| Enter or Ctrl-J | End your turn |
| p | Pass |
| n, r | Start a new dish, or retry this one |
| `[`, `]` | Go to the dish whose number is one lower, or one higher, even from the help. After 4294967295 comes 0. Like n, r and q, they ask before giving up a game that's under way |
| ?, q | Show the rules, where Tab turns the page, or quit |

You're the yellow `━` and the computer is the pink `═`. Starving tubes are beads, `●` or `○`, which turn red in their last turn. `(3)` is a free flake with 3 food, and `◆` is salt. Oats will land on `»·«`, which is `{·}` under the cursor. What the computer has just grown or salted is underlined, and its whole move is told in words below the dish.

## What's proved
These are proved of the game behind the screen. Which key does what, and what the screen shows, such as the scores, prices, trails and marks for oats, are only tested. So are the numbers themselves: 24 tubes, 15 turns, 3 steps, 3 grains, and no salt after turn 12. It isn't proved that the program never crashes.

- **Feeding.** A tube is fed exactly when it lies on a shortest route between two different flakes of its owner, including ties.
- **Tubes.** Each mold's tubes in the dish and in supply always add up to 24.
- **Starving.** Both molds starve once, after the computer's move, judged on the same dish by the same rule. A new tube starts with no hunger, a fed one stays, an unfed one withers in its third turn, and nothing else changes but where oats land. Starving never parts two flakes that were joined, and never changes a score.
- **Moves.** A step or a grain of salt is accepted exactly when the rules above allow it, whichever mold is moving. It changes only its own spot, and one that's refused changes nothing. You drop salt and let go at the cursor. Ending a turn never skips the next one.
- **Letting go.** It frees that flake with the same food, for one step, and changes no other spot, supply or grain. Its price is exact: your score falls by that much, and that many tubes stop being fed.
- **Fresh oats.** They land just after the starving of turn 5, 8 or 11, on the two opposite spots that the game has announced, and nowhere else. No move changes those spots or their turn. What they leave on agar, a tube or salt is as described above. They never lower a score, part two flakes or starve a tube that was fed. That a game announces three different pairs is only tested.
- **The score.** It's exactly the food in the mold's richest network of two or more flakes, or 0 if there's none. The game ends after 15 turns, and the higher score wins.
- **Trails.** There's a trail to a spot exactly when a way leads there over bare agar, flakes that can be taken and the mold's own body. No such way takes fewer steps. The rules accept a trail's steps in order until the move or the tubes run out. That Space follows the trail to the cursor is only tested.
- **The warning on a trail.** If your main piece can reach an open flake in as few steps as any other part of you, the trail to it takes that many steps, and is judged to raise your score. That this judgment matches the score you'd get, and that the screen follows it, are only tested.
- **Rejoining.** The main piece is chosen as described above. If there's any way from it to the piece that you point at, there's a trail, no way takes fewer steps, and the two are joined once the whole trail is yours.
- **The computer.** It only chooses moves that the rules allow. It uses no chance, and oats that haven't been shown never change its move. That it plays well, or does anything but pass, is only tested.
- **Searches.** The searches for routes, networks, trails and the computer's move always come to an end. How long they take isn't proved.
- **Undo.** Each undo takes back your latest growing, letting go or salting, and leaves the game exactly as it was before that. It never reaches an earlier turn, and nothing else in a turn loses an undo.
- **Quitting.** At any window size, a game that's under way is only quit, or replaced by another, while you're being asked whether to give it up. The exception is Ctrl-C, which quits at once. Which games count as under way is only tested, as is that the question appears and waits for y.
- **Flipping through the dishes.** Going to the next or the previous dish changes the number by one, and goes round between 4294967295 and 0. It closes the help, and leaves the game at turn 1, exactly like a new game with that number: the same dish, oats and cursor, and nothing of the last one. That quick presses all count, that `--dish` starts the number that you give it, and that the same moves then get the same replies, are only tested.
- **Food.** At the start of every numbered dish, the center is a free flake with 5 food. Any other free flake has 2 to 4 in the middle seven columns, and 1 to 3 at the sides. That there are 19 of them in all is only tested, by sampling dishes and by searching for any way to run out of room.

## What's only tested
- That a dish is the same for both molds, and that each starts joined up and fed.
- That a dish's six spots for oats are bare, apart from each other and from its flakes, and vary from dish to dish.
- The computer's play, in about 450 whole games on numbered dishes and scrambled ones. Most only check that it gets to the end by legal moves, and ten check that it wins. Forty more, against a player who just presses Tab, Space and Enter, check that it does nothing in at most 3 turns a game on average, and wins at least 38. Others check that it plays on once it's been cut up or has no flake, grows from the piece that ends best, waits where that ends better, lets go for richer food and goes after oats. On small dishes, its move is compared with every way to grow: it never withers away when it could have a flake, and in the last turn no way scores more. One game times its replies against half a second.
- Which key does what, and that ending a turn plays the computer's reply.
- The screen, including each ending, both standings, the advice, why Space stopped, the distance to a lost piece, the marks and words for the computer's latest move, the news of oats, and the dish on a terminal with few colors or none.
- The command line, and putting the terminal back.

The tests also compare feeding, the score, whether a flake would raise it, trails and undo with plain models.

## What's checked as it runs
Every action goes through the same check of the rules, whichever mold makes it. Any index or arithmetic that isn't proved safe is checked too.
