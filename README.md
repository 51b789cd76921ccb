# Oats for the Slime Mold

A network contest for the terminal. You and a computer mold spread across a dish of oat flakes, but only the tubes on your shortest routes between flakes survive. Starved tubes come back to you, so a shortcut is how you move your body somewhere better.

    stet build
    tmp/main             # a random dish
    tmp/main --dish 1    # a dish by its number, which is shown as you play

It needs a UTF-8 terminal of at least 80 by 24.

## Rules
- Each mold has 24 tubes and 3 grains of salt. It starts as two flakes with a long way round between them.
- In a turn you move, the computer moves, and then both molds starve.
- A move is up to 3 steps from your own body, or one grain of salt. A step lays a tube on bare agar, or takes a flake, which needs no tube.
- A tube is fed if it lies on any shortest route between two of your flakes, including ties. After 3 unfed turns in a row, it goes back to your supply.
- Salt blocks a spot for good, and sends a tube that's there back to its owner. It can't go on a flake, or be used after turn 12.
- A flake with no part of its owner beside it can be stolen.
- The dish dries out after 15 turns. You score the food in your richest network of two or more flakes.

Keep a few tubes in supply, or one grain of salt may cut you in two for longer than you can afford.

| Key | What it does |
|-|-|
| Arrows, or h j k l | Move the cursor |
| Tab | Aim at the next flake, from the nearest outward |
| Space | Grow toward the cursor, along the `+` marks |
| s | Drop salt at the cursor |
| u or Backspace | Undo, within this turn |
| Enter | End your turn |
| p | Pass |
| n, r | Start a new dish, or retry this one |
| ?, q | Show the rules, or quit |

You're the yellow `━` and the computer is the pink `═`. Starving tubes are beads, `●` or `○`, which turn red in their last turn. `(3)` is a free flake with 3 food, and `◆` is salt.

## What's proved
These are about the rules' code, and hold for every call that returns.
- A tube is fed exactly when it lies on a shortest route between two different flakes of its owner, including ties.
- Each mold's tubes in the dish and in supply always add up to 24.
- Both molds starve once, after the computer's move, judged on the same dish by the same rule. A fed tube stays, an unfed one withers in its third turn, and nothing else changes.
- Starving never parts two flakes that were joined.
- A step or a grain of salt is accepted exactly when the rules above allow it, whichever mold is moving. It changes only its own spot, and one that's refused changes nothing.
- The game ends after 15 turns, and the higher score wins. Adding up the score is only tested.

## What's only tested
The score (against a plain model), the layout of dishes and its fairness, the computer's choice of move, the trail to the cursor, the keys, undo and the screen. The computer's moves go through the same check as yours while the game runs.
