import random
import ./dish { Mold }
import ./pictures { at, dish_of }
import ./setup

// The mold that isn't `planning` plays by instinct. `act` fails if either makes an illegal move.
fn play_out(take game: Game, planning: [Mold]) -> Game {
  while not game.is_over() {
    if planning.has(game.mover) {
      for action in choose_move(game) { game.act(action) }
    } else {
      _ = instinct.use_up_move(edit game)
    }

    game.end_move()
  }

  game
}

test "it beats a greedy rival from either side" {
  mold = each(Mold.all)
  expect play_out(Game.new(setup.numbered_dish(each(1, 2, 3))), [mold]).outcome() == :win(mold)
}

test "it plays a whole game against itself by the rules" {
  game = play_out(Game.new(setup.numbered_dish(each(4, 5))), Mold.all)
  for mold in Mold.all { expect connected_food(game.dish, mold) > 2 }
}

test "it takes a shortcut to free the tubes for a far flake" {
  game = Game.new(dish_of([
    "Ppppppppppp",
    "..........p",
    "Ppppppppppp",
    "...........",
    "...........",
    "...........",
    "...........",
    "5..........",
  ]))
  expect choose_move(game).has(:grow(at(0, 1)))
  expect connected_food(play_out(game, [:player]).dish, :player) == 7
}

test "it salts a route that can't be repaired" {
  var game = Game.new(dish_of([".*.", "*C*", "*c*", "*C*", ".*.", "PpP"]))
  for _ in 0..22 { game.end_move() }
  expect choose_move(game) == [:salt(at(1, 2))]
}

test "it passes when it's walled in, or has nothing left" {
  expect choose_move(Game.new(dish_of(each([".*.", "*P*", ".*."], ["...", "...", "..."])))) == []
}

test "it plays legally against a rival that grows and salts at random" {
  number = u32(each(0..4))
  var game = Game.new(setup.numbered_dish(number)), rng = random.new(number)
  while not game.is_over() {
    for _ in 0..60 {
      spot = rng.below(area)
      action = if rng.below(40) == 0 { Action.salt(spot) } else { Action.grow(spot) }
      if game.refusal(action) is none { game.act(action) }
    }

    game.end_move()
    for action in choose_move(game) { game.act(action) }
    game.end_move()
  }

  expect game.outcome() == :win(:computer)
}
