import ./pictures { dish_of }

// The player starts this turn with these tubes and grains left, and all its other tubes are fed.
fn app_in_turn(turn: Size, supply: Size, grains: Size) -> App {
  last_row = "P{"p".repeat(11 - supply)}".pad_start(13, '.')
  var app = App.on_dish(0, dish_of(["Ppppppppppppp", "............p", last_row]))
  app.move_cursor(:up)
  for _ in 1..turn {
    if app.game.grains_left(:player) > grains {
      app.drop_salt()
      app.end_turn()
      app.move_cursor(:right)
    } else {
      app.pass()
    }
  }

  app
}

test "advice only names what the player has the means and the time for" {
  turn = each(1..=15)
  var app = app_in_turn(turn, supply: each(0..=3), grains: each(0, 1))
  for _ in 0..4 {
    words = "{advice(app)} {app.complaint}".lower_ascii()
    if words.contains("shortcut") { expect app.game.dish.supply(:player) > 0 }
    if words.contains("salt") { expect app.game.grains_left(:player) > 0 and turn <= 12 }
    if words.contains("space") { expect app.game.steps_left > 0 }

    // A tube that begins to starve in turn 13 only comes back as the game ends.
    if words.contains("starve") { expect turn <= 12 }

    app.grow()
    app.move_cursor(:right)
  }
}

test "a player who is short of tubes is told each way that's left to get some" {
  (supply, grains, remedy) = each(
    (2, 1, "A shortcut, letting go (x), or salt on a branch of yours"),
    (1, 0, "A shortcut, or letting go of a flake (x),"),
    (0, 1, "Letting go (x), or salt on a branch of yours,"),
    (0, 0, "Letting go of a flake (x)"),
  )
  expect advice(app_in_turn(11, supply, grains))
    == "Tubes are short. {remedy} would starve some back."
}
