import ./app { App }
import ./caption
import ./grid { Spot }
import ./pictures { at, dish_of }
import ./scrambles { penned_dish }

// The player starts this turn with these tubes and grains left, and all its other tubes are fed.
fn app_in_turn(turn: Size, supply: Size, grains: Size) -> App {
  last_row = "P{"p".repeat(11 - supply)}".pad_start(13, '.')
  var app = App.on_dish(0, dish_of(["Ppppppppppppp", "............p", last_row]))
  app.move_cursor(:up)
  for _ in 1..turn {
    if app.game.grains_left(:player) > grains {
      app.drop_salt()
      app.end_turn()
      app.move_cursor(:right)
    } else {
      app.pass()
    }
  }

  app
}

test "advice only names what the player has the means and the time for" {
  turn = each(1..=15)
  var app = app_in_turn(turn, supply: each(0..=3), grains: each(0, 1))
  for _ in 0..4 {
    words = "{for_player(app.game)} {app.complaint}".lower_ascii()
    if words.contains("shortcut") { expect app.game.dish.supply(:player) > 0 }
    if words.contains("salt") { expect app.game.grains_left(:player) > 0 and turn <= 12 }
    if words.contains("space") { expect app.game.steps_left > 0 }

    // A tube that begins to starve in turn 13 only comes back as the game ends.
    if words.contains("starve") { expect turn <= 12 }

    app.grow()
    app.move_cursor(:right)
  }
}

test "a player who is short of tubes is told each way that's left to get some" {
  (supply, grains, remedy) = each(
    (2, 1, "A shortcut, letting go (x), or salt on a branch of yours"),
    (1, 0, "A shortcut, or letting go of a flake (x),"),
    (0, 1, "Letting go (x), or salt on a branch of yours,"),
    (0, 0, "Letting go of a flake (x)"),
  )
  expect for_player(app_in_turn(11, supply, grains).game)
    == "Tubes are short. {remedy} would starve some back."
}

fn point_at(edit app: App, spot: Spot) {
  while grid.row_of(app.cursor) != grid.row_of(spot) {
    app.move_cursor(if app.cursor < spot { :down } else { :up })
  }

  while app.cursor != spot {
    app.move_cursor(if app.cursor < spot { :right } else { :left })
  }
}

test "a player who is short of tubes hears of salt just while the rules will still accept some" {
  var app = App.on_dish(0, dish_of(["PPppppppppppp", "............p", ".Pppppppppppp"]))
  for _ in 1..each(1..=14) { app.finish_turn_with([]) }
  for key in each("", "x", "s", "su", "x ", "x u", "x uu").bytes {
    point_at(edit app, at(0, if key == 's' { 1 } else { 0 }))
    match key {
      'x' => app.let_go()
      's' => app.drop_salt()
      ' ' => app.grow()
      else => app.undo()
    }
  }

  next_turn = app.game.after_move().after_move()
  can_salt = [app.game, next_turn].any(game => game.refusal(:salt(grid.center)) is none)
  expect for_player(app.game).contains("salt") == can_salt
}

type Deed = let_go | take_flake | undo | end_turn

test "however flakes come and go, the player is told just how near the mold is to dying" (
  seed: u32,
  deeds: [Deed; 60],
) {
  start = penned_dish(seed, "..........pppPC24")
  if start.flakes(:player).is_empty() { return }

  var app = App.on_dish(0, start)
  for deed in deeds {
    if app.game.is_over() { break }

    flakes = app.game.dish.flakes(:player)
    has_tubes = app.game.dish.supply(:player) < 24
    expect for_player(app.game).starts_with("You have no flake.")
      == (flakes.is_empty() and has_tubes)
    expect for_player(app.game).starts_with("Your mold has died")
      == (flakes.is_empty() and not has_tubes)
    for flake in flakes {
      point_at(edit app, flake)
      words = caption.of_cursor(app, app.aim())
      food = app.game.dish.cells[flake].food()
      expect words.starts_with("Your last flake, with {food} food.") == (flakes.size == 1)
      expect words.contains("Letting go costs") == (flakes.size > 1)
    }

    match deed {
      :let_go => app.let_go()
      :take_flake => {
        app.point_at_next_flake()
        app.grow()
      }
      :undo => app.undo()
      :end_turn => if app.game.steps_left < 3 { app.end_turn() } else { app.pass() }
    }
  }
}

test "a player whose last flake is stolen is told so, even in the last turn for salt" {
  (row, words) = each(("P.C", "Your mold has died"), ("P.C.p", "You have no flake."))
  var app = App.on_dish(0, dish_of([row]))
  app.pass()
  expect for_player(app.game).starts_with(words)

  for _ in 2..12 { app.pass() }
  expect for_player(app.game).starts_with("Your mold has died")
}
