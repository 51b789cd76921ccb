import ./pictures { at, dish_of, picture_of }
import ./scrambles { scrambled_dish }

fn app_of(picture: [Str], cursor: Spot) -> App {
  App { dish_number: 0, game: Game.new(dish_of(picture)), cursor }
}

test "growing goes as far toward the cursor as the move allows" {
  var app = app_of(["P....2"], at(5, 0))
  app.grow()
  expect picture_of(app.game.dish, 6, 1) == ["Pppp.2"] and app.complaint == ""

  app.grow()
  expect app.complaint == "Your move is used up."

  app.end_turn()
  app.grow()
  expect picture_of(app.game.dish, 6, 1) == ["PppppP"] and app.game.steps_left == 1
}

test "growing stops when the tubes run out, and says why at the next try" {
  var app = app_of(["Ppppppppp.2..", "pppppppp", "ppppppp"], at(12, 0))
  app.grow()
  expect picture_of(app.game.dish, 13, 1) == ["PpppppppppP.."]
  expect app.game.steps_left == 1 and app.complaint == ""

  app.grow()
  expect app.complaint.starts_with("You're out of tubes.")
}

test "growing only stops short when the move or the supply runs out" (seed: u32) {
  start = Game.new(scrambled_dish(seed))
  for cursor in 0..grid.area {
    var app = App { dish_number: 0, game: start, cursor }
    trail = app.trail() else []
    app.grow()

    steps = 3 - app.game.steps_left
    for step, spot in trail {
      expect (app.game.dish.cells[spot].owner() == :player) == (step < steps)
    }

    if steps < min(trail.size, 3) {
      expect app.game.refusal(:grow(trail[steps])) == :out_of_tubes
    }
  }
}

test "growing at a spot that can't be grown on changes nothing" {
  var app = app_of(["P.*c"], each(at(0, 0), at(2, 0), at(3, 0)))
  before = app.game
  app.grow()
  expect app.game == before and app.complaint != ""
}

test "undo takes back this turn's actions, and no others" {
  var app = app_of(["P...."], at(1, 0))
  start = app.game
  app.drop_salt()
  app.undo()
  expect app.game == start

  app.grow()
  app.end_turn()
  next_turn = app.game
  app.undo()
  expect app.game == next_turn and app.complaint == "There's nothing to undo in this turn."
}

test "the computer replies, and then both molds starve" {
  var app = app_of(["Pp...C.2"], at(0, 0))
  app.pass()
  expect picture_of(app.game.dish, 8, 1) == ["Pp...CcC"]
  expect app.game.dish.cells[at(1, 0)] == :tube(:player, 1) and app.game.mover == :player
}

test "Enter doesn't pass, and p doesn't end a move that's begun" {
  var app = app_of(["P."], at(1, 0))
  app.end_turn()
  app.grow()
  app.pass()
  expect app.game.turns_played == 0
}

test "the cursor stays in the dish" {
  var app = App.new(1)
  direction = each(Direction.all)
  for _ in 0..30 { app.move_cursor(direction) }
  expect app.game.dish.cells[app.cursor] is not :glass
}
