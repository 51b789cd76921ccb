import ./dish { Mold }
import ./pictures { at, dish_of, picture_of }
import ./pieces { main_flake }
import ./score
import ./scrambles { patch_dish, playable_dish, random_choices, scrambled_dish }

fn app_of(picture: [Str], cursor: Spot) -> App {
  App { dish_number: 0, game: Game.new(dish_of(picture)), cursor }
}

test "growing goes as far toward the cursor as the move allows" {
  var app = app_of(["P....2"], at(5, 0))
  app.grow()
  expect picture_of(app.game.dish, 6, 1) == ["Pppp.2"] and app.complaint == "Your move is used up."

  app.grow()
  expect app.complaint == "Your move is used up."

  app.end_turn()
  app.grow()
  expect picture_of(app.game.dish, 6, 1) == ["Ppppp②"] and app.game.steps_left == 1
  expect app.complaint == ""
}

test "growing stops when the tubes run out, and says why at once and at the next try" {
  var app = app_of(["Ppppppppp.2..", "pppppppp", "ppppppp"], at(12, 0))
  app.grow()
  expect picture_of(app.game.dish, 13, 1) == ["Pppppppppp②.."]
  expect app.game.steps_left == 1 and app.complaint == "You're out of tubes."

  app.grow()
  expect app.complaint.starts_with("You're out of tubes.")
}

test "growing only stops short when the move or the supply runs out, and says so" (seed: u32) {
  start = Game.new(scrambled_dish(seed))
  for cursor in 0..grid.area {
    var app = App { dish_number: 0, game: start, cursor }
    trail = app.trail() else []
    app.grow()

    steps = 3 - app.game.steps_left
    for step, spot in trail {
      expect (app.game.dish.cells[spot].owner() == :player) == (step < steps)
    }

    if steps < min(trail.size, 3) {
      expect app.game.refusal(:grow(trail[steps])) == :out_of_tubes
    }

    complaint = app.complaint
    if steps < trail.size {
      app.grow()
      expect complaint != "" and app.complaint == complaint
    } else if steps > 0 {
      expect complaint == ""
    }
  }
}

test "growing at a spot that can't be grown on changes nothing" {
  var app = app_of(["P.*c"], each(at(0, 0), at(2, 0), at(3, 0)))
  before = app.game
  app.grow()
  expect app.game == before and app.complaint != ""
}

test "a trail to another piece is laid from the main piece, and crosses a third for free" {
  var app = app_of(["Pp..pp..PP"], at(each(0, 1), 0))
  expect app.trail() == [at(7, 0), at(6, 0), at(3, 0), at(2, 0)]

  app.grow()
  expect picture_of(app.game.dish, 10, 1) == ["Pp.pppppPP"]

  app.end_turn()
  app.grow()
  expect picture_of(app.game.dish, 10, 1) == ["PpppppppPP"]
}

test "a rejoining by way of a third piece doesn't stop where the next press would go on" {
  var app = app_of(["...P2p", "...p*p", "PP.p.p", "p*****", "ppppppppp", "pppppppp"], at(5, 1))
  app.grow()
  stopped = app.game
  app.grow()
  expect app.game == stopped
}

test "once part of a trail to a piece is grown, the trail is the rest of it" (seed: u32) {
  start = Game.new(patch_dish(random_choices(seed, 13 * 13), "PP2*....", columns: 13))
  for cursor in start.dish.spots_where(cell => cell.owner() == :player) {
    var app = App { dish_number: 0, game: start, cursor }
    trail = app.trail() else continue
    app.grow()
    expect app.trail() is some(rest) and rest == trail[3 - app.game.steps_left..]
  }
}

test "every spot of a piece has the same trail" (seed: u32) {
  start = Game.new(scrambled_dish(seed))
  body = start.dish.spots_where(cell => cell.owner() == :player)
  found = body.map(cursor => App { dish_number: 0, game: start, cursor }.trail())
  for i, spot in body {
    for j, other in body {
      if grid.steps_between(spot, other) == 1 { expect found[i] == found[j] }
    }
  }
}

test "a trail raises the score if the main piece is as near the flake, or else is the nearest's" (
  seed: u32,
) {
  dish = playable_dish(seed)
  from_main = Trails.new(dish, :player, [main_flake(dish, :player) else panic("it has a flake")])
  from_body = Trails.from_body(dish, :player)
  for cursor in dish.spots_where(cell => cell.owner() != :player) {
    trail = App { dish_number: 0, game: Game.new(dish), cursor }.trail()
    if dish.cells[cursor] is :flake(_, _)
        and from_body.to(cursor) is some(nearest)
        and from_main.to(cursor)?.size == nearest.size {
      expect trail is some(spots) and spots.size == nearest.size and spots.last() == cursor
      expect score.would_rise(dish, :player, trail else [])
    } else {
      expect trail == from_body.to(cursor)
    }
  }
}

test "of two equal trails that both raise the score, Space takes the one that raises it more" {
  (before, after) = each(("PP..2..PPP", "PP..②ppPPP"), (".P5.2..PPP", ".P⑤p②..PPP"))
  var app = app_of([before], at(4, 0))
  app.grow()
  expect picture_of(app.game.dish, 10, 1) == [after]
}

test "a piece with no flake can be rejoined, by way of a free flake" {
  var app = app_of(["P2p"], at(2, 0))
  app.grow()
  expect picture_of(app.game.dish, 3, 1) == ["P②p"]
}

test "a piece that's walled off can't be rejoined" {
  var app = app_of(["....*.", "PP.*P*", "....c."], at(4, 1))
  before = app.game
  app.grow()
  expect app.game == before and app.complaint == "You can't get there."
}

test "with no flake, there's nothing to rejoin a piece to" {
  var app = app_of(["pp.p"], at(each(0, 3), 0))
  before = app.game
  app.grow()
  expect app.game == before and app.complaint.starts_with("You're already there.")
}

test "undo takes back this turn's actions, and no others" {
  var app = app_of(["P...."], at(1, 0))
  start = app.game
  app.drop_salt()
  app.undo()
  expect app.game == start

  app.grow()
  app.end_turn()
  next_turn = app.game
  app.undo()
  expect app.game == next_turn and app.complaint == "There's nothing to undo in this turn."
}

test "undo takes back a tube, a taken flake and a stolen one, one at a time" {
  var app = app_of(["P.4C"], at(0, 0))
  var earlier = List<Game>()
  for _ in 0..3 {
    earlier.push(app.game)
    app.move_cursor(:right)
    app.grow()
  }

  expect picture_of(app.game.dish, 4, 1) == ["Pp④P"]
  for picture in ["Pp④C", "Pp4C", "P.4C"] {
    app.undo()
    expect picture_of(app.game.dish, 4, 1) == [picture] and earlier.pop() == app.game
  }

  expect not app.is_mid_game()
}

test "one undo takes back all the steps of one growing" {
  var app = app_of(["P.4C"], at(3, 0))
  start = app
  app.grow()
  expect picture_of(app.game.dish, 4, 1) == ["Pp④P"]

  app.undo()
  expect app == start
}

test "undoing salt gives back the grain, and either mold's tube with the hunger that it had" {
  (mold, spot) = each((Mold.player, at(1, 0)), (Mold.computer, at(3, 0)))
  var app = app_of(["Pp*cC"], spot)
  app.pass()
  app.pass()
  start = app
  app.drop_salt()
  expect app.game.dish.supply(mold) == 24 and app.game.grains_left(:player) == 2

  app.undo()
  expect app == start and app.game.dish.cells[spot] == :tube(mold, 2)
  expect app.game.dish.supply(mold) == 23 and app.game.grains_left(:player) == 3
}

test "a key that's refused leaves nothing to undo" {
  var app = app_of(["P."], at(1, 0))
  start = app
  app.grow()
  app.drop_salt()
  app.grow()
  app.undo()
  expect app == start
}

test "once a move is all undone, it's as if it hadn't been made" {
  var app = app_of(["P."], at(1, 0))
  app.grow()
  app.undo()
  app.end_turn()
  expect app.game.turns_played == 0

  app.pass()
  expect app.game.turns_played == 1
}

type Place = Int where 0 <= it < 4
type Input = grow(Place, Place) | let_go(Place, Place) | salt(Place, Place) | undo | end_turn

test "whatever is tried, undo agrees with a plain stack of this turn's games" (
  inputs: [Input; 40],
) {
  var app = app_of(["Pp.2", "pC.c", "3.cC", "Cpc."], at(0, 0)), earlier = List<Game>()
  for input in inputs {
    before = app.game
    match input {
      :grow(column, row) | :let_go(column, row) | :salt(column, row) => {
        app.cursor = at(column, row)
        trail = app.trail() else []
        match input {
          :grow(_, _) => app.grow()
          :let_go(_, _) => app.let_go()
          else => app.drop_salt()
        }

        is_partway = input is :grow(_, _) and before.steps_left - app.game.steps_left < trail.size
        expect (app.game == before or is_partway) == (app.complaint != "")
        if app.game != before { earlier.push(before) }
      }
      :undo => {
        app.undo()
        expect app.game == (earlier.pop() else before)
      }
      :end_turn => {
        app.end_turn()
        expect (app.game == before) == earlier.is_empty()
        earlier.clear()
      }
    }
  }
}

test "the computer replies, and then both molds starve" {
  var app = app_of(["Pp...C.2"], at(0, 0))
  app.pass()
  expect picture_of(app.game.dish, 8, 1) == ["Pp...Cc❷"]
  expect app.game.dish.cells[at(1, 0)] == :tube(:player, 1) and app.game.mover == :player
}

test "Enter doesn't pass, and p doesn't end a move that's begun" {
  var app = app_of(["P."], at(1, 0))
  app.end_turn()
  app.grow()
  app.pass()
  expect app.game.turns_played == 0
}

test "the cursor stays in the dish" {
  var app = App.new(1)
  direction = each(Direction.all)
  for _ in 0..30 { app.move_cursor(direction) }
  expect app.game.dish.cells[app.cursor] is not :glass
}
