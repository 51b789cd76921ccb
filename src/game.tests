import random
import ./grid { area }
import ./pictures { at, dish_of, picture_of }
import ./scrambles { scrambled_dish }

fn game_of(picture: [Str]) -> Game { Game.new(dish_of(picture)) }

// Tests get to a turn in one of these two ways. In this one no time has passed, so the dish is just
// as it's given.
pub fn game_in_turn(dish: Dish, turn: Size, mover: Mold = :player) -> Game {
  Game { ..Game.new(dish), turns_played: turn - 1, mover }
}

// In this one both molds pass, so tubes starve and oats land on the way. Turn 16 is the end.
pub fn pass_until(edit game: Game, turn: Size, mover: Mold = :player) {
  while (game.turns_played, game.mover) != (turn - 1, mover) { game.end_move() }
}

test "a move is three steps, and a step onto a flake uses no tube" {
  var game = game_of(["P..2."])
  for column in 1..=3 { game.act(:grow(at(column, 0))) }
  expect picture_of(game.dish, 5, 1) == ["Ppp②."] and game.dish.supply(:player) == 22
  expect game.act(:grow(at(4, 0))) fails :move_used_up
}

test "a mold grows only from its own body, onto agar or an open flake" {
  var game = game_of(["*Pc.", ".p..", ".Cc."])
  expect game.act(:grow(at(0, 0))) fails :occupied
  expect game.act(:grow(at(2, 0))) fails :occupied
  expect game.act(:grow(at(1, 1))) fails :occupied
  expect game.act(:grow(0)) fails :occupied
  expect game.act(:grow(at(1, 0))) fails :flake_held
  expect game.act(:grow(at(1, 2))) fails :flake_held
  expect game.act(:grow(at(3, 0))) fails :out_of_reach
  expect game.act(:grow(at(0, 2))) fails :out_of_reach
}

test "a flake that salt has cut off can be taken" {
  var game = game_of(["PpCcC"])
  game.act(:salt(at(3, 0)))
  pass_until(edit game, turn: 2)
  game.act(:grow(at(2, 0)))
  expect picture_of(game.dish, 5, 1) == ["PpP*C"]
}

test "with no tubes left, a mold can still take a flake" {
  var game = game_of(["Ppppppppp2", "pppppppp..", "pppppppp.."])
  expect game.act(:grow(at(8, 1))) fails :out_of_tubes
  game.act(:grow(at(9, 0)))
}

test "letting go takes one step and no tube, and mixes with growing in any order" {
  var game = game_of(["Pp3.."])
  game.act(:grow(at(2, 0)))
  game.act(:let_go(at(2, 0)))
  expect picture_of(game.dish, 5, 1) == ["Pp3.."] and game.dish.supply(:player) == 23
  expect game.act(:grow(at(3, 0))) fails :out_of_reach

  game.act(:grow(at(1, 1)))
  expect game.act(:let_go(at(0, 0))) fails :move_used_up
}

test "a mold may let go of any flake of its own, even the last, and of nothing else" {
  var game = game_of(["Pp.*2Cc.C"])
  for spot in [0] + List.filled_by(8, column => at(column + 1, 0)) {
    expect game.act(:let_go(spot)) fails :not_own_flake
  }

  game.act(:let_go(at(0, 0)))
  expect picture_of(game.dish, 9, 1) == ["1p.*2Cc.C"]
}

test "either mold may take a flake that's been let go, though a tube is still beside it" {
  var game = game_of(["PpPcC"])
  game.act(:let_go(at(2, 0)))
  if each(false, true) { game.end_move() }
  game.act(:grow(at(2, 0)))
  expect game.dish.cells[at(2, 0)] == :flake(1, game.mover)
}

test "a flake that's let go carries no route, and its tubes come back no sooner than usual" {
  var game = game_of(["PpPpP"])
  game.act(:let_go(at(2, 0)))
  expect connected_food(game.dish, :player) == 0

  pass_until(edit game, turn: 3)
  expect picture_of(game.dish, 5, 1) == ["Pp1pP"] and game.dish.supply(:player) == 22

  pass_until(edit game, turn: 4)
  expect picture_of(game.dish, 5, 1) == ["P.1.P"] and game.dish.supply(:player) == 24
}

test "salt takes a whole move, and can't go on a flake, salt or the glass" {
  var game = game_of(["P.*2."])
  expect game.act(:salt(each(at(0, 0), at(2, 0), at(3, 0), 0))) fails :cannot_salt

  game.act(:grow(at(1, 0)))
  expect game.act(:salt(at(4, 0))) fails :already_growing

  pass_until(edit game, turn: 2)
  game.act(:salt(at(4, 0)))
  expect game.act(:grow(at(0, 1))) fails :move_used_up
}

test "each mold has three grains of salt" {
  var game = game_of([])
  for column in 0..3 {
    game.act(:salt(at(column, 0)))
    pass_until(edit game, turn: column + 2)
  }

  expect game.act(:salt(at(3, 0))) fails :out_of_salt and game.grains_left(:computer) == 3
}

test "the last three turns are too dry for salt" {
  var game = game_of([])
  pass_until(edit game, turn: 12)
  game.act(:salt(at(0, 0)))
  pass_until(edit game, turn: 13)
  expect game.act(:salt(at(1, 0))) fails :too_dry
}

test "nothing starves until both molds have moved" {
  var game = game_of(["Pp.cC"])
  game.end_move()
  expect game.dish == dish_of(["Pp.cC"]) and game.mover == :computer

  game.end_move()
  expect game.dish.cells[at(1, 0)] == :tube(:player, 1)
  expect game.dish.cells[at(3, 0)] == :tube(:computer, 1)
}

test "either mold's new tube withers in its third unfed turn, counting the one it's laid in" {
  (mold, spot) = each((Mold.player, at(1, 0)), (Mold.computer, at(3, 0)))
  var game = game_of(["P...C"])
  turn = each(1..=13)
  pass_until(edit game, turn, mold)
  game.act(:grow(spot))
  pass_until(edit game, turn + 2, mold)
  expect game.dish.cells[spot] == :tube(mold, 2) and game.dish.supply(mold) == 23

  pass_until(edit game, turn + 3)
  expect game.dish.cells[spot] == :agar and game.dish.supply(mold) == 24
}

test "a mold can just reach a flake nine steps away" {
  var game = game_of(["P........1"])
  for column in 1..=9 {
    game.act(:grow(at(column, 0)))
    if column % 3 == 0 { pass_until(edit game, turn: column / 3 + 1) }
  }

  pass_until(edit game, turn: 9)
  expect picture_of(game.dish, 10, 1) == ["PppppppppP"]
}

test "after 15 turns, the mold with more food connected wins" {
  (picture, outcome) = each(
    ("PpPpP.CcC", Outcome.win(:player)),
    ("PpP.CcCcC", Outcome.win(:computer)),
    ("PpP.P.CcC", Outcome.draw),
  )
  var game = game_of([picture])
  pass_until(edit game, turn: 15)
  expect game.outcome() is none

  pass_until(edit game, turn: 16)
  expect game.outcome() == outcome
  expect game.act(:grow(at(0, 1))) fails :game_over
}

test "oats land in pairs after turns 5, 8 and 11, just where they were shown" {
  spots: List<Spot> = [at(0, 0), at(2, 0), at(4, 0)]
  var game = Game.new(dish_of([]), spots), landed = List<Spot>()
  for round, (turns, turn) in [(5, 5), (3, 8), (3, 11)] {
    pair: [Spot; 2] = [spots[round], 360 - spots[round]]
    for _ in 0..2 * turns {
      expect game.next_oats() == Landing { turn, spots: pair }
      expect game.dish.spots_where(cell => cell is :flake(_, _)) == landed.sorted()
      game.end_move()
    }

    landed.extend(pair)
    expect game.dish.spots_where(cell => cell == :flake(5, none)) == landed.sorted()
  }

  expect game.next_oats() is none
}

test "oats on either mold's tube, fed or not, are its flake, and the tube goes back" {
  (mold, column) = each((Mold.player, 1), (Mold.computer, 5))
  var game = Game.new(dish_of([each("P.P.C.C", "P.....C")]), [at(column, 0)])
  pass_until(edit game, turn: each(4, 5), mover: mold)
  game.act(:grow(at(column, 0)))
  pass_until(edit game, turn: 6)
  expect game.dish.cells[at(column, 0)] == :flake(5, mold) and game.dish.supply(mold) == 24
}

test "oats on a tube that has just withered are free, and the tube comes back once" {
  var game = Game.new(dish_of(["P."]), [at(1, 0)])
  pass_until(edit game, turn: 3)
  game.act(:grow(at(1, 0)))
  pass_until(edit game, turn: 6)
  expect picture_of(game.dish, 2, 1) == ["P5"] and game.dish.supply(:player) == 24
}

test "oats on salt are lost, and the other of the pair still lands" {
  var game = Game.new(dish_of(["*"]), [each(at(0, 0), opposite(at(0, 0)))])
  pass_until(edit game, turn: 6)
  expect game.dish.cells[at(0, 0)] == :salt
  expect game.dish.spots_where(cell => cell == :flake(5, none)) == [opposite(at(0, 0))]
}

test "oats never lower a score, part two flakes, starve a fed tube or lose one" (seed: u32) {
  before = scrambled_dish(seed)
  for spot in before.spots_where(cell => cell is :tube(_, _)) + [random.new(seed).below(area)] {
    var after = copy before
    after.land_oats(spot)
    for mold in Mold.all {
      expect connected_food(after, mold) >= connected_food(before, mold)
      expect after.body(mold) == before.body(mold)
      expect after.starving_tubes(mold).all(tube => before.starving_tubes(mold).has(tube))
      expect after.cells.count(cell => cell.is_tube_of(mold)) + after.supply(mold) == 24
    }
  }
}

type Step = Int where 0 <= it < 6
type Input = grow(Step, Step) | let_go(Step, Step) | salt(Step, Step) | end_move

test "whatever is tried, no tube is lost and a refusal changes nothing" (inputs: List<Input>) {
  picture = ["PppP.2", "p..p..", "pppp.1", "3.cccc", "..c..c", "1.CccC"]
  var game = Game.new(dish_of(picture), [at(1, 0), at(4, 5), at(1, 1)])
  for input in inputs {
    before = game
    match input {
      :end_move => if not game.is_over() { game.end_move() }
      :grow(column, row) => game.act(:grow(at(column, row))) catch _ { expect game == before }
      :let_go(column, row) => game.act(:let_go(at(column, row))) catch _ { expect game == before }
      :salt(column, row) => game.act(:salt(at(column, row))) catch _ { expect game == before }
    }

    for mold in Mold.all {
      expect game.dish.cells.count(cell => cell.is_tube_of(mold)) + game.dish.supply(mold) == 24
    }
  }
}
