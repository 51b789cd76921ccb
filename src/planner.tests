import random
import ./dish { Dish, Food, Mold }
import ./game { game_in_turn, pass_until }
import ./pictures { at, dish_of, mark_of }
import ./scrambles { penned_dish, scrambled_dish }
import ./setup
import ./trails { Trails }

fn numbered_game(number: u32) -> Game {
  dish = setup.numbered_dish(number)
  Game.new(dish, setup.oat_spots(dish, number))
}

// How a mold chooses its moves. The last two use chance, from a seed.
type Style = planning | greedy | passing | blind | erratic

// The mold plans its moves, and its rival plays in the given style. `act` fails if either makes an
// illegal move.
fn play_out(
  take game: Game,
  mold: Mold,
  rival: Style,
  seed: u32 = 0,
  last_turn: Size = turns_per_game,
) -> Game {
  var rng = random.new(seed)
  while game.turns_played < last_turn {
    style = if game.mover == mold { Style.planning } else { rival }
    match style {
      :planning => for action in choose_move(game) { game.act(action) }
      :greedy => _ = instinct.use_up_move(edit game)
      :passing => {}
      :blind => make_blind_move(edit game, edit rng)
      :erratic => make_erratic_move(edit game, edit rng)
    }

    game.end_move()
  }

  game
}

// Tries to grow on spots anywhere, or now and then to salt one.
fn make_blind_move(edit game: Game, edit rng: random.Rng) {
  for _ in 0..60 {
    spot = rng.below(area)
    action = if rng.below(40) == 0 { Action.salt(spot) } else { Action.grow(spot) }
    if game.refusal(action) is none { game.act(action) }
  }
}

// Salts one of the rival's tubes, heads for any flake or any spot, or passes.
fn make_erratic_move(edit game: Game, edit rng: random.Rng) {
  dish = game.dish
  rival_tubes = dish.spots_where(cell => cell.is_tube_of(game.mover.rival()))
  if rng.below(4) == 0 and rng.choice(rival_tubes) is some(spot) {
    if game.refusal(:salt(spot)) is none { game.act(:salt(spot)) }
    return
  }

  trails = Trails.from_body(dish, game.mover)
  goals = dish.spots_where(cell => cell is :flake(_, _)) + [rng.below(area)]
  near = goals.filter_map(goal => trails.to(goal)).filter(trail => 1 <= trail.size <= 6)
  trail = rng.choice(near) else return
  for spot in trail.first_items(3) {
    game.act(:grow(spot)) catch :out_of_tubes { return }
  }
}

test "it beats a greedy rival from either side" {
  mold = each(Mold.all)
  expect play_out(numbered_game(each(1, 2, 3)), mold, rival: :greedy).outcome() == :win(mold)
}

test "it plays a whole game against itself by the rules" {
  game = play_out(numbered_game(each(4, 5)), :player, rival: :planning)
  for mold in Mold.all { expect connected_food(game.dish, mold) > 2 }
}

test "its moves don't depend on oats that haven't been shown" {
  number = u32(each(1..=3))
  dish = setup.numbered_dish(number)
  spots = setup.oat_spots(dish, number)
  (shown, turns) = each((1, 5), (2, 8))
  var game = Game.new(dish, spots), other = Game.new(dish, spots.first_items(shown))
  for _ in 0..2 * turns {
    move = choose_move(game)
    expect choose_move(other) == move
    for action in move {
      game.act(action)
      other.act(action)
    }

    game.end_move()
    other.end_move()
  }
}

test "it takes a shortcut to free the tubes for a far flake" {
  game = Game.new(dish_of([
    "Ppppppppppp",
    "..........p",
    "Ppppppppppp",
    "...........",
    "...........",
    "...........",
    "...........",
    "5..........",
  ]))
  expect choose_move(game).has(:grow(at(0, 1)))
  expect connected_food(play_out(game, :player, rival: :greedy).dish, :player) == 7
}

// It's turn 4. All 24 tubes lead to one poor flake, and there's no salt left to cut them with.
fn stretched_game(top_row: Str) -> Game {
  var game = Game.new(dish_of([top_row, "", "PPppppppppppp", "............p", "Ppppppppppppp"]))
  for column in 0..3 {
    game.act(:salt(at(column, 10)))
    pass_until(edit game, turn: column + 2)
  }

  game
}

test "it lets go of a poor flake to reach a rich one, and leaves its tubes to wither" {
  game = stretched_game("5")
  move = choose_move(game)
  expect game.dish.supply(:player) == 0 and move is [:let_go(_)]

  var next = after(game, move)
  pass_until(edit next, turn: 5)
  expect after(next, choose_move(next)).dish.starving_tubes(:player).size == 24
  expect connected_food(play_out(game, :player, rival: :greedy).dish, :player) >= 7
}

test "it keeps its flakes when there's nothing to gain, or no time to gain it" {
  (top_row, turn) = each(("", 4), ("5", 13))
  var game = stretched_game(top_row)
  pass_until(edit game, turn)
  expect choose_move(game) == []
}

test "in the last turn, it takes every flake that's beside it" {
  game = game_in_turn(dish_of(["2PP3", ".4"]), turn: 15)
  expect connected_food(after(game, choose_move(game)).dish, :player) == 11
}

test "it has a tube on a marked spot when the oats land" {
  start = Game.new(dish_of(["PP....."]), [at(6, 0)])
  expect connected_food(play_out(start, :player, rival: :passing, last_turn: 5).dish, :player) == 7
}

test "it salts a route that can't be repaired" {
  game = game_in_turn(dish_of([".*.", "*C*", "*c*", "*C*", ".*.", "PpP"]), turn: 12)
  expect choose_move(game) == [:salt(at(1, 2))]
}

test "it passes when it's walled in, or has nothing left" {
  expect choose_move(Game.new(dish_of(each([".*.", "*P*", ".*."], ["...", "...", "..."])))) == []
}

test "it plays on with another piece when its richest is walled in" {
  dish = dish_of([".*....", "*⑤*...", ".*....", "PpP.4."])
  expect connected_food(play_out(Game.new(dish), :player, rival: :greedy).dish, :player) == 6
}

// One or two flakes of a mold in a pen of salt, perhaps with a free flake two steps away.
data Pen { first: Food, second: Food?, free: Food? }

fn dish_of_pens(pens: [Pen]) -> Dish {
  var picture: List<Text> = ["******"]
  for pen in pens {
    first = mark_of(:flake(pen.first, :player))
    second = pen.second.map(food => mark_of(:flake(food, :player))) else "*"
    free = pen.free.map(food => "{food}") else "*"
    picture.append(["*{second}{first}.{free}*", "******"])
  }

  dish_of(picture.map(row => row[..]))
}

test "however it's been cut up, it adds to its score if any piece can" (pens: [Pen; 3]) {
  var game = Game.new(dish_of_pens(pens))
  before = connected_food(game.dish, :player)
  can_gain =
    pens.any(pen => pen.free is some(food) and pen.first + (pen.second else 0) + food > before)
  move = choose_move(game)
  for action in move { game.act(action) }
  expect (connected_food(game.dish, :player) > before) == can_gain
  expect move.is_empty() == not can_gain
}

// What the computer ends with, if it starts from this dish in this turn and the player only passes.
fn final_score(dish: Dish, turn: Size) -> Int {
  ending = play_out(game_in_turn(dish, turn, :computer), :computer, rival: :passing)
  connected_food(ending.dish, :computer)
}

test "with no flake, it grows from its tubes to food" {
  expect final_score(dish_of(["3c3"]), turn: each(1, 15)) == 6
}

test "with no flake, it crawls to food that's too far for a whole trail to last" {
  expect final_score(dish_of(["c..........33"]), turn: each(1, 12)) == 6
}

// The computer's richest piece scores 4 and is walled in. These rows are below it.
fn below_a_walled_piece(rows: [Str]) -> Dish { dish_of(["****", "*❷❷*", "****"][..] + rows) }

test "it grows from another piece, though it takes two flakes to raise its score" {
  expect final_score(below_a_walled_piece(["C.33"]), turn: each(1, 13, 15)) == 7
}

test "it grows from another piece, though it takes several turns to raise its score" {
  (row, turn, food) = each(("C..2..2", 1, 5), ("C..2..2", 14, 5), ("c..2...2....2", 1, 6))
  expect final_score(below_a_walled_piece([row]), turn) == food
}

test "in the last turn, it lays the one tube that two flakes are beside" {
  dish = below_a_walled_piece(each(["C..", ".3.", "3.."], ["C.3", ".3.", "..."]))
  expect final_score(dish, turn: 15) == 7
}

test "it grows from the piece that can score most, though its richest could grow too" {
  dish = dish_of(["CCC1*", "*****", "C.55*"])
  expect final_score(dish, turn: 15) == 11
}

// Every dish that the mover could leave by growing, found by offering the rules each spot in turn.
fn every_growth(game: Game) -> List<Dish> {
  var found: List<Dish> = [game.dish]
  if game.steps_left == 0 { return found }

  for spot in 0..area {
    if game.refusal(:grow(spot)) is none { found.append(every_growth(after(game, [:grow(spot)]))) }
  }

  found
}

type Turn = Size where 1 <= it <= 15

test "it never lets its whole mold wither when it could have a flake" (seed: u32, turn: Turn) {
  var dish = penned_dish(seed, each("........**ccpP13", "........**ccCpP"))
  for _ in 0..=2 {
    game = game_in_turn(dish, turn, :computer)
    if every_growth(game).any(grown => not grown.flakes(:computer).is_empty()) {
      expect after(game, choose_move(game)).after_move().dish.body(:computer).has(true)
    }

    dish.starve()
  }
}

test "it keeps its last flake" (seed: u32, turn: Turn) {
  var dish = penned_dish(seed, "........*ccCpP135")
  for flake in dish.flakes(:computer) {
    if dish.flakes(:computer).size > 1 { dish.free_flake(flake) }
  }

  move = choose_move(game_in_turn(dish, turn, :computer))
  expect not move.any(action => action is :let_go(_))
}

test "in the last turn, no way to grow would score more than its move" (seed: u32) {
  marks = each(".........**cCCpP1235", "......*****cCC135", "..........*ccP123")
  game = game_in_turn(penned_dish(seed, marks), turn: 15, mover: :computer)
  expect every_growth(game).map(grown => connected_food(grown, :computer)).max()
    == final_score(game.dish, turn: 15)
}

// A row between walls of salt, which begins with a flake or a tube of the computer's.
data Corridor { has_flake: Bool, food: [Food?; 8] }

test "it ends with as much as any one piece had the time to gather" (
  corridors: [Corridor; 3],
  turn: Turn,
) {
  var rows: List<Text> = ["***********"], best = 4
  for corridor in corridors {
    marks = corridor.food.map(food => food.map(amount => "{amount}") else ".").join("")
    rows.append(["*{if corridor.has_flake { "C" } else { "c" }}{marks}*", "***********"])

    var flakes = corridor.food.first_items(3 * (16 - turn)).filter_map(food => food)
    if corridor.has_flake { flakes.push(1) }
    if flakes.size >= 2 { best = max(best, flakes.sum()) }
  }

  dish = below_a_walled_piece(rows.map(row => row[..]))
  expect final_score(dish, turn) == best
}

test "it plays legally against a rival that grows and salts at random" {
  number = u32(each(0..4))
  game = play_out(numbered_game(number), :computer, rival: :blind, seed: number)
  expect game.outcome() == :win(:computer)
}

test "it finishes a game on any dish, against a rival that cuts and steals" (
  number: u32,
  seed: u32,
) {
  set_time_limit(120s)
  expect play_out(numbered_game(number), :computer, :erratic, seed).outcome() is not none
}

test "it finishes a game from any mess, on either side" (seed: u32, mold: Mold) {
  set_time_limit(120s)
  expect play_out(Game.new(scrambled_dish(seed)), mold, :erratic, seed).outcome() is not none
}
