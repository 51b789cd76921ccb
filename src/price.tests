import ./game { Game }
import ./pictures { at, dish_of }
import ./scrambles { scrambled_dish }

fn price_at(picture: [Str], column: Int) -> (Int, Int) {
  price = of_letting_go(dish_of(picture), :player, at(column, 0))
  (price.food, price.tubes)
}

test "a flake at the end of a branch costs its food and that branch" {
  expect price_at(["PppPpP"], 0) == (1, 2)
}

test "a flake that joins others costs what it cuts off" { expect price_at(["PppPpP"], 3) == (3, 3) }

test "the score only falls as far as the next richest network" {
  expect price_at(["PpPpPpP.PPP"], 2) == (1, 2)
  expect price_at(["PpP.PPP"], 0) == (0, 1)
}

test "tubes that are starving already aren't counted, even if they'd be fed" {
  expect price_at(["pPpPP"], 1) == (1, 1)
  expect price_at(["PpPpP", "p...p", "ppppp"], 2) == (1, 2)
}

test "letting go changes only that flake, and costs what was said" (seed: u32) {
  dish = scrambled_dish(seed)
  for flake in dish.flakes(:player) {
    price = of_letting_go(dish, :player, flake)
    var game = Game.new(dish)
    game.act(:let_go(flake))
    for spot, cell in dish.cells { expect (game.dish.cells[spot] == cell) == (spot != flake) }
    expect connected_food(game.dish, :player) == connected_food(dish, :player) - price.food
    expect price.food >= 0

    var held = copy dish, freed = copy game.dish
    held.starve()
    freed.starve()
    kept = held.spots_where(cell => cell == :tube(:player, 0))
    expect price.tubes == kept.count(spot => freed.cells[spot] != :tube(:player, 0))
  }
}
