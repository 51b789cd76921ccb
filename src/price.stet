// What letting go of a flake would cost its owner.
import ./dish { Dish, Mold }
import ./game { Game }
import ./grid { Spot, area }
import ./score { connected_food }

// How much the score would fall, and how many tubes that are fed now would starve.
pub data Price { food: Int, tubes: Size }

pub fn of_letting_go(dish: Dish, mold: Mold, flake: Spot) -> Price {
  require dish.cells[flake].is_flake_of(mold)

  var freed = copy dish
  freed.free_flake(flake)
  Price {
    food: connected_food(dish, mold) - connected_food(freed, mold),
    tubes: starved_count(dish, freed, mold),
  }
}

fn starved_count(before: Dish, after: Dish, mold: Mold) -> Size {
  claim result == range_list(0, area).count(spot => is_starved(before, after, mold, spot))

  fed = before.fed_region(mold)
  still_fed = after.fed_region(mold)
  var count = 0
  for spot in 0..area {
    invariant count == range_list(0, spot).count(s => is_starved(before, after, mold, s))

    if before.cells[spot].is_tube_of(mold) and fed[spot] and not still_fed[spot] { count += 1 }
  }

  count
}

// Whenever the rules let a mold let go, it pays just the price that it was shown.
pub proof fn letting_go_costs_its_price(game: Game, flake: Spot) {
  require game.dish.cells[flake].is_flake_of(game.mover)

  spec mold = game.mover
  claim if game.after_action(:let_go(flake)) is some(next)
      and of_letting_go(game.dish, mold, flake) returns price {
    connected_food(next.dish, mold) == connected_food(game.dish, mold) - price.food
      and price.tubes
        == range_list(0, area).count(spot => is_starved(game.dish, next.dish, mold, spot))
  }
}

spec fn is_starved(before: Dish, after: Dish, mold: Mold, spot: Spot) -> Bool {
  before.cells[spot].is_tube_of(mold) and before.feeds(mold, spot) and not after.feeds(mold, spot)
}
