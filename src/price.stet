// What letting go of a flake would cost its owner.
import ./dish { Dish, Mold }
import ./grid { Spot }
import ./score { connected_food }

// How much the score would fall, and how many tubes that are fed now would starve.
pub data Price { food: Int, tubes: Size }

pub fn of_letting_go(dish: Dish, mold: Mold, flake: Spot) -> Price {
  require dish.cells[flake].is_flake_of(mold)

  var freed = copy dish
  freed.free_flake(flake)
  fed = dish.fed_region(mold)
  Price {
    food: connected_food(dish, mold) - connected_food(freed, mold),
    tubes: freed.starving_tubes(mold).count(spot => fed[spot]),
  }
}
