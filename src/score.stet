// How much food a mold has connected.
import ./dish { Dish, Mold }
import ./grid { Spot }
import ./routes

// Flakes of one mold that are joined to each other, and to no others. It may be just one flake.
pub data Network { flakes: List<Spot>, food: Int }

pub fn networks(dish: Dish, mold: Mold) -> List<Network> {
  body = dish.body(mold)
  var found = List<Network>(), left = dish.flakes(mold)
  while left.first() is some(start) {
    distances = routes.distances(body, start)
    flakes = left.filter(flake => distances[flake] is not none)
    left.retain(flake => distances[flake] is none)
    found.push(Network { flakes, food: flakes.sum(flake => dish.cells[flake].food()) })
  }

  found
}

// The network that scores. A flake by itself isn't connected to anything, so it doesn't count.
pub fn richest_network(dish: Dish, mold: Mold) -> Network? {
  networks(dish, mold).filter(network => network.flakes.size >= 2).max_by(network => network.food)
}

pub fn connected_food(dish: Dish, mold: Mold) -> Int { richest_network(dish, mold)?.food else 0 }
