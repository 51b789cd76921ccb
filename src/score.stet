// How much food a mold has connected.
part proofs/score

import ./dish {
  Dish, Mold, has_had_oats, oats_part_and_starve_nothing, starving_never_parts_flakes,
}
import ./grid { Spot }
import ./routes { Region, are_joined, includes }

// Flakes of one mold that are joined to each other, and to no others. It may be just one flake.
pub data Network { flakes: List<Spot>, food: Int }

// The mold's flakes that a route through its body leads to from `start`, including `start`.
pub spec fn flakes_joined_to(dish: Dish, mold: Mold, start: Spot) -> [Spot] {
  dish.flakes(mold).filter(flake => are_joined(dish.body(mold), start, flake))
}

pub spec fn food_in(dish: Dish, flakes: [Spot]) -> Int {
  flakes.sum(spot => if dish.cells[spot] is :flake(food, _) { food } else { 0 })
}

// What the mold would score if the network that has this flake were its only one.
pub spec fn worth_of_network(dish: Dish, mold: Mold, flake: Spot) -> Int {
  flakes = flakes_joined_to(dish, mold, flake)
  if flakes.size >= 2 { food_in(dish, flakes) } else { 0 }
}

spec fn Network.is_around(self, dish: Dish, mold: Mold, flake: Spot) -> Bool {
  @flakes == flakes_joined_to(dish, mold, flake)
    and @food == food_in(dish, flakes_joined_to(dish, mold, flake))
}

pub fn networks(dish: Dish, mold: Mold) -> List<Network> {
  claim terminates
  claim every flake in dish.flakes(mold) {
    any network in result { network.is_around(dish, mold, flake) }
  }

  claim every network in result {
    any flake in dish.flakes(mold) { network.is_around(dish, mold, flake) }
  }

  body = dish.body(mold)
  var found = List<Network>(), left = dish.flakes(mold)
  spec var starts: [Spot] = []
  while left.first() is some(start) {
    decreases left.size
    invariant identical(left, flakes_apart_from(dish, mold, starts))
    invariant every flake in dish.flakes(mold) {
      left.has(flake) or any network in found { network.is_around(dish, mold, flake) }
    }

    invariant every network in found {
      any flake in dish.flakes(mold) { network.is_around(dish, mold, flake) }
    }

    distances = routes.distances(body, start)
    proof next_network_is_whole(dish, mold, starts, left, start, distances)
    flakes = left.filter(flake => distances[flake] is not none)
    left.retain(flake => distances[flake] is none)
    found.push(Network { flakes, food: flakes.sum(flake => dish.cells[flake].food()) })
    prove found[found.size - 1].is_around(dish, mold, start)
    spec starts = starts + [start]
  }

  found
}

// The network that scores. A flake by itself isn't connected to anything, so it doesn't count.
pub fn richest_network(dish: Dish, mold: Mold) -> Network? {
  networks(dish, mold).filter(network => network.flakes.size >= 2).max_by(network => network.food)
}

pub fn connected_food(dish: Dish, mold: Mold) -> Int {
  // No network is worth more than the score, and no food is scored that isn't in one network.
  claim every flake in dish.flakes(mold) { worth_of_network(dish, mold, flake) <= result }
  claim result == 0
    or any flake in dish.flakes(mold) { worth_of_network(dish, mold, flake) == result }

  richest_network(dish, mold)?.food else 0
}

// Whether growing all of an unbroken trail would raise the mold's score, however many steps and
// tubes that took. Only the network that it ends in can gain.
pub fn would_rise(dish: Dish, mold: Mold, trail: [Spot]) -> Bool {
  worth_with(dish, mold, trail) > connected_food(dish, mold)
}

// The trail ends on a flake that isn't the mold's, and growing it would join that to `start`.
pub spec fn adds_a_flake(dish: Dish, mold: Mold, trail: [Spot], start: Spot) -> Bool {
  trail.last() is some(end)
    and dish.cells[end] is :flake(_, owner)
    and owner != mold
    and every grown: Region {
      if includes(grown, dish.body(mold), trail) { are_joined(grown, start, end) }
    }
}

// What the network at the end of the trail would be worth, once all of that was grown.
pub fn worth_with(dish: Dish, mold: Mold, trail: [Spot]) -> Int {
  // A trail that brings a network another flake makes it worth more.
  claim every flake in dish.flakes(mold) {
    if adds_a_flake(dish, mold, trail, flake) { result > worth_of_network(dish, mold, flake) }
  }

  end = trail.last() else return 0
  var grown = dish.body(mold)
  for spot in trail { grown[spot] = true }

  distances = routes.distances(grown, end)
  flakes =
    dish.spots_where(cell => cell is :flake(_, _)).filter(flake => distances[flake] is not none)
  prove includes(grown, dish.body(mold), trail)
  prove every flake in dish.flakes(mold) {
    if adds_a_flake(dish, mold, trail, flake) {
      flakes.size >= 2 and food_in(dish, flakes) > worth_of_network(dish, mold, flake)
    }
  } by {
    another_flake_adds_food(dish, mold, grown, flake, end, flakes)
  }

  if flakes.size >= 2 { flakes.sum(flake => dish.cells[flake].food()) } else { 0 }
}

// Whether this is the top flake of the mold's main piece. The lower of two spots' numbers is the
// one that's higher in the dish, or else farther left.
pub spec fn is_main_flake(dish: Dish, mold: Mold, main: Spot) -> Bool {
  best = worth_of_network(dish, mold, main)
  dish.flakes(mold).has(main) and every flake in dish.flakes(mold) {
    worth = worth_of_network(dish, mold, flake)
    lead = if best == 0 and worth == 0 {
      dish.cells[main].food() - dish.cells[flake].food()
    } else {
      best - worth
    }

    lead > 0 or (lead == 0 and main <= flake)
  }
}

// The top flake of the mold's main piece, which is the network that scores, or else the piece with
// the richest flake.
pub fn main_flake(dish: Dish, mold: Mold) -> Spot? {
  claim (result is none) == dish.flakes(mold).is_empty()
  claim if result is some(flake) { is_main_flake(dish, mold, flake) }

  pieces = networks(dish, mold)
  prove every flake in dish.flakes(mold) { has_a_top_flake(dish, mold, flake) } by {
    first_flake_is_on_top(dish, mold, flake)
  }

  main = try pieces.max_by(piece => (piece.flakes.size >= 2, piece.food, -piece.flakes[0]))
  main.flakes[0]
}

// However much withers, a starving never costs a mold any of its score.
pub proof fn starving_keeps_the_score(dish: Dish, starved: Dish, mold: Mold) {
  require every spot: Spot { starved.cells[spot] == dish.cell_after_starving(spot) }
  claim if connected_food(dish, mold) returns before
      and connected_food(starved, mold) returns after {
    after == before
  }

  sorted_spots_are_the_same(dish.flakes(mold), starved.flakes(mold))
  prove every flake in dish.flakes(mold) {
    worth_of_network(starved, mold, flake) == worth_of_network(dish, mold, flake)
  } by {
    starving_keeps_a_network(dish, starved, mold, flake)
  }
}

// Wherever oats land, they never cost a mold any of its score.
pub proof fn oats_never_lower_a_score(dish: Dish, landed: Dish, mold: Mold) {
  require has_had_oats(dish, landed)
  claim if connected_food(dish, mold) returns before
      and connected_food(landed, mold) returns after {
    after >= before
  }

  prove every flake in dish.flakes(mold) {
    landed.flakes(mold).has(flake)
      and worth_of_network(landed, mold, flake) >= worth_of_network(dish, mold, flake)
  } by {
    oats_part_and_starve_nothing(dish, landed, mold)
    more_flakes_have_more_food(
      dish,
      landed,
      flakes_joined_to(dish, mold, flake),
      flakes_joined_to(landed, mold, flake),
    )
  }
}
