// How much food a mold has connected.
part proofs/score

import ./dish {
  Dish, Mold, has_had_oats, oats_part_and_starve_nothing, starving_never_parts_flakes,
}
import ./grid { Spot }
import ./pieces { Network, flakes_joined_to, food_in, networks, worth_of_network }
import ./routes { Region, are_joined, includes }

// The network that scores. A flake by itself isn't connected to anything, so it doesn't count.
fn richest_network(dish: Dish, mold: Mold) -> Network? {
  networks(dish, mold).filter(network => network.flakes.size >= 2).max_by(network => network.food)
}

pub fn connected_food(dish: Dish, mold: Mold) -> Int {
  // No network is worth more than the score, and no food is scored that isn't in one network.
  claim every flake in dish.flakes(mold) { worth_of_network(dish, mold, flake) <= result }
  claim result == 0
    or any flake in dish.flakes(mold) { worth_of_network(dish, mold, flake) == result }

  richest_network(dish, mold)?.food else 0
}

// Whether growing all of an unbroken trail would raise the mold's score, however many steps and
// tubes that took. Only the network that it ends in can gain.
pub fn would_rise(dish: Dish, mold: Mold, trail: [Spot]) -> Bool {
  worth_with(dish, mold, trail) > connected_food(dish, mold)
}

// The trail ends on a flake that isn't the mold's, and growing it would join that to `start`.
pub spec fn adds_a_flake(dish: Dish, mold: Mold, trail: [Spot], start: Spot) -> Bool {
  trail.last() is some(end)
    and dish.cells[end] is :flake(_, owner)
    and owner != mold
    and every grown: Region {
      if includes(grown, dish.body(mold), trail) { are_joined(grown, start, end) }
    }
}

// What the network at the end of the trail would be worth, once all of that was grown.
pub fn worth_with(dish: Dish, mold: Mold, trail: [Spot]) -> Int {
  // A trail that brings a network another flake makes it worth more.
  claim every flake in dish.flakes(mold) {
    if adds_a_flake(dish, mold, trail, flake) { result > worth_of_network(dish, mold, flake) }
  }

  end = trail.last() else return 0
  var grown = dish.body(mold)
  for spot in trail { grown[spot] = true }

  distances = routes.distances(grown, end)
  flakes =
    dish.spots_where(cell => cell is :flake(_, _)).filter(flake => distances[flake] is not none)
  prove includes(grown, dish.body(mold), trail)
  prove every flake in dish.flakes(mold) {
    if adds_a_flake(dish, mold, trail, flake) {
      flakes.size >= 2 and food_in(dish, flakes) > worth_of_network(dish, mold, flake)
    }
  } by {
    another_flake_adds_food(dish, mold, grown, flake, end, flakes)
  }

  if flakes.size >= 2 { flakes.sum(flake => dish.cells[flake].food()) } else { 0 }
}

// However much withers, a starving never costs a mold any of its score.
pub proof fn starving_keeps_the_score(dish: Dish, starved: Dish, mold: Mold) {
  require every spot: Spot { starved.cells[spot] == dish.cell_after_starving(spot) }
  claim if connected_food(dish, mold) returns before
      and connected_food(starved, mold) returns after {
    after == before
  }

  sorted_spots_are_the_same(dish.flakes(mold), starved.flakes(mold))
  prove every flake in dish.flakes(mold) {
    worth_of_network(starved, mold, flake) == worth_of_network(dish, mold, flake)
  } by {
    starving_keeps_a_network(dish, starved, mold, flake)
  }
}

// Wherever oats land, they never cost a mold any of its score.
pub proof fn oats_never_lower_a_score(dish: Dish, landed: Dish, mold: Mold) {
  require has_had_oats(dish, landed)
  claim if connected_food(dish, mold) returns before
      and connected_food(landed, mold) returns after {
    after >= before
  }

  prove every flake in dish.flakes(mold) {
    landed.flakes(mold).has(flake)
      and worth_of_network(landed, mold, flake) >= worth_of_network(dish, mold, flake)
  } by {
    oats_part_and_starve_nothing(dish, landed, mold)
    more_flakes_have_more_food(
      dish,
      landed,
      flakes_joined_to(dish, mold, flake),
      flakes_joined_to(landed, mold, flake),
    )
  }
}
