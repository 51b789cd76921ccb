// Why `networks` finds each network whole, and why `main_flake` can let a network's first flake
// stand for all of it.
part of pieces

// The flakes that `networks` has left are those that aren't joined to any earlier start. A flake
// that's joined to one of them can't have been taken already.
spec fn flakes_apart_from(dish: Dish, mold: Mold, starts: [Spot]) -> [Spot] {
  dish.flakes(mold).filter(flake => is_apart_from(dish.body(mold), starts, flake))
}

spec fn is_apart_from(body: routes.Region, starts: [Spot], spot: Spot) -> Bool {
  every start in starts { not are_joined(body, start, spot) }
}

proof fn filters_combine(
  spots: [Spot],
  first: fn(Spot) -> Bool,
  second: fn(Spot) -> Bool,
  both: fn(Spot) -> Bool,
) {
  require every spot in spots { both(spot) == (first(spot) and second(spot)) }
  claim identical(spots.filter(first).filter(second), spots.filter(both))
}

proof fn joined_spots_stay_apart(body: routes.Region, starts: [Spot], spot: Spot, other: Spot) {
  require is_apart_from(body, starts, spot), are_joined(body, spot, other)
  claim is_apart_from(body, starts, other)

  routes.joined_spots_reach_the_same(body, spot, other, spot)
}

proof fn joined_flakes_share_a_network(dish: Dish, mold: Mold, first: Spot, second: Spot) {
  require are_joined(dish.body(mold), first, second)
  claim identical(flakes_joined_to(dish, mold, second), flakes_joined_to(dish, mold, first))

  body = dish.body(mold)
  prove every other: Spot {
    are_joined(body, first, other) == are_joined(body, second, other)
  } by {
    routes.joined_spots_reach_the_same(body, first, second, other)
  }

  filter_same(
    dish.flakes(mold),
    flake => are_joined(body, first, flake),
    flake => are_joined(body, second, flake),
  )
}

proof fn next_network_is_whole(
  dish: Dish,
  mold: Mold,
  starts: [Spot],
  left: [Spot],
  start: Spot,
  distances: routes.Distances,
) {
  require identical(left, flakes_apart_from(dish, mold, starts)), left.has(start)
  require every spot: Spot {
    (distances[spot] is not none) == are_joined(dish.body(mold), start, spot)
  }

  claim identical(
    left.filter(flake => distances[flake] is not none),
    flakes_joined_to(dish, mold, start),
  )
  claim identical(
    left.filter(flake => distances[flake] is none),
    flakes_apart_from(dish, mold, starts + [start]),
  )
  claim every flake: Spot {
    if distances[flake] is not none {
      identical(flakes_joined_to(dish, mold, flake), flakes_joined_to(dish, mold, start))
    }
  } by {
    joined_flakes_share_a_network(dish, mold, start, flake)
  }

  body = dish.body(mold)
  prove every flake: Spot {
    if are_joined(body, start, flake) { is_apart_from(body, starts, flake) }
  } by {
    joined_spots_stay_apart(body, starts, start, flake)
  }

  filters_combine(
    dish.flakes(mold),
    flake => is_apart_from(body, starts, flake),
    flake => distances[flake] is not none,
    flake => are_joined(body, start, flake),
  )
  filters_combine(
    dish.flakes(mold),
    flake => is_apart_from(body, starts, flake),
    flake => distances[flake] is none,
    flake => is_apart_from(body, starts + [start], flake),
  )
}

// The first flake of this one's network is no lower than it, and stands for the same network.
spec fn has_a_top_flake(dish: Dish, mold: Mold, flake: Spot) -> Bool {
  flakes = flakes_joined_to(dish, mold, flake)
  flakes.size > 0
    and flakes[0] <= flake
    and dish.flakes(mold).has(flakes[0])
    and worth_of_network(dish, mold, flakes[0]) == worth_of_network(dish, mold, flake)
    and food_in(dish, flakes) > 0
    and if flakes.size == 1 {
      flakes[0] == flake and food_in(dish, flakes) == dish.cells[flake].food()
    }
}

proof fn first_flake_is_on_top(dish: Dish, mold: Mold, flake: Spot) {
  require dish.flakes(mold).has(flake)
  claim has_a_top_flake(dish, mold, flake)

  stay = routes.Route { spots: [flake] }
  prove routes.is_route(dish.body(mold), stay.spots, flake, flake)
  flakes = flakes_joined_to(dish, mold, flake)
  prove flakes.has(flake)
  joined_flakes_share_a_network(dish, mold, flake, flakes[0])
}
