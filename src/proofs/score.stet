// Why `networks` finds each network whole. The flakes that are left are those that aren't joined to
// any earlier start, and a flake that's joined to one of them can't have been taken already.
part of score

spec fn flakes_apart_from(dish: Dish, mold: Mold, starts: [Spot]) -> [Spot] {
  dish.flakes(mold).filter(flake => is_apart_from(dish.body(mold), starts, flake))
}

spec fn is_apart_from(body: routes.Region, starts: [Spot], spot: Spot) -> Bool {
  every start in starts { not are_joined(body, start, spot) }
}

proof fn filters_combine(
  spots: [Spot],
  first: fn(Spot) -> Bool,
  second: fn(Spot) -> Bool,
  both: fn(Spot) -> Bool,
) {
  require every spot in spots { both(spot) == (first(spot) and second(spot)) }
  claim identical(spots.filter(first).filter(second), spots.filter(both))
}

proof fn joined_spots_stay_apart(body: routes.Region, starts: [Spot], spot: Spot, other: Spot) {
  require is_apart_from(body, starts, spot), are_joined(body, spot, other)
  claim is_apart_from(body, starts, other)

  routes.joined_spots_reach_the_same(body, spot, other, spot)
}

proof fn joined_flakes_share_a_network(dish: Dish, mold: Mold, first: Spot, second: Spot) {
  require are_joined(dish.body(mold), first, second)
  claim identical(flakes_joined_to(dish, mold, second), flakes_joined_to(dish, mold, first))

  body = dish.body(mold)
  prove every other: Spot {
    are_joined(body, first, other) == are_joined(body, second, other)
  } by {
    routes.joined_spots_reach_the_same(body, first, second, other)
  }

  filter_same(
    dish.flakes(mold),
    flake => are_joined(body, first, flake),
    flake => are_joined(body, second, flake),
  )
}

proof fn next_network_is_whole(
  dish: Dish,
  mold: Mold,
  starts: [Spot],
  left: [Spot],
  start: Spot,
  distances: routes.Distances,
) {
  require identical(left, flakes_apart_from(dish, mold, starts)), left.has(start)
  require every spot: Spot {
    (distances[spot] is not none) == are_joined(dish.body(mold), start, spot)
  }

  claim identical(
    left.filter(flake => distances[flake] is not none),
    flakes_joined_to(dish, mold, start),
  )
  claim identical(
    left.filter(flake => distances[flake] is none),
    flakes_apart_from(dish, mold, starts + [start]),
  )
  claim every flake: Spot {
    if distances[flake] is not none {
      identical(flakes_joined_to(dish, mold, flake), flakes_joined_to(dish, mold, start))
    }
  } by {
    joined_flakes_share_a_network(dish, mold, start, flake)
  }

  body = dish.body(mold)
  prove every flake: Spot {
    if are_joined(body, start, flake) { is_apart_from(body, starts, flake) }
  } by {
    joined_spots_stay_apart(body, starts, start, flake)
  }

  filters_combine(
    dish.flakes(mold),
    flake => is_apart_from(body, starts, flake),
    flake => distances[flake] is not none,
    flake => are_joined(body, start, flake),
  )
  filters_combine(
    dish.flakes(mold),
    flake => is_apart_from(body, starts, flake),
    flake => distances[flake] is none,
    flake => is_apart_from(body, starts + [start], flake),
  )
}

// The first flake of this one's network is no lower than it, and stands for the same network.
spec fn has_a_top_flake(dish: Dish, mold: Mold, flake: Spot) -> Bool {
  flakes = flakes_joined_to(dish, mold, flake)
  flakes.size > 0
    and flakes[0] <= flake
    and dish.flakes(mold).has(flakes[0])
    and worth_of_network(dish, mold, flakes[0]) == worth_of_network(dish, mold, flake)
    and food_in(dish, flakes) > 0
    and if flakes.size == 1 {
      flakes[0] == flake and food_in(dish, flakes) == dish.cells[flake].food()
    }
}

proof fn first_flake_is_on_top(dish: Dish, mold: Mold, flake: Spot) {
  require dish.flakes(mold).has(flake)
  claim has_a_top_flake(dish, mold, flake)

  stay = routes.Route { spots: [flake] }
  prove routes.is_route(dish.body(mold), stay.spots, flake, flake)
  flakes = flakes_joined_to(dish, mold, flake)
  prove flakes.has(flake)
  joined_flakes_share_a_network(dish, mold, flake, flakes[0])
}

proof fn sorted_spots_are_the_same(a: [Spot], b: [Spot]) {
  require every spot: Spot { a.has(spot) == b.has(spot) }
  require every j in 0..a.size {
    every i in 0..j { a[i] < a[j] }
  }

  require every j in 0..b.size {
    every i in 0..j { b[i] < b[j] }
  }

  claim identical(a, b)
  decreases a.size

  if a.size > 0 { sorted_spots_are_the_same(a[1..], b[1..]) }
}

proof fn starving_keeps_a_network(dish: Dish, starved: Dish, mold: Mold, start: Spot) {
  require every spot: Spot { starved.cells[spot] == dish.cell_after_starving(spot) }
  require identical(dish.flakes(mold), starved.flakes(mold)), dish.flakes(mold).has(start)
  claim worth_of_network(starved, mold, start) == worth_of_network(dish, mold, start)

  before = dish.body(mold)
  after = starved.body(mold)
  stay = routes.Route { spots: [start] }
  prove routes.is_route(after, stay.spots, start, start)
  prove every spot: Spot {
    if after[spot] { before[spot] }
  }

  prove every flake in dish.flakes(mold) {
    are_joined(after, start, flake) == are_joined(before, start, flake)
  } by {
    if flake != start and are_joined(before, start, flake) {
      starving_never_parts_flakes(dish, starved, mold, start, flake)
    }
  }

  filter_same(
    dish.flakes(mold),
    flake => are_joined(before, start, flake),
    flake => are_joined(after, start, flake),
  )
}

proof fn more_flakes_have_more_food(dish: Dish, landed: Dish, some_flakes: [Spot], more: [Spot]) {
  require every spot in some_flakes { more.has(spot) and landed.cells[spot] == dish.cells[spot] }
  require every j in 0..some_flakes.size {
    every i in 0..j { some_flakes[i] < some_flakes[j] }
  }

  require every j in 0..more.size {
    every i in 0..j { more[i] < more[j] }
  }

  claim some_flakes.size <= more.size and food_in(dish, some_flakes) <= food_in(landed, more)
  decreases more.size

  if more.size > 0 {
    rest = if some_flakes.first() == more[0] { some_flakes[1..] } else { some_flakes }
    more_flakes_have_more_food(dish, landed, rest, more[1..])
  }
}

// The grown network's `flakes` are all that it had, the one at `end`, and perhaps more.
proof fn another_flake_adds_food(
  dish: Dish,
  mold: Mold,
  grown: Region,
  start: Spot,
  end: Spot,
  flakes: [Spot],
) {
  require includes(grown, dish.body(mold), []), are_joined(grown, start, end)
  require dish.flakes(mold).has(start), dish.cells[end] is :flake(_, owner) and owner != mold
  require every spot: Spot {
    flakes.has(spot) == (dish.cells[spot] is :flake(_, _) and are_joined(grown, end, spot))
  }

  require every j in 0..flakes.size {
    every i in 0..j { flakes[i] < flakes[j] }
  }

  claim flakes.size >= 2 and food_in(dish, flakes) > worth_of_network(dish, mold, start)

  had = flakes_joined_to(dish, mold, start)
  others = flakes.filter(flake => flake != end)
  prove every flake in had { others.has(flake) } by { prove are_joined(grown, start, flake) }

  routes.joined_spots_reach_the_same(grown, start, end, end)
  more_flakes_have_more_food(dish, dish, had, others)
  prove food_in(dish, others) < food_in(dish, flakes)
}
