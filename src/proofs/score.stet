// Why starving leaves a network's worth as it was, and why more flakes add to it, whether they come
// from fresh oats or from a trail.
part of score

proof fn sorted_spots_are_the_same(a: [Spot], b: [Spot]) {
  require every spot: Spot { a.has(spot) == b.has(spot) }
  require every j in 0..a.size {
    every i in 0..j { a[i] < a[j] }
  }

  require every j in 0..b.size {
    every i in 0..j { b[i] < b[j] }
  }

  claim identical(a, b)
  decreases a.size

  if a.size > 0 { sorted_spots_are_the_same(a[1..], b[1..]) }
}

proof fn starving_keeps_a_network(dish: Dish, starved: Dish, mold: Mold, start: Spot) {
  require every spot: Spot { starved.cells[spot] == dish.cell_after_starving(spot) }
  require identical(dish.flakes(mold), starved.flakes(mold)), dish.flakes(mold).has(start)
  claim worth_of_network(starved, mold, start) == worth_of_network(dish, mold, start)

  before = dish.body(mold)
  after = starved.body(mold)
  stay = routes.Route { spots: [start] }
  prove routes.is_route(after, stay.spots, start, start)
  prove every spot: Spot {
    if after[spot] { before[spot] }
  }

  prove every flake in dish.flakes(mold) {
    are_joined(after, start, flake) == are_joined(before, start, flake)
  } by {
    if flake != start and are_joined(before, start, flake) {
      starving_never_parts_flakes(dish, starved, mold, start, flake)
    }
  }

  filter_same(
    dish.flakes(mold),
    flake => are_joined(before, start, flake),
    flake => are_joined(after, start, flake),
  )
}

proof fn more_flakes_have_more_food(dish: Dish, landed: Dish, some_flakes: [Spot], more: [Spot]) {
  require every spot in some_flakes { more.has(spot) and landed.cells[spot] == dish.cells[spot] }
  require every j in 0..some_flakes.size {
    every i in 0..j { some_flakes[i] < some_flakes[j] }
  }

  require every j in 0..more.size {
    every i in 0..j { more[i] < more[j] }
  }

  claim some_flakes.size <= more.size and food_in(dish, some_flakes) <= food_in(landed, more)
  decreases more.size

  if more.size > 0 {
    rest = if some_flakes.first() == more[0] { some_flakes[1..] } else { some_flakes }
    more_flakes_have_more_food(dish, landed, rest, more[1..])
  }
}

// The grown network's `flakes` are all that it had, the one at `end`, and perhaps more.
proof fn another_flake_adds_food(
  dish: Dish,
  mold: Mold,
  grown: Region,
  start: Spot,
  end: Spot,
  flakes: [Spot],
) {
  require includes(grown, dish.body(mold), []), are_joined(grown, start, end)
  require dish.flakes(mold).has(start), dish.cells[end] is :flake(_, owner) and owner != mold
  require every spot: Spot {
    flakes.has(spot) == (dish.cells[spot] is :flake(_, _) and are_joined(grown, end, spot))
  }

  require every j in 0..flakes.size {
    every i in 0..j { flakes[i] < flakes[j] }
  }

  claim flakes.size >= 2 and food_in(dish, flakes) > worth_of_network(dish, mold, start)

  had = flakes_joined_to(dish, mold, start)
  others = flakes.filter(flake => flake != end)
  prove every flake in had { others.has(flake) } by { prove are_joined(grown, start, flake) }

  routes.joined_spots_reach_the_same(grown, start, end, end)
  more_flakes_have_more_food(dish, dish, had, others)
  prove food_in(dish, others) < food_in(dish, flakes)
}
