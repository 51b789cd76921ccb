// The lemmas for trails, in this order:
// - The first arrival at a spot is the cheapest. The queue is in order of steps, and a spot costs
//   the same to enter from any side, so no later neighbor can offer less.
// - A trail that's traced back from its goal can be grown, and the rules accept its steps.
// - A way between two pieces is as good backward as forward, so `joining_trail` may search from the
//   far end.
// - A trail from anywhere in a piece joins its goal to all of that piece.
part of trails

spec fn Search.cost_of(self, spot: Spot) -> Int {
  if has_room(@dish, @mold, spot) { 1 } else { 0 }
}

// Each arrival is at a start, or comes from a neighbor that was reached.
spec fn leads_back(search: Search, arrivals: Arrivals) -> Bool {
  (every start in search.starts {
    search.dish.cells[start].owner() == search.mold
      and arrivals[start] is some(arrival)
      and arrival.steps == 0
  }) and every spot: Spot { has_a_source(search, arrivals, spot) }
}

spec fn has_a_source(search: Search, arrivals: Arrivals, spot: Spot) -> Bool {
  arrival = arrivals[spot] else return true
  if arrival.length.spots < 0 { return false }

  previous = arrival.from else return search.starts.has(spot)
  search.can_cross(spot)
    and touches(previous, spot)
    and arrivals[previous] is some(earlier)
    and arrival.steps == earlier.steps + search.cost_of(spot)
    and arrival.length.spots > earlier.length.spots
}

spec fn length_beyond(arrivals: Arrivals, spot: Spot) -> Length {
  Length { spots: if arrivals[spot] is some(arrival) { arrival.length.spots + 1 } else { 0 } }
}

// The spot's neighbors have all been reached, as cheaply as they could be from it.
spec fn is_explored(search: Search, arrivals: Arrivals, spot: Spot) -> Bool {
  every next: Spot {
    if arrivals[spot] is some(here) and touches(spot, next) and search.can_cross(next) {
      arrivals[next] is some(there) and there.steps <= here.steps + search.cost_of(next)
    }
  }
}

spec fn is_finished(search: Search, arrivals: Arrivals) -> Bool {
  every spot: Spot { is_explored(search, arrivals, spot) }
}

// Each spot joins the queue at most once, when it's first reached.
spec fn work_left(arrivals: Arrivals, queue: [(Spot, Size)]) -> Int {
  arrivals.count(arrival => arrival is none) + queue.size
}

spec fn is_explored_or_queued(
  search: Search,
  arrivals: Arrivals,
  queue: [(Spot, Size)],
  spot: Spot,
) -> Bool {
  arrival = arrivals[spot] else return true
  queue.has((spot, arrival.steps)) or is_explored(search, arrivals, spot)
}

// The search has got as far as `steps`: the queue has the rest of those, and then some with one
// more.
spec fn has_got_to(search: Search, arrivals: Arrivals, queue: [(Spot, Size)], steps: Int) -> Bool {
  (every i in 0..queue.size {
    arrivals[queue[i].0] is some(arrival)
      and arrival.steps == queue[i].1
      and steps <= queue[i].1 <= steps + 1
  })
    and (every j in 0..queue.size {
      every i in 0..j { queue[i].1 <= queue[j].1 }
    })
    and every spot: Spot {
      if arrivals[spot] is some(arrival) { arrival.steps <= steps + search.cost_of(spot) }
    }
}

spec fn is_queue_in_order(search: Search, arrivals: Arrivals, queue: [(Spot, Size)]) -> Bool {
  queue.size == 0 or has_got_to(search, arrivals, queue, queue[0].1)
}

// `spot` has just been taken from the queue.
spec fn is_exploring(
  search: Search,
  arrivals: Arrivals,
  queue: [(Spot, Size)],
  spot: Spot,
  steps: Int,
) -> Bool {
  arrivals[spot] is some(arrival)
    and arrival.steps == steps
    and has_got_to(search, arrivals, queue, steps)
    and every other: Spot {
      other == spot or is_explored_or_queued(search, arrivals, queue, other)
    }
}

proof fn arrives(
  search: Search,
  known: Arrivals,
  waiting: [(Spot, Size)],
  arrivals: Arrivals,
  queue: [(Spot, Size)],
  spot: Spot,
  steps: Size,
  next: Spot,
) {
  require leads_back(search, known), is_exploring(search, known, waiting, spot, steps)
  require touches(spot, next), search.can_cross(next), known[next] is none
  require every other: Spot { other == next or identical(arrivals[other], known[other]) }
  require arrivals[next] is some(arrival)
    and arrival.from == spot
    and arrival.length.spots == length_beyond(known, spot).spots
    and arrival.steps == steps + search.cost_of(next)
    and identical(
      queue,
      if arrival.steps == steps {
        [(next, arrival.steps)] + waiting
      } else {
        waiting + [(next, arrival.steps)]
      },
    )
  claim leads_back(search, arrivals), is_exploring(search, arrivals, queue, spot, steps)
}

proof fn explored(
  search: Search,
  arrivals: Arrivals,
  queue: [(Spot, Size)],
  spot: Spot,
  steps: Size,
) {
  require is_exploring(search, arrivals, queue, spot, steps)
  require every direction: Direction {
    if neighbor(spot, direction) is some(next) and search.can_cross(next) {
      arrivals[next] is not none
    }
  }

  claim is_queue_in_order(search, arrivals, queue)
  claim every other: Spot { is_explored_or_queued(search, arrivals, queue, other) }
}

proof fn no_way_is_cheaper(search: Search, arrivals: Arrivals, way: [Spot], goal: Spot) {
  require leads_back(search, arrivals), is_finished(search, arrivals), search.is_way(way, goal)
  claim arrivals[goal] is some(arrival) and arrival.steps <= search.spots_to_grow(way).size
  decreases way.size

  if way.size > 1 {
    no_way_is_cheaper(search, arrivals, way[..way.size - 1], way[way.size - 2])
  }
}

// Once the mold is on `spot`, it can grow along `trail`. Its steps count up, so no spot comes
// twice.
spec fn can_grow_from(search: Search, arrivals: Arrivals, spot: Spot, trail: [Spot]) -> Bool {
  every i in 0..trail.size {
    has_room(search.dish, search.mold, trail[i])
      and (search.dish.is_beside(search.mold, trail[i])
        or touches(if i == 0 { spot } else { trail[i - 1] }, trail[i]))
      and arrivals[spot] is some(here)
      and arrivals[trail[i]] is some(there)
      and there.steps == here.steps + i + 1
  }
}

proof fn can_grow_from_source(
  search: Search,
  arrivals: Arrivals,
  previous: Spot,
  spot: Spot,
  rest: [Spot],
) {
  require has_a_source(search, arrivals, spot),
    arrivals[spot] is some(arrival) and arrival.from == previous
  require can_grow_from(search, arrivals, spot, search.spots_to_grow(rest))
  claim can_grow_from(search, arrivals, previous, search.spots_to_grow([spot] + rest))
}

proof fn whole_trail_is_accepted(game: Game, trail: [Spot]) {
  require not game.is_over(), can_grow_along(game.dish, game.mover, trail)
  claim game.accepts(trail.map(spot => Action.grow(spot)))
    == (trail.size <= game.steps_left
      and trail.count(spot => game.dish.cells[spot] is :agar) <= game.dish.supply(game.mover))
  decreases trail.size

  if trail.size > 0 {
    first_step_is_accepted(game, trail[0])
    if game.after_action(:grow(trail[0])) is some(next) {
      rest_of_trail_is_unchanged(game.dish, next.dish, game.mover, trail)
      whole_trail_is_accepted(next, trail[1..])
    }
  }
}

proof fn first_step_is_accepted(game: Game, spot: Spot) {
  require not game.is_over(),
    has_room(game.dish, game.mover, spot),
    game.dish.is_beside(game.mover, spot)

  spec tubes = if game.dish.cells[spot] is :agar { 1 } else { 0 }
  claim (game.after_action(:grow(spot)) is not none)
    == (game.steps_left > 0 and tubes <= game.dish.supply(game.mover))
  claim if game.after_action(:grow(spot)) is some(next) {
    not next.is_over()
      and next.mover == game.mover
      and next.steps_left == game.steps_left - 1
      and next.dish.supply(game.mover) == game.dish.supply(game.mover) - tubes
      and has_grown_on(game.dish, next.dish, game.mover, spot)
  }
}

spec fn has_grown_on(dish: Dish, grown: Dish, mold: Mold, spot: Spot) -> Bool {
  grown.cells[spot].owner() == mold
    and every other: Spot { other == spot or grown.cells[other] == dish.cells[other] }
}

proof fn rest_of_trail_is_unchanged(dish: Dish, grown: Dish, mold: Mold, trail: [Spot]) {
  require trail.size > 0,
    can_grow_along(dish, mold, trail),
    has_grown_on(dish, grown, mold, trail[0])
  claim can_grow_along(grown, mold, trail[1..])
  claim trail[1..].count(spot => grown.cells[spot] is :agar)
    == trail[1..].count(spot => dish.cells[spot] is :agar)

  prove every i in 1..trail.size { grown.cells[trail[i]] == dish.cells[trail[i]] }
}

// A way is as good backward as forward, and costs no more if it goes on through the goal's piece.
proof fn ways_turn_round(dish: Dish, mold: Mold, start: Spot, goal: Spot, top: Spot) {
  require are_joined(dish.body(mold), goal, top)

  spec out = Search { dish, mold, starts: [start] }
  spec back = Search { dish, mold, starts: [top] }
  claim every way: Route {
    if out.is_way(way.spots, goal) { back.has_way(start, out.spots_to_grow(way.spots).size) }
  }

  prove every way: Route {
    every route: Route {
      if out.is_way(way.spots, goal) and routes.is_route(dish.body(mold), route.spots, goal, top) {
        back.has_way(start, out.spots_to_grow(way.spots).size)
      }
    }
  } by {
    way_turns_round(dish, mold, way.spots, route.spots, start, goal, top)
  }
}

spec fn Search.has_way(self, goal: Spot, steps: Int) -> Bool {
  any way: Route {
    @is_way(way.spots, goal) and @spots_to_grow(way.spots).size == steps
  }
}

proof fn way_turns_round(
  dish: Dish,
  mold: Mold,
  way: [Spot],
  route: [Spot],
  start: Spot,
  goal: Spot,
  top: Spot,
) {
  spec out = Search { dish, mold, starts: [start] }
  spec back = Search { dish, mold, starts: [top] }

  require out.is_way(way, goal), routes.is_route(dish.body(mold), route, goal, top)

  claim back.has_way(start, out.spots_to_grow(way).size)

  whole = way + route[1..]
  prove out.is_way(whole, top)
  filter_none(route[1..], spot => has_room(dish, mold, spot))
  spots_to_grow_turn_round(back, whole)
  turned = Route { spots: whole.reversed() }
  prove back.is_way(turned.spots, start)
}

proof fn spots_to_grow_turn_round(search: Search, way: [Spot]) {
  claim identical(search.spots_to_grow(way.reversed()), search.spots_to_grow(way).reversed())
}

proof fn trail_turns_round(
  dish: Dish,
  mold: Mold,
  start: Spot,
  goal: Spot,
  top: Spot,
  trail: [Spot],
) {
  spec back = Search { dish, mold, starts: [top] }

  require dish.cells[start].owner() == mold, are_joined(dish.body(mold), goal, top)
  require can_grow_along(dish, mold, trail)

  claim every way: Route {
    if back.is_way(way.spots, start) and trail == back.spots_to_grow(way.spots) {
      joins(dish, mold, start, goal, trail.reversed())
    }
  } by {
    spots_to_grow_turn_round(back, way.spots)
    steps_follow_on(Search { dish, mold, starts: [start] }, way.spots.reversed(), top)
    prove can_grow_along(dish, mold, trail.reversed())
    prove every grown: Region {
      if includes(grown, dish.body(mold), trail.reversed()) { are_joined(grown, start, goal) }
    } by {
      prove routes.is_route(grown, way.spots, top, start)
      routes.joined_spots_reach_the_same(grown, goal, top, start)
    }
  }
}

// Along a way that leaves from the mold's body, each spot to grow on is beside that or the last.
proof fn steps_follow_on(search: Search, way: [Spot], goal: Spot) {
  require search.is_way(way, goal), search.dish.cells[way[0]].owner() == search.mold

  spec trail = search.spots_to_grow(way)
  claim every j in 0..trail.size {
    search.dish.is_beside(search.mold, trail[j]) or (j > 0 and touches(trail[j - 1], trail[j]))
  }

  claim search.dish.cells[goal].owner() == search.mold or trail.last() == goal

  decreases way.size

  if way.size > 1 {
    steps_follow_on(search, way[..way.size - 1], way[way.size - 2])
  }
}

// Wherever in a piece a way starts, growing it joins the goal to all of that piece.
proof fn ways_from_a_piece_join_it(search: Search, part: Spot, goal: Spot) {
  spec body = search.dish.body(search.mold)

  require every start in search.starts { are_joined(body, part, start) }

  claim every way: Route {
    every grown: Region {
      if search.is_way(way.spots, goal) and includes(grown, body, search.spots_to_grow(way.spots)) {
        are_joined(grown, part, goal)
      }
    }
  } by {
    prove are_joined(grown, part, way.spots[0])
    routes.joined_spots_reach_the_same(grown, part, way.spots[0], goal)
  }
}
