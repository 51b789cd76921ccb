// Why the search's distances pick out exactly the spots on shortest routes. No route beats the
// measured distance, and some route matches it. So a spot is on a shortest route just when its
// distances from the two ends add up to the distance between them.
part of routes

// Each spot that was found is one step farther than a neighbor, all the way back to the start.
spec fn leads_back(found: Distances, body: Region, start: Spot) -> Bool {
  found[start] == 0 and every spot: Spot {
    if found[spot] is some(steps) {
      body[spot]
        and (spot == start or any before: Spot {
          touches(before, spot) and found[before] is some(fewer) and fewer + 1 == steps
        })
    }
  }
}

// The spot's neighbors have all been found, and are at most one step farther.
spec fn is_explored(found: Distances, body: Region, spot: Spot) -> Bool {
  every next: Spot {
    if touches(spot, next) and body[next] {
      found[spot] is some(steps) and found[next] is some(more) and more <= steps + 1
    }
  }
}

spec fn unfound_count(found: Distances) -> Int { found.count(steps => steps is none) }

spec fn measures(found: Distances, body: Region, start: Spot) -> Bool {
  leads_back(found, body, start) and every spot: Spot {
    if found[spot] is not none { is_explored(found, body, spot) }
  }
}

// A route can't get anywhere in fewer steps than were measured from its start.
proof fn no_faster_from_start(
  found: Distances,
  body: Region,
  route: [Spot],
  start: Spot,
  end: Spot,
  at: Int,
) {
  require measures(found, body, start), is_route(body, route, start, end), 0 <= at < route.size
  claim found[route[at]] is some(steps) and steps <= at
  decreases at

  if at > 0 { no_faster_from_start(found, body, route, start, end, at - 1) }
}

proof fn no_faster_from_end(
  found: Distances,
  body: Region,
  route: [Spot],
  start: Spot,
  end: Spot,
  at: Int,
) {
  require measures(found, body, end), is_route(body, route, start, end), 0 <= at < route.size
  claim found[route[at]] is some(steps) and steps <= route.size - 1 - at
  decreases route.size - at

  if at < route.size - 1 { no_faster_from_end(found, body, route, start, end, at + 1) }
}

// Follows the distances back from `end`.
spec fn measured_route(found: Distances, end: Spot, steps: Int) -> [Spot] {
  decreases steps

  if steps <= 0 { return [end] }
  before = range_list(0, area)
      .find_where(spot => touches(spot, end) and found[spot] is some(fewer) and fewer + 1 == steps)
    else return [end]
  measured_route(found, before, steps - 1) + [end]
}

proof fn measured_route_is_a_route(
  found: Distances,
  body: Region,
  start: Spot,
  end: Spot,
  steps: Size,
) {
  require leads_back(found, body, start), found[end] == steps
  claim is_route(body, measured_route(found, end, steps), start, end)
  claim measured_route(found, end, steps).size == steps + 1
  decreases steps

  if steps > 0
      and range_list(0, area).find_where(
        spot => touches(spot, end) and found[spot] is some(fewer) and fewer + 1 == steps
      ) is some(before) {
    measured_route_is_a_route(found, body, start, before, steps - 1)
  }
}

// Two routes that end at the same spot make one that goes out by the first and back by the second.
spec fn joined(out: [Spot], back: [Spot]) -> [Spot] { out + back.reversed()[min(1, back.size)..] }

proof fn routes_join(
  body: Region,
  out: [Spot],
  back: [Spot],
  start: Spot,
  middle: Spot,
  end: Spot,
) {
  require is_route(body, out, start, middle), is_route(body, back, end, middle)
  claim is_route(body, joined(out, back), start, end)
  claim joined(out, back).size == out.size + back.size - 1
  claim joined(out, back).has(middle)

  prove joined(out, back)[out.size - 1] == middle
}

proof fn on_the_way_is_on_a_route(
  from_start: Distances,
  from_end: Distances,
  body: Region,
  start: Spot,
  end: Spot,
  spot: Spot,
) {
  require measures(from_start, body, start), measures(from_end, body, end)
  require is_on_the_way(from_start, from_end, end, spot)
  claim is_on_shortest_route(body, start, end, spot)

  if from_start[spot] is some(there) and from_end[spot] is some(onward) {
    measured_route_is_a_route(from_start, body, start, spot, there)
    measured_route_is_a_route(from_end, body, end, spot, onward)
    out = measured_route(from_start, spot, there)
    back = measured_route(from_end, spot, onward)
    routes_join(body, out, back, start, spot, end)
    route = Route { spots: joined(out, back) }
    prove every other: Route {
      if is_route(body, other.spots, start, end) { route.spots.size <= other.spots.size }
    } by {
      no_faster_from_start(from_start, body, other.spots, start, end, other.spots.size - 1)
    }
  }
}

proof fn on_a_route_is_on_the_way(
  from_start: Distances,
  from_end: Distances,
  body: Region,
  start: Spot,
  end: Spot,
  route: [Spot],
  spot: Spot,
) {
  require measures(from_start, body, start), measures(from_end, body, end)
  require is_shortest_route(body, route, start, end), route.has(spot)
  claim is_on_the_way(from_start, from_end, end, spot)

  if route.find(spot) is some(at) {
    no_faster_from_start(from_start, body, route, start, end, at)
    no_faster_from_start(from_start, body, route, start, end, route.size - 1)
    no_faster_from_end(from_end, body, route, start, end, at)
    if from_start[spot] is some(there) and from_end[spot] is some(onward) {
      measured_route_is_a_route(from_start, body, start, spot, there)
      measured_route_is_a_route(from_end, body, end, spot, onward)
      out = measured_route(from_start, spot, there)
      back = measured_route(from_end, spot, onward)
      routes_join(body, out, back, start, spot, end)
      if from_start[end] is some(whole) {
        measured_route_is_a_route(from_start, body, start, end, whole)
      }
    }
  }
}

proof fn on_the_way_means_on_a_shortest_route(
  from_start: Distances,
  from_end: Distances,
  body: Region,
  start: Spot,
  end: Spot,
  spot: Spot,
) {
  require measures(from_start, body, start), measures(from_end, body, end)
  claim is_on_the_way(from_start, from_end, end, spot)
    == is_on_shortest_route(body, start, end, spot)

  if is_on_the_way(from_start, from_end, end, spot) {
    on_the_way_is_on_a_route(from_start, from_end, body, start, end, spot)
  }

  prove every route: Route {
    if is_shortest_route(body, route.spots, start, end) and route.spots.has(spot) {
      is_on_the_way(from_start, from_end, end, spot)
    }
  } by {
    on_a_route_is_on_the_way(from_start, from_end, body, start, end, route.spots, spot)
  }
}

proof fn as_far_either_way(
  from_start: Distances,
  from_end: Distances,
  body: Region,
  start: Spot,
  end: Spot,
) {
  require measures(from_start, body, start), measures(from_end, body, end)
  claim if from_start[end] is some(out) { from_end[start] is some(back) and back <= out }

  if from_start[end] is some(out) {
    measured_route_is_a_route(from_start, body, start, end, out)
    no_faster_from_end(from_end, body, measured_route(from_start, end, out), start, end, 0)
  }
}

spec fn is_on_some_way(from_flake: [Distances], flakes: [Spot], spot: Spot) -> Bool {
  from_flake.size == flakes.size and any second in 0..flakes.size {
    any first in 0..second {
      is_on_the_way(from_flake[first], from_flake[second], flakes[second], spot)
    }
  }
}

proof fn fed_means_between_flakes(
  from_flake: [Distances],
  body: Region,
  flakes: [Spot],
  spot: Spot,
) {
  require from_flake.size == flakes.size
  require every i in 0..flakes.size { measures(from_flake[i], body, flakes[i]) }
  require every j in 0..flakes.size {
    every i in 0..j { flakes[i] != flakes[j] }
  }

  claim is_fed(body, flakes, spot) == (body[spot] and is_on_some_way(from_flake, flakes, spot))

  prove every i in 0..flakes.size {
    every j in 0..flakes.size {
      is_on_shortest_route(body, flakes[i], flakes[j], spot)
          == is_on_the_way(from_flake[i], from_flake[j], flakes[j], spot)
        and is_on_shortest_route(body, flakes[i], flakes[j], spot)
          == is_on_the_way(from_flake[j], from_flake[i], flakes[i], spot)
        and if is_on_shortest_route(body, flakes[i], flakes[j], spot) { body[spot] }
    }
  } by {
    on_the_way_means_on_a_shortest_route(
      from_flake[i],
      from_flake[j],
      body,
      flakes[i],
      flakes[j],
      spot,
    )
    as_far_either_way(from_flake[i], from_flake[j], body, flakes[i], flakes[j])
  }
}

// If there's a route, there's a shortest one, and all of that is fed.
pub proof fn fed_spots_keep_flakes_joined(
  body: Region,
  remains: Region,
  flakes: [Spot],
  route: [Spot],
  start: Spot,
  end: Spot,
) {
  require flakes.has(start), flakes.has(end), start != end, is_route(body, route, start, end)
  require every spot: Spot {
    if is_fed(body, flakes, spot) { remains[spot] }
  }

  claim are_joined(remains, start, end)
  decreases route.size

  if is_shortest_route(body, route, start, end) {
    shortest = Route { spots: route }
    prove every i in 0..route.size { is_on_shortest_route(body, start, end, shortest.spots[i]) }
  } else {
    prove every other: Route {
      if is_route(body, other.spots, start, end) and other.spots.size < route.size {
        are_joined(remains, start, end)
      }
    } by {
      fed_spots_keep_flakes_joined(body, remains, flakes, other.spots, start, end)
    }
  }
}

proof fn found_means_joined(found: Distances, body: Region, start: Spot, end: Spot) {
  require measures(found, body, start)
  claim (found[end] is not none) == are_joined(body, start, end)

  if found[end] is some(steps) { measured_route_is_a_route(found, body, start, end, steps) }

  // The other way round, the search keeps up with any route.
  prove every route: Route {
    if is_route(body, route.spots, start, end) { found[end] is not none }
  } by {
    // It has found each spot of the route, and so the last.
    no_faster_from_start(found, body, route.spots, start, end, route.spots.size - 1)
  }
}

proof fn joined_through(body: Region, start: Spot, middle: Spot, end: Spot) {
  claim if are_joined(body, start, middle) and are_joined(body, end, middle) {
    are_joined(body, start, end)
  }

  prove every out: Route {
    every back: Route {
      if is_route(body, out.spots, start, middle) and is_route(body, back.spots, end, middle) {
        are_joined(body, start, end)
      }
    }
  } by {
    routes_join(body, out.spots, back.spots, start, middle, end)
  }
}

proof fn joined_either_way(body: Region, start: Spot, end: Spot) {
  claim if are_joined(body, start, end) { are_joined(body, end, start) }

  stay = Route { spots: [end] }
  prove if body[end] { is_route(body, stay.spots, end, end) }
  joined_through(body, end, end, start)
}

// So a network is the same whichever of its flakes it's found from.
pub proof fn joined_spots_reach_the_same(body: Region, first: Spot, second: Spot, other: Spot) {
  claim if are_joined(body, first, second) {
    are_joined(body, second, first)
      and are_joined(body, first, other) == are_joined(body, second, other)
  }

  joined_either_way(body, first, second)
  joined_through(body, first, second, other)
}
