// Shortest routes through one mold's body, which decide what's fed. AGENTS.md defines the terms.
part proofs/routes

import ./grid { Direction, Spot, area, neighbor, touches }

// A yes or no for each spot.
pub type Region = [Bool; area]

// The number of steps to each spot, or none where there's no route.
pub type Distances = [Size?; area]

pub spec fn is_route(body: Region, route: [Spot], start: Spot, end: Spot) -> Bool {
  route.size > 0
    and route[0] == start
    and route[route.size - 1] == end
    and (every i in 0..route.size { body[route[i]] })
    and every i in 1..route.size { touches(route[i - 1], route[i]) }
}

// A list of spots of any length, for claims to range over.
pub spec data Route { spots: List<Spot> }

// No route is shorter, though others may tie with it.
pub spec fn is_shortest_route(body: Region, route: [Spot], start: Spot, end: Spot) -> Bool {
  is_route(body, route, start, end) and every other: Route {
    if is_route(body, other.spots, start, end) { route.size <= other.spots.size }
  }
}

pub spec fn is_on_shortest_route(body: Region, start: Spot, end: Spot, spot: Spot) -> Bool {
  any route: Route {
    is_shortest_route(body, route.spots, start, end) and route.spots.has(spot)
  }
}

// The spec's rule.
pub spec fn is_fed(body: Region, flakes: [Spot], spot: Spot) -> Bool {
  any start in flakes {
    any end in flakes {
      start != end and is_on_shortest_route(body, start, end, spot)
    }
  }
}

pub spec fn are_joined(body: Region, start: Spot, end: Spot) -> Bool {
  any route: Route { is_route(body, route.spots, start, end) }
}

pub spec fn includes(grown: Region, body: Region, trail: [Spot]) -> Bool {
  every spot: Spot {
    if body[spot] or trail.has(spot) { grown[spot] }
  }
}

// Searches outward from `start`, one ring of spots at a time.
pub fn distances(body: Region, start: Spot) -> Distances {
  require body[start]
  claim terminates
  claim measures(result, body, start)
  claim every spot: Spot { (result[spot] is not none) == are_joined(body, start, spot) } by {
    found_means_joined(result, body, start, spot)
  }

  var found: Distances = [none; area]
  found[start] = 0
  var ring: List<Spot> = [start], radius: Size = 0
  while not ring.is_empty() {
    decreases unfound_count(found) + ring.size
    invariant leads_back(found, body, start)
    invariant every spot: Spot {
      if found[spot] is some(steps) { steps <= radius }
    }

    // The ring is all that's `radius` steps away.
    invariant every spot: Spot { ring.has(spot) == (found[spot] == radius) }

    // Everything inside it has been explored.
    invariant every spot: Spot {
      if found[spot] is some(steps) and steps < radius { is_explored(found, body, spot) }
    }

    var next_ring = List<Spot>()
    spec unfound = unfound_count(found)
    for at, spot in ring {
      // A spot only joins a ring as it's found, which is why the search ends.
      invariant unfound_count(found) + next_ring.size == unfound
      invariant every s: Spot { ring.has(s) == (found[s] == radius) }
      invariant every s: Spot {
        if found[s] is some(steps) and steps < radius { is_explored(found, body, s) }
      }

      invariant every i in 0..at { is_explored(found, body, ring[i]) }

      spread(body, spot, radius, edit found, edit next_ring)
    }

    ring = next_ring
    radius += 1
  }

  found
}

// Adds the neighbors of `spot` that haven't been found yet to the next ring.
fn spread(
  body: Region,
  spot: Spot,
  radius: Size,
  edit found: Distances,
  edit next_ring: List<Spot>,
) {
  claim unfound_count(found) + next_ring.size == unfound_count(old found) + (old next_ring).size
  claim every s: Spot {
    if touches(spot, s) and body[s] and old found[s] is none {
      found[s] == radius + 1 and next_ring.has(s)
    } else {
      found[s] == old found[s] and next_ring.has(s) == (old next_ring).has(s)
    }
  }

  for direction in Direction.all {
    if neighbor(spot, direction) is some(next) and body[next] and found[next] is none {
      found[next] = radius + 1
      next_ring.push(next)
    }
  }
}

// Whether going from one flake to another by way of `spot` is as short as the best route.
fn is_on_the_way(from_first: Distances, from_second: Distances, second: Spot, spot: Spot) -> Bool {
  from_first[spot] is some(there)
    and from_second[spot] is some(onward)
    and from_first[second] == there + onward
}

// Returns the spots that lie on any shortest route between two of the flakes.
pub fn fed_region(body: Region, flakes: [Spot]) -> Region {
  require every flake in flakes { body[flake] }
  require every j in 0..flakes.size {
    every i in 0..j { flakes[i] != flakes[j] }
  }

  claim every spot: Spot { result[spot] == is_fed(body, flakes, spot) }

  from_flake = flakes.map(flake => distances(body, flake))
  var fed: Region = [false; area]
  for spot in 0..area {
    proof fed_means_between_flakes(from_flake, body, flakes, spot)
    fed[spot] = body[spot] and is_between_flakes(from_flake, flakes, spot)
  }

  fed
}

fn is_between_flakes(from_flake: [Distances], flakes: [Spot], spot: Spot) -> Bool {
  require from_flake.size == flakes.size
  claim result == is_on_some_way(from_flake, flakes, spot)

  for second in 0..flakes.size {
    for first in 0..second {
      if is_on_the_way(from_flake[first], from_flake[second], flakes[second], spot) { return true }
    }
  }

  false
}
