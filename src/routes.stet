// Shortest routes through one mold's body, which decide what's fed.
import ./grid { Direction, Spot, area, neighbor }

// A yes or no for each spot.
pub type Region = [Bool; area]

// The number of steps to each spot, or none where there's no route.
pub type Distances = [Size?; area]

// Searches outward from `start`, one ring of spots at a time.
pub fn distances(body: Region, start: Spot) -> Distances {
  var found: Distances = [none; area]
  found[start] = 0
  var ring: List<Spot> = [start], radius: Size = 0
  while not ring.is_empty() {
    var next_ring = List<Spot>()
    for spot in ring {
      for direction in Direction.all {
        if neighbor(spot, direction) is some(next) and body[next] and found[next] is none {
          found[next] = radius + 1
          next_ring.push(next)
        }
      }
    }

    ring = next_ring
    radius += 1
  }

  found
}

// Whether going from one flake to another by way of `spot` is as short as the best route.
fn is_on_the_way(from_first: Distances, from_second: Distances, second: Spot, spot: Spot) -> Bool {
  from_first[spot] is some(there)
    and from_second[spot] is some(onward)
    and from_first[second] == there + onward
}

// Returns the spots that lie on any shortest route between two of the flakes.
pub fn fed_region(body: Region, flakes: [Spot]) -> Region {
  from_flake = flakes.map(flake => distances(body, flake))
  var fed: Region = [false; area]
  for spot in 0..area {
    if not body[spot] { continue }
    for second in 0..flakes.size {
      for first in 0..second {
        if is_on_the_way(from_flake[first], from_flake[second], flakes[second], spot) {
          fed[spot] = true
        }
      }
    }
  }

  fed
}
