// The cheapest ways for a mold to grow to each spot.
import ./dish { Dish, Mold }
import ./grid { Direction, Spot, area, neighbor }

// `steps` counts the spots that have to be grown on the way, including this one.
data Arrival { steps: Size, from: Spot? }

pub type Trails { arrivals: [Arrival?; area] }

// Searches outward from `starts`, which are part of the mold. Its own body is free to cross.
pub fn Trails.new(dish: Dish, mold: Mold, starts: [Spot]) -> Trails {
  var arrivals: [Arrival?; area] = [none; area], queue = Deque<(Spot, Size)>()
  for start in starts {
    arrivals[start] = Arrival { steps: 0, from: none }
    queue.push_back((start, 0))
  }

  while queue.pop_front() is some((spot, steps)) {
    for direction in Direction.all {
      next = neighbor(spot, direction) else continue
      if arrivals[next] is not none { continue }

      if dish.cells[next].owner() == mold {
        arrivals[next] = Arrival { steps, from: spot }
        queue.push_front((next, steps))
      } else if dish.cells[next] is :agar or dish.is_flake_open_to(mold, next) {
        arrivals[next] = Arrival { steps: steps + 1, from: spot }
        queue.push_back((next, steps + 1))
      }
    }
  }

  Trails { arrivals }
}

// Trails from whichever part of the mold is nearest.
pub fn Trails.from_body(dish: Dish, mold: Mold) -> Trails {
  Trails.new(dish, mold, dish.spots_where(cell => cell.owner() == mold))
}

// Returns the spots to grow on to reach the goal, in order, or none if it's walled off.
pub fn Trails.to(self, goal: Spot) -> List<Spot>? {
  var trail = List<Spot>(), spot = goal, arrival = try @arrivals[goal]
  while arrival.from is some(previous) {
    earlier = @arrivals[previous] else panic("a trail only comes from a spot that was reached")
    if earlier.steps < arrival.steps { trail.push(spot) }
    (spot, arrival) = (previous, earlier)
  }

  trail.reverse()
  trail
}
