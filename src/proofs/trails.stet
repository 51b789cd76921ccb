// Why the first arrival at a spot is the cheapest. The queue is in order of steps, and a spot costs
// the same to enter from any side, so no later neighbor can offer less.
part of trails

spec fn Search.cost_of(self, spot: Spot) -> Int {
  if has_room(@dish, @mold, spot) { 1 } else { 0 }
}

// Each arrival is at a start, or comes from a neighbor that was reached.
spec fn leads_back(search: Search, arrivals: Arrivals) -> Bool {
  (every start in search.starts {
    search.dish.cells[start].owner() == search.mold
      and arrivals[start] is some(arrival)
      and arrival.steps == 0
  }) and every spot: Spot { has_a_source(search, arrivals, spot) }
}

spec fn has_a_source(search: Search, arrivals: Arrivals, spot: Spot) -> Bool {
  arrival = arrivals[spot] else return true
  previous = arrival.from else return search.starts.has(spot)
  search.can_cross(spot)
    and touches(previous, spot)
    and arrivals[previous] is some(earlier)
    and arrival.steps == earlier.steps + search.cost_of(spot)
}

// The spot's neighbors have all been reached, as cheaply as they could be from it.
spec fn is_explored(search: Search, arrivals: Arrivals, spot: Spot) -> Bool {
  every next: Spot {
    if arrivals[spot] is some(here) and touches(spot, next) and search.can_cross(next) {
      arrivals[next] is some(there) and there.steps <= here.steps + search.cost_of(next)
    }
  }
}

spec fn is_finished(search: Search, arrivals: Arrivals) -> Bool {
  every spot: Spot { is_explored(search, arrivals, spot) }
}

spec fn is_explored_or_queued(
  search: Search,
  arrivals: Arrivals,
  queue: [(Spot, Size)],
  spot: Spot,
) -> Bool {
  arrival = arrivals[spot] else return true
  queue.has((spot, arrival.steps)) or is_explored(search, arrivals, spot)
}

// The search has got as far as `steps`: the queue has the rest of those, and then some with one
// more.
spec fn has_got_to(search: Search, arrivals: Arrivals, queue: [(Spot, Size)], steps: Int) -> Bool {
  (every i in 0..queue.size {
    arrivals[queue[i].0] is some(arrival)
      and arrival.steps == queue[i].1
      and steps <= queue[i].1 <= steps + 1
  })
    and (every j in 0..queue.size {
      every i in 0..j { queue[i].1 <= queue[j].1 }
    })
    and every spot: Spot {
      if arrivals[spot] is some(arrival) { arrival.steps <= steps + search.cost_of(spot) }
    }
}

spec fn is_queue_in_order(search: Search, arrivals: Arrivals, queue: [(Spot, Size)]) -> Bool {
  queue.size == 0 or has_got_to(search, arrivals, queue, queue[0].1)
}

// `spot` has just been taken from the queue.
spec fn is_exploring(
  search: Search,
  arrivals: Arrivals,
  queue: [(Spot, Size)],
  spot: Spot,
  steps: Int,
) -> Bool {
  arrivals[spot] is some(arrival)
    and arrival.steps == steps
    and has_got_to(search, arrivals, queue, steps)
    and every other: Spot {
      other == spot or is_explored_or_queued(search, arrivals, queue, other)
    }
}

proof fn arrives(
  search: Search,
  known: Arrivals,
  waiting: [(Spot, Size)],
  arrivals: Arrivals,
  queue: [(Spot, Size)],
  spot: Spot,
  steps: Size,
  next: Spot,
) {
  require leads_back(search, known), is_exploring(search, known, waiting, spot, steps)
  require touches(spot, next), search.can_cross(next), known[next] is none
  require every other: Spot { other == next or arrivals[other] == known[other] }
  require arrivals[next] is some(arrival)
    and arrival.from == spot
    and arrival.steps == steps + search.cost_of(next)
    and identical(
      queue,
      if arrival.steps == steps {
        [(next, arrival.steps)] + waiting
      } else {
        waiting + [(next, arrival.steps)]
      },
    )
  claim leads_back(search, arrivals), is_exploring(search, arrivals, queue, spot, steps)

  prove every other: Spot { has_a_source(search, arrivals, other) } by {
    prove has_a_source(search, known, other)
  }

  prove has_got_to(search, arrivals, queue, steps)
  prove every other: Spot {
    other == spot or is_explored_or_queued(search, arrivals, queue, other)
  } by {
    prove other == spot or is_explored_or_queued(search, known, waiting, other)
  }
}

proof fn explored(
  search: Search,
  arrivals: Arrivals,
  queue: [(Spot, Size)],
  spot: Spot,
  steps: Size,
) {
  require is_exploring(search, arrivals, queue, spot, steps)
  require every direction: Direction {
    if neighbor(spot, direction) is some(next) and search.can_cross(next) {
      arrivals[next] is not none
    }
  }

  claim is_queue_in_order(search, arrivals, queue)
  claim every other: Spot { is_explored_or_queued(search, arrivals, queue, other) }

  prove every next: Spot {
    if touches(spot, next) and search.can_cross(next) { arrivals[next] is not none }
  } by {
    grid.touching_spots_are_neighbors(spot, next)
  }

  prove is_explored(search, arrivals, spot)
}

proof fn no_way_is_cheaper(search: Search, arrivals: Arrivals, way: [Spot], goal: Spot) {
  require leads_back(search, arrivals), is_finished(search, arrivals), search.is_way(way, goal)
  claim arrivals[goal] is some(arrival) and arrival.steps <= search.spots_to_grow(way).size
  decreases way.size

  if way.size > 1 {
    no_way_is_cheaper(search, arrivals, way[..way.size - 1], way[way.size - 2])
    prove is_explored(search, arrivals, way[way.size - 2])
    prove identical(way, way[..way.size - 1] + [goal])
  }
}

// The end of a way, from wherever it has been traced back to.
spec fn leads_on(search: Search, spots: [Spot], goal: Spot) -> Bool {
  spots.size > 0
    and spots[spots.size - 1] == goal
    and (every i in 0..spots.size { search.can_cross(spots[i]) })
    and every i in 1..spots.size { touches(spots[i - 1], spots[i]) }
}
