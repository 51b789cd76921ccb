// The trails that take a mold to a spot in the fewest steps. AGENTS.md defines the terms.
part proofs/trails

import ./dish { Dish, Mold }
import ./game { Action, Game }
import ./grid { Direction, Spot, area, neighbor, touches }
import ./pieces { is_main_flake, main_flake, piece_around, top_of_piece }
import ./routes { Region, Route, are_joined, includes }
import ./score { worth_with, would_rise }

// What a search is asked: where this mold can get to from these parts of itself.
pub spec data Search { dish: Dish, mold: Mold, starts: List<Spot> }

// Whether the mold could grow on the spot, if it were beside it.
pub spec fn has_room(dish: Dish, mold: Mold, spot: Spot) -> Bool {
  match dish.cells[spot] {
    :agar | :flake(_, none) => true
    :flake(_, some(owner)) => owner != mold and not dish.is_beside(owner, spot)
    else => false
  }
}

pub spec fn Search.can_cross(self, spot: Spot) -> Bool {
  @dish.cells[spot].owner() == @mold or has_room(@dish, @mold, spot)
}

// A way runs from a start to the goal, over the mold's own body and the spots that it has room on.
pub spec fn Search.is_way(self, way: [Spot], goal: Spot) -> Bool {
  way.size > 0
    and @starts.has(way[0])
    and way[way.size - 1] == goal
    and (every i in 0..way.size { @can_cross(way[i]) })
    and every i in 1..way.size { touches(way[i - 1], way[i]) }
}

pub spec fn Search.spots_to_grow(self, way: [Spot]) -> [Spot] {
  way.filter(spot => has_room(@dish, @mold, spot))
}

// Each spot is new, has room, and is beside the mold or the spot before it.
pub spec fn can_grow_along(dish: Dish, mold: Mold, trail: [Spot]) -> Bool {
  every j in 0..trail.size {
    has_room(dish, mold, trail[j])
      and (dish.is_beside(mold, trail[j]) or (j > 0 and touches(trail[j - 1], trail[j])))
      and every i in 0..j { trail[i] != trail[j] }
  }
}

// `steps` counts the spots that have to be grown on the way, including this one.
data Arrival { steps: Size, from: Spot?, length: ProofOnly<Length> }

// How far an arrival is from its start, counting the mold's own body too. It shows that tracing a
// trail back can't go round in a circle.
spec data Length { spots: Int }

type Arrivals = [Arrival?; area]

pub type Trails { arrivals: Arrivals, pub readonly search: ProofOnly<Search> }
  claim leads_back(@search, @arrivals) and is_finished(@search, @arrivals)

// Searches outward from `starts`, which are part of the mold. Its own body is free to cross.
pub fn Trails.new(dish: Dish, mold: Mold, starts: [Spot]) -> Trails {
  proved require every start in starts { dish.cells[start].owner() == mold }
  claim terminates
  claim identical(result.search, Search { dish, mold, starts })

  spec search = Search { dish, mold, starts }
  var arrivals: Arrivals = [none; area], queue = Deque<(Spot, Size)>()
  for at, start in starts {
    invariant every s: Spot {
      if starts[..at].has(s) {
        arrivals[s] is some(a) and a.steps == 0 and a.from is none
      } else {
        arrivals[s] is none
      }
    }

    invariant queue.items().size == at and every i in 0..at { queue.items()[i] == (starts[i], 0) }

    arrivals[start] = Arrival { steps: 0, from: none, length: proof_only(Length { spots: 0 }) }
    queue.push_back((start, 0))
  }

  while queue.pop_front() is some((spot, steps)) {
    decreases work_left(arrivals, queue.items())
    invariant leads_back(search, arrivals)
    invariant is_queue_in_order(search, arrivals, queue.items())
    invariant every s: Spot { is_explored_or_queued(search, arrivals, queue.items(), s) }

    spec work = work_left(arrivals, queue.items())
    for at, direction in Direction.all {
      invariant work_left(arrivals, queue.items()) == work
      invariant leads_back(search, arrivals)
      invariant is_exploring(search, arrivals, queue.items(), spot, steps)
      invariant every i in 0..at {
        if neighbor(spot, Direction.all[i]) is some(s) and search.can_cross(s) {
          arrivals[s] is not none
        }
      }

      next = neighbor(spot, direction) else continue
      if arrivals[next] is not none { continue }

      prove touches(spot, next)
      spec known = arrivals
      spec waiting = queue.items()
      length: ProofOnly<Length> = proof_only(length_beyond(arrivals, spot))
      if dish.cells[next].owner() == mold {
        arrivals[next] = Arrival { steps, from: spot, length }
        queue.push_front((next, steps))
      } else if dish.cells[next] is :agar or dish.is_flake_open_to(mold, next) {
        arrivals[next] = Arrival { steps: steps + 1, from: spot, length }
        queue.push_back((next, steps + 1))

        // Nothing in the queue is more than one step farther, so it stays in order.
        proof arrives(search, known, waiting, arrivals, queue.items(), spot, steps, next)
      }
    }

    proof explored(search, arrivals, queue.items(), spot, steps)
  }

  Trails { arrivals, search: proof_only(search) }
}

// Trails from whichever part of the mold is nearest.
pub fn Trails.from_body(dish: Dish, mold: Mold) -> Trails {
  claim identical(result.search.dish, dish) and result.search.mold == mold
  claim every spot: Spot { result.search.starts.has(spot) == dish.body(mold)[spot] }

  Trails.new(dish, mold, dish.spots_where(cell => cell.owner() == mold))
}

// Returns the spots to grow on to reach the goal, in order, or none if it's walled off.
pub fn Trails.to(self, goal: Spot) -> List<Spot>? {
  claim terminates

  // If there's any way to the goal, there's a trail, and it takes no more steps.
  claim every way: Route {
    if @search.is_way(way.spots, goal) {
      result is some(trail) and trail.size <= @search.spots_to_grow(way.spots).size
    }
  } by {
    no_way_is_cheaper(@search, @arrivals, way.spots, goal)
  }

  // A trail does lead there.
  claim if result is some(trail) {
    any way: Route {
      @search.is_way(way.spots, goal) and trail == @search.spots_to_grow(way.spots)
    }
  }

  claim if result is some(trail) { can_grow_along(@search.dish, @search.mold, trail) }

  claim if result is some(trail) and has_room(@search.dish, @search.mold, goal) {
    trail.last() == goal
  }

  var trail = List<Spot>(), spot = goal, arrival = try @arrivals[goal]
  spec total = arrival.steps
  spec var rest: [Spot] = []
  while arrival.from is some(previous) {
    spec left = arrival.length.spots

    decreases left
    invariant @arrivals[spot] is some(here) and identical(here, arrival)
    invariant trail.size + arrival.steps == total
    invariant identical(trail.reversed(), @search.spots_to_grow(rest))

    // What has been traced so far could be grown by a mold that had got to `spot`.
    invariant can_grow_from(@search, @arrivals, spot, @search.spots_to_grow(rest))

    earlier = @arrivals[previous] else panic("a trail only comes from a spot that was reached")
    if earlier.steps < arrival.steps { trail.push(spot) }
    proof can_grow_from_source(@search, @arrivals, previous, spot, rest)
    spec rest = [spot] + rest
    (spot, arrival) = (previous, earlier)
  }

  trail.reverse()
  spec whole = Route { spots: [spot] + rest }
  prove @search.is_way(whole.spots, goal) and trail == @search.spots_to_grow(whole.spots)
  trail
}

// A step onto a flake takes no tube.
pub fn tubes_needed(dish: Dish, trail: [Spot]) -> Size {
  trail.count(spot => dish.cells[spot] is :agar)
}

// What growing to a spot would be for. Each purpose has its own kind of trail.
pub type Purpose = rejoining | taking | spreading

// The trail is none if the spot is out of reach.
pub data Aim { purpose: Purpose, trail: List<Spot>? }

// A trail to the mold's own body leads there from its main piece.
pub fn aim_at(dish: Dish, mold: Mold, goal: Spot) -> Aim {
  if dish.cells[goal].owner() == mold and main_flake(dish, mold) is some(main) {
    Aim { purpose: :rejoining, trail: joining_trail(dish, mold, main, goal) }
  } else if dish.is_flake_open_to(mold, goal) {
    Aim { purpose: :taking, trail: taking_trail(dish, mold, goal) }
  } else {
    Aim { purpose: :spreading, trail: Trails.from_body(dish, mold).to(goal) }
  }
}

// If there's any way from one part of the mold to another, there's a trail, and no way takes fewer
// steps.
pub spec fn is_best_join(
  dish: Dish,
  mold: Mold,
  start: Spot,
  goal: Spot,
  found: List<Spot>?,
) -> Bool {
  search = Search { dish, mold, starts: [start] }
  (every way: Route {
    if search.is_way(way.spots, goal) {
      found is some(trail) and trail.size <= search.spots_to_grow(way.spots).size
    }
  }) and if found is some(trail) { joins(dish, mold, start, goal, trail) }
}

// The trail can be grown, and a body that has all of it has the two spots joined.
spec fn joins(dish: Dish, mold: Mold, start: Spot, goal: Spot, trail: [Spot]) -> Bool {
  can_grow_along(dish, mold, trail) and every grown: Region {
    if includes(grown, dish.body(mold), trail) { are_joined(grown, start, goal) }
  }
}

// The spots to grow on to join two parts of the mold, from `start` outward.
fn joining_trail(dish: Dish, mold: Mold, start: Spot, goal: Spot) -> List<Spot>? {
  proved require dish.cells[start].owner() == mold and dish.cells[goal].owner() == mold
  claim is_best_join(dish, mold, start, goal, result)

  // Where a search begins decides between equal trails. This one goes back from the top of the
  // goal's piece, which stays as it is while the trail is grown, so the rest of the trail does too.
  top = top_of_piece(dish, mold, goal)
  back = Trails.new(dish, mold, [top]).to(start)
  proof ways_turn_round(dish, mold, start, goal, top)
  trail = try back
  proof trail_turns_round(dish, mold, start, goal, top, trail)
  trail.reversed()
}

// The spots to grow on to take an open flake, from whichever part of the mold is nearest. If the
// main piece is as near, its trail is chosen wherever that's worth more.
pub fn taking_trail(dish: Dish, mold: Mold, flake: Spot) -> List<Spot>? {
  proved require dish.is_flake_open_to(mold, flake)
  claim if result is some(trail) { can_grow_along(dish, mold, trail) and trail.last() == flake }

  // No way from any part is shorter, and if one from the main piece is as short, the score rises.
  claim every start: Spot {
    every way: Route {
      search = Search { dish, mold, starts: [start] }
      if dish.cells[start].owner() == mold and search.is_way(way.spots, flake) {
        steps = search.spots_to_grow(way.spots).size
        result is some(trail)
          and trail.size <= steps
          and if is_main_flake(dish, mold, start) and trail.size == steps {
            would_rise(dish, mold, trail)
          }
      }
    }
  }

  nearest = try Trails.from_body(dish, mold).to(flake)
  main = main_flake(dish, mold) else return nearest
  from_main = trail_from_piece(dish, mold, main, flake) else return nearest
  is_richer = worth_with(dish, mold, from_main) > worth_with(dish, mold, nearest)
  if from_main.size <= nearest.size and is_richer { from_main } else { nearest }
}

fn trail_from_piece(dish: Dish, mold: Mold, part: Spot, flake: Spot) -> List<Spot>? {
  proved require dish.cells[part].owner() == mold and dish.is_flake_open_to(mold, flake)
  claim is_best_join(dish, mold, part, flake, result)
  claim if result is some(trail) { trail.last() == flake }

  trails = Trails.new(dish, mold, piece_around(dish, mold, part))
  found = trails.to(flake)
  proof ways_from_a_piece_join_it(trails.search, part, flake)
  found
}

// The rules refuse no step of a trail, until the move or the mold's supply runs out.
pub proof fn steps_are_accepted(game: Game, trail: [Spot], steps: Size) {
  require not game.is_over(), can_grow_along(game.dish, game.mover, trail), steps <= trail.size
  claim game.accepts(trail[..steps].map(spot => Action.grow(spot)))
    == (steps <= game.steps_left
      and trail[..steps].count(spot => game.dish.cells[spot] is :agar)
        <= game.dish.supply(game.mover))

  whole_trail_is_accepted(game, trail[..steps])
}
