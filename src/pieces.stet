// The pieces that a mold's body is in, and the network of flakes that each one has. AGENTS.md
// defines these terms.
part proofs/pieces

import ./dish { Dish, Mold }
import ./grid { Spot, area, neighbors }
import ./routes { are_joined }

// The mold's tubes and flakes that are joined to this one, from the top down.
pub fn piece_around(dish: Dish, mold: Mold, part: Spot) -> List<Spot> {
  claim every spot: Spot { result.has(spot) == are_joined(dish.body(mold), part, spot) }
  claim result.has(part)

  distances = routes.distances(dish.body(mold), part)
  var piece = List<Spot>()
  for spot in 0..area {
    if distances[spot] is not none { piece.push(spot) }
  }

  piece
}

pub fn top_of_piece(dish: Dish, mold: Mold, part: Spot) -> Spot {
  piece_around(dish, mold, part)[0]
}

// This includes the pieces with no flake.
pub fn tops_of_pieces(dish: Dish, mold: Mold) -> List<Spot> {
  parts = dish.spots_where(cell => cell.owner() == mold)
  parts.filter(part => top_of_piece(dish, mold, part) == part)
}

// The neighbors of each spot in the piece that has this part.
pub fn beside_piece(dish: Dish, mold: Mold, part: Spot) -> List<Spot> {
  Set.of(piece_around(dish, mold, part).flat_map(spot => neighbors(spot))).keys()
}

// Whether growing on the spot would join two of the mold's pieces.
pub fn is_between_pieces(dish: Dish, mold: Mold, spot: Spot) -> Bool {
  parts = neighbors(spot).filter(next => dish.cells[next].owner() == mold)
  if parts.size < 2 { return false }

  piece = piece_around(dish, mold, parts[0])
  not parts.all(part => piece.has(part))
}

// The flakes of one piece. It may be just one flake.
pub data Network { flakes: List<Spot>, food: Int }

// The mold's flakes that a route through its body leads to from `start`, including `start`.
pub spec fn flakes_joined_to(dish: Dish, mold: Mold, start: Spot) -> [Spot] {
  dish.flakes(mold).filter(flake => are_joined(dish.body(mold), start, flake))
}

pub spec fn food_in(dish: Dish, flakes: [Spot]) -> Int {
  flakes.sum(spot => if dish.cells[spot] is :flake(food, _) { food } else { 0 })
}

// What the mold would score if the network that has this flake were its only one.
pub spec fn worth_of_network(dish: Dish, mold: Mold, flake: Spot) -> Int {
  flakes = flakes_joined_to(dish, mold, flake)
  if flakes.size >= 2 { food_in(dish, flakes) } else { 0 }
}

spec fn Network.is_around(self, dish: Dish, mold: Mold, flake: Spot) -> Bool {
  @flakes == flakes_joined_to(dish, mold, flake)
    and @food == food_in(dish, flakes_joined_to(dish, mold, flake))
}

pub fn networks(dish: Dish, mold: Mold) -> List<Network> {
  claim terminates
  claim every flake in dish.flakes(mold) {
    any network in result { network.is_around(dish, mold, flake) }
  }

  claim every network in result {
    any flake in dish.flakes(mold) { network.is_around(dish, mold, flake) }
  }

  body = dish.body(mold)
  var found = List<Network>(), left = dish.flakes(mold)
  spec var starts: [Spot] = []
  while left.first() is some(start) {
    decreases left.size
    invariant identical(left, flakes_apart_from(dish, mold, starts))
    invariant every flake in dish.flakes(mold) {
      left.has(flake) or any network in found { network.is_around(dish, mold, flake) }
    }

    invariant every network in found {
      any flake in dish.flakes(mold) { network.is_around(dish, mold, flake) }
    }

    distances = routes.distances(body, start)
    proof next_network_is_whole(dish, mold, starts, left, start, distances)
    flakes = left.filter(flake => distances[flake] is not none)
    left.retain(flake => distances[flake] is none)
    found.push(Network { flakes, food: flakes.sum(flake => dish.cells[flake].food()) })
    prove found[found.size - 1].is_around(dish, mold, start)
    spec starts = starts + [start]
  }

  found
}

// Whether this is the top flake of the mold's main piece. The lower of two spots' numbers is the
// one that's higher in the dish, or else farther left.
pub spec fn is_main_flake(dish: Dish, mold: Mold, main: Spot) -> Bool {
  best = worth_of_network(dish, mold, main)
  dish.flakes(mold).has(main) and every flake in dish.flakes(mold) {
    worth = worth_of_network(dish, mold, flake)
    lead = if best == 0 and worth == 0 {
      dish.cells[main].food() - dish.cells[flake].food()
    } else {
      best - worth
    }

    lead > 0 or (lead == 0 and main <= flake)
  }
}

// The top flake of the mold's main piece, which is the one that scores, or else the one with
// the richest flake.
pub fn main_flake(dish: Dish, mold: Mold) -> Spot? {
  claim (result is none) == dish.flakes(mold).is_empty()
  claim if result is some(flake) { is_main_flake(dish, mold, flake) }

  candidates = networks(dish, mold)
  prove every flake in dish.flakes(mold) { has_a_top_flake(dish, mold, flake) } by {
    first_flake_is_on_top(dish, mold, flake)
  }

  main =
    try candidates.max_by(network => (network.flakes.size >= 2, network.food, -network.flakes[0]))
  main.flakes[0]
}
