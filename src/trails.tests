import ./grid { steps_between }
import ./pictures { at, dish_of }
import ./scrambles { scrambled_dish }

test "a trail starts from the nearest part of the mold" {
  trails = Trails.from_body(dish_of(["Ppp..2"]), :player)
  expect trails.to(at(5, 0)) == [at(3, 0), at(4, 0), at(5, 0)]
  expect trails.to(at(1, 0)) is some([])
}

test "a trail goes around salt and the rival, and through a free flake" {
  trails = Trails.from_body(dish_of(["*c*", "P*.", ".1."]), :player)
  expect trails.to(at(2, 1)) == [at(0, 2), at(1, 2), at(2, 2), at(2, 1)]
}

test "there's no trail to a spot that's taken or walled off" {
  trails = Trails.from_body(dish_of(["P.c.", ".*2c", "..C.", "..c."]), :player)
  expect trails.to(each(at(2, 1), at(1, 1), at(2, 2), 0)) is none
}

test "a trail crosses a stray part of the mold for free" {
  trails = Trails.new(dish_of(["P.ppp.P"]), :player, [at(0, 0)])
  expect trails.to(at(6, 0)) == [at(1, 0), at(5, 0)]
}

test "a trail goes the long way through the mold, if that takes fewer steps" {
  trails = Trails.new(dish_of(["P...2", "p...p", "ppppp"]), :player, [at(0, 0)])
  expect trails.to(at(4, 0)) == [at(4, 0)]
}

test "a trail goes through a flake of the rival's that can be stolen" {
  trails = Trails.from_body(dish_of(["PC."]), :player)
  expect trails.to(at(2, 0)) == [at(1, 0), at(2, 0)]
}

test "a mold with nothing left has no trails" {
  trails = Trails.from_body(dish_of(["C.2"]), :player)
  for spot in 0..area { expect trails.to(spot) is none }
}

// Lowers each spot's steps by way of its neighbors, until nothing changes.
fn steps_by_relaxing(dish: Dish, mold: Mold, starts: [Spot]) -> [Int?; area] {
  var steps: [Int?; area] = [none; area]
  for start in starts { steps[start] = 0 }
  loop {
    before = steps
    for spot, cell in dish.cells {
      is_own = cell.owner() == mold
      if not (is_own or cell is :agar or dish.is_flake_open_to(mold, spot)) { continue }

      for direction in Direction.all {
        nearer = steps[neighbor(spot, direction) else continue] else continue
        offer = if is_own { nearer } else { nearer + 1 }
        steps[spot] = min(offer, steps[spot] else offer)
      }
    }

    if steps == before { return steps }
  }
}

test "trails to every spot of a dish are as short as a plain model's" (
  seed: u32,
  mold: Mold,
  is_from_one_flake: Bool,
) {
  dish = scrambled_dish(seed)
  body = dish.spots_where(cell => cell.owner() == mold)
  starts = if is_from_one_flake { copy dish.flakes(mold).first_items(1) } else { copy body }
  trails = if is_from_one_flake {
    Trails.new(dish, mold, starts)
  } else {
    Trails.from_body(dish, mold)
  }

  for goal, steps in steps_by_relaxing(dish, mold, starts) {
    expect trails.to(goal).map(trail => trail.size) == steps

    trail = trails.to(goal) else continue
    var grown = copy body
    for spot in trail {
      expect not grown.has(spot) and grown.any(part => steps_between(part, spot) == 1)
      grown.push(spot)
    }

    expect grown.has(goal)
  }
}
