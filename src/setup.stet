// Lays out a dish from its number. The computer's half is the player's, turned around.
import random { Rng }
import ./dish { Dish, Food, Mold }
import ./game { oat_turns }
import ./grid { Spot, center, column_of, opposite, row_of, spot_at, steps_between }

const scattered_pairs = 9
const flake_spacing = 3

// Each mold starts as two flakes (O) with a long way round between them, so that there's a shortcut
// to find from the first turn.
const starting_bodies: [[Str; 7]; 4] = [
  ["......", ".O###.", "....##", ".....#", "....##", ".O###.", "......"],
  ["..###.", ".##.#.", ".O..##", ".....#", "....##", "..O##.", "......"],
  ["......", "..O##.", "....#.", "....##", ".O...#", ".##.##", "..###."],
  ["..O##.", "....##", ".....#", ".O..##", ".#..#.", ".####.", "......"],
]

// It's kept short, so that it's easy to pass to a friend.
pub fn random_number() -> u32 { u32(Random.below(100_000)) }

// A free flake has 5 food in the center, 2 to 4 in the middle seven columns, and otherwise 1 to 3.
spec fn has_the_right_food(dish: Dish, spot: Spot) -> Bool {
  if spot == center { return dish.cells[spot] is :flake(5, none) }

  :flake(food, none) = dish.cells[spot] else return true
  if 6 <= spot % 19 <= 12 { 2 <= food <= 4 } else { 1 <= food <= 3 }
}

pub fn numbered_dish(number: u32) -> Dish {
  claim every spot: Spot { has_the_right_food(result, spot) }

  var rng = random.new(number), dish = Dish.new()
  add_molds(edit dish, starting_bodies[rng.below(starting_bodies.size)])
  dish.add_flake(center, 5)
  scatter_flakes(edit dish, edit rng)
  dish
}

// Where fresh oats will land on the numbered dish: one spot of each pair, in order.
pub fn oat_spots(dish: Dish, number: u32) -> List<Spot> {
  var rng = random.stream(number, 1), chosen = List<Spot>()
  var room = dish.spots_where(cell => cell is :agar)
  for flake in dish.spots_where(cell => cell is :flake(_, _)) {
    room.retain(spot => are_apart(spot, flake))
  }

  for _ in oat_turns {
    next = rng.choice(room) else panic("every dish has room for its oats")
    room.retain(spot => are_apart(spot, next) and are_apart(spot, opposite(next)))
    chosen.push(next)
  }

  chosen
}

// Whether two spots don't even share a corner.
fn are_apart(a: Spot, b: Spot) -> Bool {
  (column_of(a) - column_of(b)).abs() > 1 or (row_of(a) - row_of(b)).abs() > 1
}

fn add_molds(edit dish: Dish, body: [Str]) {
  proved require every cell in dish.cells { cell is not :flake(_, none) }
  claim every cell in dish.cells { cell is not :flake(_, none) }

  for row, line in body {
    for column, mark in line.bytes {
      spot = spot_at(column, row + 6) else panic("a starting body fits in the grid")
      add_part(edit dish, :player, spot, mark)
      add_part(edit dish, :computer, opposite(spot), mark)
    }
  }
}

fn add_part(edit dish: Dish, mold: Mold, spot: Spot, mark: u8) {
  if mark == '#' { dish.lay_tube(mold, spot) }
  if mark == 'O' {
    dish.add_flake(spot, 1)
    dish.take_flake(mold, spot)
  }
}

fn scatter_flakes(edit dish: Dish, edit rng: Rng) {
  proved require every spot: Spot { has_the_right_food(dish, spot) }
  claim every spot: Spot { has_the_right_food(dish, spot) }

  var spots: List<Spot> = List.filled_by(center, spot => spot), pairs = 0
  rng.shuffle(edit spots)
  for spot in spots {
    if pairs == scattered_pairs { return }
    if not has_room_for_flake(dish, spot) { continue }

    food = random_food(edit rng, spot)
    dish.add_flake(spot, food)
    dish.add_flake(opposite(spot), food)
    pairs += 1
  }
}

fn has_room_for_flake(dish: Dish, spot: Spot) -> Bool {
  if dish.cells[spot] is not :agar { return false }

  for other, cell in dish.cells {
    steps = steps_between(spot, other)
    if cell is :flake(_, _) and steps < flake_spacing { return false }
    if cell is :tube(_, _) and steps <= 1 { return false }
  }

  true
}

// Flakes are richer along the middle of the dish, where both molds can get to them.
fn random_food(edit rng: Rng, spot: Spot) -> Food {
  is_contested = (column_of(spot) - column_of(center)).abs() <= 3
  if is_contested { rng.between(2, 4) } else { rng.between(1, 3) }
}
