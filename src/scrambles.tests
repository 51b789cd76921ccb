// Whole dishes in a mess, for tests: molds in pieces, flakes that touch, and walls of salt.
import random { Rng }
import ./dish { Dish, Mold }
import ./grid { Direction, Spot, area, neighbor }
import ./pictures { dish_of }

pub fn scrambled_dish(seed: u32) -> Dish {
  var rng = random.new(seed), dish = Dish.new()
  for _ in 0..rng.below(30) {
    owner = if rng.below(3) == 0 { none } else { rng.choice(Mold.all) }
    for spot in random_walk(edit rng) {
      if dish.cells[spot] is not :agar { continue }

      if owner is some(mold) {
        add_part(edit dish, edit rng, mold, spot)
      } else {
        dish.drop_salt(spot)
      }
    }
  }

  for _ in 0..rng.below(30) {
    spot = rng.below(area)
    if dish.cells[spot] is :agar { dish.add_flake(spot, rng.between(1, 5)) }
  }

  // This leaves tubes of every hunger, or frees some.
  for _ in 0..rng.below(4) { dish.starve() }
  dish
}

// A scrambled dish in which the player has a flake for the cursor to start on.
pub fn playable_dish(seed: u32) -> Dish {
  dish = scrambled_dish(seed)
  if dish.flakes(:player).is_empty() { playable_dish(seed +% 1) } else { dish }
}

// A picture with one of the marks for each choice. A mark that's given twice is twice as likely.
fn patch(choices: [u8], marks: Str, columns: Size) -> List<Text> {
  chars = marks.char_list()
  choices.chunks(columns).map(row => row.map(choice => "{chars[choice % chars.size]}").join(""))
}

pub fn patch_dish(choices: [u8], marks: Str, columns: Size) -> Dish {
  dish_of(patch(choices, marks, columns).map(row => row[..]))
}

pub fn random_choices(seed: u32, count: Size) -> List<u8> {
  var rng = random.new(seed)
  List.filled_by(count, _ => u8(rng.below(256)))
}

// A patch of 5 by 5. Salt pens it in, so that a test can afford to try every move.
pub fn penned_dish(seed: u32, marks: Str) -> Dish {
  wall: List<Text> = ["*******"]
  rows = patch(random_choices(seed, 5 * 5), marks, columns: 5).map(row => "*{row}*")
  dish_of((wall + rows + wall).map(row => row[..]))
}

fn add_part(edit dish: Dish, edit rng: Rng, mold: Mold, spot: Spot) {
  if rng.below(5) == 0 {
    dish.add_flake(spot, rng.between(1, 5))
    dish.take_flake(mold, spot)
  } else if dish.supply(mold) > 0 {
    dish.lay_tube(mold, spot)
  }
}

// A few straight runs, end to end, from anywhere on the grid.
fn random_walk(edit rng: Rng) -> List<Spot> {
  var spot: Spot = rng.below(area)
  var spots: List<Spot> = [spot]
  for _ in 0..rng.below(8) {
    direction = Direction.all[rng.below(4)]
    for _ in 0..rng.between(1, 8) {
      spot = neighbor(spot, direction) else break
      spots.push(spot)
    }
  }

  spots
}
